# Notes
README.md says what the words here mean. Without a `drive` line, "the drive" is TREE.

## Open questions
There are none.

## Rules that must always hold
1. Only an exact copy of a known old edition is given a successor. Nobody's edit is lost. The owner
   accepts that a copy is replaced if Linux won't say whether it's open for writing, since otherwise few
   on a shared drive could be.
2. A finished shipment keeps its bytes and what its links show, even if it's linked to a copy that's
   updated, or is renamed during a run. The owner accepts that its symbolic links only count from the
   first run that begins after it's finished.
3. A copy whose market is unclear is given no successor. That includes any copy with an excluding name
   in its path, or in the path of a link to it, from the drive's top down.
4. A successor is the latest edition of the same document for the buyer's own market, never another's.
   It's never a master that Linux said was still open for writing.
5. Whatever fails, a copy is the whole old edition or the whole new one, under its own name.
6. The masters never change, and nothing does without `--apply`. Then only TREE and the run's record do,
   and only TREE and the records' folder are opened for changes. The owner allows `may edit anything`
   only so long as that stays proved.
7. With a `drive` line, a run on part of the drive never replaces a copy that a run on all of it would leave.
8. With a `records` line, every replaced copy is in its run's record, even after a crash or a power cut.
9. An undo only changes a file that has exactly the bytes that the run gave it, and gives it exactly
   those that it had before. A record that gives its drive is never undone on another. Rules 2, 5 and 6
   hold for an undo too, and markets play no part in it.
10. Only an undo changes anything in a skipped folder. A folder is skipped only if its own name matches,
    or that of a folder between it and the drive's top.

## Other rules

### The history and the masters
- A history is refused if two editions have the same bytes, one is empty, or one has two successors in
  the same market. To go back to an earlier edition, list it once, after the one it now replaces.
- It's also refused for a second `drive` or `records` line, or for a `finished` or `skip` name with a
  comma of any width. Write `?` for a real comma.
- Any edition that's open for writing refuses an apply, even an old one that no copy needs.
- MASTERS may be inside TREE, and is then passed over. TREE may not be inside MASTERS.

### Names
- Hangul matches however a Mac has spelled it. A lone letter is never part of the syllable before it, so
  `*선적완료*` matches `선적완료ㄳ`. It doesn't end a word, so `미국ㄳ` needs `미국*`.
- A symbol parts words, so `JP` is found in `JP™` and `ⓒJP`. It also counts as the letters that it stands
  for, so `ⓊⓈ` mentions `US`, and `EUⅡ` both `EU` and `EUII`.
- An excluding name mentions a market and has, anywhere, one of these words: `non`, `not`, `except`,
  `excluding`, `비`, a word that contains `제외`, or one that ends in `외` but not in `해외`. The word has to
  stand apart, so `nonUS` and `비미국` mention no market and exclude none.
- A name that isn't UTF-8 might be a `finished` one if its ASCII agrees, and it has as many other
  characters in the same places, at one or two bytes each. So in CP949, `메모.txt` might be `완료.txt`. Its
  folder is then spared as a shipment is, and reported as `unclear`. A name whose bytes happen to be
  valid UTF-8 is read as that.

### Markets
- A copy whose market is unclear stays even if every market has the same successor. If its location and
  its neighbors disagree, neither wins.
- An edition that's for "the rest", with no `for` in its ancestry, can rule a market out but can't point
  to one, since the history may not list every buyer's.
- An excluding name counts as one that mentions two markets. So beside `label_non-US`, `label_US` is
  replaced and `sheet` is unclear, and no copy with such a name on its path is `misfiled`.
- A market is unclear beside an exact copy whose name isn't UTF-8, or an unreadable file that has an
  edition's size.
- A name that isn't UTF-8 doesn't keep a copy from being `misfiled` by the other names on its path. A
  misfiled copy still counts as a neighbor.
- Each run goes by the signs that are there. If a general edition replaces the only neighbor that gave a
  folder's market, any copy that's still outdated there becomes unclear.

### Finished shipments
- Files in finished shipments aren't read, so their edited copies aren't reported.
- Folders above the drive can make all of it a finished shipment, but say nothing of its market. One that
  this user may not list is judged by its name alone. If the path of TREE or of the drive goes through a
  link, both the names that were given and the real ones count.
- A preview's warnings go to standard error, and don't change the exit code. A `finished` name has matched
  even if that's in a skipped folder, but not if the name on the disk isn't UTF-8.
- If all of TREE is in a finished shipment, nothing is searched. So a preview warns of every `finished`
  name that doesn't match at TREE or above it.

### Symbolic links
- Links are never followed to a copy, or replaced.
- A shipment also protects what's linked to from any folder that it links to, even outside the drive.
- One folder that can't be listed, or one shipment's link that can't be followed, holds every outdated
  copy. That's so even if it's only `lost+found`.
- A link outside the shipments can rule a copy's market out, but can't point to one. The copy is unclear
  if the link's path names another market, has an excluding name or isn't UTF-8, and the report then
  quotes that whole path. From the drive's own name down, it also has to name the copy's market, unless
  the link is in the copy's own folder.
- Such a link leads to a copy if it leads to a folder above it, or to another such link. It's ignored if
  it's broken, too deep or closed to this user.
- A link to a folder above itself, such as `US/non-US/up -> ..`, or to the whole drive, is only a
  shortcut, and protects nothing. Its path says nothing of a market either, unless TREE is given by way of
  it and the history has a `drive` line.

### The drive
- With a `drive` line, TREE's real path has to be at or below the drive's. The names on its given path
  count from where that first comes to the drive. They can rule a market out but can't settle one, or a
  link `US -> Acme` would break rule 7.
- Nothing outside TREE is reported unless it `failed`, and that's shown by its absolute path. If it's a
  folder above TREE, none of TREE's copies is reported.

### Skipped folders
- `skip` names are written as `finished` ones are, but a preview doesn't warn of one that matched nothing.
  A symbolic link, or a name that isn't UTF-8, never matches one.
- With a `drive` line, a TREE whose real path is at or in a skipped folder gives `no copies found`,
  whatever `failed` elsewhere.
- A skipped folder is still listed, though its files aren't read. So its symbolic links count, and one
  shows the new edition if its copy is replaced. A skipped folder that's named as a marker finishes its
  parent. One that can't be listed gets no line, but is named in a warning if it holds copies back.

### Edited copies
- A file looks edited if it shares at least half of its contents with an edition, and neither is over
  twice the other's size. Line endings don't count, apart from README.md's limit on CR alone, so an edited
  copy can be "100% like" one. Each edit also costs the bytes around it, about 16 in a file under 32 KB
  and 64 in a larger one.
- Uncompressed artwork in flat colors, from 32 KB up, is compared by where its colors change, and so is
  any other file that's as repetitive. An edit there costs the next 20 or so changes of color. A blank
  background counts for little, and the likeness is at most 99%.
- Excel, Word, OpenDocument and .hwpx files are compared by their text, up to 64 MiB of it. Others are
  compared by their bytes.

### Replacing a copy
- A copy keeps its whole name, even if the successor's extension is different. It keeps its mode, even a
  read-only one, apart from setuid and setgid, and its group and ACL. If the user isn't in that group, it
  fails, unless the group has just the access that everyone has. It gets a new modification time, and
  unless root runs this, a colleague's file becomes the user's.
- Runs at the same time take turns at each folder, by a lock on it, and wait as long as that takes.

### Changes during a run
- If a folder or a shipment's link is gone from where the search listed it, that's `failed` and the copies
  are `held`. Otherwise, if any folder's time shows a change, the drive is searched once more, and the
  links from both searches count. So saving a file holds nothing back.
- A folder's remaining copies are `failed` if another folder takes its place, or it's given a `skip` name.
  The run still clears away its hidden files there.
- All the remaining copies are `failed` if the path of TREE or of the drive stops leading to it, as when a
  folder or a link on that path is renamed, even if a new one takes its place.

### Records
- The `records` folder is judged by its real path. It may be above MASTERS or the drive. If this user may
  not write there, a preview still works. A copy that can't be recorded stays, as `failed`.
- Only an apply that sets out to replace something writes a record, and an undo never does.
- A record's name is a number from 1 up, with no sign or leading zero, and then `.txt`. So `007.txt` is
  one of the other files. Each gets one more than the highest there, so a number can be used again.
- A record gives the drive's real path, and the date and time in UTC. Each copy's line has its path from
  the drive's top, its market, and both editions' names and checksums. The line is written first, so a
  record may list a copy whose replacement then failed.
- A record's last line says that the run ended. If that's missing, as after a crash, an undo passes over
  whatever follows the last whole entry. Any other line that can't be read has the undo refused.

### Undoing
- If the run replaced OLD with NEW, the first of these that fits decides what a copy is:
  1. It's `finished` in a shipment, or `held` and unread in a folder that only may be one.
  2. It's `original` if it has OLD's bytes.
  3. It's `changed` if it hasn't got NEW's, is gone, or it or a folder above it is now a symbolic link.
  4. It's `failed` if no edition in today's history has OLD's bytes, under any name.
  5. It's `linked` or `held` if a shipment does or may link to it.
  6. It's `changed` if its folder is now part of MASTERS, and otherwise it's restored.
- A copy that can't be read is `failed`.
- An undo goes by bytes alone. So it restores a listed copy that has NEW's bytes, even if it got them from
  a later run or by hand, and even if NEW is no longer in the history. An open master doesn't refuse it.
- The drive and TREE are known by their real paths alone. So a new folder at the drive's path counts as
  the same drive, and a TREE that's been moved has none of a record's copies. An older record gives no
  drive, and is undone on today's.
- An undo first reports what `failed` in the search. It prints its other lines when it's done, in order
  of their paths' bytes. Its preview warns of `finished` names too.
- It only clears away hidden files in the folders of the record's copies. If it's killed, one may hold
  NEW. If that's no longer in the history, other runs report it as `rescued` until the undo is run again.
