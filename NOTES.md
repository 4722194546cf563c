# Notes

## Open questions
There are none.

## Rules that must always hold
1. Only an exact copy of a known old edition is given a successor. Nobody's edit is lost.
2. A finished shipment keeps its bytes and what its links show, even if it's linked to a copy that's
   updated, or is renamed during a run.
3. A copy whose market is unclear is given no successor.
4. A successor is the latest edition of the same document for the buyer's own market, never another's.
5. Whatever fails, a copy is the whole old edition or the whole new one, under its own name.
6. The masters never change, and nothing does unless I ask for it with `--apply`.
7. A copy is given no successor if an excluding name is in its path, or in the path of a link to it,
   from the top of the search down. A link to a folder above itself, such as `US/non-US/up -> ..`,
   doesn't count, unless TREE is given by way of it and the history has a `drive` line.
8. With a `drive` line, a run on part of the drive never replaces a copy that a run on all of it
   would leave, and changes nothing outside TREE but its record.
9. With a `records` line, every replaced copy is in its run's record, even after a crash or a power cut.
10. An undo only changes a file that has exactly the bytes that the run gave it, and gives it exactly
    those that it had before. Rules 2, 5 and 6 hold for an undo too, and markets play no part in it.
11. Only an undo changes anything in a skipped folder.
12. A folder is skipped only if its own name matches, or that of a folder between it and the top of
    the search.
13. Only TREE and the records' folder are opened for changes. The owner allows `may edit anything`
    only so long as that stays proved.
14. No buyer gets a master that Linux said was still open for writing.
15. A record that gives its drive is never undone on another.

## Other rules
- A copy whose market is unclear stays even if every market has the same successor. If its location
  and its neighbors disagree, neither wins.
- Only the folders and markers that the history names make a shipment finished.
- One folder that can't be listed stops every replacement, even if it's only `lost+found`, or skipped.
- A copy is replaced if Linux won't say whether it's open for writing, since otherwise few on a shared
  drive could be. The owner accepts this limit to rule 1.
- A shipment's symbolic links only count from the first run that begins after it's finished. The owner
  accepts this limit to rule 2.
- A skipped folder is still listed, though its files aren't read. So a `finished` name that only
  matches there isn't warned of, and a skipped folder that's named as a marker finishes its parent.
- A symbolic link in a skipped folder counts as it would anywhere else. If the copy that it leads to is
  replaced, the link isn't changed, but it shows the new edition.
- A symbolic link with a `skip` name skips nothing, even if TREE is given by way of it.
- If all of TREE is skipped, what `failed` elsewhere on the drive isn't reported either.
- If the given path of TREE or of the drive stops leading to it during a run, as when a link on it is
  renamed or changed, the remaining copies are `failed`.
- If another folder takes the place of one that was searched, its outdated copies are `failed`.
- A folder that's given a `skip` name during a run has its remaining copies `failed`. The run still
  clears away its hidden files there.
- A history is refused if two editions have the same bytes, one is empty, or one has two successors
  in the same market. To go back to an earlier edition, list it once, after the one it now replaces.
- Any edition that's open for writing refuses an apply, even an old one that no copy needs.
  `history.txt` and the other files in MASTERS may be open.
- MASTERS may be inside TREE, and is then passed over. TREE may not be inside MASTERS.
- Folders above the top of the search can make all of it a finished shipment, but say nothing of its
  market. One that this user may not list is judged by its name alone. If the path of TREE or of the
  drive goes through a link, both the names that were given and the real ones count.
- With a `drive` line, the names on TREE's given path count from where it first comes to the drive.
  They can rule a market out but can't settle one, or a link `US -> Acme` would break rule 8.
  What `failed` outside TREE is shown by its absolute path. If that's a folder above TREE, none of
  TREE's copies is reported, just as in a run on the whole drive.
- If all of TREE is in a finished shipment, nothing is searched. So a preview warns of every
  `finished` name that doesn't match at TREE or above it.
- Symbolic links are never followed to a copy, or replaced. A link to a folder above itself, or to
  all that's searched, is only a shortcut, and protects nothing.
- A link outside the shipments can rule a copy's market out, but can't point to one. It leads to a
  copy if it leads to a folder above it, or to another such link. It's ignored if it's broken, too
  deep or closed to this user. The folders that it leads to outside the search aren't listed.
- A full-width comma in a `finished` name is refused like any other. A name that isn't UTF-8 never
  counts as its match, so the preview still warns of it.
- Files in finished shipments aren't read, so their edited copies aren't reported.
- An edition that's for "the rest", with no `for` in its ancestry, can rule a market out but can't
  point to one, since the history may not list every buyer's.
- A market is unclear below a folder whose name isn't UTF-8, in a folder with an exact copy whose
  name isn't, and beside an unreadable file that has an edition's size.
- An excluding name counts as one that mentions two markets, so beside `label_non-US`, `label_US` is
  replaced and `sheet` is unclear. If it's on a link's path, the report quotes that whole path. Its
  word has to stand apart, so `nonUS` and `비미국` mention no market and exclude none.
- A symbol also parts a word from what's after it, as in `ⓒJP`. And it still counts as the letters that
  it stands for, so `ⓊⓈ` mentions `US`, and `EUⅡ` both `EU` and `EUII`. A lone Hangul letter doesn't end
  a word, so `미국ㄳ` needs `미국*`.
- A name that isn't UTF-8 doesn't keep a copy from being `misfiled` by the other names on its path.
- A name that isn't UTF-8 might be a `finished` one if its ASCII agrees, and it has as many other
  characters in the same places, at one or two bytes each. So in CP949, `메모.txt` might be `완료.txt`.
  Its folder is then spared as a shipment is, and reported as unclear. A name whose bytes happen to
  be valid UTF-8 is read as that.
- Each run goes by the signs that are there. If a general edition replaces the only neighbor that
  gave a folder's market, any copy that's still outdated there becomes unclear.
- A copy keeps its whole name, even if the successor's extension is different. It keeps its mode,
  even a read-only one, apart from setuid and setgid, and its group and ACL. If the user isn't in
  that group, it fails, unless the group has just the access that everyone has. It gets a new
  modification time, and unless root runs this, a colleague's file becomes the user's.
- A file looks edited if it shares at least half of its contents with an edition, and neither is
  over twice the other's size. Line endings don't count, so an edited copy can be "100% like" one.
  Each edit also costs the bytes around it, about 16 in a file under 32 KB and 64 in a larger one, so
  a file with changes closer together than that may not be noticed.
- Uncompressed artwork in flat colors, from 32 KB up, is compared by where its colors change, and so
  is any other file that's as repetitive. An edit there costs the next 20 or so changes of color. A
  blank background counts for little, and the likeness is at most 99%.
- Excel, Word, OpenDocument and .hwpx files are compared by their text, up to 64 MiB of it. Others
  are compared by their bytes, so a picture or a PDF that was compressed again, or a text that was
  saved in another encoding, may not be noticed.
- Runs at the same time take turns at each folder, by a lock on it, and wait as long as that takes.
- The `records` folder is judged by its real path. It may be above MASTERS or the drive. If this user
  may not write there, a preview still works, and an apply reports each outdated copy as `failed`.
- A record's name is a number from 1 up, with no sign or leading zero, and then `.txt`. So `007.txt` is
  one of the other files. If the highest record is removed, its number is used again.
- A record's last line says that the run ended. If that's missing, as after a crash, an undo passes
  over whatever follows the last whole entry. Any other line that can't be read has the undo refused.
- An undo goes by bytes alone. So it restores a listed copy that has NEW's bytes, even if it got them
  from a later run, or by hand.
- A drive is known by its real path alone, so a new folder at the same path counts as the same drive.
- An undo goes by TREE's real path, so a TREE that's been moved has none of a record's copies.
- An undo orders paths by their bytes, and prints its lines when it's done. Like any run, it first
  reports what `failed` in the search, and its preview warns of `finished` names that matched nothing.
- To an undo, a copy whose folder only may be finished, by a name that isn't UTF-8, is `held`, unread.
- To an undo, a copy whose folder is now part of MASTERS is `changed`, and one that can't be read is
  `failed`. It only clears away hidden files in the folders of the record's copies.
- If an undo is killed, a hidden file may hold NEW. If that's no longer in the history, other runs
  report it as `rescued`, until the undo is run again.
