# Reviews
Each review says what was so at its commit. Of their bugs, two are still open: the first review's bug 2
(lines that end in CR alone), and the second's bug 4 (editions on either side of 32 KB, 256 KB or 2 MB).

## 2027-01-09, at 0c97d78
I read the code and ran the built program as root on a local disk. I tried odd names (CP949, a Mac's
Hangul, control characters, 255 bytes), paths over 4,096 bytes, a history from Windows, skipped folders,
hard links in 300 folders, and chains and loops of symbolic links. I edited files and renamed folders
during a run, ran four applies at once, killed one and undid them all. I also tried a record that was cut
short, 30,000 damaged workbooks, and 300 buyers who link to 2,000 copies. I didn't try an ordinary user,
NFS or SMB, or a power cut.

### Bugs
**1. A finished shipment is rewritten if the top of the search becomes it during a run, and a new folder
takes its place.** Here `flock` only makes the run wait, so that it happens every time:

```sh
mkdir -p m t/Acme_US
printf 'market USA US\nfinished folder *선적완료*\nedition old\nedition new replaces old\n' > m/history.txt
echo old > m/old; echo new > m/new; cp m/old t/Acme_US/a
flock t/Acme_US sleep 3 & sleep 0.5
supersede --apply m t/Acme_US & sleep 1
mv t/Acme_US 't/Acme_US 선적완료'; mkdir t/Acme_US    # shipped, and the next order is begun
wait; cat t/*선적완료/a
```
- **Right:** `a` keeps `old`, and is `failed`. SPEC.md says that files in finished shipments keep their
  bytes. README.md says so even of one that's finished during a run, apart from the instant before a trade.
- **Seen:** `a` has `new`. The run prints `replaced  t/Acme_US/a`, where there's no such file, and exits
  with 0. This history has no `records` line, so there's no undo.
- It lasts for the rest of the run, and needs no lock. With 3,000 copies and the rename half a second in,
  all 2,344 that were left were replaced inside the shipment. Moving TREE to `t/shipped/PO17` does the same.
- With a `drive` line, it happens to an apply or an undo if the drive's own top is renamed and made again.
  The copies were spared if the renamed folder was below the top, or no new one took its place.

**2. A copy whose lines end in CR alone isn't reported as edited** (minor). Take README.md's example, and
add `tr '\n' '\r' < masters/cream-2025.txt > buyers/Nova/mac.txt`. Excel's "CSV (Macintosh)" saves so.
- **Right:** `edited`, "100% like cream-2025.txt", as with CR LF. NOTES.md says "Line endings don't count".
- **Seen:** no line, and it isn't counted, so an outdated sheet goes unnoticed. The same went for sheets
  of 259 bytes, 5 KB and 143 KB, and for one that also had an ingredient changed.

### For the owner to decide
README.md or NOTES.md allows each of these. I saw them all, with the names in README.md's history.

*A buyer may get the wrong market's edition:*
- These folders got the US edition: `미국외국가`, `미국외지역`, `미국이외국가`, `미국 빼고`, `ex-US`, `US excluded`,
  `outside US`, `US/nonUS`, `Brazil/US$ prices`, `미국일본공용` and `미국/대일본수출`. With spaces, `미국 외 국가` and
  `미국 일본 공용` are unclear. If the market is written `*미국*`, `비미국` gets it too, though NOTES.md says
  that this name mentions no market.
- `JP/docs` links to a folder outside the drive, where a link leads back to `US/a`. That copy is replaced,
  so the Japanese buyer sees the US edition.

*What a shipment or a backup shows may change:*
- `US/Acme/PO1` links to a shipment that's archived outside the drive, with its `SHIPPED.txt`, and a link
  there leads back to a live copy. The copy is replaced. So is one that a shipment inside MASTERS links to.
- `Acme/shipped/docs -> ..` protects nothing, so `shipped/docs/a` shows the new edition.
- `US/.svn/l -> ../L/live` shows the new edition (NOTES.md's second open question).
- If `백업 2025` is a link to a folder of the drive, the copies there are replaced.
- A slip in a `skip` name is never warned of. `skip folder 백업` misses `백업 2025`, and a full-width space
  between two names makes them one, so neither is skipped. After such a slip in a `finished` line, only
  a preview warns, and an apply rewrites the shipments.
- Without a `drive` line, a run on `t/US` replaces a copy that `t/shipped` links to, and a run on a backup
  replaces its copies.

*Other things:*
- If a record of three copies is cut in half, as by a bad copy, an undo prints `1 restored` and exits
  with 0. It doesn't say that the record has no last line, and the other two keep the new edition.
- A file that was copied after the run keeps the new edition through an undo, and gets no line.
- If the successor is a PDF, `a.ai` gets a PDF's bytes under its old name.
- One looping link in a shipment in a backup (`k -> k/x`) holds every copy on the drive.
- An apply's time grows with the square of a folder's size. 16,000 copies in one folder took 76 seconds,
  though their preview took 0.1.

## 2027-01-09, at 25bbd88
This looked where the review above didn't. The code is the same, so that review's bugs are still open.
I renamed shipments during the search, and tried names that Unicode respells, odd arguments, a closed or
full output, and a record that hit a size limit. I tried immutable and append-only files and folders,
leases, extended attributes, pipes with the hidden files' names, and 30 MB hard links to a master. None
of 2,962 edits made during applies was lost. For `edited`, I tried generated bitmaps, Word files, sheets
up to 2 MB, and 3,000 editions. I too ran as root on a local disk, and cut no power.

### Bugs
Each begins in an empty folder, with this:

```sh
mkdir -p m t/US
printf 'market USA US\nfinished folder *선적완료*\ndrive ../t\nedition old\nedition new replaces old\n' > m/history.txt
echo old > m/old; echo new > m/new
```

**1. A shipment's symbolic link stops protecting its copy if the shipment is renamed during the search.**

```sh
mkdir -p 't/US/PO1 선적완료' t/Zeta/{1..400}/{1..100}    # Zeta makes the search last about 0.3 seconds
cp m/old t/US/a; ln -s ../a 't/US/PO1 선적완료/a'
supersede --apply m t & sleep 0.1
mv 't/US/PO1 선적완료' 't/US/PO1 선적완료 paid'
wait; cat t/US/PO1*/a
```
- **Right:** `old`, with `t/US/a` as `linked` or `held`. The shipment was finished, and had its link, before,
  during and after the run. The limit in README.md and NOTES.md is only for one that's finished during a run.
- **Seen:** `new`, in 10 tries of 10. The run prints `finished  t/US/PO1 선적완료: left as it was shipped`
  and `replaced  t/US/a`, and exits with 0. Without the `mv`, the copy is `linked`.
- An undo does it too. So does renaming the buyer's folder above the shipment, if the copy is in another
  buyer's. That folder is then `failed`, but the copy is still replaced.

**2. A shipment whose name has `ㄳ` right after `선적완료` is rewritten.** It's a rare name, but `ㄳ` is
everyday shorthand for "thanks".

```sh
mkdir 't/US/PO1 선적완료ㄳ'; cp m/old t/US/PO1*/; supersede --apply m t
```
- **Right:** `finished`, since README.md says that `*` stands for any text. `선적완료ㅎㅎ` and `선적완료 ㄳ` are.
- **Seen:** `replaced  t/US/PO1 선적완료ㄳ/old`, and exit code 0. A preview doesn't warn, so long as some
  other shipment matches.
- Signs of a market are lost in a like way. The copy in `US/JP` is unclear, but those in `US/JP™` and
  `US/JapanⅡ` get the US edition, with `market Japan JP`.

**3. An edited copy of uncompressed artwork in flat colors isn't reported, or is traced to the wrong edition.**
Run this Python, and then `supersede m t`:

```python
import random
def label(seed):  # 1200 x 900, black marks on pink
    r = random.Random(seed)
    rows = (b''.join(r.choice([b'\xfa\xbe\xc8', b'\0\0\0']) * 4 for _ in range(300)) * 4 for _ in range(225))
    return b'P6 1200 900 255\n' + b''.join(rows)
for path, data in {'m/old': label(1), 'm/new': label(2), 't/US/a': label(1)[:-3] + b'\1\1\1'}.items():
    open(path, 'wb').write(data)
```
- **Right:** `edited`, and like `old`. It differs in one pixel, or 3 bytes of 3,240,016. NOTES.md says that
  sharing half is enough, and that an edit costs about 64 bytes.
- **Seen:** `no copies found`, and exit code 0. It was missed with all of 40 random colors in place of pink.
- BMP labels in three colors, with rows of letter-like shapes and a barcode, were missed too. In black on
  white, `old` with one pixel changed was "97% like new", and an unrelated label was "100% like new".

**4. An edited copy of the current sheet is said to be nearest to the old one.**

```sh
seq -f 'ingredient %g,0.5%%' 1600 > m/old; seq -f 'ingredient %g,0.5%%' 1640 > m/new
sed '0~400s/0.5%/0.7%/' m/new > t/US/a; supersede m t
```
- **Right:** like `new`, since SPEC.md asks for the nearest edition. It differs from `new` in 4 bytes,
  and from `old` in those 4 and 40 whole lines.
- **Seen:** `97% like old`, so an up-to-date sheet looks outdated.
- I saw it where the two editions' sizes lie on either side of 32 KB, 256 KB or 2 MB. Pairs of about
  3, 20 and 60 KB were right.

### For the owner to decide
I saw each of these, with the names in README.md's history. The documents allow them, or don't say.

*A file may get the wrong bytes:*
- If a successor is still being written into MASTERS, and that stalls, the part that's there is handed
  out, with exit code 0. Once the master is whole, those copies are no longer exact, and ones under half
  its size get no line. An undo gives them back.
- Another team's masters' folder on the drive, with its own `history.txt`, is treated as a buyer's. Its
  old edition was replaced, since the US one lay beside it, and its history was then refused.
- Beside `label_US` and `label_JP`, `sheet` is unclear. Once `label_JP` is edited, `sheet` gets the US edition.
- `Brazil/label.jp2` gets Japan's edition, by its extension.
- A name that only looks like `shipped` isn't finished, as with a zero-width space after it.

*An outdated copy may go unnoticed, with exit code 0:*
- One stray `B-L 1.pdf` in a folder above the drive makes all of it `finished`. The line doesn't name that file.
- A buyer's symbolic link to an old edition in MASTERS, or to a folder outside the drive, gets no line.
  Nor does a copy in a .zip, or an edited Word file whose text is in `word/document2.xml`.
- After the `drive` line is moved up a level, an undo of an earlier run on the same TREE prints
  `no copies found`, and restores nothing.

*Other things:*
- If two Word editions differ only in a picture, an edited copy of the old one is said to be like the new one.
- `flock t supersede --apply m t`, as a cron job might have it, waits for its own lock, and prints nothing.
