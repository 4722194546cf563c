# Reviews

## 2027-01-09, at 0c97d78
I read the code and ran the built program as root on a local disk. I tried odd names (CP949, a Mac's
Hangul, control characters, 255 bytes), paths over 4,096 bytes, a history from Windows, skipped folders,
hard links in 300 folders, and chains and loops of symbolic links. I edited files and renamed folders
during a run, ran four applies at once, killed one and undid them all. I also tried a record that was cut
short, 30,000 damaged workbooks, and 300 buyers who link to 2,000 copies. I didn't try an ordinary user,
NFS or SMB, or a power cut.

### Bugs
**1. A finished shipment is rewritten if the top of the search becomes it during a run, and a new folder
takes its place.** Here `flock` only makes the run wait, so that it happens every time:

```sh
mkdir -p m t/Acme_US
printf 'market USA US\nfinished folder *선적완료*\nedition old\nedition new replaces old\n' > m/history.txt
echo old > m/old; echo new > m/new; cp m/old t/Acme_US/a
flock t/Acme_US sleep 3 & sleep 0.5
supersede --apply m t/Acme_US & sleep 1
mv t/Acme_US 't/Acme_US 선적완료'; mkdir t/Acme_US    # shipped, and the next order is begun
wait; cat t/*선적완료/a
```
- **Right:** `a` keeps `old`, and is `failed`. SPEC.md says that files in finished shipments keep their
  bytes. README.md says so even of one that's finished during a run, apart from the instant before a trade.
- **Seen:** `a` has `new`. The run prints `replaced  t/Acme_US/a`, where there's no such file, and exits
  with 0. This history has no `records` line, so there's no undo.
- It lasts for the rest of the run, and needs no lock. With 3,000 copies and the rename half a second in,
  all 2,344 that were left were replaced inside the shipment. Moving TREE to `t/shipped/PO17` does the same.
- With a `drive` line, it happens to an apply or an undo if the drive's own top is renamed and made again.
  The copies were spared if the renamed folder was below the top, or no new one took its place.

**2. A copy whose lines end in CR alone isn't reported as edited** (minor). Take README.md's example, and
add `tr '\n' '\r' < masters/cream-2025.txt > buyers/Nova/mac.txt`. Excel's "CSV (Macintosh)" saves so.
- **Right:** `edited`, "100% like cream-2025.txt", as with CR LF. NOTES.md says "Line endings don't count".
- **Seen:** no line, and it isn't counted, so an outdated sheet goes unnoticed. The same went for sheets
  of 259 bytes, 5 KB and 143 KB, and for one that also had an ingredient changed.

### For the owner to decide
README.md or NOTES.md allows each of these. I saw them all, with the names in README.md's history.

*A buyer may get the wrong market's edition:*
- These folders got the US edition: `미국외국가`, `미국외지역`, `미국이외국가`, `미국 빼고`, `ex-US`, `US excluded`,
  `outside US`, `US/nonUS`, `Brazil/US$ prices`, `미국일본공용` and `미국/대일본수출`. With spaces, `미국 외 국가` and
  `미국 일본 공용` are unclear. If the market is written `*미국*`, `비미국` gets it too, though NOTES.md says
  that this name mentions no market.
- `JP/docs` links to a folder outside the drive, where a link leads back to `US/a`. That copy is replaced,
  so the Japanese buyer sees the US edition.

*What a shipment or a backup shows may change:*
- `US/Acme/PO1` links to a shipment that's archived outside the drive, with its `SHIPPED.txt`, and a link
  there leads back to a live copy. The copy is replaced. So is one that a shipment inside MASTERS links to.
- `Acme/shipped/docs -> ..` protects nothing, so `shipped/docs/a` shows the new edition.
- `US/.svn/l -> ../L/live` shows the new edition (NOTES.md's second open question).
- If `백업 2025` is a link to a folder of the drive, the copies there are replaced.
- A slip in a `skip` name is never warned of. `skip folder 백업` misses `백업 2025`, and a full-width space
  between two names makes them one, so neither is skipped. After such a slip in a `finished` line, only
  a preview warns, and an apply rewrites the shipments.
- Without a `drive` line, a run on `t/US` replaces a copy that `t/shipped` links to, and a run on a backup
  replaces its copies.

*Other things:*
- If a record of three copies is cut in half, as by a bad copy, an undo prints `1 restored` and exits
  with 0. It doesn't say that the record has no last line, and the other two keep the new edition.
- A file that was copied after the run keeps the new edition through an undo, and gets no line.
- If the successor is a PDF, `a.ai` gets a PDF's bytes under its old name.
- One looping link in a shipment in a backup (`k -> k/x`) holds every copy on the drive.
- An apply's time grows with the square of a folder's size. 16,000 copies in one folder took 76 seconds,
  though their preview took 0.1.
