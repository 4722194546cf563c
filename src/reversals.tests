import io
import system { FakeDisk }

with Fs, Disk, FileInfo, FileControl = FakeDisk.new()

test "the first of an undo's rules that fits decides" {
  io.make_folders("m")
  io.save("m/history.txt", "market USA\nfinished folder shipped\nedition other\nedition renamed")
  io.save("m/other", "water 71%")
  io.save("m/renamed", "water 70%")
  today = masters.load("m")

  is_old_listed = each(true, false)
  entry = Entry {
    path: "US/a",
    market: "USA",
    old_edition: "other",
    new_edition: "draft",
    old_contents: if is_old_listed {
      today.contents[1]
    } else {
      Contents { size: 9, digest: [1; 32] }
    },
    new_contents: Contents { size: 9, digest: [2; 32] },
  }

  facts = CopyFacts {
    status: each(some(Status.open), some(Status.finished), some(Status.maybe_finished("x")), none),
    contents: each(some(entry.old_contents), some(entry.new_contents), none),
    linkage: each(Linkage.all),
  }

  rules: List<(Bool, Verdict)> = [
    (facts.status == :finished, :finished),
    (facts.status == :maybe_finished("x"), :maybe_finished("x")),
    (facts.contents == entry.old_contents, :original),
    (facts.contents is none, :changed),
    (not is_old_listed, :edition_lost),
    (facts.linkage is :linked, :linked),
    (facts.linkage is :unknown, :held),
    (facts.status is none, :changed),
    (true, :restore(Reversal { entry, edition: 1 })),
  ]
  expect judge(today, entry, facts) == rules.first_where(rule => rule.0)?.1
}
