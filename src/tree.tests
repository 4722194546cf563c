import system { FakeDisk }

with Fs, Disk, FileInfo, FileControl = FakeDisk.new()

test "a location begins with the top's own name" {
  io.make_folders("all/미국")
  expect Tree.open_to_read("all/미국/.").drive.location("Acme/2026") == ["미국", "Acme", "2026"]
}
