import system { FakeDisk }

with Fs, Disk, FileInfo, FileControl = FakeDisk.new()

test "what's saved is loaded again after a power cut" (earlier: List<Entry>, entries: List<Entry>) {
  io.make_folders("state")
  save("state", earlier)
  save("state", entries)
  Disk.restart(0)
  expect load("state") == entries
}
