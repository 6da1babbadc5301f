import system { FakeDisk }

with Fs, Disk, FileInfo, FileControl = FakeDisk.new()

test "what's saved is loaded again after a power cut" (earlier: List<Entry>, entries: List<Entry>) {
  io.make_folders("state")
  save("state", "http://lab", earlier)
  save("state", "http://lab", entries)
  Disk.restart(0)
  expect load("state", "http://lab") == entries
}
