import system { FakeDisk }

// A disk on which a write that the power cuts short may leave garbage.
pub fn garbling_disk() -> FakeDisk {
  var disk = FakeDisk.new()
  disk.garbles_torn_writes = true
  disk
}
