import system { FakeDisk, OpenFile }

// A disk on which a write that the power cuts short may leave garbage.
pub fn garbling_disk() -> FakeDisk {
  var disk = FakeDisk.new()
  disk.garbles_torn_writes = true
  disk
}

// Wraps a disk, and fails any read that touches one of these 512-byte sectors.
pub data BadSectors { sectors: List<Int> }

fn BadSectors.spoil(self, at: Int, size: Int) -> Bool {
  @sectors.any(sector => at < (sector + 1) * 512 and sector * 512 < at + size)
}

pub BadSectors is Disk {
  fn read_at(self, file: OpenFile, at: Int, edit into: [u8]) -> Disk.read_at {
    if @spoil(at, into.size) { :failed(:other) } else { Disk.read_at(file, at, edit into) }
  }

  fn read_at_yielding(self, file: OpenFile, at: Int, edit into: [u8]) -> Disk.read_at_yielding {
    if @spoil(at, into.size) { :failed(:other) } else { Disk.read_at_yielding(file, at, edit into) }
  }

  forward open, open_like, open_to_change, open_above, save_target, draft, draft_in_turn, draft_like
  forward create_to_replace, publish, copy_range, write_at, sync, sync_yielding, resize, reserve
  forward truncate_and_reopen, size, stat_file, lock, is_locked, sync_parent, unlink, keep_open
  forward free_space, close, real_path
}
