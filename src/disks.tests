import system { FakeDisk, OpenFile }
import tasks

// A disk on which a write that the power cuts short may leave garbage.
pub fn garbling_disk() -> FakeDisk {
  var disk = FakeDisk.new()
  disk.garbles_torn_writes = true
  disk
}

// Wraps a disk, and fails any read that touches one of these 512-byte sectors.
pub data BadSectors { sectors: List<Int> }

fn BadSectors.spoil(self, at: Int, size: Int) -> Bool {
  @sectors.any(sector => at < (sector + 1) * 512 and sector * 512 < at + size)
}

pub BadSectors is Disk {
  fn read_at(self, file: OpenFile, at: Int, edit into: [u8]) -> Disk.read_at {
    if @spoil(at, into.size) { :failed(:other) } else { Disk.read_at(file, at, edit into) }
  }

  fn read_at_yielding(self, file: OpenFile, at: Int, edit into: [u8]) -> Disk.read_at_yielding {
    if @spoil(at, into.size) { :failed(:other) } else { Disk.read_at_yielding(file, at, edit into) }
  }

  forward open, open_like, open_to_change, open_above, save_target, draft, draft_in_turn, draft_like
  forward create_to_replace, publish, copy_range, write_at, sync, sync_yielding, resize, reserve
  forward truncate_and_reopen, size, stat_file, lock, is_locked, sync_parent, unlink, keep_open
  forward free_space, close, real_path
}

// Wraps a disk, so that each long read, as in a pass over the slots, and each sync takes a while.
pub data SlowDisk { read: Duration, sync: Duration }

pub SlowDisk is Disk {
  fn read_at_yielding(self, file: OpenFile, at: Int, edit into: [u8]) -> Disk.read_at_yielding {
    _ = tasks.sleep(@read)
    Disk.read_at_yielding(file, at, edit into)
  }

  fn sync_yielding(self, file: OpenFile, whole: Bool) -> Disk.sync_yielding {
    _ = tasks.sleep(@sync)

    // The simulated machine adds a delay of its own to a sync that yields.
    if Disk.sync(file, whole) is :failed(reason) { :failed(reason) } else { :done }
  }

  forward open, open_like, open_to_change, open_above, save_target, draft, draft_in_turn, draft_like
  forward create_to_replace, publish, copy_range, read_at, write_at, sync, resize, reserve
  forward truncate_and_reopen, size, stat_file, lock, is_locked, sync_parent, unlink, keep_open
  forward free_space, close, real_path
}
