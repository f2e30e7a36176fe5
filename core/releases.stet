// Decides when the snapshots give back their spare room. Keeping it for a while lets one burst of
// writes reuse the room of the one before. All of it is given back at either of two times:
// - It's been `max_snapshots` snapshots since it last was.
// - A wipe has just been forgotten or undone. One can save as much as the whole heap, which is too
//   much room to keep even for that long.

// README.md promises that this is at most 300.
const max_snapshots = 256

pub type Schedule {
  // The room is given back when this reaches 0. Frame numbers wouldn't do for it, since rollbacks
  // can keep them from advancing.
  snapshots_left: Int = max_snapshots,

  // For each wipe that can still be undone, the frame that came before it, in ascending order.
  wipes: Deque<Int> = Deque(),
}

pub fn Schedule.new() -> Schedule { Schedule {} }

pub fn Schedule.note_wipe(edit self, newest_frame: Int) {
  if @wipes.last() != newest_frame { @wipes.push_back(newest_frame) }
}

// Returns whether to give the room back, after a snapshot that leaves this frame the oldest.
pub inline fn Schedule.note_snapshot(edit self, oldest_frame: Int) -> Bool {
  @snapshots_left -= 1
  while @wipes.first() is some(before_wipe) and before_wipe < oldest_frame {
    @wipes.pop_front()
    @snapshots_left = 0
  }

  @restart_if_due()
}

// Returns whether to give the room back, after a rollback to this frame.
pub inline fn Schedule.note_rollback(edit self, frame: Int) -> Bool {
  while @wipes.last() is some(before_wipe) and before_wipe >= frame {
    @wipes.pop_back()
    @snapshots_left = 0
  }

  @restart_if_due()
}

inline fn Schedule.restart_if_due(edit self) -> Bool {
  if @snapshots_left > 0 { return false }
  @snapshots_left = max_snapshots
  true
}
