// Whether a car is getting anywhere. This covers doors that are held, an overload that nobody
// relieves, and a breakdown that nobody reports.

pub type Progress {
  // When the car last reached a floor, or was free to leave one.
  pub readonly stop_began_at: Moment = Moment.epoch(),
  // When it last did that, or had a load that counts. A stall is timed from then.
  pub readonly got_somewhere_at: Moment = Moment.epoch(),
  pub readonly is_stalled: Bool = false,
  // A load only counts if it's outside these two, which start again at each stop. The lowest
  // includes the load that the car opened with.
  pub readonly lowest_at_stop: Int = 0,
  pub readonly highest_since_lowest: Int = 0,
}

pub fn Progress.new() -> Progress { Progress {} }

pub fn Progress.open_with(edit self, load: Int) {
  (@lowest_at_stop, @highest_since_lowest) = (load, load)
}

// Takes in a load that's reported while the doors are open. One that only goes back and forth may
// be a flickering scale, and mustn't hide jammed doors.
pub fn Progress.note_load(edit self, load: Int, now: Moment) {
  if @lowest_at_stop <= load <= @highest_since_lowest { return }
  (@lowest_at_stop, @highest_since_lowest) = (min(load, @lowest_at_stop), load)
  @got_somewhere_at = now
}

pub fn Progress.watch(edit self, is_free_to_go: Bool, now: Moment, stall_time: Duration) {
  if is_free_to_go { (@stop_began_at, @got_somewhere_at) = (now, now) }
  @is_stalled = now - @got_somewhere_at >= stall_time
}
