// Keeps a car for a wheelchair until that's in, without letting one that never gets in hold the
// car. Where a method takes `boarded`, that's the load that has got in at this stop and stayed.

pub type Keeping =
  // The car will be kept, if it answers a wheelchair call.
  | free
  // It's kept until this time, unless its load rises first. Riders who get out put the time off.
  | until(Moment)
  // It was kept in vain, and won't be again.
  | spent
  // It's the others' turn, so wheelchair calls wait for the next boarding.
  | yielded

// This lasts for one stop.
pub type WheelchairHold {
  pub readonly keeping: Keeping = :free,
  // The doors stay open until this time, even once the wheelchair is in.
  pub readonly doors_open_until: Moment = Moment.epoch(),
  // The most that had got in when a wheelchair call was answered, or none if none has been.
  pub readonly boarded_at_answer: Int? = none,
  // Whether the car has been kept afresh, with no more load than the time before.
  has_retried: Bool = false,
}
  claim if @keeping is :until(end) { end <= @doors_open_until and @boarded_at_answer is not none }
  claim if @keeping is :spent or @has_retried { @boarded_at_answer is not none }

pub fn WheelchairHold.new() -> WheelchairHold { WheelchairHold {} }

// Someone who backs out again gets one more try, or they could hold the car by trying forever.
pub fn WheelchairHold.may_keep(self, boarded: Int) -> Bool {
  @keeping is :free and not (@has_retried and @has_waited_in_vain(boarded))
}

// Returns true if a wheelchair call has been answered here, and nobody has got in and stayed since.
fn WheelchairHold.has_waited_in_vain(self, boarded: Int) -> Bool {
  @boarded_at_answer is some(earlier) and boarded <= earlier
}

// Notes that the car answers a wheelchair call. Pressing in vain adds no time, apart from the
// second try.
pub fn WheelchairHold.answer(edit self, boarded: Int, until: Moment) {
  (is_to_be_kept, is_in_vain) = (@may_keep(boarded), @has_waited_in_vain(boarded))
  if is_to_be_kept or not is_in_vain { @doors_open_until = max(@doors_open_until, until) }
  if not is_in_vain { @boarded_at_answer = boarded }
  if is_to_be_kept {
    (@keeping, @has_retried) = (:until(until), @has_retried or is_in_vain)
  } else if @keeping is :free {
    @keeping = :spent
  }
}

pub fn WheelchairHold.yield_to_others(edit self) {
  if @keeping is :free { @keeping = :yielded }
}

// Any rise in load is taken for the wheelchair.
pub fn WheelchairHold.note_rise(edit self, now: Moment) {
  if @is_running(now) { @keeping = :free }
}

// A wheelchair can't have the doorway until the riders are out, so its time starts again.
pub fn WheelchairHold.note_new_lowest(edit self, now: Moment, until: Moment) {
  if not @is_running(now) { return }
  (@keeping, @doors_open_until) = (:until(until), max(@doors_open_until, until))
}

// Notices that the time for which the car was kept has run out.
pub fn WheelchairHold.watch(edit self, now: Moment) {
  if @keeping is :until(end) and now >= end { @keeping = :spent }
}

fn WheelchairHold.is_running(self, now: Moment) -> Bool { @keeping is :until(end) and now < end }
