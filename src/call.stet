import ./direction { Direction }
import ./misses { Missed }
import ./rules { has_no_repeats, is_news }

pub type Need = standard | wheelchair

// A button in a hall. Pressing it again while its call is waiting changes nothing.
pub data Call {
  floor: Int,
  direction: Direction,
  need: Need = :standard,
  // Where the caller is going. It decides which cars suit the call, and makes no stop. Calls that
  // differ in it are different calls.
  destination: Int? = none,
}

// A call that hasn't been answered yet.
pub data Waiting {
  // This is none if no car can serve the call.
  owner: Int? = none,
  // From this time on, the owner keeps room for the call.
  due: Moment,
  // How many more times a review may move the call once it's due. Without a limit, cars can pass
  // it back and forth forever, each one being freed for a crowd just before it gets there.
  moves_left: Size = 2,
  // How many more owners it may lose in other ways, once it's due, before it keeps to the first car
  // that can serve it. Cars that stall at each busy stop, or fill and shut before anyone has
  // pressed a floor, could otherwise hand it around forever.
  losses_left: Size = 3,
  // This is none unless a loaded car has lately opened for the call, and taken nobody.
  missed: Missed? = none,
}

pub type Calls = Map<Call, Waiting>

pub type Status =
  // The call now belongs to this car, and to no other.
  | assigned(Int)
  // No car can serve the call. It goes on waiting, and is assigned as soon as one can.
  | unservable
  // This car is at the floor with its doors open, and the call is over. Anyone who doesn't get in
  // has to press again.
  | answered(Int)

// News of a call, which is given whenever its status changes.
pub data Notice { call: Call, status: Status }

pub fn Call.is_at(self, floor: Int, direction: Direction) -> Bool {
  @floor == floor and @direction == direction
}

// Returns true if people who got in for this call could still be there when the car reaches the
// other.
pub fn Call.is_upstream_of(self, other: Call) -> Bool {
  @direction == other.direction and @direction.leads(@floor, other.floor)
}

// Returns true if a car that's keeping room for this call mustn't stop for the other.
pub fn Call.shuts_out(self, other: Call) -> Bool {
  match @need {
    :standard => other.is_upstream_of(self)
    :wheelchair => other.need is :standard or not other.is_at(@floor, @direction)
  }
}

pub fn Waiting.status(self) -> Status {
  if @owner is some(car) { :assigned(car) } else { :unservable }
}

// Adds a notice for each call that's new or has changed hands.
pub fn report_changes(before: Calls, after: Calls, edit notices: List<Notice>) {
  proved require has_no_repeats(notices), every notice in notices { not after.has(notice.call) }

  claim (old notices).is_prefix_of(notices) and has_no_repeats(notices)
  claim every notice in notices {
    (old notices).has(notice)
      or if before.get(notice.call) is some(earlier) { is_news(notice.status, earlier) }
  }

  claim every notice in notices {
    (old notices).has(notice)
      or (after.has(notice.call) and notice.status == after[notice.call].status())
  }

  claim every call, waiting in after {
    (before.get(call) is some(earlier) and earlier.owner == waiting.owner)
      or notices.has(Notice { call, status: waiting.status() })
  }

  for call, waiting in after {
    invariant has_no_repeats(notices), every notice in notices { not _rest.has(notice.call) }

    if before.get(call) is some(earlier) and earlier.owner == waiting.owner { continue }
    notices.push(Notice { call, status: waiting.status() })
  }
}
