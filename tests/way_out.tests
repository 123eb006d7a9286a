// Crowds that leave for floor 0, and push in ahead of wheelchair users whenever they may.

import random
import /src/settings { CarSpec, Settings }
import ./fixtures { at, lift_at }
import ./referee { Referee }
import ./sim/crowd { Crowd, Pace }
import ./sim/traffic { Person }

const pace = Pace {
  tasks_end: :as_soon_as_possible,
  doorway_time: 1s,
  leaves_together: true,
  keeps_pressing: true,
}

const top_lift = lift_at(5)

fn leaver(from: Int, seconds: Int) -> Person { Person { from, to: 0, appears_at: at(seconds) } }

fn wheelchair_user(from: Int, seconds: Int) -> Person {
  Person { ..leaver(from, seconds), need: :wheelchair, weight: 300 }
}

fn carry_out(take referee: Referee, people: [Person]) -> Crowd {
  var crowd = Crowd(referee, pace, people)
  crowd.carry_everyone()
  crowd
}

test "a wheelchair is served in a rush, though every car has an attendant" {
  var referee = Referee.new(6, List.filled(4, CarSpec { ..top_lift, empty_load: 80 }), Settings {})
  for car in 0..4 { referee.tell(car, :weighed(80)) }

  crowd = List.filled_by(600, i => leaver([1, 2, 3, 5][i % 4], 3 * i))
  exit = carry_out(referee, crowd + [wheelchair_user(4, 60)])
  [answer] = exit.traffic.referee.wheelchair_answers else panic("the call should be answered once")
  expect answer.at <= at(60) + 5m and answer.load == 80
}

test "a wheelchair gets into the first car that answers it, ahead of a thousand people" {
  crowd = List.filled(1000, leaver(5, 0))
  wheelchair = wheelchair_user(5, 30)
  exit = carry_out(Referee.new(6, [top_lift], Settings {}), crowd + [wheelchair])
  [answer] = exit.traffic.referee.wheelchair_answers else panic("the call should be answered once")
  expect answer.at <= at(30) + 2m
}

test "no call is unservable in an exit by two cars that take over a minute to fill" {
  crowd = List.filled_by(1500, i => leaver(1 + i % 5, i * 900 / 1500))
  referee = Referee.new(6, List.filled(2, CarSpec { ..top_lift, capacity: 5000 }), Settings {})
  expect carry_out(referee, crowd).time_unservable == 0s
}

type Fleet = Int where 1 <= it <= 3

test "no crowd takes a wheelchair's car" (fleet: Fleet, send_empty_car: Bool, seed: u64) {
  var rng = random.new(seed)
  crowd = List.filled_by(100, _ => leaver(3 + rng.below(3), rng.below(60)))
  wheelchair = wheelchair_user(3 + rng.below(3), rng.below(120))
  referee = Referee.new(6, List.filled(fleet, top_lift), Settings { send_empty_car })

  // They may get into some other car before any has answered them.
  exit = carry_out(referee, crowd + [wheelchair])
  expect exit.traffic.referee.wheelchair_answers.size <= 1
}
