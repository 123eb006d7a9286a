// Rushes that never end, with any settings, cars that differ and people of different weights.

import /src/settings { CarSpec, Settings }
import ./fixtures { at }
import ./referee { Referee }
import ./sim/any_rush { Kind, draw_rush }
import ./sim/rush { Queue, Queuing, Rush }
import ./sim/traffic { Habits, wheelchair_weight }

const late = Habits { presses_late: true }

fn car_of(capacity: Int) -> CarSpec { CarSpec { capacity, start_floor: 0 } }

// Someone on floor 2, who turns up below a crowd on floor 5. They're all going to floor 0.
fn below_a_crowd(weight: Int) -> List<Queue> {
  var below = Queue { ..Queue(2, 0, [weight]), gap: 24h }
  below.front.appears_at = at(30)
  [Queue(5, 0, [75]), below]
}

test "someone below a crowd gets in, though each car arrives 25 kg short of full" {
  settings = Settings { full_percent: each(80, 99, 100) }
  referee = Referee.new(6, List.filled(each(1..=4), car_of(1600)), settings)
  queuing = Queuing { presses_again_after: each(0s, 10s, 30s), steps_in_and_out: each(false, true) }
  var rush = Rush(referee, below_a_crowd(75), queuing)
  rush.expect_waits_within(3m)
}

test "someone below a crowd gets in, though they need more of a small car than it keeps free" {
  var rush = Rush(Referee.new(6, [car_of(290)], Settings {}), below_a_crowd(each(75, 290)))
  rush.expect_waits_within(3m)
}

test "a car with a trolley left in it doesn't keep another from coming" {
  cars = [CarSpec { capacity: 1600, start_floor: 2 }, car_of(1600)]
  var referee = Referee.new(6, cars, Settings { full_percent: 100 })
  referee.tell(0, :weighed(1550))
  var rush = Rush(referee, below_a_crowd(75), Queuing { presses_again_after: each(0s, 10s) })
  rush.expect_waits_within(3m)
}

test "no floor is starved when riders only press once the doors have shut" {
  (fleet, queues) = each(
    (2, [Queue(2, 1, [75]), Queue.wheelchairs(1, 2), Queue(0, 1, [75])]),
    (3, [Queue(0, 2, [75]), Queue(2, 0, [75]), Queue.wheelchairs(1, 2)]),
  )

  cars = List.filled(fleet, CarSpec { ..car_of(1000), wheelchair_space: wheelchair_weight })
  var rush = Rush(Referee.new(3, cars, Settings {}), queues, habits: late)
  rush.expect_waits_within(10m)
}

fn expect_everyone_gets_in(seed: u64, kind: Kind = Kind {}) {
  var rush = draw_rush(seed, kind)
  limit = rush.longest_allowed_wait()
  rush.expect_waits_within(limit)
}

test "everyone gets in, whatever the settings, the cars and the weights" (seed: u64) {
  expect_everyone_gets_in(seed)
}

test "everyone gets in, though people are slow to get out" (seed: u64) {
  expect_everyone_gets_in(seed, Kind { leaving: :slowly })
}

test "everyone gets in, though people are slow enough to stall cars that weigh late" (
  seed: u64,
  presses_late: Bool,
  has_skips: Bool,
) {
  expect_everyone_gets_in(seed, Kind {
    has_skips,
    leaving: :slowly_and_weighed_late,
    habits: Habits { presses_late },
  })
}

test "everyone that a car could take gets in, though no car may ever be empty" (seed: u64) {
  expect_everyone_gets_in(seed, Kind { fixed_loads: :attendant })
}

test "wheelchairs get in beside an attendant that the planner allowed for" (seed: u64) {
  expect_everyone_gets_in(seed, Kind { fixed_loads: :attendant_allowed_for(each(80, 1600)) })
}

test "everyone else gets in, though someone who never fits keeps pressing" (seed: u64) {
  expect_everyone_gets_in(seed, Kind {
    fixed_loads: each(:in_some_cars, :attendant),
    has_freight: true,
  })
}

test "everyone gets in, though riders only press once the doors have shut" (seed: u64) {
  expect_everyone_gets_in(seed, Kind { leaving: each(:together, :slowly), habits: late })
}

test "a car with a trolley doesn't take a call back while it's open for another" {
  expect_everyone_gets_in(each(28, 1508))
}

test "two cars with trolleys don't take turns to open in vain" { expect_everyone_gets_in(14185) }

test "cars that stall at each busy stop don't hand a call around forever" {
  expect_everyone_gets_in(45182)
}

test "cars that slow people stall don't hand a call around forever" {
  expect_everyone_gets_in(each(12, 556, 1685, 1981), Kind {
    leaving: each(:slowly, :slowly_and_weighed_late),
  })
}

test "a car with a trolley doesn't use a call up while a roomier one is stalled" {
  expect_everyone_gets_in(each(1138, 2052, 5973, 8542, 33954), Kind {
    leaving: each(:slowly, :slowly_and_weighed_late),
  })
}

test "a roomy car that found nobody doesn't make every car seem too tight" {
  expect_everyone_gets_in(each(17719, 35072, 43806, 81731), Kind { leaving: :slowly })
}

test "a car that's pressed for in vain still takes those who are going the other way" {
  expect_everyone_gets_in(each(60917, 110312, 158833))
}

test "a wheelchair that never fits doesn't hold a car until it stalls" {
  expect_everyone_gets_in(each(55, 875), Kind { has_freight: true })
}

test "someone who never fits doesn't outrank everyone, though each car comes with a rider" {
  expect_everyone_gets_in(35848, Kind { has_freight: true })
}

test "the others get in during a short dwell after a wheelchair, while another car is emptying" {
  expect_everyone_gets_in(each(19553, 30988), Kind { has_freight: true, leaving: :slowly })
}

test "a stream of wheelchairs doesn't keep out the others at its floor" {
  cars = [CarSpec { ..car_of(each(320, 1600)), wheelchair_space: wheelchair_weight }]
  referee = Referee.new(3, cars, Settings { full_percent: each(1, 80) })
  queuing = Queuing { presses_again_after: each(0s, 30s) }
  var rush = Rush(referee, [Queue.wheelchairs(2, 0), Queue(2, 0, [75])], queuing)
  rush.expect_waits_within(4m)
}

test "a wheelchair that gets in doesn't hide that the others there didn't fit" {
  expect_everyone_gets_in(each(14358, 57311))
}

test "the others get in, and the car leaves, though the wheelchair button is pressed in vain" {
  settings = Settings { send_empty_car: false, wheelchair_dwell: each(1s, 12s, 59s) }
  cars = [CarSpec { ..car_of(1000), wheelchair_space: wheelchair_weight }]
  var referee = Referee.new(3, cars, settings)
  referee.tell(0, :weighed(each(0, 80, 700)))

  in_vain = Queue { ..Queue.wheelchairs(1, 0), is_left_out: true }
  queues = [Queue(1, 0, [75]), in_vain, Queue(1, 2, [75]), Queue(2, 0, [75])]
  var rush = Rush(referee, queues, Queuing { presses_again_after: each(0s, 10s, 30s) })
  rush.expect_waits_within(10m)
}

test "everyone that a car suits gets in, whatever floors the cars skip" (seed: u64) {
  expect_everyone_gets_in(seed, Kind { has_skips: true, pushes_in: each(false, true) })
}

test "everyone gets in with skips, though people are slow or press late" (seed: u64) {
  is_slow = each(false, true)
  expect_everyone_gets_in(seed, Kind {
    has_skips: true,
    leaving: if is_slow { :slowly } else { :together },
    habits: Habits { presses_late: not is_slow },
  })
}

test "everyone else gets in with skips, an attendant and someone who never fits" (seed: u64) {
  expect_everyone_gets_in(seed, Kind {
    has_skips: true,
    fixed_loads: :attendant,
    has_freight: true,
  })
}

test "turns that another car keeps earning don't use up the only car for a wheelchair" {
  expect_everyone_gets_in(1402, Kind { has_skips: true, pushes_in: true, habits: late })
  expect_everyone_gets_in(10667041646557196280, Kind { has_skips: true, pushes_in: true })
}

test "a tight car that keeps opening in vain doesn't shut out the only one that's roomy enough" {
  expect_everyone_gets_in(33502, Kind { has_skips: true, leaving: each(:together, :slowly) })
  expect_everyone_gets_in(20453, Kind { has_skips: true, leaving: :slowly })
}

test "a tight car that keeps coming for another destination doesn't put off a missed call forever" {
  expect_everyone_gets_in(54813, Kind { has_skips: true, leaving: :slowly, habits: late })
}

test "wheelchairs get in, though riders are slow to get out and crowds push in" (seed: u64) {
  expect_everyone_gets_in(seed, Kind { has_two_crowds: true, pushes_in: true, leaving: :slowly })
}

test "a wheelchair's time doesn't run out at every visit, while riders are getting out" {
  expect_everyone_gets_in(1169000073991494542, Kind {
    has_two_crowds: true,
    pushes_in: true,
    leaving: :slowly,
  })
}

test "everyone gets in, however the load is reported before riders press late" (
  seed: u64,
  shares_doorway: Bool,
) {
  expect_everyone_gets_in(seed, Kind {
    has_two_crowds: true,
    leaving: if shares_doorway { :slowly } else { :together },
    habits: Habits {
      presses_late: true,
      reweighing: if shares_doorway { :nothing } else { :flickers(Int(seed % 2)) },
      shares_doorway,
    },
  })
}

test "riders who are weighed again before they press aren't taken for a trolley" {
  expect_everyone_gets_in(254, Kind {
    has_two_crowds: true,
    habits: Habits { presses_late: true, reweighing: :flickers(each(0, 1)) },
  })
}

test "everyone gets in, though every car has a trolley and some people walk away" (
  seed: u64,
  presses_late: Bool,
  has_skips: Bool,
) {
  expect_everyone_gets_in(seed, Kind {
    has_skips,
    fixed_loads: :trolleys,
    habits: Habits { presses_late },
  })
}

test "a car with a trolley keeps room for a call that it missed" {
  expect_everyone_gets_in(85899346170, Kind { fixed_loads: :trolleys })
}

test "a missed call's car comes with room, though riders press once it has set off the other way" {
  seed: u64 = each(4376, 12943, 15104, 40625)
  expect_everyone_gets_in(seed, Kind { fixed_loads: :trolleys, habits: late })
  expect_everyone_gets_in(1079, Kind { has_skips: true, fixed_loads: :trolleys, habits: late })
}

test "a tight car that takes others doesn't use up the turn of a missed call that it passes over" {
  seed: u64 = each(4150, 12043, 36539, 54104)
  expect_everyone_gets_in(seed, Kind { has_skips: true, fixed_loads: :trolleys })
}
