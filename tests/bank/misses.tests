// What follows when a loaded car opens for a call, and nobody gets in.

import /src/settings { Settings }
import ../fixtures { down, lift_at, trip, up, wheelchair }
import ../sim/timeline { Timeline }

test "a last resort goes straight to its missed call" {
  var day = Timeline([lift_at(2)])
  has_trolley = each(false, true)
  if has_trolley { day.tell(0, 0, :weighed(800)) }
  day.press(0, up(2))
  day.tell(3, 0, :pressed(5))
  day.press(9, up(2))
  day.press(15, down(4))

  expect day.first_second(seen => seen.cars[0].floor == 4 and seen.cars[0].direction == :down) == 26
  expect day.referee.cars[0].task == if has_trolley { :move(:down) } else { :stop }
  if has_trolley {
    expect day.first_second(seen => not seen.calls.has(up(2))) == 34
  }
}

test "any car goes straight to a missed call that has waited 5 minutes" {
  var day = Timeline([lift_at(2), lift_at(5)])
  day.tell(0, 1, :out_of_service)
  day.tell(0, 0, :weighed(1000))
  day.press(0, up(2))
  day.tell(9, 0, :out_of_service)
  day.press(9, up(2))
  day.press(200, down(4))
  comes_back = each(306, 307)
  day.tell(comes_back, 1, :in_service)

  expect day.first_second(seen => seen.cars[1].floor == 4) == comes_back + 2
  expect day.referee.cars[1].task == if comes_back == 306 { :stop } else { :move(:down) }
}

test "a call that waits all through a stop is only missed again if it's the one button there" {
  var day = Timeline([lift_at(2)], Settings { send_empty_car: false })
  is_only_button = each(false, true)
  day.tell(0, 0, :weighed(800))
  day.press(0, if is_only_button { down(2) } else { trip(2, 0) })
  for second in [50, 59] { day.press(second, down(2)) }
  day.press(60, wheelchair(down(2)))
  day.tell(74, 0, :blocked)
  day.press(74, wheelchair(down(2)))

  day.play_through(74)
  expect day.referee.cars[0].audience == :everyone and day.referee.calls.keys() == [down(2)]
  expect day.first_second(seen => seen.cars[0].doors_are_shut) == 80
  expect day.referee.calls.keys() == [down(2)]
  expect day.first_second(seen => seen.cars[0].task == :open)
    == if is_only_button { 152 } else { 108 }
}
