// When a car counts as stalled, and which loads put that off.

import ../fixtures { big_lift, down, lift, lift_at, up }
import ../sim/timeline { Timeline }

test "a car that fills and then empties at one stop stalls, until its doors have shut" {
  var day = Timeline([big_lift])
  day.press(0, up(0))
  day.press(2, down(4))
  for step in 1..=90 {
    day.tell(1 + 2 * step, 0, :blocked)
    day.tell(1 + 2 * step, 0, :weighed(75 * min(step, 90 - step)))
  }

  expect day.first_second(seen => seen.calls.get(down(4)) == :unservable) == 151
  expect day.first_second(seen => seen.calls.get(down(4)) == :assigned(0)) == 187
  expect day.referee.cars[0].doors_are_shut
}

test "a drifting scale hides jammed doors until it stops drifting" {
  var day = Timeline([lift, lift_at(11)], floors: 12)
  day.jam(0)
  day.press(0, up(0))
  day.tell(2, 0, :weighed(750))
  day.tell(2, 0, :pressed(5))
  day.press(2, up(1))
  for second in 3..=302 { day.tell(second, 0, :weighed(748 + second)) }

  expect day.first_second(seen => seen.calls.get(up(1)) == :assigned(1)) == 362
}
