// The turn that people get once wheelchairs have kept them out for a long wait.

import ../fixtures { down, lift_at, wheelchair }
import ../sim/timeline { Timeline }

test "a turn is forgotten unless the button is pressed again within a minute" {
  var day = Timeline([lift_at(5), lift_at(5)])
  day.tell(0, 1, :out_of_service)
  day.press(0, down(5))
  day.press(0, wheelchair(down(5)))
  day.tell(3, 0, :weighed(900))
  day.tell(3, 0, :pressed(0))
  day.tell(17, 0, :out_of_service)
  pressed_again = each(76, 77)
  day.press(pressed_again, down(5))
  day.press(110, wheelchair(down(5)))
  day.tell(110, 1, :in_service)

  expect day.first_second(seen => seen.cars[0].doors_are_shut) == 16
  expect day.first_second(seen => seen.cars[1].audience is not none) == 112

  (audience, still_waiting) = (day.referee.cars[1].audience, day.referee.calls.keys())
  if pressed_again == 76 {
    expect audience == :everyone and still_waiting == [wheelchair(down(5))]
  } else {
    expect audience == :wheelchairs_only and still_waiting == [down(5)]
  }
}
