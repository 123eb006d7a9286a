// A miss can be a fluke, and mustn't rule out the only car with room for good.

import /src/call { Call }
import /src/settings { CarSpec, Settings }
import ./referee { Referee }

test "a car that missed a call gets it again, once a tighter one has missed it for a minute" {
  car = CarSpec { capacity: 1600, start_floor: 2 }
  call = Call { floor: 2, direction: :down }
  var referee = Referee.new(6, [car, car], Settings { full_percent: 100 })
  for index, trolley in [1000, 1550] { referee.tell(index, :weighed(trolley)) }

  // When the call was answered, and by which car. Nobody ever gets in.
  var answers = List<(Int, Int)>()
  for second in 0..=90 {
    if second > 0 { referee.wait(1s) }
    for index in 0..2 {
      was_waiting = referee.calls.has(call)
      referee.finish_task(index)
      if was_waiting and not referee.calls.has(call) { answers.push((second, index)) }
    }

    if second == 2 { referee.tell(0, :pressed(0)) }
    if second % 30 == 0 { referee.press(call) }
  }

  expect answers == [(1, 0), (31, 1), (65, 1)]
  expect referee.calls[call] == :assigned(0)
  expect referee.cars[0].floor == 2 and referee.cars[0].task == :open
}
