const top = 7

// Returns a bank with eight floors, and a car for ten people at each of the given floors.
fn bank_at(floors: [Int], settings: Settings = Settings {}) -> Bank {
  Bank.new(top + 1, floors.map(floor => CarSpec { capacity: 10, start_floor: floor }), settings)
}

fn Bank.tell(edit self, car: Int, event: CarEvent) -> Reply {
  @report(@now, :car(CarReport { car, event }))
}

fn Bank.wait(edit self, time: Duration) -> Reply { @report(@now + time, :tick) }

fn Reply.to(self, car: Int) -> Action? {
  @instructions.first_where(each => each.car == car)?.action
}

test "each car follows its own passengers" {
  var bank = bank_at([0, 5])
  expect bank.tell(1, :pressed(4)).instructions == [Instruction { car: 1, action: :move(:down) }]
  expect bank.tell(0, :pressed(0)).to(0) == :open and bank.tell(0, :opened).to(0) is none
  expect bank.wait(4s).instructions == [Instruction { car: 0, action: :close }]
}

test "a bank that makes no sense is refused" {
  car = CarSpec { capacity: 10, start_floor: 0 }
  expect Bank.new(each(-1, 0, 1), [car], Settings {}) fails :too_few_floors
  expect Bank.new(2, [], Settings {}) fails :no_cars
  expect Bank.new(2, [car, CarSpec { ..car, capacity: 0 }], Settings {}) fails :bad_car
  expect Bank.new(2, [CarSpec { ..car, start_floor: each(-1, 2) }], Settings {}) fails :bad_car
  expect Bank.new(2, [car], Settings { dwell: 0s }) fails :bad_setting
}

test "a refused report doesn't move the clock" {
  var bank = bank_at([0])
  later = Moment.from_seconds(9)
  expect bank.report(later, :car(CarReport { car: each(-1, 1), event: :opened })) fails :no_such_car
  expect bank.wait(1s) succeeds
  expect bank.report(Moment.epoch(), :tick) fails :time_ran_backward
}
