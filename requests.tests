import ./tests/helpers { cut }

const before: List<Int?> = [2, 0, none]

test after_cuts {
  before, []                        => [2, 0, none]
  before, [cut(2, 1)]               => [2, 0, 1]
  before, [cut(0, 0), cut(1, 2)]    => [0, 2, none]
  before, [cut(2, 2), cut(0, none)] => [none, 0, 2]
  before, [cut(2, 1), cut(2, 1)]    => [2, 0, 1]
}

test "a number that's out of range is refused" {
  number = each(-1, 3, Int.max_value(), Int.min_value())
  expect after_cuts(before, [cut(number, none)]) fails :no_such_monitor(number)
  expect after_cuts(before, [cut(2, number)]) fails :no_such_source(number)
}

test "a batch can't ask for two things on one monitor" {
  expect after_cuts(before, [cut(2, 1), cut(2, none)]) fails :conflicting_cuts(2)
}

test "a source isn't taken from a monitor that the batch doesn't mention" {
  expect after_cuts(before, [cut(2, 0)]) fails :shared_source(Clash {
    source: 0,
    first_monitor: 1,
    second_monitor: 2,
  })
}

test "a batch can't put one source on two monitors" {
  expect after_cuts(before, [cut(2, 1), cut(0, 1)]) fails :shared_source(Clash {
    source: 1,
    first_monitor: 0,
    second_monitor: 2,
  })
}
