import ./image { Image }
import ./tests/helpers { largest }

fn set_of(registers: [Register]) -> RegisterSet {
  var set = RegisterSet.empty()
  for register in registers { set.add(register) }
  set
}

fn in_order(registers: [Register]) -> List<Register> {
  Set.of(registers).keys().sorted_by(next => (Int(next.card.stage), next.card.slot, next.output))
}

test "a set agrees with a plain list" (first: List<Register>, second: List<Register>) {
  expect set_of(first).list() == in_order(first)
  expect set_of(first).is_empty() == first.is_empty()

  var both = set_of(first)
  both.add_all(set_of(second))
  expect both.list() == in_order(first + second)
  expect both.without(set_of(second)).list() == in_order(first.filter(next => not second.has(next)))
}

test "just the registers that have differed are gathered" (
  first: Register,
  second: Register,
  other: Register,
) {
  var gathered = RegisterSet.empty()
  for register in [first, second] {
    var changed = Image.blank(largest)
    changed.at(register) = 0
    gathered.add_all(Image.blank(largest).differences(changed))
  }

  expect gathered.has(first) and gathered.has(second)
  expect gathered.has(other) == (other == first or other == second)
}
