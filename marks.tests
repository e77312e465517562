import ./tests/helpers { largest }

test "just the registers that have differed are marked" (
  first: Register,
  second: Register,
  other: Register,
) {
  var marks = Marks.empty()
  for register in [first, second] {
    var changed = Image.blank(largest)
    changed.at(register) = 0
    marks.add_differences(Image.blank(largest), changed)
  }

  expect marks.has(first) and marks.has(second)
  expect marks.has(other) == (other == first or other == second)
}
