import ./chassis { Chassis }
import ./simulator { Simulator }

// No two of its counts are the same, so a mix-up of them shows.
const uneven = Shape { edge_cards: 2, ports_per_card: 3, middle_cards: 4 }

test "a path is traced back from its monitor" {
  path = Path { source: jack(uneven, each(0..6)), via: Pin(each(0..4)), monitor: jack(uneven, 4) }
  var image = Image.blank(uneven)
  expect image.path_to(4) is none and image.writes_for(path) == 3
  image.connect(path)
  expect image.path_to(4) == path and image.writes_for(path) == 0
}

// Some of these name inputs that the card doesn't have.
type Junk = u8 where it <= 4

test "any registers make the pictures that the simulator shows" (values: [Junk; 22])
    with Chassis = Simulator(uneven) {
  var image = Image.blank(uneven), next = 0
  for card in uneven.cards() {
    for output in 0..uneven.outputs(card.stage) {
      register = Register { card, output: Pin(output) }
      image.at(register) = values[next]
      Chassis.write_standby(register, values[next])
      next += 1
    }
  }

  _ = Chassis.trigger()
  expect List.filled_by(6, monitor => image.source_on(monitor)) == Chassis.picture
}
