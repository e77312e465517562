import ./chassis { Shape, off }
import ./image { Path, jack }
import ./simulator { Noise, Simulator }
import ./tests/helpers { at, four }

const four_no_spare = Shape { ..four, middle_cards: 2 }

with Chassis = Simulator(four_no_spare)

// Has a path from source 1 to monitor 2, through middle card 1.
fn one_path() -> Image {
  var target = Image.blank(four_no_spare)
  target.connect(Path { source: jack(four_no_spare, 1), via: 1, monitor: jack(four_no_spare, 2) })
  target
}

fn load_one_path(tries: Tries = 4) -> Int {
  var writes = 0
  loaded = load(
    four_no_spare.cards(),
    Image.blank(four_no_spare),
    one_path(),
    RegisterSet.empty(),
    tries,
    edit writes,
  )
  expect loaded == one_path()
  writes
}

test "a path takes three writes, three reads of them and three of the pending masks" {
  expect load_one_path(tries: 1) == 3
  expect Chassis.writes == 3 and Chassis.reads == 6
}

test "what's already loaded isn't written again" {
  _ = load_one_path()
  expect load_one_path() == 0
}

test "a stray value is put back, even on a card that the batch doesn't use" {
  stray = each(at(:middle, 0, 0), at(:middle, 1, 0))
  Chassis.upset(stray, 1)
  expect load_one_path() == 4 and Chassis.read_standby(stray) == off
}

test "a register that's stuck at a wrong value is named" {
  register = each(at(:middle, 1, 1), at(:ingress, 1, 0))
  Chassis.upset(register, 1)
  Chassis.inject(:stuck(register))
  expect load_one_path() fails :not_verified(register)
  expect Chassis.write_standby(register).calls.size == 4
}

test "a loose register isn't written, and what's loaded has its stray value" {
  register = at(:middle, 1, 0)
  Chassis.upset(register, 1)
  var writes = 0, expected = one_path(), loose = RegisterSet.empty()
  loose.add(register)
  expected.at(register) = 1
  loaded =
    load(four_no_spare.cards(), Image.blank(four_no_spare), one_path(), loose, 1, edit writes)
  expect loaded == expected
  expect writes == 3
}

test "a deaf card only matters if the trigger would change it" {
  register = at(:middle, 0, 0)
  Chassis.inject(:deaf(register.card))
  expect load_one_path() == 3
  Chassis.upset(register, 1)
  expect load_one_path() fails :no_answer(register.card)
}

test "on a bad bus, a load that succeeds leaves every standby register right" (seed: Int) {
  var rack = Simulator(four_no_spare, seed)
  rack.noise = Noise { lost: 0.1, garbled: 0.2, misaddressed: 0.3, unanswered: 0.1 }
  with Chassis = edit rack { _ = load_one_path() } catch _ { return }

  rack.repair()
  for card in four_no_spare.cards() {
    for output in [Pin(0), 1] {
      register = Register { card, output }
      expect (with Chassis = edit rack { Chassis.read_standby(register) })
        == one_path().at(register)
    }
  }
}
