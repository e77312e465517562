import ./requests
import ./tests/helpers { six_no_spare }

// A switch whose plans take effect at once.
type Rig { live: Image = Image.blank(six_no_spare), moved: List<Int> = [] }

// Makes cuts that are given as (monitor, source), and returns how many registers changed.
fn Rig.make(edit self, pairs: [(Int, Int?)]) -> Int {
  cuts = pairs.map(((monitor, source)) => Cut { monitor, source })
  wanted = requests.after_cuts(@picture(), cuts)
  Plan { target, moved, .. } = plan(@live, six_no_spare.cards(), [], wanted, [], cuts, [false; 6])
  var writes = 0
  for card in six_no_spare.cards() {
    for output, value in target.bank(card) { writes += Int(value != @live.bank(card)[output]) }
  }

  (@live, @moved) = (target, moved)
  expect @picture() == wanted
  writes
}

fn Rig.picture(self) -> List<Int?> { List.filled_by(6, monitor => @live.source_on(monitor)) }

test "a new feed takes three writes, and asking for it again takes none" {
  var rig = Rig {}
  expect rig.make([(4, 1)]) == 3
  expect rig.make([(4, 1)]) == 0
}

test "clearing a monitor takes one write, and so does bringing its feed back" {
  var rig = Rig {}
  _ = rig.make([(4, 1), (5, 2)])
  expect rig.make([(4, none), (5, none)]) == 2
  expect rig.make([(5, 2)]) == 1
}

test "cutting to another source on the same card takes one write" {
  var rig = Rig {}
  _ = rig.make([(4, 0)])
  expect rig.make([(4, 1)]) == 1
}

test "two monitors on one card swap sources in two writes" {
  var rig = Rig {}
  _ = rig.make([(4, 0), (5, 3)])
  expect rig.make([(4, 3), (5, 0)]) == 2 and rig.moved == []
}

test "a feed that's moved to make room is reported, and costs three writes" {
  var rig = Rig {}
  _ = rig.make([(0, 0), (4, 2), (2, 3)])
  expect rig.make([(3, 1)]) == 6 and rig.moved == [0]
}
