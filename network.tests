import ./chassis { Shape }
import ./image { jack }

const small = Shape { edge_cards: 3, ports_per_card: 3, middle_cards: 3 }

fn path_of(source: Int, via: Pin, monitor: Int) -> Path {
  Path { source: jack(small, source), via, monitor: jack(small, monitor) }
}

fn Network.paths(self) -> List<Path> {
  var paths = List<Path>()
  @each_path(path => paths.push(path))
  paths
}

test "feeds that share an edge card get different middle cards" {
  live = Image.blank(small)
  var network = Network(3, 0b111)
  for (source, monitor) in [(0, 0), (1, 3), (3, 1), (6, 6)] {
    expect network.route(live, jack(small, source), jack(small, monitor))
  }

  expect network.paths() == [path_of(0, 0, 0), path_of(3, 1, 1), path_of(1, 1, 3), path_of(6, 0, 6)]
}

test "a path whose registers are already set is preferred" {
  var live = Image.blank(small), network = Network(3, 0b111)
  live.connect(path_of(4, 1, 0))  // This has the right value in one register,
  live.connect(path_of(4, 2, 7))  // and this in two.
  expect network.route(live, jack(small, 4), jack(small, 8))
  expect network.paths() == [path_of(4, 2, 8)]
}

test "only working middle cards are used" {
  live = Image.blank(small)
  var network = Network(3, 0b100)
  expect network.route(live, jack(small, 0), jack(small, 0))
  expect not network.route(live, jack(small, 1), jack(small, 3))
  expect not network.route(live, jack(small, 3), jack(small, 1))
  expect network.paths() == [path_of(0, 2, 0)]
}
