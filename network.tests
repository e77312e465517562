import random
import ./chassis { Shape }
import ./image { jack }
import ./tests/helpers { nine }

fn path_of(source: Int, via: Pin, monitor: Int) -> Path {
  Path { source: jack(nine, source), via, monitor: jack(nine, monitor) }
}

// An empty network in which only these middle cards work.
fn with_middles(slots: [Pin]) -> Network {
  Network(3, nine.cards().filter(card => card.stage != :middle or slots.has(card.slot)))
}

fn Network.paths(self) -> List<Path> {
  var paths = List<Path>()
  for links in @egress {
    for via in copy links.busy { paths.push(links.paths[via]) }
  }

  paths
}

test "feeds that share an edge card get different middle cards" {
  live = Image.blank(nine)
  var network = with_middles([0, 1, 2])
  for (source, monitor) in [(0, 0), (1, 3), (3, 1), (6, 6)] {
    expect network.route(live, jack(nine, source), jack(nine, monitor))
  }

  expect network.paths() == [path_of(0, 0, 0), path_of(3, 1, 1), path_of(1, 1, 3), path_of(6, 0, 6)]
}

test "a path whose registers are already set is preferred" {
  var live = Image.blank(nine), network = with_middles([0, 1, 2])
  live.connect(path_of(4, 1, 0))  // This has the right value in one register,
  live.connect(path_of(4, 2, 7))  // and this in two.
  expect network.route(live, jack(nine, 4), jack(nine, 8))
  expect network.paths() == [path_of(4, 2, 8)]
}

test "only working middle cards are used" {
  live = Image.blank(nine)
  var network = with_middles([2])
  expect network.route(live, jack(nine, 0), jack(nine, 0))
  expect not network.route(live, jack(nine, 1), jack(nine, 3))
  expect not network.route(live, jack(nine, 3), jack(nine, 1))
  expect network.paths() == [path_of(0, 2, 0)]
}

// Returns a network of two middle cards that has these paths, and the registers that make them
// live.
fn with_live(paths: [Path]) -> (Network, Image) {
  var network = with_middles([0, 1]), live = Image.blank(nine)
  for path in paths {
    network.add(path)
    live.connect(path)
  }

  (network, live)
}

test "a blocked feed moves the shorter chain, at its source's end" {
  var (network, live) = with_live([path_of(0, 0, 0), path_of(3, 1, 3), path_of(4, 0, 6)])
  expect network.route(live, jack(nine, 1), jack(nine, 4))
  expect network.paths() == [path_of(0, 1, 0), path_of(1, 0, 4), path_of(3, 1, 3), path_of(4, 0, 6)]
}

test "a blocked feed moves the shorter chain, at its monitor's end" {
  var (network, live) = with_live([path_of(0, 0, 0), path_of(6, 1, 1), path_of(3, 1, 3)])
  expect network.route(live, jack(nine, 1), jack(nine, 4))
  expect network.paths() == [path_of(0, 0, 0), path_of(6, 1, 1), path_of(3, 0, 3), path_of(1, 1, 4)]
}

test "feeds that aren't live yet are moved first, even if there are more of them" {
  var (network, live) = with_live([path_of(0, 0, 0)])
  network.add(path_of(3, 1, 3))
  network.add(path_of(4, 0, 6))
  expect network.route(live, jack(nine, 1), jack(nine, 4))
  expect network.paths() == [path_of(0, 0, 0), path_of(3, 0, 3), path_of(1, 1, 4), path_of(4, 1, 6)]
}

// Which card each feed comes from is all that matters, so this tries every order of those.
test "every way of filling a 9 by 9 switch fits, with no link shared" {
  for code in 0..3.pow(9) {
    slots = List.filled_by(9, turn => code / 3.pow(turn) % 3)
    if slots.count(slot => slot == 0) != 3 or slots.count(slot => slot == 1) != 3 { continue }

    var network = with_middles([0, 1, 2]), live = Image.blank(nine), sources = List.filled(9, 0)
    for turn, slot in slots {
      monitor = turn * 4 % 9  // This goes back and forth between the egress cards.
      sources[monitor] = slot * 3 + slots[..turn].count(earlier => earlier == slot)
      expect network.route(live, jack(nine, sources[monitor]), jack(nine, monitor))
      for path in network.paths() { live.connect(path) }
    }

    for monitor, source in sources { expect live.source_on(monitor) == source }
  }
}

// The plain version of `route`, on a list of paths. It returns every way to add a feed: on each
// free path, or if there's none, by swapping any two middle cards for all the feeds that are joined
// to one of its ends through those two.
fn plain_choices(paths: [Path], middles: [Pin], source: Jack, monitor: Jack) -> List<List<Path>> {
  var direct = List<List<Path>>(), swapped = List<List<Path>>()
  for via in middles {
    added = Path { source, via, monitor }
    blockers = paths.filter(path => path.via == via and shares_a_card(path, added))
    if blockers.is_empty() { direct.push(paths + [added]) }
    for spare in middles {
      var group = copy blockers
      for _ in paths {
        group = paths.filter(path => {
          (path.via == via or path.via == spare) and group.any(other => shares_a_card(path, other))
        })
      }

      next = paths.map(path => {
        if group.has(path) { Path { ..path, via: Pin(via + spare - path.via) } } else { path }
      })

      if not next.any(path => path.via == via and shares_a_card(path, added)) {
        swapped.push(next + [added])
      }
    }
  }

  if direct.is_empty() { swapped } else { direct }
}

fn shares_a_card(a: Path, b: Path) -> Bool {
  a.source.slot == b.source.slot or a.monitor.slot == b.monitor.slot
}

fn total_writes(live: Image, paths: [Path]) -> Int { paths.sum(path => live.writes_for(path)) }

// It uses four cards of each stage, in any slots of the largest switch. The paths only go live at
// the end of each batch, so a later cut meets feeds that are new or have already been moved.
test "each cut is as cheap as the best that a plain search finds" (seed: Int) {
  batch_size = each(1, 8)
  shape = Shape { edge_cards: 64, ports_per_card: 4, middle_cards: 64 }
  var rng = random.new(seed), live = Image.blank(shape), paths = List<Path>()
  slots = List.filled_by(max_pins, slot => Pin(slot))
  (edges, middles) = (rng.sample(slots, 4), rng.sample(slots, 4))
  working = shape.cards().filter(card => card.stage != :middle or middles.has(card.slot))
  jacks = edges.flat_map(slot => slots[..4].map(pin => Jack { slot, pin }))
  for turn in 1..=40 {
    if paths.size >= 13 { paths = rng.sample(paths, 10) }
    source = rng.sample(jacks.filter(end => not paths.any(path => path.source == end)), 1)[0]
    monitor = rng.sample(jacks.filter(end => not paths.any(path => path.monitor == end)), 1)[0]
    choices = plain_choices(paths, middles, source, monitor)

    var network = Network(64, working)
    for path in paths { network.add(path) }
    expect network.route(live, source, monitor)
    paths = network.paths()
    expect choices.any(choice => Set.of(choice) == Set.of(paths))
    expect choices.map(choice => total_writes(live, choice)).min() == total_writes(live, paths)
    if turn % batch_size != 0 { continue }
    for path in paths { live.connect(path) }
  }
}

// The zigzag from ingress card 0 is on middle cards 0 and 63 by turns. The last egress card has
// a link free only to card 0, so a feed between the two is blocked.
test "a chain can pass through nearly every edge card" {
  shape = Shape { edge_cards: 64, ports_per_card: 2, middle_cards: 64 }
  working = shape.cards().filter(card => card.stage != :middle or card.slot % 63 == 0)
  var network = Network(64, working), live = Image.blank(shape)
  for slot in 0..63 {
    network.add(Path { source: jack(shape, 2 * slot), via: 0, monitor: jack(shape, 2 * slot) })
    if slot == 62 { continue }
    network.add(Path {
      source: jack(shape, 2 * slot + 3),
      via: 63,
      monitor: jack(shape, 2 * slot + 1),
    })
  }

  // Only this feed is live, so moving all the others is cheaper than moving it.
  on_air = Path { source: jack(shape, 126), via: 63, monitor: jack(shape, 126) }
  network.add(on_air)
  live.connect(on_air)

  before = network.paths()
  expect network.route(live, jack(shape, 1), jack(shape, 127))
  for path in before {
    expect network.path_to(path.monitor)
      == if path == on_air { path } else { Path { ..path, via: 63 - path.via } }
  }
}
