// Runs a truck-sized switch and the largest one through heavy loads, checks the pictures, and
// prints what each commit cost. The processor time includes the simulator's.
import crosspoint { Cut, Driver }
import random
import crosspoint/chassis { Card, Chassis, Pin, Register, Shape }
import crosspoint/simulator { Noise, Simulator, bus_time }

type Bench { rack: Simulator, driver: Driver, rng: random.Rng }

// Commits `count` batches, and prints a row of their averages. If they're `on_cue`, each is armed
// first, and only its take is measured.
fn Bench.measure(
  edit self,
  title: Str,
  count: Int,
  next_batch: fn(edit random.Rng, [Int?]) -> List<Cut>,
  on_cue: Bool = false,
) {
  var writes = 0, reads = 0, cut_count = 0, moved = 0, total = 0s, slowest = 0s
  for _ in 0..count {
    cuts = next_batch(edit @rng, @rack.picture)
    var expected = List.filled_by(@rack.picture.size, monitor => @driver.wanted_on(monitor))
    for cut in cuts { expected[cut.monitor] = cut.source }

    if on_cue {
      _ = with Chassis = edit @rack { @driver.arm(cuts) }
    }

    (reads_before, start) = (@rack.reads, Clock.monotonic())
    report = with Chassis = edit @rack {
      if on_cue { @driver.take() } else { @driver.commit(cuts) }
    }

    time = Clock.monotonic() - start
    (writes, reads) = (writes + report.writes, reads + @rack.reads - reads_before)

    for monitor in report.dark { expected[monitor] = none }
    if @rack.picture != expected { panic("the monitors don't show what was asked for") }
    _ = @rack.take_changes()
    (cut_count, moved) = (cut_count + cuts.size, moved + report.moved.size)
    (total, slowest) = (total + time, max(slowest, time))
  }

  print_means(title, count, [cut_count, moved, writes], reads, total, slowest)
}

// Heals `count` times while a batch is armed, and prints a row of their averages.
fn Bench.measure_heals(edit self, title: Str, count: Int) {
  (reads, writes) = (@rack.reads, @rack.writes)
  var total = 0s, slowest = 0s
  for _ in 0..count {
    (bus_start, start) = (@rack.elapsed, Clock.monotonic())
    _ = with Chassis = edit @rack { @driver.heal() }
    time = Clock.monotonic() - start
    if @rack.elapsed > bus_start + bus_time * 32 { panic("an idle heal used the bus too much") }
    (total, slowest) = (total + time, max(slowest, time))
  }

  print_means(title, count, [0, 0, @rack.writes - writes], @rack.reads - reads, total, slowest)
}

// `sums` has the cuts, the moves and the writes of `count` calls.
fn print_means(
  title: Str,
  count: Int,
  sums: [Int; 3],
  reads: Int,
  total: Duration,
  slowest: Duration,
) {
  means = sums.map(sum => (F64(sum) / F64(count)).to_fixed(1))
  times = [bus_time * (sums[2] + reads) / count, total / count, slowest].map(
    time => (F64(time.micros()) / 1000.0).to_fixed(2)
  )
  print_row(title, means + times)
}

fn print_row(title: Str, cells: [Text]) {
  Console.print(title.pad_end(26) + cells.map(cell => cell.pad_start(9)).join(""))
}

// Picks `size` monitors, and deals their sources and the unused ones out among them.
fn deal(edit rng: random.Rng, picture: [Int?], size: Size) -> List<Cut> {
  numbers = List.filled_by(picture.size, number => number)
  monitors = rng.sample(numbers, size)
  var is_held = List.filled(picture.size, false)
  for shown in picture { is_held[shown else continue] = true }
  for monitor in monitors { is_held[picture[monitor] else continue] = false }
  sources = rng.sample(numbers.filter(source => not is_held[source]), size)
  List.filled_by(size, i => Cut { monitor: monitors[i], source: sources[i] })
}

fn run(shape: Shape) {
  ports = shape.ports()
  var rack = Simulator(shape)
  driver = with Chassis = edit rack { Driver.attach(shape, tries: 6) }
  var bench = Bench { rack, driver, rng: random.new(1) }

  Console.print(
    "\n{ports} ports, on {shape.edge_cards} edge cards and {shape.middle_cards} middle cards"
  )
  print_row("each commit", ["cuts", "moved", "writes", "bus ms", "cpu ms", "worst"])
  bench.measure("fill an empty switch", 1, (edit rng, picture) => deal(edit rng, picture, ports))
  bench.measure("nothing to do", 200, (edit _, _) => [])
  bench.measure("deal 2 monitors", 500, (edit rng, picture) => deal(edit rng, picture, 2))
  bench.measure("deal 16 monitors", 200, (edit rng, picture) => deal(edit rng, picture, 16))
  bench.measure("deal half of them", 10, (edit rng, picture) => deal(edit rng, picture, ports / 2))
  bench.measure("deal all of them", 10, (edit rng, picture) => deal(edit rng, picture, ports))

  bench.rack.noise = Noise { lost: 0.003, garbled: 0.003, misaddressed: 0.003, unanswered: 0.01 }
  bench.measure(
    "the same, on a noisy bus",
    10,
    (edit rng, picture) => deal(edit rng, picture, ports),
  )
  bench.rack.repair()

  bench.rack.inject(:dead(Card { stage: :middle, slot: 0 }))
  bench.measure("a middle card dies", 1, (edit _, _) => [])
  bench.rack.repair()
  bench.measure("it comes back", 1, (edit _, _) => [])

  bench.rack.inject(:dead(Card { stage: :egress, slot: 0 }))
  bench.measure("an egress card dies", 1, (edit _, _) => [])
  bench.measure("nothing more to do", 200, (edit _, _) => [])
  bench.rack.repair()
  bench.measure("it comes back", 1, (edit _, _) => [])

  bench.measure(
    "take half, armed ahead",
    10,
    (edit rng, picture) => deal(edit rng, picture, ports / 2),
    on_cue: true,
  )
  bench.measure(
    "take all, armed ahead",
    10,
    (edit rng, picture) => deal(edit rng, picture, ports),
    on_cue: true,
  )

  wall = deal(edit bench.rng, bench.rack.picture, ports)
  _ = with Chassis = edit bench.rack { bench.driver.arm(wall) }
  bench.measure("deal 16, with all armed", 1, (edit rng, picture) => deal(edit rng, picture, 16))
  _ = with Chassis = edit bench.rack { bench.driver.heal() }
  if bench.driver.armed()?.is_ready != true { panic("the heal didn't load the armed batch") }
  bench.measure_heals("idle heal, with all armed", 400)

  // The batch changes this register. The heal that comes round to it fails to load the batch.
  card = Card { stage: :middle, slot: 1 }
  pending =
    (with Chassis = edit bench.rack { Chassis.read_pending(card) }) else panic("the bus is good")
  register = Register { card, output: Pin(pending.trailing_zeros()) }
  bench.rack.upset(register, 99)
  bench.rack.inject(:stuck(register))
  for _ in 0..400 {
    _ = with Chassis = edit bench.rack { bench.driver.heal() }
  }

  if bench.driver.armed()?.problem is none { panic("no heal found the stuck register") }
  bench.measure_heals("the same, a register stuck", 50)
  bench.rack.repair()
  _ = with Chassis = edit bench.rack { bench.driver.cancel() }
  bench.measure("deal 16, after a cancel", 1, (edit rng, picture) => deal(edit rng, picture, 16))

  for monitor in 0..ports { bench.driver.mark_vital(monitor) }
  bench.measure("all vital: nothing to do", 200, (edit _, _) => [])
  bench.measure(
    "all vital: take all",
    10,
    (edit rng, picture) => deal(edit rng, picture, ports),
    on_cue: true,
  )

  for monitor in 0..ports by 2 { bench.driver.unmark_vital(monitor) }
  bench.rack.inject(:dead(Card { stage: :middle, slot: 0 }))
  bench.rack.inject(:dead(Card { stage: :middle, slot: 1 }))
  bench.measure("half vital: two cards die", 1, (edit _, _) => [])
}

fn main() {
  run(Shape { edge_cards: 16, ports_per_card: 8, middle_cards: 9 })
  run(Shape { edge_cards: 64, ports_per_card: 64, middle_cards: 64 })
}
