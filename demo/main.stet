// A short show in a truck with six cameras and six monitors, during which things go wrong. After
// each step it prints what the simulated monitors show, and the middle card that each feed is on.

import crosspoint { Cut, Driver }
import crosspoint/chassis { Card, Chassis, Register, Shape }
import crosspoint/simulator { Simulator }

const shape = Shape { edge_cards: 3, ports_per_card: 2, middle_cards: 3 }
const cameras: List<Text> = ["wide", "close", "goal", "bench", "crowd", "drone"]
const monitors: List<Text> = ["program", "preview", "director", "replay", "booth", "stadium"]

type Truck { rack: Simulator, driver: Driver }

fn cut(monitor: Str, camera: Str) -> Cut {
  Cut {
    monitor: monitors.find(monitor) else panic("no such monitor"),
    source: cameras.find(camera) else panic("no such camera"),
  }
}

fn Truck.commit(edit self, cuts: [Cut]) {
  report = with Chassis = edit @rack { @driver.commit(cuts) } catch problem {
    Console.print("  Refused: {problem}.")
    return
  }

  if report.frame is some(frame) {
    Console.print("  Live on frame {frame}, after {report.writes.with_noun("write", "writes")}.")
  }

  for monitor in report.moved {
    Console.print("  The {monitors[monitor]} feed moved to make room.")
  }

  for monitor in report.dark { Console.print("  The {monitors[monitor]} feed has no path.") }
}

fn Truck.step(edit self, title: Str, cuts: [Cut]) {
  Console.print(title)
  @commit(cuts)
  print_row(monitors)
  print_row(List.filled_by(monitors.size, monitor => {
    source = @rack.picture[monitor] else return "-"
    "{cameras[source]} ({@rack.cards_behind(monitor)[1].slot})"
  }))

  Console.print("")
}

fn print_row(cells: [Text]) {
  Console.print("    " + cells.map(cell => cell.pad_end(11)).join("").trim_end())
}

fn main() {
  var rack = Simulator(shape)
  driver = with Chassis = edit rack { Driver.attach(shape) }
  var truck = Truck { rack, driver }

  truck.step("Kick-off.", [cut("program", "wide"), cut("booth", "goal"), cut("director", "bench")])

  truck.rack.inject(:dead(Card { stage: :middle, slot: 1 }))
  truck.step("Middle card 1 dies, and its feed goes to the spare.", [])

  truck.step("Replay wants the close-up, but no middle card is free at both ends.", [
    cut("replay", "close"),
  ])

  goal = [cut("program", "goal"), cut("booth", "wide"), cut("stadium", "crowd")]
  truck.rack.inject(:stuck(Register { card: Card { stage: :egress, slot: 2 }, output: 1 }))
  truck.step("A goal! Three cuts at once, but a register is stuck.", goal)

  truck.rack.repair()
  truck.step("The engineer fixes it, and the batch is sent again.", goal)
}
