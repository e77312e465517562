// Checks what README.md says of real hardware: a provider's `trigger` can wait by blocking.
import clock { Timer }
import crosspoint { Cut, Driver }
import crosspoint/chassis { Card, Chassis, Register, Shape, Status }
import crosspoint/simulator { frame_time }

// A switch of one port, whose standby registers always read back as the path that it needs.
type Rack {}

Rack is Chassis {
  fn status(self, _card: Card) -> Status? { Status { boots: 0, is_pending: true } }
  fn write_standby(self, _register: Register, _value: u8) {}
  fn read_standby(self, _register: Register) -> u8? { 0 }
  fn read_live(self, _register: Register) -> u8? { chassis.off }
  fn read_pending(self, _card: Card) -> u64? { 1 }

  fn trigger(self) -> Int? {
    Timer.block_core(frame_time)
    1
  }
}

fn main() {
  with Chassis = Rack {} {
    var driver = Driver.attach(Shape { edge_cards: 1, ports_per_card: 1, middle_cards: 1 })
    start = Clock.monotonic()
    report = driver.commit([Cut { monitor: 0, source: 0 }])
    if report.frame != 1 or Clock.monotonic() - start < frame_time {
      panic("the commit didn't wait for its frame")
    }
  }
}
