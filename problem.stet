import ./chassis { Card, Register }

// Why a call of the driver failed. In every case, the live routes are as they were.
pub type Problem =
  | no_such_monitor(Int)
  | no_such_source(Int)
  | conflicting_cuts(Int)  // The batch asks for two different things on this monitor.
  | shared_source(Clash)
  | no_path(Int)            // Too few cards are working to make the cut on this monitor.
  | no_answer(Card)         // The card has power, but couldn't be read.
  | not_verified(Register)  // The standby register was still wrong after the last write.
  | card_failed(Card)       // A card's power changed in each try, and this one's in the last.
  | no_sync                 // The chassis has no reference signal, so it couldn't take the trigger.
  | nothing_armed           // There's no batch to take.

// A source would be on two monitors.
pub data Clash { source: Int, first_monitor: Int, second_monitor: Int }

pub Problem is Shown {
  fn text(self) -> Text {
    match self {
      :no_such_monitor(monitor) => "there's no monitor {monitor}"
      :no_such_source(source) => "there's no source {source}"
      :conflicting_cuts(monitor) => "the batch has two different cuts for monitor {monitor}"
      :shared_source(Clash { source, first_monitor, second_monitor }) =>
        "source {source} can't be on both monitor {first_monitor} and monitor {second_monitor}"
      :no_path(monitor) => "too few cards are working to reach monitor {monitor} from its source"
      :no_answer(card) => "{card} doesn't answer"
      :not_verified(Register { card, output }) => "output {output} of {card} failed verification"
      :card_failed(card) => "{card} failed while the batch was being loaded"
      :no_sync => "the chassis has no reference signal"
      :nothing_armed => "no batch is armed"
    }
  }
}
