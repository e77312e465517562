const card = Card { stage: :middle, slot: 3 }

fn message(problem: Problem) -> Text { "{problem}" }

test message {
  :no_such_monitor(9)  => "there's no monitor 9"
  :no_such_source(-1)  => "there's no source -1"
  :conflicting_cuts(2) => "the batch has two different cuts for monitor 2"
  :no_path(2)          => "too few cards are working to reach monitor 2 from its source"
  :no_answer(card)     => "middle card 3 doesn't answer"
  :card_failed(card)   => "middle card 3 failed while the batch was being loaded"
  :no_sync             => "the chassis has no reference signal"
  :nothing_armed       => "no batch is armed"
}

expect message(:shared_source(Clash { source: 5, first_monitor: 1, second_monitor: 2 }))
  == "source 5 can't be on both monitor 1 and monitor 2"
