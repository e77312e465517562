// Compares what a batch did with the model and the rules in NOTES.md. Nothing here changes the
// show.

import crosspoint { Cut, Problem, Report }
import crosspoint/chassis { Card }
import crosspoint/simulator { Change }
import ./model { Model }
import ./show { Outcome, Show }

// A show just before a batch was sent.
pub data Before {
  wanted: List<Int?>,
  picture: List<Int?>,
  paths: List<List<Card>>,  // the cards behind each picture
  recorded: List<Int?>,     // what the driver took each monitor to show
  untrusted: List<Card>,    // These three are as in `Show`.
  left_out: List<Card>,
  reinstated: List<Card>,
  writes: Int,
  needless_writes: Int,
}

// A batch that has been sent, and what came of it.
pub data Sent {
  cuts: List<Cut>,  // without those that only repeat what was wanted
  model: Model,     // It wants what the batch asks for, on the cards that the driver ended up with.
  before: Before,
  outcome: Outcome,
  changes: List<Change>,
}

// Judges a batch during which the card `victim` may have died.
pub fn check_batch(show: Show, sent: Sent, victim: Card?) {
  // A feed that nobody asked to change never flickers, unless one of its cards is at risk.
  var at_risk = copy sent.before.untrusted
  if victim is some(card) { at_risk.push(card) }
  safe = sent.before.feeds_avoiding(at_risk, sent.model.wanted)
  expect sent.changes.all(change => safe[change.monitor] is none)

  is_quiet = show.is_bus_good and victim is none
  if is_quiet {
    expect Set.of(sent.model.failed) == Set.of(show.dead + show.retired)
    expect show.rack.needless_writes == sent.before.needless_writes
  }

  check_one_frame(sent, victim)
  match sent.outcome {
    :done(report) => check_success(show, sent, report, victim)
    :refused(problem) => {
      check_record_has_no_lost_picture(show, sent)
      if is_quiet { check_refusal(show, sent, problem, safe) }
    }
  }
}

// Judges a batch whose `victim` died or rebooted after the driver's last look at it. The batch is
// made as planned, except that the feeds which were to use that card are black.
pub fn check_batch_as_card_fails(show: Show, sent: Sent, victim: Card) {
  check_one_frame(sent, victim)
  :done(report) = sent.outcome else return
  for monitor, source in sent.model.wanted {
    planned = planned_cards(show, sent.model, monitor)
    expect planned.is_empty() == (source is none or report.dark.has(monitor))
    if is_out_of_reach(show, sent.model, monitor) { continue }
    expect show.rack.picture[monitor]
      == if planned.is_empty() or planned.has(victim) { none } else { source }
  }
}

// Judges a batch during which a dead card may have powered up.
pub fn check_batch_as_card_returns(show: Show, sent: Sent) {
  check_one_frame(sent, none)
  if sent.outcome is :done(report) { check_picture(show, sent, report) }
}

// The pictures that are `wanted`, and that passed through none of these cards.
fn Before.feeds_avoiding(self, cards: [Card], wanted: [Int?]) -> List<Int?> {
  List.filled_by(@picture.size, monitor => {
    is_hit = @paths[monitor].any(card => cards.has(card))
    if @picture[monitor] == wanted[monitor] and not is_hit { wanted[monitor] } else { none }
  })
}

// The feeds that stay, because they're still wanted and their cards are in service.
fn Sent.staying(self) -> List<Int?> { @before.feeds_avoiding(@model.failed, @model.wanted) }

// The monitors whose picture the batch leaves alone, and that a heal would have kept.
fn Sent.kept_by_heal(self) -> List<Int> {
  heal = Model { ..@model, wanted: @before.wanted }
  healed = heal.serve(@before.feeds_avoiding(heal.failed, heal.wanted), heal.monitors_by_rank())
  @model.monitors().filter(monitor => {
    shown = @before.picture[monitor]
    middle = @before.paths[monitor].get(1) else return false

    // The driver can't see through a middle card that a commit has left out, until it has read that
    // card again.
    is_hidden = @before.recorded[monitor] != shown
      and (@before.left_out.has(middle) or @before.reinstated.has(middle))
    not is_hidden and shown == @model.wanted[monitor] and shown == healed[monitor]
  })
}

// Apart from the pictures that were lost with the victim, a batch changes all of them on its frame,
// or is refused and changes none.
fn check_one_frame(sent: Sent, victim: Card?) {
  made = sent.changes.filter(change => {
    change.source is not none or not sent.before.paths[change.monitor].any(card => victim == card)
  })

  match sent.outcome {
    :done(report) => expect made.all(change => report.frame == change.frame)
    :refused(_) => expect made == []
  }
}

fn check_success(show: Show, sent: Sent, report: Report, victim: Card?) {
  expect report.writes == show.rack.writes - sent.before.writes

  // With no trigger, the driver has no reason to look for a death after its survey.
  if victim is not none and report.frame is none {
    expect report.moved == []
    return
  }

  check_picture(show, sent, report)
  staying = sent.staying()
  var kept = sent.kept_by_heal()

  // A heal keeps nothing of a dead middle card. But if the victim was retired, the plan may have
  // been made before it died.
  was_planned_first = show.retired.any(card => victim == card)
    and report.dark == sent.model.dark(staying, kept, sent.cuts)
  if not was_planned_first {
    kept.retain(monitor => victim != sent.before.paths[monitor][1])
  }

  expect report.dark == sent.model.dark(staying, kept, sent.cuts)
  check_moves(show, sent, report, sent.model.routing_order(staying, kept, sent.cuts))
}

fn check_record_has_no_lost_picture(show: Show, sent: Sent) {
  for monitor, shown in sent.before.picture {
    expect show.driver.source_on(monitor) is none or show.driver.source_on(monitor) == shown
  }
}

// With nothing going wrong, a batch is only refused if its cuts don't fit with the feeds that have
// to stay. `safe` has those that are on trusted cards.
fn check_refusal(show: Show, sent: Sent, problem: Problem, safe: [Int?]) {
  wanted = sent.model.wanted
  var needed = copy safe
  for monitor, cards in sent.before.paths {
    // A reinstated card may have kept a feed alive.
    if cards.any(card => sent.before.reinstated.has(card))
        and show.driver.source_on(monitor) == wanted[monitor] {
      needed[monitor] = wanted[monitor]
    }
  }

  for monitor in sent.kept_by_heal() { needed[monitor] = wanted[monitor] }
  for cut in sent.cuts { needed[cut.monitor] = cut.source }
  expect problem is :no_path(_) and not sent.model.can_route(needed)
}

// After a commit, each monitor shows what's wanted, unless it's reported dark and can't be routed.
fn check_picture(show: Show, sent: Sent, report: Report) {
  wanted = sent.model.wanted
  var expected = copy wanted
  for monitor in report.dark { expected[monitor] = none }
  for monitor, source in expected {
    expect show.driver.source_on(monitor) == source
    expect show.driver.wanted_on(monitor) == wanted[monitor]

    middle = show.rack.cards_behind(monitor).get(1)
    expect show.driver.middle_for(monitor) == if source is none { none } else { middle?.slot }

    if is_out_of_reach(show, sent.model, monitor) { continue }
    shown = show.rack.picture[monitor]
    expect shown == source
    expect shown is none or show.rack.picture.count(other => other == shown) == 1
  }

  for monitor in report.dark {
    var one_more = copy expected
    one_more[monitor] = wanted[monitor]
    expect not sent.cuts.any(cut => cut.monitor == monitor) and not sent.model.can_route(one_more)
  }
}

// The report lists just the feeds that were on working cards and are now on another path, and each
// of them had to move. New feeds were routed in this order.
fn check_moves(show: Show, sent: Sent, report: Report, order: [Int]) {
  (monitors, staying) = (sent.model.monitors(), sent.staying())
  (old_paths, paths) = (sent.before.paths, show.paths())
  stayed = monitors.filter(monitor => staying[monitor] is not none)
  expect report.moved == stayed.filter(monitor => paths[monitor] != old_paths[monitor])
  if report.moved.is_empty() { return }

  // Some other feed has taken a link of each one's old path.
  for monitor in report.moved {
    left = old_paths[monitor]
    expect paths.any(cards => cards.get(1) == left[1] and shares_an_edge(cards, left))
  }

  // Some new feed was blocked: it had no more free paths than the new ones before it could take.
  var added = List<Int>()
  for monitor in order {
    if show.driver.source_on(monitor) is not none and not stayed.has(monitor) {
      added.push_unique(monitor)
    }
  }

  expect added.any(monitor => {
    is_rival = monitors.map(other => shares_an_edge(paths[other], paths[monitor]))
    busy = Set.of(stayed.filter(other => is_rival[other]).map(other => old_paths[other][1]))
    earlier = added[..added.find(monitor) else panic("it's in the list")]
    sent.model.links() - busy.size <= earlier.count(other => is_rival[other])
  })
}

// The driver has no hold on a picture whose three cards have all failed.
fn is_out_of_reach(show: Show, model: Model, monitor: Int) -> Bool {
  show.rack.cards_behind(monitor).count(card => model.failed.has(card)) == 3
}

// The three cards that the driver means a monitor's feed to pass through, if it has a feed.
fn planned_cards(show: Show, model: Model, monitor: Int) -> List<Card> {
  slot = show.driver.middle_for(monitor) else return []
  source = show.driver.source_on(monitor) else panic("a feed has a source")
  [ingress, egress] = model.edge_cards(monitor, source)
  [ingress, Card { stage: :middle, slot }, egress]
}

// Whether two pictures, each given by the cards behind it, have an ingress or egress card in
// common.
fn shares_an_edge(a: [Card], b: [Card]) -> Bool {
  a.any(card => card.stage != :middle and b.has(card))
}
