// The batch that's armed, and whether the standby registers still hold it.

import ./chassis { Card, Register }
import ./image { Image }
import ./loader { Load, Tries }
import ./problem { Problem }
import ./register_set { RegisterSet }
import ./requests { Cut }
import ./roster { Standing }

// How many registers of a ready batch an idle heal reads back.
const checks_per_heal = 32

// What a caller is told of the armed batch.
pub data Armed {
  cuts: List<Cut>,
  is_ready: Bool,     // whether it's loaded and verified for the switch as the driver last saw it
  problem: Problem?,  // why the last try to load it failed, if it did
}

// The switch as the driver sees it. While this and the marks stay the same, so does the plan for a
// batch, unless a retired card that still has feeds loses power.
pub data Basis { cards: List<Standing>, live: Image, wanted: List<Int?> }
  where wanted.size == live.shape.ports()

// A load of `target` has passed verification, and nothing has been written or triggered since.
pub data Verified { basis: Basis, vital: List<Bool>, target: Image, leaves_dark: Bool }

fn Verified.is_for(self, basis: Basis, vital: [Bool]) -> Bool {
  @basis == basis and not @could_change_with(vital)
}

// Whether these marks could give another plan. A mark only decides who gets a scarce link, so it
// counts if the plan leaves some feed dark, and its own monitor's feed is waiting for a path.
fn Verified.could_change_with(self, vital: [Bool]) -> Bool {
  @leaves_dark and vital != @vital and any monitor, source in @basis.wanted {
    vital.get(monitor) != @vital.get(monitor) and @basis.live.source_on(monitor) != source
  }
}

pub type Progress = unloaded | verified(Verified) | failed(Problem)

pub type Cue {
  pub readonly cuts: List<Cut>? = none,
  pub readonly progress: Progress = :unloaded,

  // The standby registers that may still hold a value of this armed batch, or of an earlier one.
  // `load` and `load_on_cue` add them before they write, since a load can fail halfway. Each stays
  // until a trigger, or until `load` or `unload` has put it back.
  written: RegisterSet = RegisterSet.empty(),

  next_check: Size = 0,  // where the read-back has got to, among the registers that are to change
}

// Nothing is armed.
pub fn Cue.new() -> Cue { Cue {} }

// The cuts are armed and ready, since their `load` has passed verification.
pub fn Cue.arm(edit self, cuts: [Cut], load: Load, take basis: Basis, vital: [Bool]) {
  leaves_dark = not load.dark.is_empty()
  @cuts = copy cuts
  @progress = :verified(Verified { basis, vital: copy vital, target: load.target, leaves_dark })
}

pub fn Cue.disarm(edit self) { (@cuts, @progress) = (none, :unloaded) }

// Loads a batch ahead of its cue, and puts back what earlier ones left. Like `loader.load`, it
// returns what the standby registers then hold.
pub fn Cue.load(edit self, load: Load, tries: Tries, edit writes: Int) -> Image fails Problem {
  changed = load.live.differences(load.target)
  @note_load()
  @written.add_all(changed)
  loaded =
    loader.load_over(@written, load.cards, load.live, load.target, load.loose, tries, edit writes)
  @written = changed
  loaded
}

// Loads the armed batch on its cue. If it's ready, and its plan is still the same, a quick check of
// the earlier load will do.
pub fn Cue.load_on_cue(
  edit self,
  load: Load,
  basis: Basis,
  vital: [Bool],
  tries: Tries,
  edit writes: Int,
) -> Image fails Problem {
  was_verified = @is_ready_with(basis, vital, load.target)
  @note_load()
  if was_verified
      and loader.recheck(load.cards, load.live, load.target, load.loose, tries) is some(loaded) {
    return loaded
  }

  @written.add_all(load.live.differences(load.target))
  loader.load(load.cards, load.live, load.target, load.loose, tries, edit writes)
}

// Makes the standby registers equal to the live ones, apart from stray values in the `loose` ones.
pub fn Cue.unload(
  edit self,
  cards: [Card],
  live: Image,
  loose: RegisterSet,
  tries: Tries,
  edit writes: Int,
) fails Problem {
  _ = loader.load_over(@written, cards, live, live, loose, tries, edit writes)
  @written = RegisterSet.empty()
}

pub fn Cue.has_values_to_unload(self) -> Bool { not @written.is_empty() }

// Call this before any load, since even one that fails may change any standby register.
pub fn Cue.note_load(edit self) {
  if @progress is :verified(_) { @progress = :unloaded }
}

// A trigger leaves no value pending.
pub fn Cue.note_trigger(edit self) { @written = RegisterSet.empty() }

pub fn Cue.note_failure(edit self, take problem: Problem) { @progress = :failed(problem) }

pub fn Cue.is_ready(self, basis: Basis, vital: [Bool]) -> Bool {
  @progress is :verified(verified) and verified.is_for(basis, vital)
}

// The batch is ready, and `target` is what was loaded for it.
pub fn Cue.is_ready_with(self, basis: Basis, vital: [Bool], target: Image) -> Bool {
  @progress is :verified(verified) and verified.is_for(basis, vital) and verified.target == target
}

// The next few of the registers that the verified batch changes, round and round, each with the
// value that it should hold.
pub fn Cue.next_checks(edit self) -> List<(Register, u8)> {
  claim result.size <= 32
  claim @cuts == old @cuts and @progress == old @progress

  :verified(Verified { basis, target, .. }) = @progress else return []
  changed = basis.live.differences(target).list()
  if changed.is_empty() { return [] }
  checks = List.filled_by(min(checks_per_heal, changed.size), step => {
    register = changed[(@next_check + step) % changed.size]
    (register, target.at(register))
  })

  @next_check = (@next_check + checks.size) % changed.size
  checks
}

// Why the last try to load the batch failed, if it did.
pub fn Cue.problem(self) -> Problem? {
  if @progress is :failed(reason) { reason } else { none }
}

pub fn Cue.describe(self, basis: Basis, vital: [Bool]) -> Armed? {
  Armed { cuts: try @cuts, is_ready: @is_ready(basis, vital), problem: @problem() }
}
