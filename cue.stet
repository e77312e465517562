// The batch that's armed, and whether the standby registers still hold it.

import ./image { Image }
import ./marks { Marks }
import ./problem { Problem }
import ./requests { Cut }
import ./roster { Standing }

// What a caller is told of the armed batch.
pub data Armed {
  cuts: List<Cut>,
  is_ready: Bool,     // whether it's loaded and verified for the switch as the driver last saw it
  problem: Problem?,  // why the last try to load it failed, if it did
}

// The switch as the driver sees it. While this stays the same, so does the plan for a batch.
pub data Basis {
  cards: List<Standing>,
  live: Image,
  wanted: List<Int?>,
  waiting_vital: List<Int>,  // the vital monitors on which `live` doesn't show what's wanted
}

// A load of `target` has passed verification, and nothing has been written or triggered since.
pub data Verified { basis: Basis, target: Image }

pub type Progress = unloaded | verified(Verified) | failed(Problem)

pub type Cue {
  pub readonly cuts: List<Cut>? = none,
  pub readonly progress: Progress = :unloaded,

  // The standby registers that may still hold a value of this armed batch, or of an earlier one.
  pub written: Marks = Marks.empty(),
}

// Nothing is armed.
pub fn Cue.new() -> Cue { Cue {} }

pub fn Cue.arm(edit self, cuts: [Cut], take verified: Verified) {
  (@cuts, @progress) = (copy cuts, :verified(verified))
}

pub fn Cue.disarm(edit self) { (@cuts, @progress) = (none, :unloaded) }

// Call this before any load, since even one that fails may change any standby register.
pub fn Cue.note_load(edit self) {
  if @progress is :verified(_) { @progress = :unloaded }
}

pub fn Cue.note_failure(edit self, take problem: Problem) { @progress = :failed(problem) }

pub fn Cue.is_ready(self, basis: Basis) -> Bool {
  @progress is :verified(verified) and verified.basis == basis
}

pub fn Cue.describe(self, basis: Basis) -> Armed? {
  problem: Problem? = if @progress is :failed(reason) { reason } else { none }
  Armed { cuts: try @cuts, is_ready: @is_ready(basis), problem }
}
