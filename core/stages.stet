// The order of a search's stages, and how far one under a budget has got. The methods that are
// named here are twins, in planner.stet and in summarizer.stet.

pub type Stage =
  // try_forward tries each seed of the walk as an entry, and leaves the strays.
  | forward
  // try_backward tries the strays as entries, from the last to the first.
  | backward
  // adopt has each cluster take in the strays that it links to, once the borders have been tidied.
  | adopting
  // regroup makes a cluster wherever a stray that's left leads to enough others.
  | regrouping
  | adopting_again
  // Only the borders are left to tidy.
  | finishing
  | done

table stage_after(stage: Stage, has_regrouped: Bool) -> Stage {
  :forward            | _     => :backward
  :backward           | _     => :adopting
  :adopting           | _     => :regrouping
  :regrouping         | true  => :adopting_again
  :regrouping         | false => :finishing
  :adopting_again     | _     => :finishing
  :finishing or :done | _     => :done
}

pub type Stages {
  pub readonly current: Stage = :forward,
  // How many strays or clusters have had their turn in the current stage.
  pub turn: Size = 0,
  // Regrouping has found a cluster to make.
  pub has_regrouped: Bool = false,
  pub readonly was_given_up: Bool = false,
}

pub fn Stages.new() -> Stages { Stages {} }

pub inline fn Stages.is_adopting(self) -> Bool { @current is :adopting | :adopting_again }

pub fn Stages.move_on(edit self) {
  @current = stage_after(@current, @has_regrouped)
  @turn = 0
}

// Skips to finishing, unless all the entries have been chosen. Returns whether it did.
pub fn Stages.give_up(edit self) -> Bool {
  if @current is not :forward { return false }
  @current = :finishing
  @was_given_up = true
  true
}

// Any stage is the last, once no object is left.
pub fn Stages.end(edit self) { @current = :done }
