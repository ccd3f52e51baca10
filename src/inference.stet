// Works out what happened to one compartment between two readings with no reset between them.
import ./snapshot { Contents, Counter, Reading, counter_values }

pub type Step = opened | closed | deposit | pickup

pub type Explanation =
  | only(List<Step>)
  // These orders of steps all have the same number of openings, and all include `net_change`.
  // Besides that, up to `hidden_parcels` parcels may have gone in, with as many coming out.
  | several(openings: Counter, hidden_parcels: Counter, net_change: Step?)
  | impossible

// The legal order of operations. Returns none if the step can't be taken from this state.
pub spec fn after_step(state: Reading, step: Step) -> Reading? {
  match (step, state.door, state.contents) {
    (:opened, :closed, _) => Reading {
      ..state,
      door: :open,
      counter: (state.counter + 1) % counter_values,
    }
    (:closed, :open, _) => Reading { ..state, door: :closed }
    (:deposit, :open, :empty) => Reading { ..state, contents: :occupied }
    (:pickup, :open, :occupied) => Reading { ..state, contents: :empty }
    else => none
  }
}

spec fn after_steps(start: Reading, steps: [Step]) -> Reading? {
  last = steps.last() else return start
  after_step(try after_steps(start, steps[..steps.size - 1]), last)
}

spec fn times(steps: [Step], step: Step) -> Int { steps.count(each => each == step) }

pub spec fn Explanation.openings(self) -> Int {
  match self {
    :only(steps) => times(steps, :opened)
    :several(openings, _, _) => openings
    :impossible => 0
  }
}

// How many times the explanation says that a step certainly happened.
spec fn Explanation.asserts(self, step: Step) -> Int {
  match self {
    :only(steps) => times(steps, step)
    :several(_, _, net_change) => if net_change == step { 1 } else { 0 }
    :impossible => 0
  }
}

// The deposit or pickup without which the contents couldn't have changed in this way.
pub table net_change(before: Contents, after: Contents) -> Step? {
  :empty    | :occupied => :deposit
  :occupied | :empty    => :pickup
  _         | _         => none
}

pub fn explain(before: Reading, after: Reading) -> Explanation {
  claim 0 <= result.openings() < counter_values
  claim (before.counter + result.openings()) % counter_values == after.counter
  claim if result is :only(steps) { after_steps(before, steps) == after }

  openings = (after.counter - before.counter).floor_mod(counter_values)
  change = net_change(before.contents, after.contents)

  // Each spell of an open door is one chance for the contents to change.
  spells = openings + if before.door is :open { 1 } else { 0 }
  if spells == 0 {
    return if before == after { :only([]) } else { :impossible }
  }

  if spells > 1 {
    spare_spells = if change is none { spells } else { spells - 1 }
    return :several(openings, spare_spells / 2, change)
  }

  var steps = List<Step>()
  if before.door is :closed { steps.push(:opened) }
  if change is some(step) { steps.push(step) }
  if after.door is :closed { steps.push(:closed) }
  :only(steps)
}

// Whatever really happened, however often the contents changed, the explanation has the true number
// of openings, and doesn't make up a step or call a legal history impossible.
pub proof fn nothing_is_made_up(before: Reading, truth: [Step], after: Reading, step: Step) {
  require after_steps(before, truth) == after and times(truth, :opened) < counter_values

  claim explain(before, after) is not :impossible
  claim explain(before, after).openings() == times(truth, :opened)
  claim explain(before, after).asserts(step) <= times(truth, step)

  steps_add_up(before, truth)
}

spec fn one_if(condition: Bool) -> Int {
  if condition { 1 } else { 0 }
}

proof fn steps_add_up(before: Reading, steps: [Step]) {
  claim if after_steps(before, steps) is some(after) {
    after.counter == (before.counter + times(steps, :opened)) % counter_values
      and times(steps, :opened) - times(steps, :closed)
        == one_if(after.door is :open) - one_if(before.door is :open)
      and times(steps, :deposit) - times(steps, :pickup)
        == one_if(after.contents is :occupied) - one_if(before.contents is :occupied)
      and (before.door is :open or times(steps, :opened) > 0 or after == before)
  }

  if steps.size > 0 { steps_add_up(before, steps[..steps.size - 1]) }
}
