// Works out what happened to one compartment between two readings with no reset between them.
part inference_proofs

import ./snapshot { Contents, Counter, Reading, counter_values }

pub type Step = opened | closed | deposit | pickup

pub type Explanation =
  | only(List<Step>)
  // These orders of steps all have the same number of openings, and all include `net_change`.
  // Besides that, up to `hidden_parcels` parcels may have gone in, with as many coming out.
  | several(openings: Counter, hidden_parcels: Counter, net_change: Step?)
  | impossible

// The legal order of operations. Returns none if the step can't be taken from this state.
pub spec fn after_step(state: Reading, step: Step) -> Reading? {
  match (step, state.door, state.contents) {
    (:opened, :closed, _) => Reading {
      ..state,
      door: :open,
      counter: (state.counter + 1) % counter_values,
    }
    (:closed, :open, _) => Reading { ..state, door: :closed }
    (:deposit, :open, :empty) => Reading { ..state, contents: :occupied }
    (:pickup, :open, :occupied) => Reading { ..state, contents: :empty }
    else => none
  }
}

spec fn after_steps(start: Reading, steps: [Step]) -> Reading? {
  last = steps.last() else return start
  after_step(try after_steps(start, steps[..steps.size - 1]), last)
}

spec fn times(steps: [Step], step: Step) -> Int { steps.count(each => each == step) }

pub spec fn Explanation.openings(self) -> Int {
  match self {
    :only(steps) => times(steps, :opened)
    :several(openings, _, _) => openings
    :impossible => 0
  }
}

// How many times the explanation says that a step certainly happened.
pub spec fn Explanation.asserts(self, step: Step) -> Int {
  match self {
    :only(steps) => times(steps, step)
    :several(_, _, net_change) => if net_change == step { 1 } else { 0 }
    :impossible => 0
  }
}

pub spec fn Explanation.hidden_parcels(self) -> Int {
  if self is :several(_, hidden_parcels, _) { hidden_parcels } else { 0 }
}

spec fn Step.moves_parcel(self) -> Bool { self is :deposit | :pickup }

spec fn ends_with_parcel(steps: [Step]) -> Bool { steps.last() is some(:deposit | :pickup) }

// Says that the contents change at most once in each spell of an open door, as README.md assumes.
spec fn one_parcel_a_spell(steps: [Step]) -> Bool {
  last = steps.last() else return true
  earlier = steps[..steps.size - 1]
  one_parcel_a_spell(earlier) and not (last.moves_parcel() and ends_with_parcel(earlier))
}

// The deposit or pickup without which the contents couldn't have changed in this way.
pub table net_change(before: Contents, after: Contents) -> Step? {
  :empty    | :occupied => :deposit
  :occupied | :empty    => :pickup
  _         | _         => none
}

pub fn explain(before: Reading, after: Reading) -> Explanation {
  claim 0 <= result.openings() < counter_values
  claim (before.counter + result.openings()) % counter_values == after.counter
  claim if result is :only(steps) { after_steps(before, steps) == after }

  openings = (after.counter - before.counter).floor_mod(counter_values)
  change = net_change(before.contents, after.contents)

  // Each spell of an open door is one chance for the contents to change.
  spells = openings + if before.door is :open { 1 } else { 0 }
  if spells == 0 {
    return if before == after { :only([]) } else { :impossible }
  }

  if spells > 1 {
    spare_spells = if change is none { spells } else { spells - 1 }
    return :several(openings, spare_spells / 2, change)
  }

  var steps = List<Step>()
  if before.door is :closed { steps.push(:opened) }
  if change is some(step) { steps.push(step) }
  if after.door is :closed { steps.push(:closed) }
  :only(steps)
}

// Whatever really happened, however often the contents changed, the explanation has the true number
// of openings, and doesn't make up a step or call a legal history impossible.
pub proof fn nothing_is_made_up(before: Reading, truth: [Step], after: Reading, step: Step) {
  require after_steps(before, truth) == after and times(truth, :opened) < counter_values

  claim explain(before, after) is not :impossible
  claim explain(before, after).openings() == times(truth, :opened)
  claim explain(before, after).asserts(step) <= times(truth, step)

  steps_add_up(before, truth)
}

// "Up to N parcels" is never too few: no more went in, or came out, than the explanation allows.
// So one that gives a single order of steps leaves out no parcel.
pub proof fn no_parcel_is_overlooked(before: Reading, truth: [Step], after: Reading, step: Step) {
  require after_steps(before, truth) == after and times(truth, :opened) < counter_values
  require one_parcel_a_spell(truth) and step.moves_parcel()

  claim times(truth, step)
    <= explain(before, after).asserts(step) + explain(before, after).hidden_parcels()

  steps_add_up(before, truth)
  parcels_need_spells(before, truth)
}

// Nor is it too many: there's a legal order of steps that does hide that many.
pub proof fn the_parcels_could_be_hidden(before: Reading, after: Reading) {
  require explain(before, after) is :several(_, _, _)

  spec explanation = explain(before, after)
  spec spells = explanation.openings() + one_if(before.door is :open)
  spec parcels = 2 * explanation.hidden_parcels() + one_if(before.contents != after.contents)
  spec busy = busy_spells(before, spells, parcels)
  spec example = if after.door is :open { busy } else { busy + [Step.closed] }

  claim after_steps(before, example) == after and one_parcel_a_spell(example)
  claim times(example, :opened) == explanation.openings()
  claim times(example, :deposit) == explanation.asserts(:deposit) + explanation.hidden_parcels()

  busy_spells_are_legal(before, spells, parcels)
  one_more_step(before, busy, :closed)
  steps_add_up(before, example)
}
