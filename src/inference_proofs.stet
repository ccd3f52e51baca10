// Lemmas about legal orders of steps.
part of inference

spec fn one_if(condition: Bool) -> Int {
  if condition { 1 } else { 0 }
}

proof fn steps_add_up(before: Reading, steps: [Step]) {
  claim if after_steps(before, steps) is some(after) {
    after.counter == (before.counter + times(steps, :opened)) % counter_values
      and times(steps, :opened) - times(steps, :closed)
        == one_if(after.door is :open) - one_if(before.door is :open)
      and times(steps, :deposit) - times(steps, :pickup)
        == one_if(after.contents is :occupied) - one_if(before.contents is :occupied)
      and (before.door is :open or times(steps, :opened) > 0 or after == before)
  }

  if steps.size > 0 { steps_add_up(before, steps[..steps.size - 1]) }
}

proof fn parcels_need_spells(before: Reading, steps: [Step]) {
  claim if one_parcel_a_spell(steps) and after_steps(before, steps) is some(after) {
    times(steps, :deposit)
        + times(steps, :pickup)
        + one_if(after.door is :open and not ends_with_parcel(steps))
      <= times(steps, :opened) + one_if(before.door is :open)
  }

  if steps.size > 0 { parcels_need_spells(before, steps[..steps.size - 1]) }
}

proof fn one_more_step(before: Reading, steps: [Step], step: Step) {
  claim if after_steps(before, steps) is some(state) {
    after_steps(before, steps + [step]) == after_step(state, step)
  }

  claim one_parcel_a_spell(steps + [step])
    == (one_parcel_a_spell(steps) and not (step.moves_parcel() and ends_with_parcel(steps)))
}

// So many spells of an open door, with a parcel going in or out in each of the first `parcels`.
spec fn busy_spells(before: Reading, spells: Int, parcels: Int) -> [Step] {
  if spells <= 0 { return [] }
  opened = if spells > 1 {
    busy_spells(before, spells - 1, parcels) + [Step.closed] + [Step.opened]
  } else if before.door is :closed {
    [Step.opened]
  } else {
    []
  }

  if spells > parcels { opened } else { opened + [parcel_step(before, spells)] }
}

// Deposits and pickups take turns.
spec fn parcel_step(before: Reading, spell: Int) -> Step {
  if (spell % 2 == 1) == (before.contents is :empty) { :deposit } else { :pickup }
}

proof fn busy_spells_are_legal(before: Reading, spells: Int, parcels: Int) {
  require spells >= 1 and parcels >= 0

  spec steps = busy_spells(before, spells, parcels)
  claim one_parcel_a_spell(steps)
  claim times(steps, :opened) == spells - one_if(before.door is :open)
  claim times(steps, :deposit) + times(steps, :pickup) == min(spells, parcels)
  claim after_steps(before, steps) is some(after)
    and after.door is :open
    and (after.contents == before.contents) == (min(spells, parcels) % 2 == 0)

  spec earlier = busy_spells(before, spells - 1, parcels)
  if spells > 1 {
    busy_spells_are_legal(before, spells - 1, parcels)
    one_more_step(before, earlier + [Step.closed] + [Step.opened], parcel_step(before, spells))
  }
}
