import ./snapshot { Door }

fn reading(door: Door, contents: Contents, counter: Counter) -> Reading {
  Reading { door, contents, counter }
}

test "one missed opening has one explanation" {
  expect explain(reading(:closed, :empty, 4), reading(:closed, :occupied, 5))
    == :only([:opened, :deposit, :closed])
  expect explain(reading(:closed, :occupied, 65535), reading(:open, :empty, 0))
    == :only([:opened, :pickup])
}

test "two missed openings may hide a parcel that came and went" {
  expect explain(reading(:closed, :empty, 65535), reading(:closed, :empty, 1))
    == :several(2, 1, none)
}

test "a counter that seems to step back has gone almost all the way round" {
  expect explain(reading(:open, :empty, 7), reading(:closed, :empty, 6))
    == :several(65535, 32768, none)
}

test "nothing can change behind a door that was never opened" {
  after = each(reading(:closed, :occupied, 4), reading(:open, :empty, 4))
  expect explain(reading(:closed, :empty, 4), after) == :impossible
}

// A slow model: lists every legal way from `state` to `goal` that goes on from the steps so far.
fn every_way(state: Reading, goal: Reading, so_far: [Step]) -> List<List<Step>> {
  var ways = List<List<Step>>()
  if state == goal { ways.push(copy so_far) }
  if state.door is :closed {
    if state.counter == goal.counter { return ways }
    counter = if state.counter == 65535 { 0 } else { state.counter + 1 }
    return ways + every_way(Reading { ..state, door: :open, counter }, goal, so_far + [:opened])
  }

  if so_far.last() is not some(:deposit | :pickup) {
    ways += if state.contents is :empty {
      every_way(Reading { ..state, contents: :occupied }, goal, so_far + [:deposit])
    } else {
      every_way(Reading { ..state, contents: :empty }, goal, so_far + [:pickup])
    }
  }

  ways + every_way(Reading { ..state, door: :closed }, goal, so_far + [:closed])
}

test "it agrees with a search through every legal order" {
  before = reading(each(Door.all), each(Contents.all), each(0, 65533))
  after = reading(each(Door.all), each(Contents.all), (before.counter + each(0..7)) % 65536)
  ways = every_way(before, after, [])
  match explain(before, after) {
    :impossible => expect ways.is_empty()
    :only(steps) => expect ways == [steps]
    :several(openings, hidden_parcels, change) => {
      expect ways.size > 1 and ways.all(way => way.count(step => step is :opened) == openings)
      for kind in [Step.deposit, Step.pickup] {
        counts = ways.map(way => way.count(step => step == kind))
        certain = if change == kind { 1 } else { 0 }
        expect counts.min() == certain and counts.max() == certain + hidden_parcels
      }
    }
  }
}
