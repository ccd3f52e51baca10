// Changes boots, for both the watcher and the report on parcels. Each keeps a state for every boot,
// since one stray file looks like a reset, and a boot that was left may still be the live one.
import ./events { maybe_reports }
import ./old_histories
import ./updates { Update }

pub trait BootState {
  // It's none before the history's first update.
  boot_id(self) -> Str?

  // What to go on from if this boot comes back. The reset that leaves it reported these
  // compartments' doors, and those reports are about this boot's openings.
  left_with(self, reported: Set<Text>) -> Self
}

// Makes `current` the state that `update` goes on from. A new boot goes on from the one that it
// leaves. Returns true if an earlier boot came back.
pub fn enter<T: BootState + Owned>(
  edit current: T,
  edit earlier: Map<Text, T>,
  update: Update,
) -> Bool {
  id = update.mark.stamp.boot
  left = current.boot_id() else old_histories.unsaved_first_boot(update) else return false
  if left == id { return false }

  earlier[left] = current.left_with(doors_reported_by_reset(update))
  resumed = earlier.swap_remove(id) else return false
  if update.reset is not none { return false }
  current = resumed
  true
}

fn doors_reported_by_reset(update: Update) -> Set<Text> {
  claim every name: Text {
    result.has(name)
      == (update.reset is not none and not maybe_reports(update.events_of(name)).is_empty())
  }

  var names = Set<Text>()
  if update.reset is none { return names }
  for name, change in update.changes {
    if change.events.any(event => event.what is :maybe_left_open) { names.add(name) }
  }

  names
}
