// The allowances for histories that older watchers wrote, which must still open and give the same
// answers. Each gives the plain answer for what today's watcher writes.
//
// Those watchers didn't save the versions that changed nothing. For a time, they also let a lag
// narrow a reset's range.
import ./events { Span }
import ./updates { Mark, Update }

// The boot that a history's first update leaves. It has no entry of its own if it listed nothing.
pub fn unsaved_first_boot(first: Update) -> Str? { first.mark.previous_boot }

// Brings a boot's last saved mark up to date, as `update` leaves that boot. Its last version may
// not have been saved, but a reset's range begins at that version's date.
pub fn allow_for_unsaved_versions(edit last_saved: Mark, update: Update) {
  claim last_saved.stamp == old last_saved.stamp
  claim last_saved == old last_saved
    or (update.reset is some(span)
      and (update.reset_narrowed_from else span.from) > old last_saved.written_at)

  reset = update.reset else return
  last_date = update.reset_narrowed_from else reset.from
  if last_date > last_saved.written_at {
    (last_saved.written_at, last_saved.may_be_behind) = (last_date, true)
  }
}

// When the read ended that brought a boot back. Its range may be dated from a version that wasn't
// saved, so it needn't touch the date of the last that was. It only begins before that date if it
// begins at the read.
pub fn read_end_of_return(span: Span, last_saved_date: Moment) -> Moment {
  if span.from < last_saved_date { span.from } else { span.to }
}
