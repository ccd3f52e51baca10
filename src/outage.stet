// Decides when bad reads are worth a line in the history. A few are normal, since the controller
// is often partway through a write, but support staff need to know if they go on.

const patience = 5s

pub type Outage = no_outage | brief(since: MonotonicTime) | reported

// Returns true if it's time to report the outage.
pub fn Outage.note_bad_read(edit self, now: MonotonicTime) -> Bool {
  match self {
    :no_outage => self = :brief(now)
    :brief(since) => if now - since >= patience {
      self = :reported
      return true
    }
    :reported => {}
  }

  false
}

// Returns true if this ends an outage that was reported.
pub fn Outage.note_good_read(edit self) -> Bool { replace(edit self, :no_outage) is :reported }
