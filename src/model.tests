// A model of a real cabinet, which knows what truly happened. It writes a version for each action.
import ./inference { Step }

pub type Name = left | right
pub type Action = move_door(Name) | move_parcel(Name) | list_or_unlist(Name) | idle | reset

pub data Locker {
  is_open: Bool = false,
  is_occupied: Bool = false,
  counter: Int,
  is_listed: Bool = true,
}

pub data Deed { name: Name, step: Step }

pub data Version {
  written_at: Moment,
  // Where a range should start. It may be earlier, since a kernel's dates are coarse, and a clock
  // that's set forward leaves it behind.
  file_date: Moment,
  number: Int = 0,
  boot: Int = 0,
  lockers: [Locker; 2],
  deed: Deed? = none,  // It's what happened just as this version was written.
}

pub type Model { pub readonly versions: List<Version> }

pub fn Model.new(now: Moment, boot: Int = 0) -> Model {
  locker = Locker { counter: 65534 - boot }
  Model { versions: [Version { written_at: now, file_date: now, boot, lockers: [locker, locker] }] }
}

pub fn Model.latest(self) -> Version { @versions[@versions.size - 1] }

pub fn Model.set_file_date(edit self, date: Moment) {
  @versions[@versions.size - 1].file_date = date
}

pub fn Model.set_clock(edit self, step: Duration) {
  for edit version in @versions {
    version.written_at += step
    version.file_date += min(step, 0s)
  }
}

pub fn Model.act(edit self, action: Action, now: Moment) {
  latest = @latest()
  var next = Version {
    ..latest,
    written_at: now,
    file_date: now,
    number: latest.number + 1,
    deed: none,
  }

  match action {
    :move_door(name) => {
      edit locker = next.lockers[Int(name)]
      locker.is_open = not locker.is_open
      if locker.is_open { locker.counter = (locker.counter + 1) % 65536 }
      next.deed = Deed { name, step: if locker.is_open { :opened } else { :closed } }
    }
    :move_parcel(name) => if next.locker(name).is_open {
      edit locker = next.lockers[Int(name)]
      locker.is_occupied = not locker.is_occupied
      next.deed = Deed { name, step: if locker.is_occupied { :deposit } else { :pickup } }
    }
    :list_or_unlist(name) => next.lockers[Int(name)].is_listed = not latest.locker(name).is_listed
    :idle => {}
    :reset => {
      (next.number, next.boot) = (0, latest.boot + 1)
      for edit locker in next.lockers { locker.counter = 0 }
    }
  }

  @versions.push(next)
}

pub fn Version.locker(self, name: Name) -> Locker { @lockers[Int(name)] }

pub fn Version.step_of(self, name: Name) -> Step? {
  deed = try @deed
  if deed.name == name { deed.step } else { none }
}

pub fn Version.reads_like(self, other: Version) -> Bool {
  Version { ..self, number: other.number }.file() == other.file()
}

pub fn Version.file(self) -> Text {
  var file = "begin {@number} boot {@boot}\n"
  for name in Name.all {
    locker = @locker(name)
    door = if locker.is_open { "open" } else { "closed" }
    contents = if locker.is_occupied { "occupied" } else { "empty" }
    if locker.is_listed { file.add("{name.name} {door} {contents} {locker.counter}\n") }
  }

  file + "end {@number} boot {@boot}\n"
}
