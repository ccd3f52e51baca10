// door-history show HISTORY
import cli
import io
import system
import zone { Zone }
import ./history
import ./report { Filter }

// Keeps a history of a parcel locker cabinet, from the status file that it keeps overwriting.
type Command =
  | show(history: cli.File, ShowOptions)  // print a history

data ShowOptions {
  compartment: Text?,  // leave out the other compartments
  since: Moment?,      // leave out what was over before this, such as 2027-01-07T09:00:00+01:00
  until: Moment?,      // leave out what began after this
} where not (since is some(from) and until is some(to) and from > to), "--since is after --until"

Command is cli.Cli

ShowOptions is cli.Cli {
  compartment as "-c --compartment NAME"
  since as "--since TIME"
  until as "--until TIME"
}

fn show(path: Path, filter: Filter, local: Zone) {
  history.read(
    path,
    entry => for row in report.rows(entry) {
      if filter.keeps(row) { Console.print(row.line(local)) }
    },
  )
}

fn complain(exit_code: u8, message: Str) -> u8 {
  io.report(exit_code, "door-history: {system.unquoted_line(message)}")
}

fn main() -> u8 {
  command = cli.read<Command>("door-history") catch e { return cli.report(e) }
  local = zone.local(system.time_zone()) catch e { return complain(2, "{e}") }
  match command {
    :show(file, ShowOptions { compartment, since, until }) => show(
      file.path(),
      Filter { compartment, since, until },
      local,
    ) catch e {
      return match e {
        io.Error(problem) => complain(1, "{problem.unquoted()}")
        history.Unreadable(problem) => complain(1, "{file}: {problem}")
      }
    }
  }

  0
}
