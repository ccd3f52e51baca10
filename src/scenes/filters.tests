// The options of `show` and `parcels`.
import server/scenarios { CommandResult, run_command, write_file }
import ../main { on_machine }
import ./machine { parcel_lines, publish, shown, shown_line, start_watcher, stop }
import ./old_histories { locked_out }

test "show picks by compartment and by time" with scenarios {
  on_machine(() => {
    publish("a1", "A closed empty 0\nB closed empty 0")
    stop(start_watcher())
    only_b = run_command("show history -c B").stdout
    expect only_b.contains("  B ") and only_b.contains("  * ") and not only_b.contains("  A ")
    expect run_command("show history --since 9000-01-01T00:00:00Z") == CommandResult {}
    expect run_command("show history --until 1960-01-01T00:00:00Z") == CommandResult {}
    expect run_command("show history --since 1960-01-01T00:00:00Z --until 9000-01-01T00:00:00Z")
      == run_command("show history")
  })
}

test "show says what's wrong with its file or its options" with scenarios {
  on_machine(() => {
    expect run_command("show new") == CommandResult {}
    expect run_command("show gone")
      == CommandResult { exit_code: 1, stderr: "door-history: gone: no such file or folder\n" }
    expect run_command("show notes")
      == CommandResult { exit_code: 1, stderr: "door-history: notes: it isn't a door history\n" }

    backward = run_command("show new --since 2027-01-02T00:00:00Z --until 2027-01-01T00:00:00Z")
    expect backward.exit_code == 2 and backward.stderr.contains("--since is after --until")
  })
}

test "filters choose among the lines about parcels, and always keep the last notice"
    with scenarios {
  on_machine(() => {
    watcher = start_watcher()
    publish("b1", "A1 closed occupied 5\nA2 closed occupied 5")
    publish("c1", "A1 closed occupied 2\nA2 closed empty 1")
    stop(watcher)
    [controller, a1, a1_stretch, a2, a2_stretch, stopped] = parcel_lines() else panic("six lines")
    expect parcel_lines("-c A2") == [controller, a2, a2_stretch, stopped]
    expect parcel_lines("--compartment A1") == [controller, a1, a1_stretch, stopped]
    expect parcel_lines("--until 1960-01-01T00:00:00Z") == [a1, a2, stopped]
    expect parcel_lines("--since 9000-01-01T00:00:00Z") == [a1, stopped]
    expect parcel_lines("--waiting 0s") == [a1, stopped]
    expect parcel_lines("--waiting 0s -c A2") == [stopped]
  })
}

test "parcels refuses a wrong filter" with scenarios {
  options = each(
    "--waiting soon",
    "--waiting -1h",
    "--since 2027-01-02T00:00:00Z --until 2027-01-01T00:00:00Z",
  )
  on_machine(() => {
    result = run_command("parcels new {options}")
    expect result.exit_code == 2 and result.stdout == ""
  })
}

test "an option that can't be read is reported before a period that runs backward" with scenarios {
  on_machine(() => {
    period = "--since 2027-01-02T00:00:00Z --until 2027-01-01T00:00:00Z"
    expect run_command("parcels new {period}").stderr
      == "door-history: --since is after --until (see --help)\n"
    expect run_command("parcels new {period} --waiting soon")
      == run_command("parcels new --waiting soon")
  })
}

fn no_such(name: Str) -> Text {
  "door-history: the history has no such compartment: {name}\n"
}

test "a compartment that the history doesn't have is a mistake, and not an unused one"
    with scenarios {
  on_machine(() => {
    publish("a1", "A1 closed occupied 5")
    watcher = start_watcher()
    expect run_command("parcels history -c a1")
      == CommandResult { exit_code: 2, stderr: no_such("a1") }
    started = shown_line("watcher started") + "\n"
    expect run_command("show history -c A01")
      == CommandResult { exit_code: 2, stdout: started, stderr: no_such("A01") }
    stop(watcher)
  })
}

test "the history has a compartment even if all of its lines are left out" with scenarios {
  on_machine(() => {
    watcher = start_watcher()
    lines = "A1 closed empty 0\nA2 closed empty 0"
    publish("b1", lines)
    publish("s1", "Z9 closed occupied 3")
    for version in [2, 3] { publish("b{version}", lines) }
    for name in ["A2", "Z9"] {
      expect parcel_lines("-c {name}") == [shown_line("back to boot b")]
    }

    expect run_command("show history -c A1 --since 9000-01-01T00:00:00Z") == CommandResult {}
    stop(watcher)
  })
}

test "a history that can't be used isn't said to lack a compartment" with scenarios {
  command = each("show", "parcels")
  on_machine(() => {
    write_file("damaged", concat([locked_out, "garbage\n", `{"crc":"12`]))
    for file in ["gone", "notes", "damaged"] {
      result = run_command("{command} {file} -c B7")
      expect result.exit_code == 1 and result.stderr == run_command("{command} {file}").stderr
    }

    expect run_command("{command} new -c B7")
      == CommandResult { exit_code: 2, stderr: no_such("B7") }
  })
}

table Label  | word: Str {
  plain      | "A1"
  lower_case | "a1"
  padded     | "A01"
  longer     | "A10"
}

// A version, by its boot and the compartments that it lists.
type Listing { is_stray: Bool, labels: List<Label> }
type Listings = List<Listing> where it.size <= 5

test "-c succeeds just if some line of the whole history is about that compartment" (
  listings: Listings,
  chosen: Label,
) with scenarios {
  on_machine(() => {
    watcher = start_watcher()
    for version, listing in listings {
      lines = Set.of(listing.labels).map(label => "{label.word} closed occupied 0").join("\n")
      boot = if listing.is_stray { "s" } else { "b" }
      publish("{boot}{version}", lines, pause: 1s)
    }

    stop(watcher)
    outcome = if shown(chosen.word).is_empty() {
      (u8(2), no_such(chosen.word))
    } else {
      (u8(0), "")
    }

    late = "--since 9000-01-01T00:00:00Z"
    for command in ["show", "show {late}", "parcels", "parcels {late}", "parcels --waiting 1h"] {
      result = run_command("{command} history -c {chosen.word}")
      expect (result.exit_code, result.stderr) == outcome
      expect result.stdout.lines()
        == run_command("{command} history").stdout
          .lines()
          .filter(line => { line.contains("  *  ") or line.words().has(chosen.word) })
    }
  })
}

test "a compartment named * doesn't pass for the whole cabinet" with scenarios {
  on_machine(() => {
    watcher = start_watcher()
    for version, reading in ["closed empty 5", "open empty 6", "open occupied 6"] {
      publish("b{version + 1}", "* {reading}\nA1 closed empty 0")
    }

    expect shown_line("door opened").ends_with("  compartment *  seen      door opened")
    expect shown_line("watcher started").ends_with("  *     seen      watcher started")
    expect watcher.stdout() == run_command("show history").stdout
    expect parcel_lines()[0].starts_with("compartment *  deposit ")

    chosen = run_command("show history -c *")
    expect chosen.exit_code == 0
    expect chosen.stdout.lines()
      == watcher.stdout().lines().filter(line => not line.contains("  A1  "))
    stop(watcher)

    // The cabinet's own lines aren't about it.
    write_file("history", locked_out)
    expect run_command("show history -c *").stderr == no_such("compartment *")
  })
}
