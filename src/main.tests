// These tests run the real main on a simulated machine.
import server/scenarios { CommandResult, run_command }

fn on_machine(scene: fn()) {
  scenarios.run(main, autostart: false, files: [("notes", "a\nb\n"), ("new", "")], scene)
}

test "show says what's wrong with its file or its options" with scenarios {
  on_machine(() => {
    expect run_command("show new") == CommandResult {}
    expect run_command("show gone")
      == CommandResult { exit_code: 1, stderr: "door-history: gone: no such file or folder\n" }
    expect run_command("show notes")
      == CommandResult { exit_code: 1, stderr: "door-history: notes: it isn't a door history\n" }

    backward = run_command("show new --since 2027-01-02T00:00:00Z --until 2027-01-01T00:00:00Z")
    expect backward.exit_code == 2 and backward.stderr.contains("--since is after --until")
  })
}
