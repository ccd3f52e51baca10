# What the shell scripts share. Each tests the built program, $PROGRAM, with real files, inotify and
# signals, and runs in an empty folder.
set -eu

watcher=
trap 'kill -KILL $watcher 2> /dev/null || true' EXIT

# snapshot VERSION LINES [BOOT]
snapshot() { printf 'begin %s boot %s\n%s\nend %s boot %s\n' "$1" "${3:-a}" "$2" "$1" "${3:-a}"; }

# large VERSION FORMAT BOOT: puts a version with 10,000 compartments in the status file.
large() { snapshot "$1" "$(seq -f "$2" 10000)" "$3" > next && mv next status; }

# start_watcher OPTION...: its output goes to the file `printed`, and its id to $watcher.
start_watcher() {
  : > printed
  "$PROGRAM" watch status history "$@" > printed &
  watcher=$!
}

stop_watcher() {
  kill -TERM $watcher
  wait $watcher
}

# wait_for COUNT TEXT: waits up to ten seconds for the watcher to have printed TEXT so many times.
wait_for() {
  for _ in $(seq 200); do
    if [ "$(grep -c -- "$2" printed)" = "$1" ]; then return; fi
    sleep 0.05
  done
  echo "expected $1 of '$2' in: $(cat printed)"
  exit 1
}
