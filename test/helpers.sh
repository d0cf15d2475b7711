# Helpers for the scripts that keep a watcher's output in ../log.

# wait_for TEST...: waits up to thirty seconds for the test to pass.
wait_for() {
  for _ in $(seq 600); do
    if "$@"; then return; fi
    sleep 0.05
  done
  echo "still not true: $*"
  cat ../log
  exit 1
}

logged() { grep -q -- "$1" ../log; }
