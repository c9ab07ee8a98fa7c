# What the scripts here share. Each runs in an empty folder, with the built program in $PROGRAM.
set -eu

fail() { echo "$*"; exit 1; }

# Runs a command and checks its exit code. What it printed is left in the files stdout and stderr.
expect_exit() {
  expected_code=$1
  shift
  code=0
  "$@" > stdout 2> stderr || code=$?
  if [ "$code" != "$expected_code" ]; then
    fail "$*: expected exit code $expected_code, but got $code: $(head -n 3 stderr stdout)"
  fi
}

expect_text() { grep -qF -- "$2" "$1" || fail "expected '$2' in $1, but got: $(head -n 3 "$1")"; }

# Takes an exit code and some text that the report has to have, and then the program's arguments.
expect_report() {
  report_code=$1 report_text=$2
  shift 2
  expect_exit "$report_code" "$PROGRAM" "$@"
  expect_text stdout "$report_text"
}

# Checks how many lines of the last report match a pattern.
expect_lines() {
  found=$(grep -c -- "$2" stdout) || true
  test "$found" -eq "$1" || fail "expected $1 lines like '$2', but got $found"
}

expect_size() {
  found=$(wc -c < "$1")
  test "$found" -eq "$2" || fail "expected $2 bytes in $1, but got $found"
}

# Runs a command with a limit on its seconds of CPU time.
within() (
  ulimit -t "$1"
  shift
  "$@"
)

# Prints a text many times, with its number in place of any %d.
repeat() { awk -v n="$1" -v text="$2" 'BEGIN { for (i = 0; i < n; i++) printf text "\n", i }'; }
