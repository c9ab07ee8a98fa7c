#!/bin/sh
# Tests the output and exit codes of the built program, $PROGRAM. It runs in an empty folder.
set -eu

# Runs a command, saves what it prints in the files out and err, and checks its exit code.
expect_exit() {
  expected_code=$1
  shift
  code=0
  "$@" > out 2> err || code=$?
  if [ "$code" != "$expected_code" ]; then
    echo "$*: expected exit code $expected_code, but got $code: $(cat err)"
    exit 1
  fi
}

expect_text() {
  grep -qF -- "$2" "$1" || { echo "expected '$2' in $1, but got: $(cat "$1")"; exit 1; }
}

echo 'M = { kind: u8, align 4, samples: list(u16) up to 10 of i16 }' > layout
expect_exit 0 "$PROGRAM" layout
expect_text out 'M is at most 26 bytes.'

echo 'M = list of u8' > endless
expect_exit 1 "$PROGRAM" - < endless
expect_text out 'M can grow without bound'

# The layout is never overwritten, however it's read and whatever name it goes by.
by_name() { "$PROGRAM" layout "$@"; }
by_link() { "$PROGRAM" symbolic "$@"; }
redirected() { "$PROGRAM" - "$@" < layout; }
piped() { cat layout | "$PROGRAM" - "$@"; }
by_named_pipe() { cat layout | "$PROGRAM" /dev/stdin "$@"; }

cp layout original
ln -s layout symbolic
ln layout hard
for way in by_name by_link redirected piped by_named_pipe; do
  for name in layout symbolic hard; do
    expect_exit 3 "$way" --save "$name"
    expect_text err 'that file is the layout'
    cmp "$name" original
  done

  # Another file is replaced, even if it's just as long.
  tr M N < layout > other
  expect_exit 0 "$way" --save other
  test "$(wc -c < other)" -eq 26
done

# Saving doesn't replace the file that the report goes to.
"$PROGRAM" layout > report
expect_exit 3 "$PROGRAM" layout --save out
expect_text err "out wasn't saved: the report goes to that file"
cmp out report

# However the report reaches a file, and whatever name is given to --save, the file keeps what it
# held and gets the whole report. A name for the stream itself puts the example in between.
"$PROGRAM" layout --save example > /dev/null
echo 'an earlier report' > earlier
ln out out_hard
ln -s out out_symbolic
ln -s out_symbolic out_twice
ln -s . here
ln -s /dev/stdout stream
replacing() { "$PROGRAM" layout --save "$1" > out; }
appending() { "$PROGRAM" layout --save "$1" >> out; }
appending_by_link() { "$PROGRAM" layout --save "$1" >> out_symbolic; }

# Saves to a name in each of those ways, and checks the exit code and what comes before the report.
check_output() {
  for way in replacing: appending:earlier appending_by_link:earlier; do
    cat earlier > out
    code=0
    "${way%:*}" "$1" 2> err || code=$?
    if [ "$code" != "$2" ] || ! cat ${way#*:} "$3" report | cmp -s - out; then
      echo "$way --save $1: expected exit code $2 and the whole report, but got $code: $(cat err)"
      exit 1
    fi
  done
}

for name in out ./out "$PWD/out" here/out out_hard out_symbolic out_twice; do
  check_output "$name" 3 /dev/null
  expect_text err 'the report goes to that file'
done

for name in /dev/stdout /dev/fd/1 stream; do
  check_output "$name" 0 example
  "$PROGRAM" layout --save "$name" | cat > through_pipe
  cat example report | cmp - through_pipe
done

for name in /dev/null /dev/stderr other absent_so_far; do check_output "$name" 0 /dev/null; done
"$PROGRAM" layout --save /dev/null > /dev/null

# Whatever keeps the example from being saved is reported, whatever becomes of the report.
mkfifo pipe
: < pipe &
exec 4> pipe
wait
to_file() { "$PROGRAM" "$@"; }
to_full_disk() { "$PROGRAM" "$@" > /dev/full; }
to_nothing() { "$PROGRAM" "$@" >&-; }
to_closed_pipe() { "$PROGRAM" "$@" >&4; }

echo 'M = bytes 1073741825' > huge
for arguments in 'endless -s new' 'huge -s new' 'layout -s layout' 'layout -s absent/new'; do
  for way in to_file:3 to_full_disk:3 to_nothing:3 to_closed_pipe:141; do
    expect_exit "${way#*:}" "${way%:*}" $arguments
    expect_text err "wasn't saved"
  done
done

expect_exit 2 "$PROGRAM" missing
expect_text err 'no such file or folder'

expect_exit 0 "$PROGRAM" --help
expect_text out usage
