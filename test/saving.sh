#!/bin/sh
# Checks what --save refuses and reports, with real links, streams and pipes.
. "$(dirname "$0")/helpers.sh"

echo 'M = { kind: u8, align 4, samples: list(u16) up to 10 of i16 }' > layout

# The layout is never overwritten, however it's read and whatever name it goes by.
by_name() { "$PROGRAM" layout "$@"; }
by_link() { "$PROGRAM" symbolic "$@"; }
redirected() { "$PROGRAM" - "$@" < layout; }
piped() { cat layout | "$PROGRAM" - "$@"; }
by_named_pipe() { cat layout | "$PROGRAM" /dev/stdin "$@"; }

cp layout original
ln -s layout symbolic
ln layout hard
for way in by_name by_link redirected piped by_named_pipe; do
  for name in layout symbolic hard; do
    expect_exit 3 "$way" --save "$name"
    expect_text stderr 'that file is the layout'
    cmp "$name" original
  done

  # Another file is replaced, even if it's just as long.
  tr M N < layout > other
  expect_exit 0 "$way" --save other
  expect_size other 26
done

# Saving doesn't replace the file that the report goes to, which is `log` here.
replacing() { "$PROGRAM" layout --save "$1" > log; }
appending() { "$PROGRAM" layout --save "$1" >> log; }
appending_by_link() { "$PROGRAM" layout --save "$1" >> log_symbolic; }

"$PROGRAM" layout > report
expect_exit 3 replacing log
expect_text stderr "log wasn't saved: the report goes to that file"
cmp log report

# However the report reaches a file, and whatever name is given to --save, the file keeps what it
# held and gets the whole report. A name for the stream itself puts the example in between.
"$PROGRAM" layout --save example > /dev/null
echo 'an earlier report' > earlier
ln log log_hard
ln -s log log_symbolic
ln -s log_symbolic log_twice
ln -s . here
ln -s /dev/stdout stream

# Takes a name for --save, an exit code, and a file with what has to come just before the report.
expect_whole_report() {
  for way in replacing: appending:earlier appending_by_link:earlier; do
    cat earlier > log
    expect_exit "$2" "${way%:*}" "$1"
    cat ${way#*:} "$3" report | cmp -s - log || fail "$way --save $1: expected the whole report"
  done
}

for name in log ./log "$PWD/log" here/log log_hard log_symbolic log_twice; do
  expect_whole_report "$name" 3 /dev/null
  expect_text stderr 'the report goes to that file'
done

for name in /dev/stdout /dev/fd/1 stream; do
  expect_whole_report "$name" 0 example
  "$PROGRAM" layout --save "$name" | cat > through_pipe
  cat example report | cmp - through_pipe
done

for name in /dev/null /dev/stderr other absent_so_far; do expect_whole_report "$name" 0 /dev/null; done
"$PROGRAM" layout --save /dev/null > /dev/null

# Whatever keeps the example from being saved is reported, whatever becomes of the report.
mkfifo pipe
: < pipe &
exec 4> pipe
wait
to_file() { "$PROGRAM" "$@"; }
to_full_disk() { "$PROGRAM" "$@" > /dev/full; }
to_nothing() { "$PROGRAM" "$@" >&-; }
to_closed_pipe() { "$PROGRAM" "$@" >&4; }

echo 'M = list of u8' > endless
echo 'M = bytes 1073741825' > huge
for arguments in 'endless -s new' 'huge -s new' 'layout -s layout' 'layout -s absent/new'; do
  for way in to_file:3 to_full_disk:3 to_nothing:3 to_closed_pipe:141; do
    expect_exit "${way#*:}" "${way%:*}" $arguments
    expect_text stderr "wasn't saved"
  done
done
