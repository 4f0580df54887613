#!/bin/sh
# Tests the output and exit codes of the built program, $PROGRAM. It runs in an empty folder.
set -eu

# Runs a command, saves what it prints in the files out and err, and checks its exit code.
expect_exit() {
  expected_code=$1
  shift
  code=0
  "$@" > out 2> err || code=$?
  if [ "$code" != "$expected_code" ]; then
    echo "$*: expected exit code $expected_code, but got $code: $(cat err)"
    exit 1
  fi
}

expect_text() {
  grep -qF -- "$2" "$1" || { echo "expected '$2' in $1, but got: $(cat "$1")"; exit 1; }
}

cat > book <<END
[letters]
ا 1
ب 2 dotted
خ 600 dotted
ر 200
[words]
خراب 2 noun
بار 1 noun
[patterns]
<noun>
END

expect_exit 0 "$PROGRAM" count book --year 803 --syllables 2
expect_text out 'Found 1 phrase for 803'

expect_exit 2 "$PROGRAM" count missing --year 803 --syllables 2
expect_text err 'no such file or folder'

expect_exit 2 "$PROGRAM" revise book بار --year 803 --syllables 2 --lock ""
expect_text err 'chronogram: a --lock is empty'

# Output that can't be written gives 3, even where the command would have gone on to give 1.
without_output() { "$PROGRAM" "$@" --year 803 --syllables 2 >&-; }
to_full_disk() { "$PROGRAM" "$@" --year 803 --syllables 2 > /dev/full; }

for command in 'count book' 'list book' 'list book --page 9' 'revise book بار' 'revise book خراب' \
    '--help' 'list -h' 'revise --help'; do
  expect_exit 3 without_output $command
  expect_text err 'chronogram: the output is incomplete'
  expect_exit 3 to_full_disk $command
  expect_text err 'chronogram: the output is incomplete: standard output: the disk is full'
done

# So does output that stops partway through a page, here at the limit on a file's size.
to_small_file() (
  trap '' XFSZ
  ulimit -f 1
  "$PROGRAM" "$@"
)

printf '[letters]\na 1\nb 1\n[words]\na 1 x\nb 1 x\n[patterns]\n<x> <x> <x> <x> <x>\n' > long
expect_exit 3 to_small_file list long --year 5 --syllables 5 --per-page 32
expect_text out '1. a a a a a'
expect_text err 'chronogram: the output is incomplete'

# Warnings that can't be written change neither the output nor the exit code.
without_errors() { "$PROGRAM" "$@" --year 803 --syllables 2 2>&-; }
errors_to_full_disk() { "$PROGRAM" "$@" --year 803 --syllables 2 2> /dev/full; }

printf '[words]\nبر 1 nuon\n' >> book
for way in without_errors errors_to_full_disk; do
  expect_exit 0 $way count book
  expect_text out 'Found 1 phrase for 803'
done

expect_exit 0 "$PROGRAM" --help
expect_text out usage
