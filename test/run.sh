#!/bin/sh
# Tests the output and exit codes of the built program, $PROGRAM. It runs in an empty folder.
set -eu

# Runs a command, saves what it prints in the files out and err, and checks its exit code.
expect_exit() {
  expected_code=$1
  shift
  code=0
  "$@" > out 2> err || code=$?
  if [ "$code" != "$expected_code" ]; then
    echo "$*: expected exit code $expected_code, but got $code: $(cat err)"
    exit 1
  fi
}

expect_text() {
  grep -qF -- "$2" "$1" || { echo "expected '$2' in $1, but got: $(cat "$1")"; exit 1; }
}

cat > book <<END
[letters]
ا 1
ب 2 dotted
خ 600 dotted
ر 200
[words]
خراب 2 noun
بار 1 noun
[patterns]
<noun>
END

expect_exit 0 "$PROGRAM" count book --year 803 --syllables 2
expect_text out 'Found 1 phrase for 803'

expect_exit 2 "$PROGRAM" count missing --year 803 --syllables 2
expect_text err 'no such file or folder'

expect_exit 0 "$PROGRAM" --help
expect_text out usage
