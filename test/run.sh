#!/bin/sh
# Tests the output and exit codes of the built program, $PROGRAM. It runs in an empty folder.
set -eu

# Runs a command, saves what it prints in the files out and err, and checks its exit code.
expect_exit() {
  expected_code=$1
  shift
  code=0
  "$@" > out 2> err || code=$?
  if [ "$code" != "$expected_code" ]; then
    echo "$*: expected exit code $expected_code, but got $code: $(cat err)"
    exit 1
  fi
}

expect_text() {
  grep -qF -- "$2" "$1" || { echo "expected '$2' in $1, but got: $(cat "$1")"; exit 1; }
}

mkdir -p notes/space
echo 'Saw Mars.' > notes/Diary.md
echo 'It is red.' > notes/space/Mars.md
chmod 600 notes/Diary.md
echo 'Mars' > outside.md
ln -s ../outside.md notes/link.md

expect_exit 0 "$PROGRAM" notes
expect_text notes/Diary.md 'Saw [Mars](space/Mars.md).'

# A private note stays private, and a symbolic link isn't followed.
ls -l notes/Diary.md > listing
expect_text listing '-rw-------'
echo 'Mars' | diff - outside.md

# A rules file that's no file isn't taken for one with no rules.
for make in mkdir mkfifo 'ln -s gone' 'ln -s ../outside.md'; do
  $make notes/.linknotes
  expect_exit 1 "$PROGRAM" notes
  expect_text err "linknotes: .linknotes: can't be read"
  rm -r notes/.linknotes
done

expect_exit 1 "$PROGRAM" missing
expect_text err 'no such file or folder'

expect_exit 0 "$PROGRAM" --help
expect_text out usage
