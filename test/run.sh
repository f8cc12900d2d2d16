#!/bin/sh
# Tests the output and exit codes of the built program, $PROGRAM. It runs in an empty folder.
set -eu

# Runs a command, saves what it prints in the files out and err, and checks its exit code.
expect_exit() {
  expected_code=$1
  shift
  code=0
  "$@" > out 2> err || code=$?
  if [ "$code" != "$expected_code" ]; then
    echo "$*: expected exit code $expected_code, but got $code: $(cat err)"
    exit 1
  fi
}

expect_text() {
  grep -qF -- "$2" "$1" || { echo "expected '$2' in $1, but got: $(cat "$1")"; exit 1; }
}

printf 'load 1 A4\npage One\nend page\npage Two\nend page\n' > one.txt
expect_exit 0 "$PROGRAM" build one.txt -o one.job
expect_exit 0 "$PROGRAM" show one.job
expect_text out 'sheet 1: tray 1, A4, one-sided'

# No other name for the job lets a cut overwrite it.
cp one.job before.job
ln -s one.job soft.job
ln one.job hard.job
ln -s . here
for name in soft.job hard.job here/one.job "$PWD/one.job"; do
  expect_exit 2 "$PROGRAM" cut one.job --sheets 1 -o "$name"
  expect_text err 'would overwrite'
  expect_exit 2 "$PROGRAM" cut "$name" --sheets 1 -o one.job
  expect_text err 'would overwrite'
done
cmp before.job one.job

# The report goes to standard output, so it would spoil a reprint that went there too.
expect_exit 2 "$PROGRAM" cut one.job --sheets 1 -o /dev/stdout
expect_text err "--out can't be standard output"

# Whatever --out names, a command that succeeds has left a whole job there, and all that it prints.
ln -s /dev/stdout linked
for command in 'cut one.job --sheets 1' 'sample --customers 1' 'build one.txt'; do
  "$PROGRAM" $command -o expected.job > expected.txt
  for name in /dev/stdout /dev/fd/1 linked printed apart.job; do
    "$PROGRAM" $command -o "$name" > printed 2> err || { test "$name" != apart.job; continue; }
    if [ "$name" = apart.job ]; then saved=apart.job; else saved=printed; fi
    cmp -s expected.job "$saved" || { echo "$command -o $name: the job is damaged"; exit 1; }
    if [ -s expected.txt ]; then
      cmp -s expected.txt printed || { echo "$command -o $name: the report is lost"; exit 1; }
    fi
  done

  "$PROGRAM" $command -o /dev/stdout 2> err | cat > piped
  if [ -s piped ]; then cmp expected.job piped; fi
  "$PROGRAM" $command -o /dev/null > /dev/null
done

ln -s loop loop
expect_exit 3 "$PROGRAM" cut one.job --sheets 1 -o loop/again.job

# Every command exits with 3 if it can't save or can't print, whatever the reason.
for command in 'cut one.job --sheets 1' 'sample --customers 1' 'build one.txt'; do
  for name in nowhere/new.job before.job/new.job . loop "$(printf '%0300d' 0)"; do
    expect_exit 3 "$PROGRAM" $command -o "$name"
  done
done

for command in 'cut one.job --sheets 1 -o new.job' 'sample --customers 1 -o new.job' 'show one.job'; do
  expect_exit 3 sh -c '"$@" >&-' sh "$PROGRAM" $command
  if [ -c /dev/full ]; then expect_exit 3 sh -c '"$@" > /dev/full' sh "$PROGRAM" $command; fi
done

expect_exit 2 "$PROGRAM" show missing.job
expect_text err 'no such file or folder'

expect_exit 0 "$PROGRAM" --help
expect_text out usage
