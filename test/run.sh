#!/bin/sh
# Tests the output and exit codes of the built program, $PROGRAM. It runs in an empty folder.
set -eu

# Runs a command, saves what it prints in the files out and err, and checks its exit code.
expect_exit() {
  expected_code=$1
  shift
  code=0
  "$@" > out 2> err || code=$?
  if [ "$code" != "$expected_code" ]; then
    echo "$*: expected exit code $expected_code, but got $code: $(cat err)"
    exit 1
  fi
}

expect_text() {
  grep -qF -- "$2" "$1" || { echo "expected '$2' in $1, but got: $(cat "$1")"; exit 1; }
}

# Runs the program with these arguments and redirections, and checks that the file stays as it was.
expect_unharmed() {
  cp "$1" before
  expect_exit "$2" sh -c "\"\$PROGRAM\" $3"
  cmp before "$1" || { echo "$3: changed $1"; exit 1; }
}

example=$(dirname "$0")/../example

expect_exit 0 "$PROGRAM" list "$example/reply.hex"
expect_text out 'light7  000b0007'

expect_exit 0 "$PROGRAM" encode "$example/plan.txt" "$example/reply.hex" "$example/cues.txt" -o show
expect_text show '01 04 00 00 ff b3  // cue toast'

expect_exit 0 "$PROGRAM" preview "$example/plan.txt" "$example/reply.hex" show
expect_text out 'table3  solid   set      #ffb300'

grep -v 'c3 00 22' "$example/reply.hex" > unplugged
expect_exit 1 "$PROGRAM" encode "$example/plan.txt" unplugged "$example/cues.txt" -o never
expect_text err 'mismatch at position 4, after table1'
test ! -e never

# An input is recognized through a link, too.
cp "$example/cues.txt" cues
ln -s cues link
expect_exit 2 "$PROGRAM" encode "$example/plan.txt" "$example/reply.hex" cues -o link
cmp cues "$example/cues.txt"

# A sheet that's piped in isn't known to be an input, but it isn't a show either.
for name in cues link; do
  cat cues | expect_exit 2 "$PROGRAM" encode "$example/plan.txt" "$example/reply.hex" /dev/stdin -o $name
  expect_text err "$name isn't a show"
  cmp cues "$example/cues.txt"
done

# A show is replaced through a link, which stays one.
cp show older
ln -s older latest
"$PROGRAM" encode "$example/plan.txt" "$example/reply.hex" cues --only cake -o latest
expect_text older '// modes for cue cake'
test -L latest

# A pipe, a device or a standard stream isn't replaced, so it needn't hold a show.
mkfifo pipe
timeout 60 cat pipe > piped &
"$PROGRAM" encode "$example/plan.txt" "$example/reply.hex" cues -o pipe
wait
cmp piped show
"$PROGRAM" encode "$example/plan.txt" "$example/reply.hex" cues -o /dev/null
for stream in '/dev/stdout >>' '/dev/fd/1 >>' '/dev/stderr 2>>' '/dev/fd/2 2>>'; do
  echo 'a log' > log
  sh -c "\"\$PROGRAM\" encode \"\$1/plan.txt\" \"\$1/reply.hex\" cues -o $stream log" sh "$example"
  echo 'a log' | cat - show | cmp - log
done

# No command prints into one of its inputs, whether the shell appends to it or writes over its start.
cp "$example/plan.txt" plan
cp "$example/reply.hex" reply
for command in 'encode plan reply cues' 'preview plan reply show' 'check plan reply' 'list reply'; do
  for input in ${command#* }; do
    for redirection in '>>' '1<>'; do
      expect_unharmed "$input" 2 "$command $redirection $input"
      expect_text err "$input is both an input and the output"
    done
  done
done

# Nor does an error land in an input, even one that hasn't been read yet.
expect_unharmed cues 2 'encode plan reply cues >> cues 2>&1'
expect_unharmed cues 1 'encode plan unplugged cues >> cues 2>&1'

# That goes for each input of each command, by any name, whichever input is at fault.
echo nonsense > wrong
ln -s loop loop
while read -r exit_code command; do
  for input in ${command#* }; do
    [ -f "$input" ] || continue
    ln -f "$input" hard
    ln -sf "$input" soft
    for redirection in "2>> $input" '2>> hard' '2<> soft'; do
      expect_unharmed "$input" "$exit_code" "$command $redirection"
    done
  done

  # Any other file still gets the error.
  expect_exit "$exit_code" "$PROGRAM" $command
  expect_text err 'partylights: '
done <<CASES
2 list wrong
1 check plan unplugged
2 check missing reply
2 check loop reply
2 encode wrong reply cues
1 encode plan unplugged cues
2 encode plan reply wrong
2 encode plan reply cues --only lunch
2 encode plan reply cues --out=wrong
3 encode plan reply cues --out=nowhere/show
2 preview plan wrong show
1 preview plan unplugged show
2 preview plan reply wrong
CASES

expect_unharmed cues 1 'encode plan unplugged link 2>> cues'
expect_unharmed cues 1 'encode plan unplugged /dev/stdin < cues 2>> cues'
expect_unharmed cues 2 'encode plan reply cues -o /dev/stderr 2>> cues'

# The warning of a show with no records comes first, and stays out of the inputs too.
grep -v '^//' show > bare
"$PROGRAM" preview plan reply bare > warned 2>&1
head -n 1 warned > first
expect_text first 'bare has no records'
for input in plan reply bare; do
  expect_unharmed $input 0 "preview plan reply bare 2>> $input"
  sed 1d warned | cmp - out
done

# Here the shell empties the sheet before the program starts, which mustn't pass for a success.
expect_exit 2 sh -c '"$PROGRAM" encode plan reply cues > link'
expect_text err 'cues is both an input and the output'

# A device, such as a terminal, can be both read and printed to. This one reads as an empty sheet.
expect_exit 2 sh -c '"$PROGRAM" encode plan reply /dev/null > /dev/null'
expect_text err '/dev/null: the sheet has no cues'

# Pipes and other files are still allowed.
"$PROGRAM" encode plan reply "$example/cues.txt" | "$PROGRAM" preview plan reply /dev/stdin > piped
expect_text piped 'table3  solid   set      #ffb300'

expect_exit 2 "$PROGRAM" list missing
expect_text err 'no such file or folder'

expect_exit 2 "$PROGRAM" encode "$example/plan.txt"

# Every write to this device fails, on the systems that have it.
if [ -c /dev/full ]; then
  expect_exit 3 sh -c '"$PROGRAM" list "$1" > /dev/full' sh "$example/reply.hex"
  expect_text err 'the output is incomplete'
  expect_unharmed reply 3 'list reply > /dev/full 2>> reply'
fi

expect_exit 0 "$PROGRAM" --help
expect_text out usage
