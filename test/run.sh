#!/bin/sh
# Tests the output and exit codes of the built program, $PROGRAM. It runs in an empty folder.
set -eu

# Runs a command, saves what it prints in the files out and err, and checks its exit code.
expect_exit() {
  expected_code=$1
  shift
  code=0
  "$@" > out 2> err || code=$?
  if [ "$code" != "$expected_code" ]; then
    echo "$*: expected exit code $expected_code, but got $code: $(cat err)"
    exit 1
  fi
}

expect_text() {
  grep -qF -- "$2" "$1" || { echo "expected '$2' in $1, but got: $(cat "$1")"; exit 1; }
}

printf 'a,b\n1,2\n2,4\n3,6\n4,8\n5,9\n' > in
printf '1\ta\n1\tb\n' > expected
expect_exit 0 "$PROGRAM" --list in
diff expected out

cat in | expect_exit 0 "$PROGRAM" --list
diff expected out
expect_exit 0 "$PROGRAM" --list < in
diff expected out

# The table is safe under any name, and when it's redirected.
cp in original
ln -s in link
expect_exit 2 "$PROGRAM" in -o link
expect_text err 'would overwrite the table'
ln in twin
expect_exit 2 "$PROGRAM" link -o twin
expect_text err 'would overwrite the table'
expect_exit 2 "$PROGRAM" -o in < in
expect_text err 'would overwrite the table'

# So it is when the command can't tell which file it's reading.
cat in | expect_exit 2 "$PROGRAM" -o in
expect_exit 2 "$PROGRAM" -o in 0<> in
{ read -r _; expect_exit 2 "$PROGRAM" -o in; } < in
diff original in

# Forcing changes none of that.
expect_exit 2 "$PROGRAM" link -o twin --force
expect_exit 2 "$PROGRAM" -o in --force < in
cat in | expect_exit 2 "$PROGRAM" -o in --force
expect_text err 'would overwrite the table'
diff original in

# Without it, a file that isn't a picture is safe even if none of its lines arrives.
for place in in link twin; do
  cut -d, -f2- in | expect_exit 2 "$PROGRAM" -o "$place"
  expect_text err "\"$place\" isn't an earlier picture (use --force"
done
diff original in

# A picture is known for one even under a very long title, and another SVG isn't.
expect_exit 0 "$PROGRAM" in --title "$(printf '%0100000d' 0 | tr 0 '"')" -o picture.svg
expect_exit 0 "$PROGRAM" in -o picture.svg
echo '<svg xmlns="http://www.w3.org/2000/svg" width="64" height="64">' > poster.svg
{ cat picture.svg; echo '</svg>'; } >> poster.svg
cp poster.svg poster.copy
expect_exit 2 "$PROGRAM" in -o poster.svg
expect_text err "isn't an earlier picture (use --force"
diff poster.copy poster.svg

# A device or a pipe needs no forcing, and isn't read first.
expect_exit 0 "$PROGRAM" in -o /dev/null
"$PROGRAM" in --list -o /dev/stdout | diff expected -
mkfifo pipe
timeout 20 cat pipe > piped &
expect_exit 0 "$PROGRAM" in --list -o pipe
wait $!
diff expected piped

expect_exit 2 "$PROGRAM" missing
expect_text err 'no such file or folder'

# Whatever is wrong with the result's place, and however the table arrives, the code is 3.
ln -s loop loop
for place in "$(printf '%0300d' 0)" loop loop/out missing/out in/out . /dev/full; do
  expect_exit 3 "$PROGRAM" in -o "$place"
  expect_exit 3 "$PROGRAM" in -o "$place" --force
  expect_exit 3 "$PROGRAM" -o "$place" < in
  cat in | expect_exit 3 "$PROGRAM" -o "$place"
done

expect_exit 0 "$PROGRAM" --help
expect_text out usage
expect_text out 'at least N groups'
expect_text out '--thin R'
expect_text out '--table'
expect_text out '--keep NAME'
