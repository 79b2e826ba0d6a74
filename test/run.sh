#!/bin/sh
# Tests the output and exit codes of the built program, $PROGRAM. It runs in an empty folder.
set -eu

# Runs a command, saves what it prints in the files out and err, and checks its exit code.
expect_exit() {
  expected_code=$1
  shift
  code=0
  "$@" > out 2> err || code=$?
  if [ "$code" != "$expected_code" ]; then
    echo "$*: expected exit code $expected_code, but got $code: $(cat err)"
    exit 1
  fi
}

expect_text() {
  grep -qF -- "$2" "$1" || { echo "expected '$2' in $1, but got: $(cat "$1")"; exit 1; }
}

echo '{"strands": []}' > in
expect_exit 0 "$PROGRAM" in -o rest.json
expect_text rest.json '"strands":[]'

# Standard output gets the JSON, and then the list.
expect_exit 0 "$PROGRAM" in --out /dev/stdout
cmp out - <<'END'
{"gravity":[0,-9.81,0],"strands":[]}
0 strands: 0 stable, 0 stiffened, 0 unstable
END

ln -s in link
expect_exit 2 "$PROGRAM" in -o link
expect_exit 2 "$PROGRAM" link -o in
expect_exit 2 "$PROGRAM" - -o in < in
expect_exit 0 "$PROGRAM" - -o rest.json < in
expect_text in '{"strands": []}'

# None of these tells the command which file it's reading.
echo '{"strands": [{"name": "a", "points": [[0, 0, 0], [0, -1, 0]], "mass": 1, "stiffness": 1}]}' > one
cp one original
expect_exit 2 "$PROGRAM" - -o one <> one
cat one | expect_exit 2 "$PROGRAM" - -o one
cat one | expect_exit 2 "$PROGRAM" /dev/stdin -o one
cmp one original
cat one | expect_exit 0 "$PROGRAM" - -o rest.json
expect_text rest.json '"status":"stable"'

# Nor does a temporary copy, which is how a shell passes a long here-string.
for name in - /dev/stdin; do
  cp one copy
  { rm copy; expect_exit 2 "$PROGRAM" $name -o one; } < copy
done
cmp one original

# The groom that's mended on its way in isn't valid as it stands.
sed 's/"mass"/"color": "red", "mass"/' one > colored
sed 's/"color": "red", //' colored | expect_exit 2 "$PROGRAM" - -o colored
expect_text colored '"color"'

# This one isn't there yet when the command starts.
{ sleep 0.3; cat one; } | tee late | expect_exit 2 "$PROGRAM" - -o late
cmp late original

# A named groom doesn't replace another, even through a link, or if that's also standard output.
ln -s one other
expect_exit 2 "$PROGRAM" in -o other
expect_text err --out
expect_exit 2 sh -c '"$PROGRAM" in -o other >> one'
cmp one original

# A standard stream is only added to, so its file may hold anything.
ln -s /dev/stdout stream
for name in /dev/stdout /dev/fd/1 /dev/stderr stream; do
  echo earlier > log
  "$PROGRAM" one -o $name >> log 2>&1
  expect_text log earlier
  expect_text log '"rest_points"'
done

# But a groom on standard input may have come from that file.
expect_exit 2 sh -c 'cat one | "$PROGRAM" - -o /dev/stdout >> one'
expect_exit 2 sh -c '"$PROGRAM" - -o /dev/stdout < original >> one'
expect_text err 'where the input came from'
cmp one original

# Devices and pipes are written as they are.
expect_exit 0 "$PROGRAM" one -o /dev/null
mkfifo pipe
timeout 20 cat pipe > piped &
expect_exit 0 "$PROGRAM" one -o pipe
wait
expect_text piped '"rest_points"'

# A list that can't be printed isn't a success.
if [ -w /dev/full ]; then
  expect_exit 3 sh -c '"$PROGRAM" one -o rest.json > /dev/full'
fi

expect_exit 2 "$PROGRAM" missing -o rest.json
expect_text err 'no such file or folder'

expect_exit 0 "$PROGRAM" --help
expect_text out usage
