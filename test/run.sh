#!/bin/sh
# Tests the output and exit codes of the built program, $PROGRAM. It runs in an empty folder.
set -eu

# Runs a command, saves what it prints in the files out and err, and checks its exit code.
expect_exit() {
  expected_code=$1
  shift
  code=0
  "$@" > out 2> err || code=$?
  if [ "$code" != "$expected_code" ]; then
    echo "$*: expected exit code $expected_code, but got $code: $(cat err)"
    exit 1
  fi
}

expect_text() {
  grep -qF -- "$2" "$1" || { echo "expected '$2' in $1, but got: $(cat "$1")"; exit 1; }
}

cat > tickets <<'END'
[{"id": "A", "polygon": [[0, 0], [9, 0], [0, 9]], "notified": ["gas"],
  "starts": "2027-01-04T00:00:00Z", "expires": "2027-01-25T00:00:00Z",
  "responses": [{"utility": "gas", "received": "2027-01-02T00:00:00Z"}]}]
END
echo '[[0, 0], [3, 4]]' > trench

expect_exit 0 "$PROGRAM" tickets trench --at 2027-01-06T00:00:00Z
expect_text out 'COVERED at 2027-01-06T00:00:00Z (trench length 5)'

expect_exit 1 "$PROGRAM" tickets trench --at 2027-01-25T00:00:00Z
expect_text out '0 to 5: ticket A (expired at 2027-01-25T00:00:00Z)'

expect_exit 2 "$PROGRAM" tickets missing
expect_text err 'no such file or folder'

if [ -c /dev/full ]; then
  expect_exit 3 sh -c '"$PROGRAM" tickets trench > /dev/full'
  expect_text err 'the output is incomplete'
fi
