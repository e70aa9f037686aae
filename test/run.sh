#!/bin/sh
# Tests the exit codes of the built program, $PROGRAM. It runs in an empty folder.
set -eu

# Runs a command, saves what it prints in the files out and err, and checks its exit code.
expect_exit() {
  expected_code=$1
  shift
  code=0
  "$@" > out 2> err || code=$?
  if [ "$code" != "$expected_code" ]; then
    echo "$*: expected exit code $expected_code, but got $code: $(cat err)"
    exit 1
  fi
}

expect_text() {
  grep -qF -- "$2" "$1" || { echo "expected '$2' in $1, but got: $(cat "$1")"; exit 1; }
}

cat > upload <<END
schedule 0 1
limit 2
set geostationary
  start 0
  epoch 0
  semi_major_axis 42164174.4
  eccentricity 0
  inclination 0
  node 0
  perigee 0
  mean_anomaly 0
END

printf '0 42164174 0 0\n1 42164174 0 0\n' > track
expect_exit 0 "$PROGRAM" upload track
expect_text out 'PASS: 2 s covered'

printf '0 42164174 0 0\n1 42164174 3 0\n' | expect_exit 1 "$PROGRAM" upload -
expect_text out 'uncovered 1 to 1'

expect_exit 2 "$PROGRAM" upload missing
expect_text err 'no such file or folder'

expect_exit 0 "$PROGRAM" --help
expect_text out usage
