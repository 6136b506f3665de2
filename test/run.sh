#!/bin/sh
# Tests the output and exit codes of the built program, $PROGRAM. It runs in an empty folder.
set -eu

# Runs a command, saves what it prints in the files out and err, and checks its exit code.
expect_exit() {
  expected_code=$1
  shift
  code=0
  "$@" > out 2> err || code=$?
  if [ "$code" != "$expected_code" ]; then
    echo "$*: expected exit code $expected_code, but got $code: $(cat err)"
    exit 1
  fi
}

expect_text() {
  grep -qF -- "$2" "$1" || { echo "expected '$2' in $1, but got: $(cat "$1")"; exit 1; }
}

cat > racks.csv <<END
id,climate,width_mm,depth_mm,height_mm,first_peg_mm,peg_spacing_mm,shelf_thickness_mm,shelf_weight_g,shelf_limit_g,rack_limit_g
A,cool,1000,500,2000,100,50,25,4000,60000,250000
END
cat > objects.csv <<END
id,width_mm,depth_mm,height_mm,weight_g,climate
vase,300,300,400,2000,cool
END

expect_exit 0 "$PROGRAM" objects.csv racks.csv
expect_text out 'Placed 1 of 1 object,'
expect_text out 'shelf 1, peg 1'

echo 'film,100,100,100,500,cold' >> objects.csv
expect_exit 1 "$PROGRAM" objects.csv racks.csv
expect_text out 'no rack has its climate'

if [ -w /dev/full ]; then
  expect_exit 3 sh -c '"$PROGRAM" objects.csv racks.csv > /dev/full'
  expect_text err 'the output is incomplete'
fi

expect_exit 2 "$PROGRAM" missing missing
expect_text err 'no such file or folder'

expect_exit 0 "$PROGRAM" --help
expect_text out usage
