#!/bin/sh
# Tests the output and exit codes of the built program, $PROGRAM. It runs in an empty folder.
set -eu

# Runs the program with the remaining arguments, and checks its exit code and a part of its output.
expect() {
  expected_code=$1
  expected_text=$2
  shift 2
  code=0
  "$PROGRAM" "$@" > out 2>&1 || code=$?
  if [ "$code" != "$expected_code" ] || ! grep -qF -- "$expected_text" out; then
    echo "expected exit code $expected_code and '$expected_text', but got $code and:"
    tail -n 20 out | cut -c 1-200
    exit 1
  fi
}

echo 'CLK __‾‾' > chart
expect 0 '2  CLK     low -> high' chart
expect 2 'no such file or folder' missing
expect 0 usage --help

cat > chart <<'EOF'
CLK  ____~_‾‾
DATA xxx<~A=>
require DATA steady for 2 ticks before CLK rises
EOF
expect 0 '1 passed, 0 undecided, 0 violated' < chart
echo 'require DATA steady for 3 ticks before CLK rises' >> chart
expect 3 '1 passed, 1 undecided, 0 violated' chart
echo 'require CLK high for 1 tick before DATA settles' >> chart
expect 1 '1 passed, 1 undecided, 1 violated' chart

# A report that can't be written exits with 2, whatever its verdicts were.
if [ -w /dev/full ]; then
  code=0
  "$PROGRAM" chart > /dev/full 2> out || code=$?
  [ "$code" = 2 ] || { echo "expected exit code 2 for a full disk, but got $code"; exit 1; }
  grep -qF 'the output is incomplete' out
fi

# These would take many minutes if the work grew with the square of a chart's width or height.
awk 'BEGIN {
  printf "C "; for (i = 0; i < 500000; i++) printf "_-"
  printf "\nD <"; for (i = 2; i < 1000000; i++) printf "L"
  print ">\nrequire D steady 500000 before C rises"
  print "require D changes within 500000 after C rises"
}' > wide
expect 1 '0 passed, 1 undecided, 1 violated' wide

awk 'BEGIN {
  printf "C _"; for (i = 0; i < 250000; i++) printf "--__"
  print "\nrequire C high 2 before C falls"
  print "require C high 2 after C rises"
  print "require C high 3 after C rises"
}' > pulses
expect 1 '2 passed, 0 undecided, 1 violated' pulses

awk 'BEGIN {
  print "GO      __~_-"
  for (i = 0; i < 100000; i++) printf "S%-6d __~_-\nrequire S%d rises within 0 after GO rises\n", i, i
}' > tall
expect 0 '100000 passed, 0 undecided, 0 violated' tall

# D is one value in two pairs of brackets, so a window's reason joins ticks with equal long labels.
awk 'BEGIN {
  printf "C "; for (i = 0; i < 500000; i++) printf "_-"
  printf "\nE "; for (i = 0; i < 125000; i++) printf "____--xx"
  printf "\nL "; for (i = 0; i < 1000000; i++) printf "_"
  printf "\nD <"; for (i = 2; i < 500000; i++) printf "L"
  printf "><"; for (i = 2; i < 500000; i++) printf "L"
  print ">\nrequire D steady 500000 before C rises while E low and L low"
  print "require D steady while E low"
  print "require C steady while E low"
  print "require D low while L low"
}' > conditions
expect 1 '1 passed, 1 undecided, 2 violated' conditions

# The largest counts that a time can give, and a time with a million digits.
awk 'BEGIN {
  printf "C "; for (i = 0; i < 500000; i++) printf "_-"
  print "\nrequire C low 1000 s before C rises"
  print "require C high 1000 s after C rises"
  print "require C falls within 1000 s after C rises"
  printf "tick "; for (i = 0; i < 500000; i++) printf "0"
  printf "1."; for (i = 0; i < 500000; i++) printf "0"
  print " ps"
}' > times
expect 1 'R2 violated: C high 1000 s after C rises (1000000000000000 ticks)' times

# A quarter of a million edges beside data, and a label that's repeated after as many breaks. The
# chart begins with a break, and has no-break spaces.
awk 'BEGIN {
  printf "C\302\240~_"; for (i = 0; i < 250000; i++) printf "<%d~>", i % 2
  printf "\nD\302\240~<"; for (i = 1; i < 250000; i++) printf "\302\240A~\302\240"
  print "\302\240A~>\nrequire C steady 4 after C rises"
  print "require C falls within 3 after C rises"
  print "require D steady while C high"
}' > data
expect 3 '? tick 749998: C may rise where data begins or ends' data
