#!/bin/sh
# Builds the library for C, and tries it through its callers. It runs in the package's folder.
set -eu

stet build --lib c reedbed.stet -o dist/c
compile() {
  cc -O2 -Wall -Wextra -Werror -iquote dist/c "hosts/c/$1.c" dist/c/libreedbed.a -lm -o "dist/$1"
}

compile tests
dist/tests

compile report
dist/report 60 0 < examples/shortcut.csv | diff examples/shortcut.txt -

# A log that stops early gets no verdict, and no figures that could be taken for one.
head -60 examples/shortcut.csv | dist/report 60 0 > dist/output
printf 'no verdict: too little salt was recovered\nsalt recovered: 26%%\n' | diff - dist/output

# Expects the log on standard input to be refused with a message.
refused() {
  status=0
  dist/report 60 0 > dist/output 2>&1 || status=$?
  echo "$1" | diff - dist/output
  test "$status" = 1
}

sed '50p;90p' examples/shortcut.csv | refused 'the timestamps fail to increase at index 49'
printf 'hour,inlet,outlet,flow\n0,1,2\n' | refused 'line 2: expected four numbers'

# A log without headings keeps its first reading, so this repeat is seen.
sed '1d;2p' examples/shortcut.csv | refused 'the timestamps fail to increase at index 1'

# A logger that loses power may leave zero bytes in front of its next reading.
sed '50s/^/@@/' examples/shortcut.csv | tr @ '\000' | refused 'line 50: expected four numbers'
