#!/bin/sh
# Builds the library for C, and tries it through its callers. It runs in the package's folder.
set -eu

stet build --lib c reedbed.stet -o dist/c
compile() {
  cc -O2 -Wall -Wextra -Werror -iquote dist/c "hosts/c/$1.c" dist/c/libreedbed.a -lm -o "dist/$1"
}

compile tests
dist/tests

compile report
dist/report 60 0 < examples/shortcut.csv | diff examples/shortcut.txt -

# README.md's example in C prints what it says there.
sed -n '/^```c$/,/^```$/p' README.md | grep -v '^```' > dist/readme.c
cc -Wall -Wextra -Werror -iquote dist/c dist/readme.c dist/c/libreedbed.a -lm -o dist/readme
grep -qF "This prints \`$(dist/readme)\`" README.md

# A log that stops early gets no verdict, and no figures that could be taken for one.
head -60 examples/shortcut.csv | dist/report 60 0 > dist/output
printf 'no verdict: too little salt was recovered\nsalt recovered: 26%%\n' | diff - dist/output

# Nor does one with a gap, whose end is named whatever the reason for giving no verdict.
sed 46,52d examples/shortcut.csv > dist/gap.csv
dist/report 60 0 < dist/gap.csv > dist/output
printf 'no verdict: the log has a gap\nsalt recovered: 101%%\nthe first gap ends at index 44\n' |
  diff - dist/output
head -53 dist/gap.csv | dist/report 60 0 > dist/output
printf 'no verdict: too little salt was recovered\nsalt recovered: 26%%\nthe first gap ends at index 44\n' |
  diff - dist/output

# A close call's figures are sound, so they're printed, with the chart's 17 rows. In a bed of this
# size, only half of the shortcut's water is early. An hour's flow would be a gap in it, so each
# reading is repeated on the half hour.
awk -F, -v OFS=, 'NR > 1 { print; $1 += 0.5; print }' examples/shortcut.csv | dist/report 19 0 > dist/output
head -4 dist/output > dist/figures
diff - dist/figures <<END
no verdict: too close to call
salt recovered: 101%
out within 7.4 h: 12%
mean stay: 47.2 h, against a nominal 14.8 h
END
test "$(grep -c -e ' to .* h ' -e ' later ' dist/output)" = 17

# Expects the log on standard input to be refused with a message, given any doses that follow that.
refused() {
  message=$1
  shift
  status=0
  dist/report 60 0 "$@" > dist/output 2>&1 || status=$?
  echo "$message" | diff - dist/output
  test "$status" = 1
}

sed '50p;90p' examples/shortcut.csv | refused 'the timestamps fail to increase at index 49'
printf 'hour,inlet,outlet,flow\n0,1,2\n' | refused 'line 2: expected four numbers'

# A log without headings keeps its first reading, so this repeat is seen.
sed '1d;2p' examples/shortcut.csv | refused 'the timestamps fail to increase at index 1'

# A logger that loses power may leave zero bytes in front of its next reading.
sed '50s/^/@@/' examples/shortcut.csv | tr @ '\000' | refused 'line 50: expected four numbers'

# No reading is passed over, wherever it is and whatever the layout. So a repeat of it is named, and
# so is any damage to its line.
head -6 examples/shortcut.csv > dist/headed.csv
sed 1d dist/headed.csv > dist/bare.csv
{ printf '\357\273\277'; cat dist/bare.csv; } > dist/marked.csv
awk '{ printf "%s\r\n", $0 }' dist/bare.csv > dist/crlf.csv
for layout in headed bare marked crlf; do
  log=dist/$layout.csv
  headings=$(($(wc -l < "$log") - 5))
  for index in 1 2 3 4 5; do
    line=$((index + headings))
    sed -n "1,${line}p" "$log" > dist/repeated.csv
    sed -n "${index}p" dist/bare.csv >> dist/repeated.csv
    refused "the timestamps fail to increase at index $index" < dist/repeated.csv

    for damage in 's/^/@/' 's/,/@,/' 's/$/@7/' 's/$/,7/'; do
      sed "$line$damage" "$log" | tr @ '\000' | refused "line $line: expected four numbers"
    done
  done
done

# With a dose, the inlet column only adds a line.
dist/report 60 0 10000,0,4 < examples/shortcut.csv > dist/dosed
head -4 dist/dosed > dist/figures
diff - dist/figures <<END
the water has found a shortcut
salt recovered: 100%
the inlet probe saw 99% of the dose
out within 23.4 h: 22%
END
sed -n 5p dist/dosed | grep -q '^mean stay: '
test "$(grep -c -e ' to .* h ' -e ' later ' dist/dosed)" = 17

cut -d, -f1,3,4 examples/shortcut.csv > dist/three.csv
sed 3d dist/dosed > dist/wanted
dist/report 60 0 10000,0,4 < dist/three.csv | diff dist/wanted -
sed 1d dist/three.csv | dist/report 60 0 7500,1,4 2500,0,1 | diff dist/wanted -

# README.md's tests with one probe run as they're shown, in the shell and in C.
sed -n 's/^    \(cut .*\)out\/report/\1dist\/report/p' README.md | sh | head -4 > dist/figures
sed -n '/^    cut /,/^In the C/s/^    //p' README.md | sed 1d | diff - dist/figures
sed -n '/^In the C/,/^- /s/^    //p' README.md > dist/doses.c
sed -e 's/ .inlet = {inlet, 17},//' -e '/double inlet/d' -e '/reedbed_Settings/r dist/doses.c' dist/readme.c > dist/dosed.c
cc -Wall -Wextra -Werror -iquote dist/c dist/dosed.c dist/c/libreedbed.a -lm -o dist/readme
test "$(dist/readme)" = 'shortcut: 30% early'

# With no lines left out, the inlet probe's line comes just after the recovery, whatever the verdict.
dist/report 60 0 20000,0,4 < dist/gap.csv > dist/output
diff - dist/output <<END
no verdict: too little salt was recovered
salt recovered: 50%
the inlet probe saw 49% of the dose
the first gap ends at index 44
END

# Three columns need a dose, and the first reading settles how many there are.
refused 'line 2: expected four numbers' < dist/three.csv
sed '50s/,[^,]*$//' examples/shortcut.csv | refused 'line 50: expected four numbers' 10000,0,4
for damage in 's/$/,7/' 's/$/,/' 's/$/x/' 's/,[^,]*$//' 's/^/@/'; do
  sed "50$damage" dist/three.csv | tr @ '\000' | refused 'line 50: expected three numbers' 10000,0,4
done
sed '2s/$/,/' dist/three.csv | refused 'line 2: expected four numbers' 10000,0,4
sed '1d;2p' dist/three.csv | refused 'the timestamps fail to increase at index 1' 10000,0,4
refused 'the dose at index 1 is impossible' 10000,0,4 5,2,1 < dist/three.csv

# Expects some arguments to get the usage line.
misused() {
  status=0
  dist/report "$@" < examples/shortcut.csv 2> dist/output || status=$?
  test "$status" = 2
  echo 'usage: report [--missing=MARK] BED_VOLUME POURED_AT [AMOUNT,START,END ...] < log.csv' | diff - dist/output
}

for dose in 10000,0 10000 10000,0, 10000,,4 ,0,4 10000,0,4, 10000,0,4,5 10000,0,4h ''; do
  misused 60 0 1,0,4 "$dose"
done

# Puts a mark in the outlet at hours 30 and 31 of the log on standard input.
with_mark() {
  sed -E "/^3[01],/s/[^,]*(,[^,]*)\$/$1\1/"
}

with_mark 9999 < examples/shortcut.csv | dist/report --missing=9999 60 0 > dist/wanted
head -5 dist/wanted > dist/figures
diff - dist/figures <<END
the water has found a shortcut
salt recovered: 101%
lines left out: 2
out within 23.4 h: 22%
mean stay: 47.1 h, against a nominal 46.8 h
END
sed '/^3[01],/d' examples/shortcut.csv | dist/report 60 0 > dist/output
sed 3d dist/wanted | diff - dist/output

# A single line that's left out is counted too.
sed -E '/^30,/s/[^,]*(,[^,]*)$/9999\1/' examples/shortcut.csv | dist/report --missing=9999 60 0 > dist/output
head -5 dist/output > dist/figures
diff - dist/figures <<END
the water has found a shortcut
salt recovered: 101%
lines left out: 1
out within 23.4 h: 22%
mean stay: 47.2 h, against a nominal 46.8 h
END
test "$(grep -c -e ' to .* h ' -e ' later ' dist/output)" = 17

for mark in nan NaN -9999; do
  with_mark $mark < examples/shortcut.csv | dist/report --missing=$mark 60 0 | diff dist/wanted -
done
dist/report --missing=9999 60 0 < examples/shortcut.csv | diff examples/shortcut.txt -
with_mark 9999 < dist/three.csv | dist/report --missing=9999 60 0 10000,0,4 | sed -n 3p | grep -qx 'lines left out: 2'

# The count comes just after the recovery, whatever the verdict.
with_mark 9999 < dist/gap.csv | dist/report --missing=9999 60 0 20000,0,4 > dist/output
diff - dist/output <<END
no verdict: too little salt was recovered
salt recovered: 50%
lines left out: 2
the inlet probe saw 49% of the dose
the first gap ends at index 44
END

for mark in none '' 9999x 1,2; do misused "--missing=$mark" 60 0; done
misused --missing=9999
misused --missing=9999 60
misused 60 0 --missing=9999

status=0
dist/report --missing=0 60 0 < examples/shortcut.csv > dist/output 2>&1 || status=$?
test "$status" = 1
echo 'missing_mark is out of range' | diff - dist/output

# A gradual pour gets no figures that could be taken for a verdict.
awk 'function rise(h) { return h > 0 && h < 240 ? 100 * sin(h * 3.14159265 / 240) ^ 2 : 0 }
  BEGIN { for (h = -4; h <= 400; h++) print h "," 5 + rise(h) "," 7 + rise(h - 36) ",1" }' |
  dist/report 60 0 > dist/output
printf 'no verdict: the salt went in too gradually\nsalt recovered: 100%%\n' | diff - dist/output

# A bed volume in liters is refused, with a flow in cubic meters.
status=0
dist/report 60000 0 < examples/shortcut.csv > dist/output 2>&1 || status=$?
test "$status" = 1
echo 'the salt was out before a tenth of a bed volume flowed: are the units the same?' | diff - dist/output

# README.md's line that names a mark in C works in its example.
sed -n 's/^    \(settings.missing_mark.*\)/\1/p' README.md > dist/mark.c
sed -e '/double outlet/s/7};/9999};/' -e '/reedbed_Settings/r dist/mark.c' dist/readme.c > dist/marked.c
grep -q 'double outlet.*9999' dist/marked.c
cc -Wall -Wextra -Werror -iquote dist/c dist/marked.c dist/c/libreedbed.a -lm -o dist/readme
test "$(dist/readme)" = 'shortcut: 30% early'

# A report that couldn't be written isn't a success.
if [ -w /dev/full ]; then
  status=0
  dist/report 60 0 < examples/shortcut.csv > /dev/full 2> dist/output || status=$?
  test "$status" = 1
  grep -q "^can't write the report" dist/output
fi
