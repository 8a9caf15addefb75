#!/bin/sh
# Builds the library for C, and tries it through its callers. It runs in the package's folder.
set -eu
exec 3>&2 # For complaints, since a test may redirect standard error.

sample=examples/shortcut.csv

# Compiles a C file, with the library, to a program in dist/.
compile() {
  cc -O2 -Wall -Wextra -Werror -iquote dist/c "$1" dist/c/libreedbed.a -lm -o "dist/$2"
}

# Runs the sample caller with the arguments that follow the status that it has to exit with.
exits_with() {
  wanted=$1
  shift
  status=0
  dist/report "$@" || status=$?
  [ "$status" = "$wanted" ] || { echo "report $* exited with $status, not $wanted" >&3; exit 1; }
}

# Expects a report on the log on standard input, and leaves it in dist/output.
reports() {
  exits_with 0 "$@" > dist/output
}

# Expects that log to be refused with a message, given the arguments that follow it.
refused() {
  message=$1
  shift
  exits_with 1 "$@" > dist/output 2>&1
  printed "$message"
}

# Expects some arguments to get the usage line.
misused() {
  exits_with 2 "$@" < $sample 2> dist/output
  printed 'usage: report [--missing=MARK] BED_VOLUME POURED_AT [AMOUNT,START,END ...] < log.csv'
}

# Expects the output to be just these lines.
printed() {
  printf '%s\n' "$@" | diff - dist/output
}

# Expects it to begin with these lines, and to have the chart's 17 rows.
printed_with_chart() {
  head -$# dist/output > dist/figures
  printf '%s\n' "$@" | diff - dist/figures
  test "$(grep -c -e ' to .* h ' -e ' later ' dist/output)" = 17
}

# These print the sample log with a gap, and with no inlet column.
with_gap() { sed 46,52d $sample; }
one_probe() { cut -d, -f1,3,4 $sample; }

# Puts a mark in the outlet of the log on standard input, at the hours that match a pattern.
with_mark() {
  sed -E "/^$2,/s/[^,]*(,[^,]*)\$/$1\1/"
}

test_library() {
  compile hosts/c/tests.c tests
  dist/tests
}

test_sample_log() {
  reports 60 0 < $sample
  diff examples/shortcut.txt dist/output
}

# With no verdict, there are no figures that could be taken for one.
test_no_verdict() {
  head -60 $sample | reports 60 0
  printed 'no verdict: too little salt was recovered' 'salt recovered: 26%'

  awk 'function rise(h) { return h > 0 && h < 240 ? 100 * sin(h * 3.14159265 / 240) ^ 2 : 0 }
    BEGIN { for (h = -4; h <= 400; h++) print h "," 5 + rise(h) "," 7 + rise(h - 36) ",1" }' | reports 60 0
  printed 'no verdict: the salt went in too gradually' 'salt recovered: 100%'

  # A gap's end is named whatever the reason for giving no verdict.
  with_gap | reports 60 0
  printed 'no verdict: the log has a gap' 'salt recovered: 101%' 'the first gap ends at index 44'
  with_gap | head -53 | reports 60 0
  printed 'no verdict: too little salt was recovered' 'salt recovered: 26%' 'the first gap ends at index 44'
}

# A close call's figures are sound, so they're printed. In a bed of this size, only half of the
# shortcut's water is early. An hour's flow would be a gap in it, so each reading is repeated on the
# half hour.
test_close_call() {
  awk -F, -v OFS=, 'NR > 1 { print; $1 += 0.5; print }' $sample | reports 19 0
  printed_with_chart \
    'no verdict: too close to call' \
    'salt recovered: 101%' \
    'out within 7.4 h: 12%' \
    'mean stay: 47.2 h, against a nominal 14.8 h'
}

# With a dose, the inlet column only adds a line.
test_doses() {
  reports 60 0 10000,0,4 < $sample
  printed_with_chart \
    'the water has found a shortcut' \
    'salt recovered: 100%' \
    'the inlet probe saw 99% of the dose' \
    'out within 23.4 h: 22%' \
    'mean stay: 48.1 h, against a nominal 46.8 h'

  sed 3d dist/output > dist/wanted
  one_probe | reports 60 0 10000,0,4
  diff dist/wanted dist/output
  one_probe | sed 1d | reports 60 0 7500,1,4 2500,0,1
  diff dist/wanted dist/output
}

test_marks() {
  with_mark 9999 30 < $sample | reports --missing=9999 60 0
  printed_with_chart \
    'the water has found a shortcut' \
    'salt recovered: 101%' \
    'lines left out: 1' \
    'out within 23.4 h: 22%' \
    'mean stay: 47.2 h, against a nominal 46.8 h'

  with_mark 9999 '3[01]' < $sample | reports --missing=9999 60 0
  printed_with_chart \
    'the water has found a shortcut' \
    'salt recovered: 101%' \
    'lines left out: 2' \
    'out within 23.4 h: 22%' \
    'mean stay: 47.1 h, against a nominal 46.8 h'

  # Any other mark gets the same report, and so does deleting those lines, but for their count.
  cp dist/output dist/wanted
  for mark in nan NaN -9999; do
    with_mark $mark '3[01]' < $sample | reports --missing=$mark 60 0
    diff dist/wanted dist/output
  done
  sed '/^3[01],/d' $sample | reports 60 0
  sed 3d dist/wanted | diff - dist/output

  reports --missing=9999 60 0 < $sample
  diff examples/shortcut.txt dist/output
  one_probe | with_mark 9999 '3[01]' | reports --missing=9999 60 0 10000,0,4
  sed -n 3p dist/output | grep -qx 'lines left out: 2'
}

# The lines after the recovery come in one order, whatever the verdict.
test_order_of_lines() {
  with_gap | reports 60 0 20000,0,4
  printed \
    'no verdict: too little salt was recovered' \
    'salt recovered: 50%' \
    'the inlet probe saw 49% of the dose' \
    'the first gap ends at index 44'

  with_gap | with_mark 9999 '3[01]' | reports --missing=9999 60 0 20000,0,4
  printed \
    'no verdict: too little salt was recovered' \
    'salt recovered: 50%' \
    'lines left out: 2' \
    'the inlet probe saw 49% of the dose' \
    'the first gap ends at index 44'
}

test_refusals() {
  sed '50p;90p' $sample | refused 'the timestamps fail to increase at index 49' 60 0
  one_probe | refused 'the dose at index 1 is impossible' 60 0 10000,0,4 5,2,1
  refused 'missing_mark is out of range' --missing=0 60 0 < $sample

  # This bed's volume is in liters, and the flow is in cubic meters.
  refused 'the salt was out before a tenth of a bed volume flowed: are the units the same?' 60000 0 < $sample

  no_background='no flowing water was logged before the pour, so the background is unknown'
  refused "$no_background" 60 0 < /dev/null
  head -1 $sample | refused "$no_background" 60 0
}

test_reading_lines() {
  printf 'hour,inlet,outlet,flow\n0,1,2\n' | refused 'line 2: expected four numbers' 60 0

  # A log without headings keeps its first reading, so this repeat is seen.
  sed '1d;2p' $sample | refused 'the timestamps fail to increase at index 1' 60 0

  # A logger that loses power may leave zero bytes in front of its next reading.
  sed '50s/^/@@/' $sample | tr @ '\000' | refused 'line 50: expected four numbers' 60 0

  # A blank line is passed over, but it counts in the line numbers.
  sed 20G $sample | reports 60 0
  diff examples/shortcut.txt dist/output
  sed '20G;50s/$/x/' $sample | refused 'line 51: expected four numbers' 60 0
}

# No reading is passed over, wherever it is and whatever the layout. So a repeat of it is named, and
# so is any damage to its line.
test_layouts() {
  head -6 $sample > dist/headed.csv
  sed 1d dist/headed.csv > dist/bare.csv
  { printf '\357\273\277'; cat dist/bare.csv; } > dist/bom.csv
  awk '{ printf "%s\r\n", $0 }' dist/bare.csv > dist/crlf.csv
  for layout in headed bare bom crlf; do
    log=dist/$layout.csv
    headings=$(($(wc -l < "$log") - 5))
    for index in 1 2 3 4 5; do
      line=$((index + headings))
      { sed -n "1,${line}p" "$log"; sed -n "${index}p" dist/bare.csv; } |
        refused "the timestamps fail to increase at index $index" 60 0

      for damage in 's/^/@/' 's/,/@,/' 's/$/@7/' 's/$/,7/'; do
        sed "$line$damage" "$log" | tr @ '\000' | refused "line $line: expected four numbers" 60 0
      done
    done
  done
}

# Three columns need a dose, and the first reading settles how many there are.
test_columns() {
  one_probe | refused 'line 2: expected four numbers' 60 0
  sed '50s/,[^,]*$//' $sample | refused 'line 50: expected four numbers' 60 0 10000,0,4
  for damage in 's/$/,7/' 's/$/,/' 's/$/x/' 's/,[^,]*$//' 's/^/@/'; do
    one_probe | sed "50$damage" | tr @ '\000' | refused 'line 50: expected three numbers' 60 0 10000,0,4
  done
  one_probe | sed '2s/$/,/' | refused 'line 2: expected four numbers' 60 0 10000,0,4
  one_probe | sed '1d;2p' | refused 'the timestamps fail to increase at index 1' 60 0 10000,0,4
}

test_usage() {
  for dose in 10000,0 10000 10000,0, 10000,,4 ,0,4 10000,0,4, 10000,0,4,5 10000,0,4h ''; do
    misused 60 0 1,0,4 "$dose"
  done
  for mark in none '' 9999x 1,2; do misused "--missing=$mark" 60 0; done
  misused --missing=9999
  misused --missing=9999 60
  misused 60 0 --missing=9999
}

# A report that couldn't be written isn't a success.
test_full_disk() {
  [ -w /dev/full ] || return 0
  exits_with 1 60 0 < $sample > /dev/full 2> dist/output
  grep -q "^can't write the report" dist/output
}

# Prints the first indented block in README.md that comes after a line with some text.
readme_block_after() {
  awk -v text="$1" 'is_after && sub(/^    /, "") { print; is_in = 1; next }
    is_in { exit }
    index($0, text) { is_after = 1 }' README.md | grep .
}

# Expects README.md's command that has some text to print what's shown below it.
readme_command_runs() {
  grep -F "$1" README.md | sed 's|out/report|dist/report|' | sh > dist/output
  readme_block_after "$1" > dist/wanted
  head -4 dist/output | diff dist/wanted -
}

# Expects README.md's program to print what it says, after any edits that are given for sed.
readme_program_runs() {
  sed -n '/^```c$/,/^```$/p' README.md | sed -e '/^```/d' "$@" > dist/readme.c
  compile dist/readme.c readme
  test "$(dist/readme)" = 'shortcut: 30% early'
  grep -qF "This prints \`$(dist/readme)\`" README.md
}

test_readme() {
  readme_command_runs "out/report 60 0 < $sample"
  readme_command_runs "$sample | out/report 60 0 10000,0,4"
  readme_program_runs

  readme_block_after 'In the C example' > dist/added.c
  readme_program_runs -e 's/ .inlet = {inlet, 17},//' -e '/double inlet/d' -e '/reedbed_Settings/r dist/added.c'

  readme_block_after 'names the mark before the call' > dist/added.c
  readme_program_runs -e '/double outlet/s/7};/9999};/' -e '/reedbed_Settings/r dist/added.c'
  grep -q 'double outlet.*9999' dist/readme.c
}

stet build --lib c reedbed.stet -o dist/c
compile hosts/c/report.c report

# Runs each function whose name begins with test_, in the order above.
names=$(grep -o '^test_[a-z_]*' "$0")
for name in $names; do
  echo "$name"
  "$name"
done
