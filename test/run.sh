#!/bin/sh
# Tests the output and exit codes of the built program, $PROGRAM. It runs in an empty folder.
set -eu

# Runs a command, saves what it prints in the files out and err, and checks its exit code.
expect_exit() {
  expected_code=$1
  shift
  code=0
  "$@" > out 2> err || code=$?
  if [ "$code" != "$expected_code" ]; then
    echo "$*: expected exit code $expected_code, but got $code: $(cat err)"
    exit 1
  fi
}

expect_text() {
  grep -qF -- "$2" "$1" || { echo "expected '$2' in $1, but got: $(cat "$1")"; exit 1; }
}

# README.md's first file has to give exactly the report that's shown after it.
readme_block() {
  sed -n "/^\`\`\`$1\$/,/^\`\`\`\$/p" "$(dirname "$0")/../README.md" | sed '1d;$d'
}

readme_block json > tenor.json
expect_exit 0 "$PROGRAM" tenor.json
readme_block text | diff - out

example="$(dirname "$0")/../example.json"
expect_exit 0 "$PROGRAM" "$example"
expect_text out 'High tenor     240.00    239.88       -0.8          0.27     10'
expect_text out 'The highest and lowest tuned snares beat 0.20 times a second.'

sed 's/"A3"/"A4"/' "$example" > too_high.json
expect_exit 1 "$PROGRAM" < too_high.json
expect_text out 'High tenor     480.00   refused'

expect_exit 0 "$PROGRAM" "$(dirname "$0")/../by_ear.json"
expect_text out 'From the trial turn, per_eighth is [48, 17, 3, 0, -1].'
expect_text out 'Low      160.18    160.24       +0.7          0.19     14'

# Prints a corps of $2 snares with $3 bolts each. $1 says what they're like:
#   uneven    Their bolts are up to 4000 N/m apart.
#   lopsided  One side is loose, so passes would overstress them on their way up.
#   by_ear    They're uneven, and have taps, a heard pitch and a trial that raised bolt 1 by 9 Hz.
snares() {
  awk -v kind="$1" -v drums="$2" -v bolts="$3" '
    function reading(d, b) {
      if (kind == "uneven") return 28000 + (b * b * 977 + d * 613) % 4000
      if (kind == "lopsided") return int(30000 + 4000 * cos(6.283 * b / bolts + d))
      return 860 + (b * b * 97 + d * 61) % 50
    }

    BEGIN {
      printf "{%s\"drums\": [", kind == "lopsided" ? "\"snare_pitch\": 635, " : ""
      for (d = 0; d < drums; d++) {
        printf "%s{\"name\": \"Snare %d\", \"kind\": \"snare\",", d ? "," : "", d
        printf "\"diameter_inches\": 14, \"grams_per_square_meter\": 450,"
        rest = ""
        for (b = 1; b < bolts; b++) rest = rest "," reading(d, b)
        if (kind == "by_ear") {
          printf "\"trial\": {\"bolt\": 1, \"eighths\": 2, \"before\": [880%s]},", rest
          printf "\"tap_limit\": 1020, \"taps\": [889%s], \"heard_hz\": %d}", rest, 510 + d % 20
        } else {
          printf "\"per_eighth\": [300, 110, 30, 0, -9],"
          printf "\"limit\": 40000, \"tensions\": [%d%s]}", reading(d, 0), rest
        }
      }
      print "]}"
    }'
}

# Tunes massed bands of $2 snares of kind $1, and one with far more bolts than any drum has.
expect_large_files_tuned() {
  snares "$1" "$2" 12 > massed.json
  expect_exit 0 "$PROGRAM" massed.json
  expect_text out 'tuned snares beat 0.'
  snares "$1" 1 96 > many_bolts.json
  expect_exit 0 "$PROGRAM" many_bolts.json
}

expect_large_files_tuned uneven 300
expect_large_files_tuned lopsided 100
expect_large_files_tuned by_ear 300

# The last two files again, with their loosened bolts coming up to pitch.
for file in massed.json many_bolts.json; do
  expect_exit 0 "$PROGRAM" "$file"
  expected=$(($(grep -c '/8' out) + 2 * $(grep -c '^ *[0-9]*  loosen' out)))
  sed '1s/{/{"come_up": true, /' "$file" > come_up.json
  expect_exit 0 "$PROGRAM" come_up.json
  turns=$(grep -c '/8' out)
  [ "$turns" = "$expected" ] || { echo "$file: expected $expected turns, but got $turns"; exit 1; }
done

# Half a sequence mustn't pass for a whole one.
if [ -w /dev/full ]; then
  expect_exit 3 sh -c '"$0" "$1" > /dev/full' "$PROGRAM" "$example"
  expect_text err 'the output is incomplete'
fi

expect_exit 2 "$PROGRAM" missing
expect_text err 'no such file or folder'

expect_exit 0 "$PROGRAM" --help
expect_text out usage
