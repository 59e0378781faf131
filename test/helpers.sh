# What the scripts in this folder share. Each runs the built program, $PROGRAM, in an empty folder.
# It writes a scenario to the file `night`, calls run_night, and then says what it expects.
set -eu

# Prints a contest, and two layouts that have it.
ballots() { printf 'contest Levy Yes No\nlayout town Levy\nlayout rural Levy\n'; }

# Prints a line for each number up to $1, which goes in place of each & in $2.
repeat() { seq "$1" | sed "s/.*/$2/"; }

# Has each of the scanners s1 to s$1 rechecked on the next, at the time $2.
recheck_all() { seq "$1" | awk -v n="$1" -v at="$2" '{ print "at", at, "recheck s" $1, "s" ($1 % n + 1) }'; }

# Prints an invented county of four million sheets, with a true intake record and no scan spoiled.
invented_county() {
  within 30 "$PROGRAM" invent --scanners 200 --batches 20000 |
    sed -e 's/ actual .*//' -e '/misfeed/d' -e '/misread/d'
}

# Prints how many sheets the scenario in the file $1 records, with commas as a report has them.
recorded_sheets() {
  awk '$1 == "batch" { total += $4 } END { print total }' "$1" |
    sed -e :more -e 's/\(.*[0-9]\)\([0-9]\{3\}\)/\1,\2/' -e 't more'
}

# Runs a command for at most $1 seconds of processor time, which a busy machine doesn't use up.
within() (
  ulimit -t "$1"
  shift
  exec "$@"
)

fail() {
  echo "$title: $1"
  exit 1
}

# Usage: run_night TITLE SECONDS [OPTION...]
run_night() {
  title=$1 seconds=$2
  shift 2
  within "$seconds" "$PROGRAM" run night "$@" > report ||
    fail "it failed, or needed more than $seconds s"
}

# Expects the report to say that the night $1, with $2 sheets counted. Both are patterns.
expect_night() {
  grep -q "^The night $1, with $2 sheets counted\.\$" report ||
    fail "expected '$1' and '$2', and found: $(grep '^The night' report)"
}

expect_true_totals() { expect_lines 1 '^  A hand count of the counted boxes gives the same totals\.$'; }

# Expects $1 lines to match the pattern $2, in the section named $3 or else in the whole report.
expect_lines() {
  found=$(sed -n "${3:+/^$3\$/,/^\$/}p" report | grep -c -- "$2" || true)
  [ "$found" = "$1" ] || fail "expected $1 lines with '$2' in ${3:-the report}, and found $found"
}
