#!/bin/sh
# Inputs that are odd but not large: numbers at their limits, and a file that isn't there.
. "$(dirname "$0")/helpers.sh"

two_slow_scanners='contest Levy Yes No
layout town Levy
scanner Ash 1 town
scanner Birch 1 town'

cat > night <<END
$two_slow_scanners
batch 4294967295 town 4294967295
batch 0 town 1 actual 4294967295
delay 0s 300000000h
at 1m divide 4294967295
at 2m jam Ash 300000000h
END
run_night "the largest numbers that a scenario can hold" 30 --log --ancestry --seed -9223372036854775808
expect_night ".*" "0 of 4,294,967,296"

cat > night <<END
$two_slow_scanners
batch 1 town 4294967295 actual 10
at 0s divide 1
at 1s amend 1.2 4294967295
at 2s divide 1.2
at 3s amend 1.2.2 4294967295
at 4s divide 1.2.2
END
run_night "amending a part takes its batch past the largest number" 30 --log --ancestry
expect_night ".*" "0 of 8,589,934,591"
expect_lines 1 6442450945-8589934591 Ancestry

title="a missing file" code=0
"$PROGRAM" run missing 2> report || code=$?
[ "$code" = 2 ] || fail "it exited with $code"
expect_lines 1 "no such file or folder"
