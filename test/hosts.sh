#!/bin/sh
# Builds the library for C, and runs its small C callers. It runs in the package's folder.
set -e

out=tmp/hosts
. hosts/c/build.sh

compile interface_test
$out/interface_test

compile wavering_gardens_test
$out/wavering_gardens_test

compile wavering_one_sowing_test
$out/wavering_one_sowing_test

compile catalog_test hosts/c/catalog.c
$out/catalog_test

# The demo leaves the booked onions in place, and is only short in a week that no sowing reaches.
compile planner hosts/c/catalog.c
$out/planner > $out/plan.txt
grep -q 'week 14: onion    in bed 2, feet  0 to 10, ready in week 30 (already booked)' $out/plan.txt
test "$(sed '1,/^Shortfalls/d' $out/plan.txt)" = '  week 44: 96 oz of lettuce'

# Its carrots have a record, in which each of their 15 weeks is met.
test "$(sed '1,/^Store of carrot/d' $out/plan.txt | grep -c ' 70 used')" = 15

# It has no warning until the booking is changed to kale, in the bed that had last year's cabbage.
test "$(grep -c '^Warning' $out/plan.txt)" = 0
sed 's/ONION, .bed = 2/KALE, .bed = 1/' hosts/c/planner.c > $out/misbooked.c
cc -iquote $out -iquote hosts/c $out/misbooked.c hosts/c/catalog.c $out/beds_rt.c $out/libbeds.a \
  -pthread -o $out/misbooked
$out/misbooked > $out/misbooked.txt
test "$(sed '1,/^Warning/d; /^$/,$d' $out/misbooked.txt)" = '  week 14: kale     in bed 1, feet  0 to 10'

# The example in README.md prints what it says.
first_block() { sed -n "/^\`\`\`$1\$/,\$p" README.md | sed '1d; /^```$/,$d'; }
first_block c > $out/example.c
cc -O2 -iquote $out $out/example.c $out/beds_rt.c $out/libbeds.a -pthread -o $out/example
test "$($out/example)" = "$(first_block text)"
