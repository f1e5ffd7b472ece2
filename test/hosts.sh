#!/bin/sh
# Builds the library for C, and runs its C callers. It runs in the package's folder.
set -e

out=tmp/hosts
stet build --lib c beds.stet -o $out

compile() {
  name=$1
  shift
  cc -O2 -Wall -Wextra -iquote $out "hosts/c/$name.c" "$@" $out/beds_rt.c $out/libbeds.a \
    -pthread -o "$out/$name"
}

compile interface_test
$out/interface_test

compile wavering_test
$out/wavering_test

compile catalog_test hosts/c/catalog.c
$out/catalog_test

# The demo leaves the booked onions in place, and is only short in a week that no sowing reaches.
compile planner hosts/c/catalog.c
$out/planner > $out/plan.txt
grep -q 'week 14: onion    in bed 2, feet  0 to 10, ready in week 30 (already booked)' $out/plan.txt
test "$(sed '1,/^Shortfalls/d' $out/plan.txt)" = '  week 44: 96 oz of lettuce'

# Its carrots have a record, in which each of their 15 weeks is met.
test "$(sed '1,/^Store of carrot/d' $out/plan.txt | grep -c ' 70 used')" = 15

# Two acres, with room to spare, nearly full, and with twice the demand that it can meet.
compile farm_test hosts/c/catalog.c
$out/farm_test 200 80 16 100 0.1
$out/farm_test 200 100 16 98 0.1
$out/farm_test 200 200 16 78 0.1

# With three times the demand, some of the search's plantings make earlier ones needless.
$out/farm_test 200 300 16 60 0.1

# Six crops keep for half a year, with room to spare, and then for two months on crowded ground.
$out/farm_test 200 80 16 99.8 0.1 26
$out/farm_test 200 130 16 82 0.1 8

# Farms whose whole demand is known to fit, first with room to spare and then with hardly any.
compile quality_test hosts/c/catalog.c
$out/quality_test 5 1 100 102 85
$out/quality_test 100 1 99.5 103 55

# With two and three times that demand, the search has to choose what goes short.
$out/quality_test 15 2 88.5
$out/quality_test 100 3 53
