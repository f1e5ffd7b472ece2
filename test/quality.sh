#!/bin/sh
# Measures how good whole-farm plans are. It runs in the package's folder.
set -e

out=tmp/quality
. hosts/c/build.sh

# Farms whose whole demand is known to fit, first with room to spare and then with hardly any.
compile quality_test hosts/c/catalog.c
$out/quality_test 5 1 100 102 85
$out/quality_test 100 1 99.5 103 55

# With two and three times that demand, the search has to choose what goes short.
$out/quality_test 15 2 88.5
$out/quality_test 100 3 53
