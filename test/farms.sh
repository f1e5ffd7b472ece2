#!/bin/sh
# Plans two acres from C, and audits the plans. It runs in the package's folder.
set -e

out=tmp/farms
. hosts/c/build.sh

# Two acres, with room to spare, nearly full, and with twice the demand that it can meet.
compile farm_test hosts/c/catalog.c
$out/farm_test 200 80 16 100 0.1
$out/farm_test 200 100 16 98 0.1
$out/farm_test 200 200 16 78 0.1

# With three times the demand, some of the search's plantings make earlier ones needless.
$out/farm_test 200 300 16 60 0.1

# Six crops keep for half a year, with room to spare, and then for two months on crowded ground.
$out/farm_test 200 80 16 99.8 0.1 26
$out/farm_test 200 130 16 82 0.1 8
