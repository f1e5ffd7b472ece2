#!/bin/sh
# Times the plans of farms that were sown in short rows. It runs in the package's folder.
set -e

out=tmp/short_rows
. hosts/c/build.sh

compile one_crop_test
$out/one_crop_test

# These take over a minute in all, so they run side by side. Each counts only its own CPU time.
compile short_rows_test hosts/c/catalog.c
$out/short_rows_test 0 79.20 & six_kept=$!
$out/short_rows_test 2 85.23 & all_kept=$!
$out/short_rows_test & drawn=$!

status=0
for job in $six_kept $all_kept $drawn; do wait $job || status=1; done
exit $status
