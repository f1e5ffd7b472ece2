#!/bin/sh
# Times the plans of farms that were sown in short rows. It runs in the package's folder.
set -e

out=tmp/short_rows
. hosts/c/build.sh

compile one_crop_test
$out/one_crop_test

compile short_rows_test hosts/c/catalog.c
$out/short_rows_test 0 79.20
