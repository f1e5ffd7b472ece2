#!/bin/sh
# Times farms of random sizes, old rows, demands and keeping times. It runs in the package's folder.
set -e

out=tmp/short_rows_drawn
. hosts/c/build.sh

compile short_rows_test hosts/c/catalog.c
$out/short_rows_test
