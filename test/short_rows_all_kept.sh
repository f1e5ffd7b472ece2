#!/bin/sh
# Times two acres after short rows, when every crop keeps. It runs in the package's folder.
set -e

out=tmp/short_rows_all_kept
. hosts/c/build.sh

compile short_rows_test hosts/c/catalog.c
$out/short_rows_test 2 85.23
