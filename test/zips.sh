#!/bin/sh
# Tries the built library on the worst ZIP files, and compares it with real tools.
set -eu

sh hosts/c/build.sh dist/zips fetch memory_test
export FETCH=dist/zips/fetch MEMORY_TEST=dist/zips/memory_test
python3 -B hosts/c/zip_test.py
python3 -B hosts/c/tools_test.py
