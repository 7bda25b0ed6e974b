#!/bin/sh
# Builds the library for C, and tests it from there. It runs in the package's folder.
set -eu

sh hosts/c/build.sh dist/hosts example fetch api_test memory_test
EXAMPLE=dist/hosts/example python3 -B hosts/c/example_test.py
FETCH=dist/hosts/fetch python3 -B hosts/c/fetch_test.py
timeout 120 dist/hosts/api_test
timeout 120 dist/hosts/memory_test
