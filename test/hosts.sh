#!/bin/sh
# Builds the library for C, and tests it from there. It runs in the package's folder.
set -eu

stet build --lib c gate.stet -o dist/c

compile() {
  cc -O2 -Wall -Wextra -Werror -iquote dist/c "hosts/c/$1.c" dist/c/libgate.a -pthread -o "dist/$1"
}

compile fetch
FETCH=dist/fetch python3 -B hosts/c/fetch_test.py

compile api_test
timeout 120 dist/api_test

compile memory_test
timeout 120 dist/memory_test

FETCH=dist/fetch MEMORY_TEST=dist/memory_test python3 -B hosts/c/zip_test.py
FETCH=dist/fetch python3 -B hosts/c/tools_test.py
