#!/bin/sh
# Usage: build.sh FOLDER NAME...
# Builds the library into FOLDER without its proofs, and then each hosts/c/NAME.c as FOLDER/NAME.
set -eu

folder=$1
shift
stet build --lib c gate.stet -o "$folder"
for name in "$@"; do
  cc -O2 -Wall -Wextra -Werror -iquote "$folder" "hosts/c/$name.c" "$folder/libgate.a" -pthread -o "$folder/$name"
done
