#!/bin/sh
# Tries the built program, $PROGRAM, on real files. It runs in an empty folder.
set -eu

same() { [ "$1" = "$2" ] || { echo "expected '$2', but got '$1'"; exit 1; }; }

printf 'size: u8\nname: text(size)\n' > format
printf '\002hi' > file
same "$("$PROGRAM" get format file name)" hi
