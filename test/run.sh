#!/bin/sh
# Tries the built program, $PROGRAM, on real files. It runs in an empty folder.
set -eu

examples=$(dirname "$0")/../examples
png=$examples/png.fields

same() { [ "$1" = "$2" ] || { echo "expected '$2', but got '$1'"; exit 1; }; }

exit_code() {
  code=0
  "$PROGRAM" "$@" > out 2> err || code=$?
  echo "$code"
}

cp "$examples/dot.png" dot.png
same "$("$PROGRAM" get "$png" dot.png chunks.1.body.text)" "A dot"
same "$("$PROGRAM" gaps "$png" dot.png)" "0000005a..0000005f  5 bytes"
same "$("$PROGRAM" check "$png" dot.png)" "5 checked, 0 unmet"
same "$(exit_code set "$png" dot.png chunks.0.size 12)" 3
same "$(exit_code set "$png" dot.png chunks.1.body.keyword 'A very long keyword' --force)" 2
cmp "$examples/dot.png" dot.png

# An edit in place changes the very same file, and only where it should.
ln dot.png hard.png
same "$(exit_code set "$png" dot.png chunks.0.body.width 640)" 0
same "$(cmp -l "$examples/dot.png" hard.png | awk '{ printf "%s ", $1 }')" "19 20 "

# So does the mending of the CRC that it left stale.
same "$(cat err)" "binfield: warning: chunks[0].crc's expectation no longer holds"
same "$(exit_code check "$png" dot.png)" 1
same "$(exit_code mend "$png" dot.png)" 0
same "$(exit_code check "$png" dot.png)" 0
same "$(cmp -l "$examples/dot.png" hard.png | awk '{ printf "%s ", $1 }')" "19 20 30 31 32 33 "

# One command does the same as those two.
cp "$examples/dot.png" once.png
ln once.png hard_once.png
same "$(exit_code set --mend "$png" once.png chunks.0.body.width 640)" 0
same "$(cat err)" ""
cmp dot.png hard_once.png

# An edit that shifts bytes keeps a symbolic link, and the file's permissions.
chmod 640 dot.png
ln -s dot.png link.png
same "$(exit_code set "$png" link.png chunks.1.body.keyword Author --force)" 0
same "$(exit_code set "$png" link.png chunks.1.size 12 --force)" 0
same "$("$PROGRAM" get "$png" dot.png chunks.1.body.text)" "A dot"
same "$(ls -l dot.png | cut -c1-10)" "-rw-r-----"

same "$(cat dot.png | exit_code map "$png" /dev/stdin)" 2

# The deepest recursion that the limits allow fits on the real stack.
echo 'a: A(190) record A(n) { a: A(n - 1) if n b: A(190) at 0 c: bytes(b.c) }' > deep
same "$(exit_code get deep dot.png a.c)" 1
echo 'a: A(190) record A(n) { a: A(n - 1) if n b: A(190) at 0 if n == 0 c: bytes(b.z) if n == 0 z: u8 }' > deep
same "$(exit_code get deep dot.png a.z)" 1
echo 'a: A(190) record A(n) { a: A(n - 1) if n c: B[until b.z == 0] if n == 0 z: u8 }
  record B { y: u8 b: A(190) at 0 }' > deep
same "$(exit_code get deep dot.png a.z)" 1

# So does that, under as many fields as a mend works out inside each other.
echo 'to: u8 expect 1 tag: u8 at to expect 5 a: A(190) at 2
  record A(n) { a: A(n - 1) if n k: u8 if n == 0 expect end(b) b: A(190) at $start + 1 if n == 0 and $start < 9
    far: B(190) at 0 if n == 0 c: bytes(0 * k + ($start >= 5 and far.z)) if n == 0 }
  record B(n) { a: B(n - 1) if n b: B(190) at 0 if n == 0 c: bytes(b.z) if n == 0 z: u8 }' > deep
same "$(exit_code mend deep dot.png --force)" 1

# Where the program is itself an ELF file, it makes a real sample.
if [ "$(head -c 4 "$PROGRAM" | tail -c 3)" = ELF ]; then
  same "$("$PROGRAM" get "$examples/elf64.fields" "$PROGRAM" header.magic)" '\x7fELF'
  same "$(exit_code map "$examples/elf64.fields" "$PROGRAM")" 0
fi
