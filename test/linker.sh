#!/bin/sh
# Has GNU ld link real libraries, and checks that its .gnu.hash sections are the same as ours, byte
# for byte. That covers the hash function, the default sizes and the whole layout.
set -eu

if [ "$(uname -sm)" != "Linux x86_64" ] || ! command -v ld.bfd > /dev/null; then
  echo "it needs GNU binutils on x86-64 Linux" > "$SKIP_FILE"
  exit 0
fi

for count in 1 2 3 11 12 16 17 23 24 37 100 767 768 1031 5000 40000; do
  seq "$count" | awk '{ name = "widget_" $1 * 7919 "_é"; print ".globl " name "\n" name ": .byte 0" }' > lib.s
  as lib.s -o lib.o
  ld.bfd -shared --hash-style=gnu lib.o -o lib.so
  objcopy -O binary -j .gnu.hash lib.so theirs

  # The order within a bucket is free, and we keep the manifest's. So list each bucket in ld's
  # order, but shuffle the buckets together, by taking the first of each, then the second, and so on.
  "$PROGRAM" section - lib > layout <<MANIFEST
library lib
$(nm -D --no-sort lib.so | awk '{ print "exports", $3 }')
MANIFEST
  {
    echo "library lib"
    awk '/widget_/ { depth = NF == 4 ? 0 : depth + 1; print depth, $NF }' layout \
      | sort -k1,1n -k2 | awk '{ print "exports", $2 }'
  } > manifest

  "$PROGRAM" section manifest lib --raw > ours
  cmp ours theirs || { echo "the sections differ for $count exports"; exit 1; }
done
