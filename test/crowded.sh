#!/bin/sh
# Audits a large library that has only one bucket. A loader would take minutes over it, and the
# audit has to say so in about a second.
set -eu

fail() { echo "$1"; exit 1; }

awk 'BEGIN {
  print "library libhuge.so\nsizes words=1 buckets=1"
  for (i = 0; i < 600000; i++) print "exports item_" i
  print "program app\nneeds libhuge.so"
  for (i = 0; i < 600000; i++) print "imports item_" i
}' > manifest

timeout 30 "$PROGRAM" audit manifest > report || fail "the audit exited with $?"

# The nth export is found after n hashes.
hashes=$(awk '$NF == "app" { gsub(",", ""); print $3 }' report)
[ "$hashes" = $((600000 * 600001 / 2)) ] || fail "it counted $hashes hashes"
