#!/bin/sh
# Audits a whole distribution: 3,000 libraries with a million exports, and 10,000 programs with
# 3 million imports. Then it applies the suggested sizes, and checks that they do what was promised.
# Last, it gives the libraries needs and imports of their own, for over ten million lookups.
set -eu

fail() { echo "$1"; exit 1; }

# As in a real one, a few libraries are large and most programs need those. Every 100th program has
# one missing name, and every 250th has one hidden definition.
awk 'function below(n) { seed = seed * 16807 % 2147483647; return seed % n }
function name(library, number) { return "lib" library "_" verb[number % 5 + 1] "_item_" number }
BEGIN {
  seed = 1
  split("open close read_next set_option free", verb)
  for (library = 0; library < 3000; library++) {
    print "library lib" library ".so"
    exports[library] = library < 20 ? 20000 : 20 + below(400)
    for (i = 0; i < exports[library]; i++) print "exports " name(library, i)
    if (library < 2) print "exports log_message"
  }

  for (program = 0; program < 10000; program++) {
    print "program app" program
    count = 5 + below(31)
    for (i = 0; i < count; i++) {
      needs[i] = i < count - 5 ? 20 + below(1 + below(2980)) : 2 + below(18)
      print "needs lib" needs[i] ".so"
    }

    line = "imports"
    for (i = 0; i < 310; i++) {
      library = needs[below(count)]
      line = line " " name(library, below(1 + below(exports[library])))
    }

    print line
    if (program % 100 == 0) print "imports gone_" program
    if (program % 250 == 0) print "needs lib1.so lib0.so\nimports log_message"
  }
}' > today.txt

audit() {
  manifest=$1 report=$2 code=0
  shift 2
  "$PROGRAM" audit "$manifest" "$@" > "$report" || code=$?
  [ "$code" = 1 ] || fail "auditing $manifest exited with $code"
}

# Prints the bytes and the comparisons in one row of a report's totals.
totals() { awk -v row="$2" 'NF == 3 && $1 == row { gsub(",", ""); print $2, $3 }' "$1"; }
findings() { sed -n '/^Missing names/,/^Budget/p' "$1" | grep -v '^Budget'; }

audit today.txt before
grep -qx 'Missing names: 100' before || fail "expected 100 missing names"
grep -qx 'Hidden definitions: 40' before || fail "expected 40 hidden definitions"
grep -qx '  app250: log_message from lib1.so hides lib0.so' before || fail "app250's is wrong"

set -- $(totals before today) $(totals before suggested)
[ "$3" -le "$1" ] || fail "the suggestion takes $3 bytes, and the budget is $1"
[ "$4" -lt "$2" ] || fail "the suggestion takes $4 comparisons, against $2 today"

# Applies the sizes that a report suggests, and audits again.
check_promise() {
  awk 'NR == FNR {
    sub(/  needed for the budget$/, "")
    if (/ words=/) sizes[$(NF - 4)] = $(NF - 1) " " $NF
    next
  }
  { print }
  $1 == "library" && $2 in sizes { print "sizes", sizes[$2] }' "$1" today.txt > resized.txt

  audit resized.txt after
  promised=$(totals "$1" suggested) got=$(totals after today)
  [ "$got" = "$promised" ] || fail "promised $promised, but got $got"
  [ "$(findings after)" = "$(findings before)" ] || fail "the new sizes changed the findings"
}

check_promise before

# Prints the rows of a report's changes that save at least so many comparisons.
saving() { awk -v least="$2" '/ words=/ { gsub(",", ""); $1 += 0; if ($1 >= least) print }' "$1"; }

# The large changes are as they were, and enough small ones stay to pay for them.
audit today.txt fewer --min-saving 1000
[ "$(saving fewer 1000)" = "$(saving before 1000)" ] || fail "the large changes aren't the same"
[ "$(grep -c ' words=' fewer)" -lt "$(grep -c ' words=' before)" ] || fail "no change was left out"
small=$(($(grep -c ' words=' fewer) - $(saving fewer 1000 | wc -l)))
[ "$(grep -c '  needed for the budget$' fewer)" = "$small" ] || fail "$small rows need a note"
set -- $(totals fewer today) $(totals fewer suggested)
[ "$3" -le "$1" ] || fail "the fewer changes take $3 bytes, and the budget is $1"
[ "$4" -lt "$2" ] || fail "the fewer changes take $4 comparisons, against $2 today"
check_promise fewer

# The least budget leaves a word for every 32 exports and a bucket for every 4. GNU ld gives each of
# these libraries more than that today.
least=$(awk '$1 == "library" { library = $2 }
$1 == "exports" { exports[library]++ }
END {
  for (library in exports) {
    count = exports[library]
    words = 1
    while (32 * words < count) words *= 2
    bytes += 16 + 8 * words + 4 * int((count + 3) / 4) + 4 * count
  }

  print bytes
}' today.txt)
audit today.txt tight --budget "$least"
set -- $(totals tight suggested)
[ "$1" = "$least" ] || fail "the suggestion takes $1 bytes, and the budget is $least"
check_promise tight

# Today's sizes always fit, even if they're one word and one bucket for each library.
awk '{ print } $1 == "library" { print "sizes words=1 buckets=1" }' today.txt > starved.txt
audit starved.txt starved
[ "$(totals starved suggested)" = "$(totals starved today)" ] || fail "the starved sizes changed"
[ "$(findings starved)" = "$(findings before)" ] || fail "the starved sizes changed the findings"

# Each small library imports 20 names from each of two that it needs, and so has no findings.
# But lib2.so has a missing name and a hidden definition, in each of the thousands of programs that
# load it.
awk 'function below(n) { seed = seed * 16807 % 2147483647; return seed % n }
BEGIN { seed = 1; split("open close read_next set_option free", verb) }
{ print }
$1 == "library" && $2 == "lib2.so" { print "needs lib1.so lib0.so\nimports absent log_message" }
$1 == "library" && (library = substr($2, 4) + 0) >= 20 {
  needs[0] = 2 + below(18)
  needs[1] = 2 + below(1 + below(int(library / 8)))
  print "needs lib" needs[0] ".so lib" needs[1] ".so"
  for (i = 0; i < 40; i++) {
    number = int(i / 2)
    print "imports lib" needs[i % 2] "_" verb[number % 5 + 1] "_item_" number
  }
}' today.txt > linked.txt
mv linked.txt today.txt

audit today.txt before
lookups=$(awk 'NR == 1 { gsub(",", ""); print $5 }' before)
[ "$lookups" -gt 10000000 ] || fail "there are only $lookups lookups"
grep -qx 'Missing names: 101' before || fail "expected 101 missing names"
grep -qx 'Hidden definitions: 41' before || fail "expected 41 hidden definitions"
check_promise before

# The audit's lines for lib2.so stand for just the programs that `bindings` says load it.
"$PROGRAM" bindings today.txt lib2.so > bound
set -- $(sed -n 's/^Loaded by: //p' bound | tr -d ,)
[ $# -gt 1000 ] && [ $# -lt 10000 ] || fail "$# programs load lib2.so"
whose="lib2.so in $1 and $(echo $(($# - 1)) | sed 's/...$/,&/') more"
grep -qx "  $whose: absent" before || fail "expected $whose to miss a name"
grep -qx "  $whose: log_message from lib1.so hides lib0.so" before || fail "$whose hides none"
grep -qx '  absent  *(missing)  *(all)' bound || fail "bindings has absent wrong"
grep -qx '  log_message  *lib1.so  *(all)' bound || fail "bindings has log_message wrong"
