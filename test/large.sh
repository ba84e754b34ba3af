#!/bin/sh
# Audits a whole distribution: 3,000 libraries with a million exports, and 10,000 programs with
# 3 million imports. It makes six checks, which are called at the end of this file:
#
# 1. The audit finds the faults that were planted, and its suggested sizes do what it promises.
# 2. --min-saving keeps the large changes, and the small ones that pay for them.
# 3. The least budget is met exactly.
# 4. Today's sizes are allowed, however small they are.
# 5. With the libraries' own needs and imports, over ten million lookups are audited as well.
# 6. `bindings` agrees with that audit.
#
# A manifest is a file NAME.txt, and a report is NAME.out. The shell has no local variables, so the
# functions that set any run in parentheses.
set -eu

fail() { echo "$1"; exit 1; }

# Both of the awk programs that write a manifest begin with this.
generator='
function below(n) { seed = seed * 16807 % 2147483647; return seed % n }
function name(library, number) { return "lib" library "_" verb[number % 5 + 1] "_item_" number }
BEGIN { seed = 1; split("open close read_next set_option free", verb) }
'

# As in a real one, a few libraries are large and most programs need those. Every 100th program has
# one missing name, and every 250th has one hidden definition.
print_distribution() {
  awk "$generator"'BEGIN {
    for (library = 0; library < 3000; library++) {
      print "library lib" library ".so"
      exports[library] = library < 20 ? 20000 : 20 + below(400)
      for (i = 0; i < exports[library]; i++) print "exports " name(library, i)
      if (library < 2) print "exports log_message"
    }

    for (program = 0; program < 10000; program++) {
      print "program app" program
      count = 5 + below(31)
      for (i = 0; i < count; i++) {
        needs[i] = i < count - 5 ? 20 + below(1 + below(2980)) : 2 + below(18)
        print "needs lib" needs[i] ".so"
      }

      line = "imports"
      for (i = 0; i < 310; i++) {
        library = needs[below(count)]
        line = line " " name(library, below(1 + below(exports[library])))
      }

      print line
      if (program % 100 == 0) print "imports gone_" program
      if (program % 250 == 0) print "needs lib1.so lib0.so\nimports log_message"
    }
  }'
}

# Copies its input, and has each small library import 20 names from each of two that it needs, which
# gives no findings. But lib2.so gets a missing name and a hidden definition, in each of the
# thousands of programs that load it.
link_libraries() {
  awk "$generator"'
  { print }
  $1 == "library" && $2 == "lib2.so" { print "needs lib1.so lib0.so\nimports absent log_message" }
  $1 == "library" && (library = substr($2, 4) + 0) >= 20 {
    needs[0] = 2 + below(18)
    needs[1] = 2 + below(1 + below(int(library / 8)))
    print "needs lib" needs[0] ".so lib" needs[1] ".so"
    for (i = 0; i < 40; i++) print "imports " name(needs[i % 2], int(i / 2))
  }'
}

# Prints the bytes that its input takes with a word for every 32 exports and a bucket for every 4.
# GNU ld gives each of these libraries more than that today.
least_bytes() {
  awk '$1 == "library" { library = $2 }
  $1 == "exports" { exports[library]++ }
  END {
    for (library in exports) {
      count = exports[library]
      words = 1
      while (32 * words < count) words *= 2
      bytes += 16 + 8 * words + 4 * int((count + 3) / 4) + 4 * count
    }

    print bytes
  }'
}

# audit MANIFEST REPORT [OPTION...]. Every manifest here has findings.
audit() (
  manifest=$1 report=$2 code=0
  shift 2
  "$PROGRAM" audit "$manifest" "$@" > "$report" || code=$?
  [ "$code" = 1 ] || fail "auditing $manifest exited with $code"
)

# Each of these takes a report, and then `today` or `suggested`.
totals() { awk -v row="$2" 'NF == 3 && $1 == row { gsub(",", ""); print $2, $3 }' "$1"; }
bytes() { totals "$1" "$2" | cut -d ' ' -f 1; }
comparisons() { totals "$1" "$2" | cut -d ' ' -f 2; }

# Each of these takes a report.
findings() { sed -n '/^Missing names/,/^Budget/p' "$1" | grep -v '^Budget'; }
count_changes() { grep -c ' words=' "$1"; }

# Prints the rows of a report's changes that save at least so many comparisons.
saving() { awk -v least="$2" '/ words=/ { gsub(",", ""); $1 += 0; if ($1 >= least) print }' "$1"; }

# expect_line REPORT PATTERN
expect_line() { grep -qx "$2" "$1" || fail "$1 has no line '$2'"; }

expect_same_findings() {
  [ "$(findings "$1")" = "$(findings "$2")" ] || fail "$1 and $2 have different findings"
}

expect_faster_within_budget() (
  report=$1
  budget=$(bytes "$report" today) taken=$(bytes "$report" suggested)
  [ "$taken" -le "$budget" ] || fail "$report takes $taken bytes, and the budget is $budget"
  before=$(comparisons "$report" today) after=$(comparisons "$report" suggested)
  [ "$after" -lt "$before" ] || fail "$report takes $after comparisons, against $before today"
)

# Gives a manifest the sizes that its report suggests, and audits it again.
expect_promise_kept() (
  manifest=$1 report=$2
  awk 'NR == FNR {
    sub(/  needed for the budget$/, "")
    if (/ words=/) sizes[$(NF - 4)] = $(NF - 1) " " $NF
    next
  }
  { print }
  $1 == "library" && $2 in sizes { print "sizes", sizes[$2] }' "$report" "$manifest" > resized.txt

  audit resized.txt resized.out
  promised=$(totals "$report" suggested) got=$(totals resized.out today)
  [ "$got" = "$promised" ] || fail "$report promised $promised, but got $got"
  expect_same_findings resized.out "$report"
)

check_audit() {
  expect_line plain.out 'Missing names: 100'
  expect_line plain.out 'Hidden definitions: 40'
  expect_line plain.out '  app250: log_message from lib1.so hides lib0.so'
  expect_faster_within_budget plain.out
  expect_promise_kept plain.txt plain.out
}

check_min_saving() (
  audit plain.txt fewer.out --min-saving 1000
  expect_same_findings fewer.out plain.out
  [ "$(saving fewer.out 1000)" = "$(saving plain.out 1000)" ] || fail "the large changes differ"
  listed=$(count_changes fewer.out)
  [ "$listed" -lt "$(count_changes plain.out)" ] || fail "no change was left out"
  small=$((listed - $(saving fewer.out 1000 | wc -l)))
  noted=$(grep -c '  needed for the budget$' fewer.out || true)
  [ "$noted" = "$small" ] || fail "$small rows need a note, and $noted have one"
  expect_faster_within_budget fewer.out
  expect_promise_kept plain.txt fewer.out
)

check_least_budget() (
  budget=$(least_bytes < plain.txt)
  audit plain.txt tight.out --budget "$budget"
  expect_same_findings tight.out plain.out
  taken=$(bytes tight.out suggested)
  [ "$taken" = "$budget" ] || fail "tight.out takes $taken bytes, and the budget is $budget"
  expect_promise_kept plain.txt tight.out
)

check_starved_sizes() {
  awk '{ print } $1 == "library" { print "sizes words=1 buckets=1" }' plain.txt > starved.txt
  audit starved.txt starved.out
  [ "$(totals starved.out suggested)" = "$(totals starved.out today)" ] \
    || fail "the starved sizes changed"
  expect_same_findings starved.out plain.out
}

check_linked_audit() (
  lookups=$(awk 'NR == 1 { gsub(",", ""); print $5 }' linked.out)
  [ "$lookups" -gt 10000000 ] || fail "there are only $lookups lookups"
  expect_line linked.out 'Missing names: 101'
  expect_line linked.out 'Hidden definitions: 41'
  expect_promise_kept linked.txt linked.out
)

# The audit's lines for lib2.so stand for just the programs that `bindings` says load it.
check_bindings() (
  "$PROGRAM" bindings linked.txt lib2.so > bindings.out
  loaders=$(sed -n 's/^Loaded by: //p' bindings.out | tr -d ,)
  first=${loaders%% *} count=$(echo "$loaders" | wc -w)
  [ "$count" -gt 1000 ] && [ "$count" -lt 10000 ] || fail "$count programs load lib2.so"
  whose="lib2.so in $first and $(echo $((count - 1)) | sed 's/...$/,&/') more"
  expect_line linked.out "  $whose: absent"
  expect_line linked.out "  $whose: log_message from lib1.so hides lib0.so"
  expect_line bindings.out '  absent  *(missing)  *(all)'
  expect_line bindings.out '  log_message  *lib1.so  *(all)'
)

print_distribution > plain.txt
audit plain.txt plain.out
check_audit
check_min_saving
check_least_budget
check_starved_sizes

link_libraries < plain.txt > linked.txt
audit linked.txt linked.out
check_linked_audit
check_bindings
