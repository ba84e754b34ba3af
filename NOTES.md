# Notes

README.md defines the terms that are used here. A program's imports are its own and those of every
library that it loads.

## Rules that must always hold

1. A program loads exactly the libraries that its needs reach, directly or through others, each
   once.
2. An import binds to the first library in its program's order that exports it, and is called
   missing only if none of them does. No choice of sizes changes that, and `audit`, `lookups` and
   `bindings` never disagree about it.
3. A filter never rejects a name that its library exports.
4. Every hidden definition of an imported name is reported, and nothing else is called hidden.
5. An audit never passes on a manifest that has no programs.
6. No command accepts an export or import with a version, or any name with one of the invisible
   characters that README.md lists.
7. With the listed changes, the sections never take more bytes than the budget. A budget is refused
   only if the least sizes don't fit, and so never if today's do.
8. No library is ever told to have fewer words or fewer buckets than its least sizes.
9. Each change saves what its row promises, and making exactly the listed changes gives the bytes
   and comparisons in the `suggested` row.
10. If today's sizes fit the budget, the suggested ones never cost more comparisons.
11. Rules 7 to 10 hold with `--min-saving N` too. Fewer small changes couldn't pay for the large
    ones that it lists, and if today's sizes fit the budget, its list is empty or saves at least N
    in all.

## Other rules

Reading a manifest:

- A manifest is UTF-8, and may begin with a byte order mark. A comment may hold `@` and invisible
  characters.
- A line ends with LF or CR LF. Any other line break in the middle of a line, such as a CR by
  itself, is a mistake, even in a comment.
- A name that's repeated in one block's exports or in its imports, or a library that's repeated in
  its needs, counts once, where it's first listed.
- A library may be declared after whatever needs it. One that's never declared is a mistake, even if
  no program loads the library that needs it. So is declaring a library or a program twice.
- Only one mistake is reported. A mistake in a line comes first, and then the earliest need of an
  undeclared library. For `audit`, a lack of programs comes next, and last a budget that's too
  small, whose message gives the bytes that the least sizes take.
- The first bad name in a line is reported. Within it, a control character comes first, then the
  first invisible one, then a version. A name under `needs` is checked as a library's own is, so a
  bad one is a mistake in its line, and not a need of an undeclared library.

Lookups and findings:

- No symbol is weak, and a program exports nothing. A program that needs and imports nothing counts
  as a program.
- Each program starts once, and looks up all of its imports then. No lookup is cached, so a name
  that two importers list is two lookups. A library that no program loads makes no lookups, and so
  has no findings.
- A library's import turns out the same way in two programs if it's missing in both, or binds to the
  same library and hides the same ones in the same order. The headings count its line once, as they
  would a program's own: 1 for a missing name, and 1 for each definition that's hidden. A program's
  own findings are never merged.
- `bindings` has a row for each library that a name binds to, whatever that hides. It exits with 0
  even if a name is missing, and needs no programs.
- A name's cost in the report is its total over all programs. Tied programs keep the manifest's
  order. Tied names, findings and tied rows of `lookups` are in the order in which their lookups are
  first made, and the rows of one name in `bindings` in the order of their first programs.

Sections and sizes:

- Within a bucket, symbols are in the manifest's order. A filter's shift follows from its words, as
  in GNU ld, and can't be set.
- The limit of 2^20 words comes from the 32 bits of a hash. The limit of 2^24 buckets is ours, so
  that a mistyped number can't ask for gigabytes.
- The words that are tried are today's, the least, and each power of two above the least, up to two
  for each export. The buckets are today's, the least, which needn't be prime, and some primes above
  the least, up to four for each export. Every pairing is tried, and choosing starts from the least.
- Changes that add no bytes and lose no comparisons are listed first, then those that add bytes, best
  rate first, and last those that give up comparisons.
- `--min-saving` refuses an N of 2^63 or more as out of range.
