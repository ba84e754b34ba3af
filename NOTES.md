# Notes

## Open questions

None.

## Rules that must always hold

1. An import binds to the first library in its program's order that exports it, and is called
   missing only if none of them does.
2. A filter never rejects a name that its library exports.
3. The suggested sizes never take more bytes than the budget. A budget is refused only if the least
   sizes don't fit, and so never if today's do.
4. No choice of sizes changes what an import binds to.
5. Every hidden definition of an imported name is reported, and nothing else is called hidden.
6. A saving that's promised is the saving that I get when I use those sizes.
7. If today's sizes fit the budget, the suggested ones never cost more comparisons.
8. No library is ever told to have fewer words or fewer buckets than its least sizes, which
   README.md defines.
9. An audit never passes on a manifest that has no programs.
10. A program loads exactly the libraries that its needs reach, directly or through others, each
    once.
11. Every rule about a program's imports, findings and promised savings holds for the imports of the
    libraries that it loads too.
12. `bindings`, `lookups` and `audit` never disagree about a binding.
13. If I make exactly the changes that are listed, I get the bytes and comparisons in the
    `suggested` row, with `--min-saving` or without it.
14. No command accepts an export or import with a version, or any name with one of the invisible
    characters that README.md lists.
15. If today's sizes fit the budget, the list for `--min-saving N` is empty or saves at least N in
    all.
16. With `--min-saving N`, the listed changes keep the budget, and fewer small ones couldn't pay for
    the large ones that are listed.

## Other rules

- One budget covers all the sections together. If none is given, it's what they take today.
- A definition is hidden only where its name is imported: by a program, or a library that it loads,
  when an earlier library in that program's order exports the name too.
- The best rate goes first, and needn't give the best combination. On the owner's 624 real programs
  it's within two comparisons of the best.
- A name that's repeated in one block's exports or in its imports, or a library that's repeated in
  its needs, counts once, where it's first listed. A name that two importers list is two lookups.
- A library may be declared after whatever needs it. One that's never declared is a mistake in the
  manifest, even if no program loads the library that needs it. So is declaring a library or a
  program twice.
- Of several needs of undeclared libraries, the earliest is reported. Any other mistake in a line is
  reported ahead of them all.
- A manifest is UTF-8, and may begin with a byte order mark. A comment may hold `@` and invisible
  characters.
- The first bad name in a line is reported. Within it, a control character comes first, then the
  first invisible one, then a version. A name under `needs` is checked as a library's own is, so a
  bad one is a mistake in its line, and not a need of an undeclared library.
- A line ends with LF or CR LF. Any other line break in the middle of a line, such as a CR by
  itself, is a mistake in the manifest, even in a comment.
- No symbol is weak, and a program exports nothing.
- Each program starts once, and looks up all of its own and its libraries' imports then. No lookup
  is cached. A library that no program loads makes no lookups, and so has no findings.
- One line of findings stands for all the programs in which a library's import is missing, or binds
  to the same library and hides the same ones in the same order. The headings count it once, as they
  would a program's own: 1 for a missing name, and 1 for each definition that's hidden. A program's
  own findings are never merged.
- `bindings` has a row for each library that a name binds to, whatever that hides. It exits with 0
  even if a name is missing, needs no programs, and refuses an unknown library as `section` does.
- Within a bucket, symbols are in the manifest's order. A filter's shift follows from its words, as
  in GNU ld, and can't be set.
- The limit of 2^20 words comes from the 32 bits of a hash. The limit of 2^24 buckets is ours, so
  that a mistyped number can't ask for gigabytes.
- The words that are tried are today's, the least, and each power of two above the least, up to two
  for each export. The buckets are today's, the least, which needn't be prime, and some primes above
  the least, up to four for each export. Every pairing is tried, and choosing starts from the least.
- A budget that the least sizes of all the libraries would exceed is refused, with their total, and
  no report is printed.
- `audit` reports a mistake in a line ahead of a lack of programs, and that ahead of a budget that's
  too small. A program that needs and imports nothing still counts as a program.
- `--top` cuts only the lists of slowest programs and names, and never the findings or the changes.
- An N of 2^63 or more is refused as out of range.
- Changes that add no bytes and lose no comparisons are listed first, then those that add bytes, best
  rate first, and last those that give up comparisons.
- A name's cost in the report is its total over all programs. Tied programs keep the manifest's
  order. Tied names, findings and tied rows of `lookups` are in the order in which their lookups are
  first made, and the rows of one name in `bindings` in the order of their first programs.
