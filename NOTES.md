# Notes

## Open questions

None.

## Rules that must always hold

1. An import binds to the first library in its program's order that exports it, and is called
   missing only if none of them does.
2. A filter never rejects a name that its library exports.
3. The suggested sizes never take more bytes than the budget. A budget is refused only if the least
   sizes don't fit, and so never if today's do.
4. No choice of sizes changes what an import binds to.
5. Every hidden definition of an imported name is reported, and nothing else is called hidden.
6. A saving that's promised is the saving that I get when I use those sizes.
7. If today's sizes fit the budget, the suggested ones never cost more comparisons.
8. No library is ever told to have fewer words or fewer buckets than its least sizes, which
   README.md defines.
9. An audit never passes on a manifest that has no programs.

## Other rules

- One budget covers all the sections together. If none is given, it's what they take today.
- A definition is hidden only where its name is imported: by a program that has an earlier library
  in its order which exports the name too.
- The best rate goes first, and needn't give the best combination. On the owner's 624 real programs
  it's within two comparisons of the best.
- A name that's repeated in a library's exports or a program's imports, or a library that's repeated
  in an order, counts once, where it's first listed.
- A library may be declared after a program that needs it. One that's never declared is a mistake in
  the manifest, as is declaring a library or a program twice.
- A manifest is UTF-8. Names are compared byte for byte, and can't hold a control character.
- A line ends with LF or CR LF. Any other line break in the middle of a line, such as a CR by
  itself, is a mistake in the manifest, even in a comment.
- Symbols have no versions, none is weak, and a program exports nothing.
- Each program starts once, and looks up all of its imports then. No lookup is cached.
- Within a bucket, symbols are in the manifest's order. A filter's shift follows from its words, as
  in GNU ld, and can't be set.
- The limit of 2^20 words comes from the 32 bits of a hash. The limit of 2^24 buckets is ours, so
  that a mistyped number can't ask for gigabytes.
- The words that are tried are today's, the least, and each power of two above the least, up to two
  for each export. The buckets are today's, the least, which needn't be prime, and some primes above
  the least, up to four for each export. Every pairing is tried, and choosing starts from the least.
- A budget that the least sizes of all the libraries would exceed is refused, with their total, and
  no report is printed.
- `audit` reports a mistake in a line ahead of a lack of programs, and that ahead of a budget that's
  too small. A program that needs and imports nothing still counts as a program.
- `--top` cuts only the lists of slowest programs and names. Findings and changes are listed in full.
- Changes that add no bytes and lose no comparisons are listed first, then those that add bytes, best
  rate first, and last those that give up comparisons.
- A name's cost in the report is its total over all programs. Tied programs keep the manifest's
  order, and tied names the order in which they're first imported.
