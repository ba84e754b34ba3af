# Reviews

## 2027-01-07, at 2e0a680

**No bug found.**

### What I tried

- 2,000 random manifests against a separate model, with cycles of needs, equal hashes, repeats,
  CR LF, and names that are keywords or aren't ASCII. Each was audited at five budgets from the least
  up, without `--min-saving` and at five values of N, some at a change's exact saving. Findings, exit
  codes, each row's figures, the totals and the small changes that stay all agreed. So did
  `bindings`, `section --raw`, and the order and total of `lookups`. One byte under the least budget
  was always refused.
- Odd numbers for each option and in `sizes`, odd spaces and line endings, and control characters.
- A manifest given twice over, cut short, through a link and through a pipe. Also a folder, a full
  disk, and the program's own output as its manifest.
- GNU ld's bytes for 16 more libraries, of 4 to 70,000 exports, most at the edges of its default
  sizes. They match when the exports are listed in ld's order.
- A manifest made from 401 real libraries and 509 real programs, which took 0.1 s.
- 200,000 libraries with `--min-saving`, 3 million exports in one library, a ring of 30,000 needs,
  262,144 names with one hash, and 40 libraries at the largest sizes. None took over 9 s.

### For the owner to decide

I saw each of these, and none breaks a rule in README.md or NOTES.md.

1. **`--min-saving` lists changes that save fewer than N, and doesn't mark them.** The ticket says
   that they're left out, but the budget needs them (the open question in NOTES.md).
   `audit examples/meadow.txt --min-saving 100` lists libchirp.so.1, which saves 0. Someone who
   crosses it out, as the ticket's author does today, gets 1,048 bytes on a budget of 896. On the real
   libraries with N = 100, 46 of the 165 rows are like that. Should the report say why they're there?
2. **The changes that `--min-saving N` lists can together save fewer than N, or nothing.** With N = 1,
   this manifest is told to rebuild both libraries. One saves 1 and the other loses 1, so that's 18
   comparisons before and after, and 4 bytes fewer. Listing none would keep the budget too.

       library l0
         exports a0 a1 a2 a3
         sizes words=1 buckets=5
       library l1
         exports b0 b1
         sizes words=1 buckets=1
       program p
         needs l0 l1
         imports a0 a2 a3 b0 b1

   The list saved fewer than N in 6,136 of 34,031 small random audits, each with a change that
   saves N. Should a change be left out when paying for it eats its saving?
3. **More small changes can stay than are needed.** In 46 of those audits, a different choice would
   have needed one rebuild fewer. NOTES.md allows that.
4. **A manifest that's cut short can pass.** examples/meadow.txt exits with 1, but cut before
   `program gallery` it exits with 0, and tells three libraries that the lost programs use to shrink.
   README.md warns of this. An optional last line, such as `end`, would let it be refused.
5. **One long name makes `lookups` very wide,** since every row is padded to it. One name of 5,000
   bytes among 20,000 imports gives 100 MB of output, from a manifest of 270 KB.

## 2027-01-07, at beb636b

**No bug found.** This review looked where the one above didn't.

### What I tried

- glibc's own loader, on 500 random sets of linked libraries with cycles of needs and equal hashes.
  The order, all 6,389 bindings and the number of libraries searched agreed with `lookups`.
- `section --raw` put into 150 real libraries, at 1 to 2^20 words and 1 to 65,537 buckets. glibc
  found every export in them, and none of the other names that I asked for.
- 3,000 random manifests, in 20,235 audits, against a separate model that also chooses sizes. The
  suggested totals agreed, and so did the slowest programs and names at four values of `--top`, and
  every count and note in `lookups`. The changes were in the right order, and each one saved
  comparisons or bytes. The worst suggestion cost 217 comparisons where the best would cost 198.
- Raising the budget 4 bytes at a time on 1,067 manifests, which never gave more comparisons.
- Using the advice and auditing again, on 3,000 manifests. Each got the promised figures, and none
  had any advice left after two rounds.
- Input that stalls for five minutes, output that's unread for as long, a named pipe, non-blocking
  pipes, closed streams, one core, and a file name that isn't UTF-8. Programs and libraries named
  `-h`, `-x`, `-`, `@f` or `help`.
- A manifest of 4.6 GB, a million programs, 2 million names on one line, 30 copies of one library in
  3,000 orders, and ten million lookups that all miss. The slowest run took 13 s, for ten million
  lookups by programs that each load 400 libraries.
- All the cases in examples.jsonl and ticket.jsonl.

### For the owner to decide

I saw each of these. The first two follow from NOTES.md's rules that names are compared byte for
byte and have no versions, but they let an audit pass that a user would expect to fail.

1. **An invisible character in an export can hide a finding.** This manifest exits with 1, since a
   hides b's `open`. Put a no-break space between a's two names, or a zero-width space after its
   `open`, and it looks the same but exits with 0. Should such names be refused, as those with
   control characters are?

       library a
         exports open close
       library b
         exports open close
       program p
         needs a b
         imports open

2. **So can a version on an export,** which is how `nm -D` prints it. If prof exports `malloc`, c
   exports `malloc@@V1`, and a program needs both and imports `malloc`, the audit finds nothing.
   With the versions left on the imports too, `malloc@V1` is called missing. Should README.md say to
   strip them?
3. **A library with no exports differs from GNU ld's by one byte.** `section --raw` gives it a shift
   of 6, and ld gives it 0. Its filter rejects every name either way, so no lookup changes.
