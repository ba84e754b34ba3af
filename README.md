# symaudit

symaudit is for the maintainers of a distribution, who want its programs to start faster and not to
pick up the wrong function by accident.

When a program starts, the loader looks for each name that it imports in one shared library after
another. Each library has a *hash section* to speed that search up, which holds a Bloom filter, some
buckets and an array of hashes, as ELF's `.gnu.hash` does. symaudit reads a *manifest*, a text file
that lists the libraries and the programs. It builds each library's section and replays every
lookup. Then it reports the slowest lookups, the names that are missing or hidden, and the
sizes of section that would save the most work for each byte.

## Running an audit

Build the command with `stet build -o tmp/symaudit`, and run it on the invented distribution in
examples/:

```console
$ tmp/symaudit audit examples/meadow.txt --top 3
5 libraries, 4 programs, 49 lookups, 463 comparisons

Slowest programs: 3 of 4
  comparisons  filters  hashes  names  lookups  program
          188       41     133     14       15  gallery
          148       21     113     14       14  notepad
           90       33      45     12       12  radio

Slowest names: 3 of 34
  comparisons  lookups  name
           35        3  http_get
           31        1  stat
           29        1  qsort

Missing names: 1
  gallery: image_thumbnail

Hidden definitions: 2
  gallery: checksum from libpollen.so.2 hides libburrow.so.0
  radio: log_message from libburrow.so.0 hides libpetal.so.4

Budget: 896 bytes
             bytes  comparisons
  today        896          463
  suggested    800          211

Suggested sizes: 5
  saved  bytes  per byte  library         today                suggested
      0   -376            libchirp.so.1   words=16 buckets=67  words=1 buckets=3
    231   +152      1.52  libpetal.so.4   words=1 buckets=1    words=2 buckets=37
      5    +16      0.31  libpollen.so.2  words=1 buckets=3    words=1 buckets=7
      8    +56      0.14  libbase.so.1    words=4 buckets=17   words=1 buckets=37
      8    +56      0.14  libburrow.so.0  words=1 buckets=3    words=1 buckets=17
```

`audit` takes three options:

- `--top N` says how many of the slowest programs and names to list, which is 10 by default. It
  never cuts the findings or the suggested changes.
- `--budget BYTES` says how many bytes all the sections may take together.
- `--min-saving N` leaves out the changes that aren't worth a rebuild.

It exits with 1 if a name is missing or a definition is hidden, as here, and otherwise with 0. Every
command exits with 2 for a mistake in its arguments or its manifest.

`audit` also refuses a manifest that has no programs, with 2 and no report. But a manifest that's
cut short after some program can't be told from a whole one, and may pass. So if a script writes the
manifest, check that script's exit code too.

A million exports and three million imports take about 2 seconds and 350 MB on four cores. With the
libraries' imports, eleven million lookups take about 3 seconds and 600 MB, or 7 seconds if each
program loads 200 libraries.

## The manifest

    # A word that begins with # starts a comment. Indenting is optional.
    library libpetal.so.4
      exports window_new draw_text
      exports log_message
      needs libbase.so.1
      imports malloc free
      sizes words=1 buckets=3

    library libbase.so.1
      exports malloc free log_message

    program notepad
      needs libpetal.so.4
      imports window_new malloc log_message

- `needs` and `imports` stand under a program or a library. Libraries may need each other, or
  themselves.
- `exports`, `needs` and `imports` may each take many lines.
- `sizes` is optional, and without it a library has the sizes that GNU ld would give it. `words`
  counts the filter's 64-bit words, and is a power of two up to 2^20. `buckets` is up to 2^24.
- Strip the versions from exports and imports, so that `malloc@@V1` from `nm -D` is `malloc`. One
  that holds `@` is refused, though the name of a library or a program may hold it. The audit can't
  tell versions apart, so it treats all the versions of a symbol as one name.
- No name may hold a control character or an invisible one: any Unicode space, U+00AD, U+200B to
  U+200D, U+2060 or U+FEFF. Names are compared byte for byte, so those that merely look alike still
  differ, such as `open` with a Latin o and with a Cyrillic one.
- A manifest named `-` is read from standard input.

A program's *order* begins with its own needs. Then each library in it, from the front, adds at the
end those of its needs that aren't there yet. So if a needs c, b needs d and c needs e, `needs a b`
gives a, b, c, d, e. The program *loads* the libraries in its order.

A start looks up the program's imports, and then those of each library that it loads. Every lookup
searches the program's whole order from the front, and counts toward that program. So a library that
imports a name which it exports gets its own only if no earlier library has one.

## Reading the report

A *comparison* is a test of a library's filter, of a stored hash, or of a name whose hash matched.
Each lookup tests one filter for every library that it visits, so sizes can't lower that part. Only
a better order can.

### Findings

An import is *missing* if no library in its program's order exports it. If several do, it *binds* to
the first, and the others' definitions are *hidden*. A name that nothing imports hides nothing.

A finding about a library's import has one line for all the programs in which it turns out the same
way, and the line names the first of them. In examples/profiled.txt, six programs load libz:

```console
$ tmp/symaudit audit examples/profiled.txt | grep ' in '
  libz in viewer and 3 more: crc_table
  libz in trace and 1 more: malloc from libprof hides libc
  libz in late: malloc from libc hides libprof
```

### Suggested sizes

Each row is a *change* to one library's sizes, with the comparisons that it saves and the bytes that
it adds.

The budget is for all the sections together, and without `--budget` it's what they take today. The
bytes go first to whichever change saves the most comparisons for each, which isn't always the best
possible combination. On the owner's 624 real programs, it's within two comparisons of the best. To
use a suggestion, put it in that library's `sizes` line. Libraries that shrink pay for those that
grow, so using only some of the suggestions can go over the budget.

Suggestions are fitted to the programs in the manifest, so list all that matter. To leave room for
those that aren't listed, no library is told to go below its *least sizes*:

- Its least words are the smallest power of two that gives a word for every 32 exports, or today's
  words if those are fewer.
- Its least buckets are a quarter of its exports, rounded up and at least 1, or today's buckets if
  those are fewer.

So today's sizes are always allowed, however small a `sizes` line makes them.

### Leaving out small changes

Each change means a rebuild, so `--min-saving N` leaves out those that save fewer than N
comparisons, and their libraries keep today's sizes. N is a whole number from 0 up, and with 0
that's only the changes that lose comparisons. The rest have the same sizes, figures and order as
without the option, and no bytes are shared out again. The `suggested` row is for just the changes
that are listed.

**The budget still holds.** If the changes that are left would go over it, as few *small* ones
(those that save fewer than N) stay as will pay for them. While the list is over the budget, one is
put back:

- If some would each bring it within the budget, it's the one of those that saves the most, and on a
  tie the one that frees the most bytes.
- Otherwise it's the one that frees the most bytes, and on a tie the one that saves the most.

Remaining ties go by the report's order, and a small change that frees no bytes never stays. The row
of each one that does ends with `needed for the budget`, so don't cross it out. With
`--min-saving 100`, libchirp.so.1 stays, since changing only libpetal.so.4 would take 1,048 bytes:

```console
$ tmp/symaudit audit examples/meadow.txt --min-saving 100 | tail -n 9
Budget: 896 bytes
             bytes  comparisons
  today        896          463
  suggested    672          232

Suggested sizes: 2
  saved  bytes  per byte  library        today                suggested
      0   -376            libchirp.so.1  words=16 buckets=67  words=1 buckets=3   needed for the budget
    231   +152      1.52  libpetal.so.4  words=1 buckets=1    words=2 buckets=37
```

Paying can eat the saving. If today's sizes fit the budget, and the list would save fewer than N in
all, it has just the changes that save N or more and add no bytes. There may be none. That's the only
time that a change which saves N or more is left out.

## Looking closer

`lookups` lists each of one program's lookups, slowest first. Its notes say which library imported
the name, what it hides, and which libraries' filters let it through in vain.

```console
$ tmp/symaudit lookups examples/profiled.txt trace
trace: 5 lookups, 23 comparisons
Order: libprof, libz, libtab, libc

  comparisons  filters  hashes  names  name       binds to  notes
            6        4       1      1  memcpy     libc      imported by libprof
            6        4       1      1  memcpy     libc      imported by libz
            5        3       1      1  crc_table  libtab    imported by libz
            3        1       1      1  malloc     libprof   hides libc
            3        1       1      1  malloc     libprof   imported by libz; hides libc
```

`bindings` shows what each of a library's imports binds to, in every program that loads it.

```console
$ tmp/symaudit bindings examples/profiled.txt libz
libz: 3 imports, 6 programs
Loaded by: viewer, trace, zip, bench, late, unzip

  name       binds to   programs
  malloc     libc       viewer, zip, late, unzip
  malloc     libprof    trace, bench
  memcpy     libc       (all)
  crc_table  (missing)  viewer, zip, bench, unzip
  crc_table  libtab     trace, late
```

`section` shows how one library's section is laid out. With `--raw`, it writes the bytes instead.

```console
$ tmp/symaudit section examples/meadow.txt libpollen.so.2
libpollen.so.2: 6 exports in 60 bytes, words=1 buckets=3

Filter: 11 of 64 bits set, shift 6
  word  bits
     0  0400482001488380

Buckets: 2 of 3 in use
  bucket  symbol  stored hash  name
       0       1  e7307956     image_save
               2  cd4064ce     image_scale
               3  73db3ad6     image_rotate
               4  e7299e88     image_free
               5  11a67219     checksum
       2       6  e72cdb87     image_load
```

## What's proved and what's tested

`stet prove` checks the proofs, and `stet test --scripts` runs the tests.

### Proved

These rules are proved for any manifest, once it's been read. A program's imports here are its own
and those of each library that it loads.

- Two names are equal just when they're spelled the same, and a name's hash is that of its spelling.
  No program or library has a repeat in its own exports, imports or needs.
- No export or import holds `@`, and no name of a symbol, library or program holds an invisible
  character. Which characters count as invisible is only tested.
- A program loads exactly the libraries that its needs reach, directly or through others, each once.
  Its own needs come first, as they're listed. The order of the rest is only tested.
- A filter never rejects a name that its library exports, and a search of a section finds exactly
  those names.
- Each import binds to the first library in its program's order that exports it, and to none only
  if none does. That holds at every size, so no suggestion can change a binding.
- The list of missing names has every import that none of its program's libraries exports, and no
  other. The list of hidden definitions has every import that several of them export, with the first
  and all of the rest, and no other. A line that stands for several programs is true of each. If
  the audit isn't refused, its result is 0 just when both lists are empty.
- An audit of a manifest with no programs never passes.
- `lookups` traces each of the program's imports to that first library, and to all that it hides.
- `bindings` has just the programs that load the library. For each of the library's imports, it puts
  each of them in the row of that first library, or of none, and in no other row. So `audit`,
  `lookups` and `bindings` agree about every binding.
- The suggestion has sizes for each library, with no fewer words or buckets than its least sizes. If
  you use all of them, the sections are within the budget that was asked for. A budget is refused
  just when the least sizes of all the libraries wouldn't fit, and so never if today's sizes do.
- If you use the suggested sizes, for all of the libraries or just some, the sections have exactly
  the promised lengths and a replay counts exactly the promised comparisons. Every library whose
  sizes would change is in the list of changes, with its own bytes and saving.
- If today's sizes fit the budget, the suggested ones cost no more comparisons, though they may cost
  just as many. With a smaller budget they may cost more.
- All of that holds with `--min-saving N` too. The option only leaves changes out. If those that save
  N or more fit the budget, they're the whole list.
- If small changes stay, leaving out any one of them would go over the budget, and no fewer could
  pay for the large ones that are listed. Just those small changes are marked as needed for the
  budget. That the mark is printed on their rows is only tested.
- If today's sizes fit the budget, that list is empty or saves at least N in all. A change that saves
  N or more is left out only if it adds bytes and today's sizes fit. That it's left out only when the
  list would save too little is only tested.

The proofs start from the lists that were read, and stop at the values that are turned into text.
They don't rule out a panic, running out of time or memory, or a command that refuses good input for
some other reason. What counts as a comparison is defined in src/loader.stet, and the longer proofs
are in src/proofs/.

Every audit also checks, as it runs, that its forecast for today's sizes equals the replay's count.

### Only tested

Many of the tests compare the program with a *model*, a slow and plain version of the same rules, on
generated input.

- Tests check that each name, need and size in a manifest ends up where it was listed, that no line
  is taken for part of the one before, and that the right mistake is reported.
- They check that the command line is read correctly, and that the audit's result becomes the exit
  code. Good input gets a report. A refusal has the right message, exits with 2 and prints nothing
  else.
- The printed summary, rankings, findings, suggestions, lookups and bindings are compared with a
  model of the loader. That covers the order of rows and ties, which findings share a line, which
  program that line names and how many more it counts, and that no finding or change is listed twice.
- The same model checks how a count is split into filters, hashes and names, and the counts and the
  notes on filters in `lookups`. For long buckets, the split is compared with a loader that walks the
  section's bytes.
- A test checks that searching stays quick, however many names share a bucket or a hash.
- Tests check which sizes are tried and the order of the changes. A model of the planner checks that
  the suggestions find savings, and that bytes go first where they save the most.
- Another model checks which small changes `--min-saving` keeps when there's more than one shortest
  list, and when it leaves out large ones. Tests also check that the option changes nothing in the
  report before the budget.
- A large distribution is audited, given its suggested sizes, and audited again.
- The number of a section's bytes is proved, but their values are only tested. At the default sizes
  they match GNU ld's for 16 libraries of 1 to 40,000 exports, when each bucket's names are listed in
  ld's order. At other sizes, a loader that has only the bytes finds the right names in them.
- Each command that this page shows with its output is run, and has to print just that.

## Finding your way in the code

src/main.stet is the command line, and each module begins by saying what it's for. An audit goes
through `parser`, `replay`, `audit`, `advice`, `rebuilds` and `report`, in that order.

A module's tests are beside it, and each command's are in src/commands/. The model of the loader is
src/worlds.tests. The scripts in test/ run the built program. NOTES.md has the rules that must
always hold, and the finer ones that this page leaves out.
