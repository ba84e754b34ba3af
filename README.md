# symaudit

Shows which symbol lookups make a distribution's programs slow to start. It builds a hash section
for each shared library (a Bloom filter, buckets and an array of hashes, laid out as ELF's
`.gnu.hash` is), and replays every program's lookups. Then it reports missing names, hidden
definitions, and the table sizes that save the most comparisons per byte.

Build it with `stet build -o tmp/symaudit`, and try it on the invented distribution in examples/:

    tmp/symaudit audit examples/meadow.txt                   # the whole report
    tmp/symaudit audit examples/meadow.txt --budget 600 --top 3
    tmp/symaudit lookups examples/meadow.txt gallery         # each of one program's lookups
    tmp/symaudit section examples/meadow.txt libpollen.so.2  # one library's layout
    tmp/symaudit section examples/meadow.txt libpollen.so.2 --raw | od -A d -t x4

`audit` exits with 1 if a name is missing or a definition is hidden. Every command exits with 2 for
a mistake in its arguments or its manifest. A million exports and three million imports take about
2 seconds and 350 MB on four cores.

## The manifest

    # A word that begins with # starts a comment. Indenting is optional.
    library libpetal.so.4
      exports window_new draw_text
      exports log_message
      sizes words=1 buckets=3

    library libbase.so.1
      exports malloc free log_message

    program notepad
      needs libpetal.so.4 libbase.so.1
      imports window_new malloc log_message

- `needs` is the program's whole search order, including the libraries that those depend on.
- `exports`, `needs` and `imports` may each take many lines.
- `sizes` is optional, and without it a library has the sizes that GNU ld would give it. `words`
  counts the filter's 64-bit words, and is a power of two up to 2^20. `buckets` is up to 2^24.
- A manifest named `-` is read from standard input.

## Reading the report

A *comparison* is a test of a library's filter, of a stored hash, or of a name whose hash matched.
Each lookup tests one filter for every library that it visits, so sizes can't lower that part. Only
a better order can. `lookups` names the libraries whose filters let a name through in vain.

    Hidden definitions: 2
      gallery: checksum from libpollen.so.2 hides libburrow.so.0
      radio: log_message from libburrow.so.0 hides libpetal.so.4

    Budget: 896 bytes
                 bytes  comparisons
      today        896          463
      suggested    800          211

    Suggested sizes: 5
      saved  bytes  per byte  library         today                suggested
          0   -376            libchirp.so.1   words=16 buckets=67  words=1 buckets=3
        231   +152      1.52  libpetal.so.4   words=1 buckets=1    words=2 buckets=37
          5    +16      0.31  libpollen.so.2  words=1 buckets=3    words=1 buckets=7
          8    +56      0.14  libbase.so.1    words=4 buckets=17   words=1 buckets=37
          8    +56      0.14  libburrow.so.0  words=1 buckets=3    words=1 buckets=17

The budget is for all the sections together, and without `--budget` it's what they take today. The
bytes go first to whichever change saves the most comparisons for each, which isn't always the best
possible combination. To use a suggestion, put it in that library's `sizes` line. Suggestions are
fitted to the programs in the manifest, so list all that matter.

## What's proved and what's tested

Proved, for any libraries and programs once they've been read:

- A filter never rejects a name that its library exports, and a search of a section finds exactly
  those names.
- Each import binds to the first library in its program's order that exports it, and to none only
  if none does. That holds at every size, so no suggestion can change a binding.
- The libraries that a binding is found to hide are exactly the later ones that export the name.
- Going by each size's forecast bytes and comparisons, the suggestion is within the budget. If
  today's sizes fit the budget, there's always a suggestion, and it costs no more comparisons.

Checked on every audit: the forecast for today's sizes equals the replay's count.

Only tested:

- Reading the manifest, including that names are equal just when they're spelled the same.
- The counts of comparisons, and gathering and printing the findings. The counts and findings are
  compared with a slow model of the loader.
- That a forecast is the real size and the real count. Forecasts are compared with replays, and a
  large distribution is audited again with its suggested sizes.
- That bytes go where they save the most, and that a budget is refused only if nothing fits it.
- The bytes of a section, which match GNU ld's for libraries of 1 to 40,000 exports.
