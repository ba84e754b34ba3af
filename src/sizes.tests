fn linked(exports: Size) -> (Text, Int) {
  sizes = Sizes.from_linker(exports)
  ("{sizes}", sizes.bytes(exports))
}

// Apart from the first and the last, these were read from libraries that GNU ld 2.40 made.
test linked {
  0           => ("words=1 buckets=1", 28)
  1           => ("words=1 buckets=2", 36)
  3           => ("words=1 buckets=3", 48)
  9           => ("words=1 buckets=3", 72)
  12          => ("words=2 buckets=3", 92)
  16          => ("words=2 buckets=3", 108)
  17          => ("words=2 buckets=17", 168)
  24          => ("words=4 buckets=17", 212)
  33          => ("words=4 buckets=17", 248)
  100         => ("words=16 buckets=97", 932)
  1025        => ("words=128 buckets=521", 7224)
  40_000      => ("words=4096 buckets=32771", 323_868)
  100_000_000 => ("words=1048576 buckets=32771", 408_519_708)
}

fn least(exports: Size, words_log2: WordsLog2, buckets: BucketCount) -> Text {
  "{Sizes.least(exports, Sizes { words_log2, buckets })}"
}

// Each case has the exports, and then today's words_log2 and buckets.
test least {
  0, 3, 67                                 => "words=1 buckets=1"
  4, 3, 67                                 => "words=1 buckets=1"
  5, 3, 67                                 => "words=1 buckets=2"
  32, 3, 67                                => "words=1 buckets=8"
  33, 3, 67                                => "words=2 buckets=9"
  64, 3, 67                                => "words=2 buckets=16"
  65, 3, 2                                 => "words=4 buckets=2"
  65, 0, 67                                => "words=1 buckets=17"
  100_000_000, max_words_log2, max_buckets => "words=1048576 buckets=16777216"
}
