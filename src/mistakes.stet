// What can be wrong with a manifest, and the message for each.
import ./sizes { max_buckets, max_words_log2 }

pub data BadLine { number: Int, problem: Problem }

pub type Problem =
  | not_utf8
  | bad_line_ending
  | control_character
  | invisible_character(Char)
  | versioned(Text)
  | unknown_keyword(Text)
  | needs_one_name(Text)
  | declared_twice(Text)
  | outside_library(Text)
  | outside_block(Text)
  | unknown_library(Text)
  | bad_sizes
  | bad_words
  | bad_buckets
  | sizes_twice
  | too_many_names

pub BadLine is Shown {
  fn text(self) -> Text {
    message = match @problem {
      :not_utf8 => "it isn't UTF-8"
      :bad_line_ending => "lines have to end with LF or CR LF"
      :control_character => "a name has a control character"
      :invisible_character(char) =>
        "a name has an invisible character, U+{Int(char).hex(4).upper_ascii()}"
      :versioned(name) => "{name} has a version, so list only what's before the @"
      :unknown_keyword(word) =>
        "expected library, exports, sizes, program, needs or imports, but found {word}"
      :needs_one_name(keyword) => "{keyword} takes exactly one name"
      :declared_twice(what) => "{what} is declared twice"
      :outside_library(keyword) => "{keyword} belongs under a library"
      :outside_block(keyword) => "{keyword} belongs under a library or a program"
      :unknown_library(name) => "there's no library named {name}"
      :bad_sizes => "expected sizes words=N buckets=N"
      :bad_words => "words has to be a power of two from 1 to {1 << max_words_log2}"
      :bad_buckets => "buckets has to be from 1 to {max_buckets}"
      :sizes_twice => "this library already has sizes"
      :too_many_names => "there are more names than ELF can number"
    }

    "line {@number}: {message}"
  }
}
