// What the name of a library, a program or a symbol may hold.
import ./mistakes { Problem }

pub spec fn is_visible(name: Str) -> Bool {
  every char in name.chars { not is_invisible(char) }
}

// A version would make one symbol look like several.
pub spec fn is_symbol(spelling: Str) -> Bool { is_visible(spelling) and not spelling.has('@') }

// Every kind of name has to pass this.
pub fn check_name(name: Str) fails Problem {
  claim if succeeds { is_visible(name) }

  // Reports print names as they are, so none may hold anything that would control a terminal.
  for char in name.chars {
    if char.is_unsafe_to_print() { fail Problem.control_character }
  }

  for char in name.chars {
    invariant is_visible(name) == is_visible(_rest)

    if is_invisible(char) { fail Problem.invisible_character(char) }
  }
}

// An export or an import has to pass this.
pub fn check_symbol(spelling: Str) fails Problem {
  claim if succeeds { is_symbol(spelling) }

  check_name(spelling)
  if spelling.has('@') { fail Problem.versioned(spelling) }
}

// A reader would take one of these for the gap between two names, or wouldn't see it at all.
fn is_invisible(char: Char) -> Bool {
  char.is_space() or char is '\u{ad}' | '\u{200b}'..='\u{200d}' | '\u{2060}' | '\u{feff}'
}
