// The macros of C's <inttypes.h>. Where a program has "%" PRIu64, a PO file has %<PRIu64>.

import ./printf

// The size of an integer, by the end of its macros' names.
pub table MacroSize | suffix: Str {
  exact_8           | "8"
  exact_16          | "16"
  exact_32          | "32"
  exact_64          | "64"
  least_8           | "LEAST8"
  least_16          | "LEAST16"
  least_32          | "LEAST32"
  least_64          | "LEAST64"
  fast_8            | "FAST8"
  fast_16           | "FAST16"
  fast_32           | "FAST32"
  fast_64           | "FAST64"
  max               | "MAX"
  pointer           | "PTR"
}

pub data Macro { is_signed: Bool, size: MacroSize }

pub Macro is Shown {
  fn text(self) -> Text {
    if @is_signed {
      "a signed number (%<PRId{@size.suffix}>)"
    } else {
      "an unsigned number (%<PRIu{@size.suffix}>)"
    }
  }
}

// Returns the macro that has a name such as PRIu64.
pub fn named(name: [u8]) -> Macro? {
  claim result == printf.macro(name)

  ['P', 'R', 'I', letter, ..] = name else return none
  if letter is not 'd' | 'i' | 'o' | 'u' | 'x' | 'X' { return none }

  size = try MacroSize.all.first_where(each => each.suffix.bytes == name[4..])
  Macro { is_signed: letter is 'd' | 'i', size }
}

// A string that's cut at its macros.
pub data Template { pieces: List<Piece>, tail: List<u8> }

// Some text, and the name of the macro that follows it.
pub data Piece { text: List<u8>, name: List<u8> }

pub spec fn Template.spelling(self) -> [u8] { spelling(@pieces) + @tail }

pub spec fn spelling(pieces: [Piece]) -> [u8] {
  pieces.flat_map(piece => piece.text + bracketed(piece.name))
}

pub spec fn bracketed(name: [u8]) -> [u8] { ['<'] + name + ['>'] }

pub spec fn Template.has_known_names(self) -> Bool {
  every piece in @pieces { is_name(piece.name) }
}

pub spec fn is_name(name: [u8]) -> Bool {
  opaque

  claim if result { 5 <= name.size <= 11 and not name.has(0) }

  printf.macro(name) is not none
}

// Returns the name of the macro that the text starts with, which is between a < and a >.
pub fn name_at(text: [u8]) -> [u8]? {
  claim if result is some(name) { is_name(name) and bracketed(name).is_prefix_of(text) }

  rest = try text.strip_prefix("<")
  name = rest[..try rest.find('>')]
  if named(name) is none { none } else { name }
}
