// Works out which arguments C's printf reads for a format, and as what types.

import ./macros { Macro, Piece, Template }
import ./printf

// The size of an integer, by the letters that ask for it.
pub table Length | letters: Str {
  char           | "hh"
  short          | "h"
  int            | ""
  long           | "l"
  long_long      | "ll"
  intmax         | "j"
  size           | "z"
  ptrdiff        | "t"
}

pub type ArgumentType =
  | signed(Length)
  | unsigned(Length)
  | double
  | long_double
  | char
  | wide_char
  | string
  | wide_string
  | pointer
  // A * reads an int too, but any other int in its place could ask for gigabytes of padding.
  | star
  | counter
  // Machines differ on which ordinary type this is.
  | macro(Macro)
  // Older systems lack %b and %B, so these can't stand in for an unsigned number, or it for them.
  | binary(Length)

ArgumentType is Shown {
  fn text(self) -> Text {
    match self {
      :signed(length) => "a signed number (%{length.letters}d)"
      :unsigned(length) => "an unsigned number (%{length.letters}u)"
      :double => "a fraction (%f)"
      :long_double => "a long fraction (%Lf)"
      :char => "a character (%c)"
      :wide_char => "a wide character (%lc)"
      :string => "a string (%s)"
      :wide_string => "a wide string (%ls)"
      :pointer => "a pointer (%p)"
      :star => "a width or precision (*)"
      :counter => "a place to store a count (%n)"
      :macro(macro) => macro.text()
      :binary(length) => "a binary number (%{length.letters}b)"
    }
  }
}

// How much of an argument is read. A string that's shown with a precision needn't end in a zero
// byte.
pub type Extent = whole | at_most(Int) | given_by(Int)

// What an argument is used for. All but a value are given by a *.
pub type Role =
  | value
  // A width, or the precision of a number or a pointer.
  | padding
  // This may be huge, to mean the whole string.
  | string_precision
  // printf ignores this.
  | char_precision

// One read of an argument. They're numbered from 1, as in %1$s.
pub data Read { argument: Int, as_type: ArgumentType, extent: Extent = :whole, role: Role = :value }

pub table FormatFault | message: Str {
  malformed           | "a % that doesn't begin a placeholder (a percent sign is %%)"
  mixed_numbering     | "both numbered and unnumbered placeholders"
  bad_number          | "a placeholder with a number that's out of range"
  too_wide            | "a width or precision over {max_padding}"
  writes_memory       | "%n, which writes to the program's memory"
  system_macro        | "a macro that's unknown or misspelled (a valid one is %<PRIu64>)"
  numbered_quad       | "a numbered %Ld or %qd, which glibc reads as an int (write ll for L or q)"
  errno_argument      | "a %m with a * or an argument number, which isn't allowed"
}

// Returns the reads in the order that the format has them.
pub fn reads(format: [u8]) -> List<Read> fails FormatFault {
  claim if succeeds { printf.reads(format) == result } else { printf.reads(format) is none }

  (found, hazard) = parse(format)
  if hazard is some(fault) { fail fault }
  found
}

// Whether printf understands the text, even if it has a placeholder that isn't allowed.
pub fn is_format(text: [u8]) -> Bool {
  claim result == (printf.parse(text) is not none)

  _ = parse(text) catch _ { return false }
  true
}

// Whether a valid format has a %m with a space among its flags, as "%d% mehr" does.
pub fn has_spaced_errno(format: [u8]) -> Bool {
  claim result == printf.has_spaced_errno(format)

  var rest = format
  while rest.find('%') is some(at) {
    invariant printf.has_spaced_errno(rest) == printf.has_spaced_errno(format)

    rest = rest[at + 1..]
    end = rest.skip(0, modifiers)
    if rest.get(end) == 'm' and rest[..end].has(' ') { return true }
    rest = rest.strip_prefix("%") else rest
  }

  false
}

// Cuts the text at each placeholder's macro. From `start` on, it has to be made of valid formats.
pub fn cut_at_macros(text: [u8], start: Size) -> Template {
  require start <= text.size

  claim result.spelling() == text and result.has_known_names()

  var pieces = List<Piece>(), piece_start = 0, at = start
  while text[at..].find('%') is some(distance) {
    invariant 0 <= piece_start <= at <= text.size and macros.spelling(pieces) == text[..piece_start]

    at = text.skip(at + distance + 1, modifiers)
    if macros.name_at(text[at..]) is some(name) {
      pieces.push(Piece { text: text[piece_start..at], name })
      at += name.size + 2
      piece_start = at
    } else if text.get(at) == '%' {
      at += 1
    }
  }

  Template { pieces, tail: text[piece_start..] }
}

// Returns the reads, and the first hazard: a placeholder that printf understands, but isn't
// allowed.
fn parse(format: [u8]) -> (List<Read>, FormatFault?) fails FormatFault {
  spec expected = printf.parse(format)

  claim if succeeds { expected == result } else { expected is none }

  var found = List<Read>(), reader = Reader { rest: format }
  var first_hazard: FormatFault? = none
  while reader.rest.find('%') is some(at) {
    invariant every is_numbered: Bool {
      printf.parse_after([], none, format, is_numbered)
        == if reader.allows(is_numbered) {
          printf.parse_after(found, first_hazard, reader.rest, is_numbered)
        } else {
          none
        }
    }

    reader.rest = reader.rest[at + 1..]
    if reader.eat("%") { continue }

    hazard = reader.read_placeholder(edit found)
    first_hazard = first_hazard else hazard
  }

  (found, first_hazard)
}

type Reader { rest: [u8], is_numbered: Bool? = none }

// Whether the placeholders so far fit a format that's numbered, or one that isn't.
spec fn Reader.allows(self, is_numbered: Bool) -> Bool { @is_numbered != (not is_numbered) }

const digits = ascii_set("0123456789")
const flag_bytes = ascii_set("-+ #0'I")
const max_c_int = 0x7fff_ffff

// All that can come between a placeholder's % and its length or conversion.
const modifiers = ascii_set("-+ #'I0123456789$*.")

// C only promises that a conversion can make this many characters. Far more would exhaust the
// program's memory.
const max_padding = 4095

// Reads what follows a %, which is [N$] [flags] [width] [.precision] [length] conversion. A macro
// can stand for the last two. Returns its hazard, if it has one.
fn Reader.read_placeholder(edit self, edit found: List<Read>) -> FormatFault? fails FormatFault {
  claim @rest.size <= old @rest.size
  claim every is_numbered: Bool {
    expected = printf.placeholder(old found, old @rest, is_numbered)
    if succeeds and @allows(is_numbered) {
      (old self).allows(is_numbered) and expected == (result, found, @rest)
    } else {
      not (old self).allows(is_numbered) or expected is none
    }
  }

  position = @read_position()
  @rest = @rest[@rest.skip(0, flag_bytes)..]
  width = @read_amount(found)
  add_star(edit found, width, :padding)
  precision = if @eat(".") { @read_amount(found) } else { Extent.whole }

  // glibc's %m shows errno's message, which a precision only cuts short. It takes no argument.
  if @eat("m") {
    add_star(edit found, precision, :string_precision)
    if position is not none { @note_numbering(true) }
    if position is not none or width is :given_by(_) or precision is :given_by(_) {
      return :errno_argument
    }

    return if is_too_wide(width) { :too_wide } else { none }
  }

  is_quad = @rest is ['L' | 'q', ..]
  as_type = @read_conversion()
  add_star(edit found, precision, precision_role(as_type))

  // A precision cuts a string short, but pads a number.
  is_string = as_type is :string | :wide_string
  extent = if is_string { precision } else { Extent.whole }
  var hazard: FormatFault? = none
  if is_too_wide(width) or (not is_string and is_too_wide(precision)) { hazard = :too_wide }
  if as_type is :counter { hazard = :writes_memory }
  if is_quad and position is not none and as_type is :signed(_) | :unsigned(_) | :binary(_) {
    hazard = :numbered_quad
  }

  found.push(Read { argument: @argument_at(position, found.size), as_type, extent })
  hazard
}

fn add_star(edit found: List<Read>, amount: Extent, role: Role) {
  if amount is :given_by(argument) { found.push(Read { argument, as_type: :star, role }) }
}

table precision_role(as_type: ArgumentType) -> Role {
  :string or :wide_string => :string_precision
  :char or :wide_char     => :char_precision
  else                    => :padding
}

fn is_too_wide(amount: Extent) -> Bool { amount is :at_most(size) and size > max_padding }

fn Reader.eat(edit self, text: [u8]) -> Bool {
  @rest = @rest.strip_prefix(text) else return false
  true
}

// Reads N$, if that's next.
fn Reader.read_position(edit self) -> Int? fails FormatFault {
  claim if succeeds {
    printf.position(old @rest) == (result, @rest) and 1 <= (result else 1) <= max_c_int
  } else {
    printf.position(old @rest).0 is some(number) and (number == 0 or number > max_c_int)
  }

  end = @rest.skip(0, digits)
  if end == 0 or @rest.get(end) != '$' { return none }

  position = c_int(@rest[..end])
  if position == 0 { fail :bad_number }
  @rest = @rest[end + 1..]
  position
}

// Reads a width or a precision. One with no digits is 0.
fn Reader.read_amount(edit self, before: [Read]) -> Extent fails FormatFault {
  claim every is_numbered: Bool {
    expected = printf.amount(before, old @rest, is_numbered)
    if succeeds and @allows(is_numbered) {
      (old self).allows(is_numbered) and expected == (result, @rest)
    } else {
      not (old self).allows(is_numbered) or expected is none
    }
  }

  if @eat("*") {
    position = @read_position()
    return :given_by(@argument_at(position, before.size))
  }

  end = @rest.skip(0, digits)
  amount = if end == 0 { 0 } else { c_int(@rest[..end]) }
  @rest = @rest[end..]
  :at_most(amount)
}

fn c_int(number: [u8]) -> Int fails FormatFault {
  number.parse_digits_max(10, max_c_int) else fail :bad_number
}

// A read with no position takes the argument after those of the reads before it.
fn Reader.argument_at(edit self, position: Int?, reads_before: Size) -> Int fails FormatFault {
  @note_numbering(position is not none)
  position else (reads_before + 1)
}

fn Reader.note_numbering(edit self, is_numbered: Bool) fails FormatFault {
  if @is_numbered == (not is_numbered) { fail :mixed_numbering }
  @is_numbered = is_numbered
}

const length_bytes = ascii_set("hlLqjzZt")

fn Reader.read_conversion(edit self) -> ArgumentType fails FormatFault {
  spec expected = printf.conversion(old @rest)

  claim if succeeds { expected == (result, @rest) } else { expected is none }

  if @rest.starts_with("<PRI") {
    close = @rest.find('>') else fail :system_macro
    macro = macros.named(@rest[1..close]) else fail :system_macro
    @rest = @rest[close + 1..]
    return :macro(macro)
  }

  end = @rest.skip(0, length_bytes)
  letters = @rest[..end]
  conversion = @rest.get(end) else fail :malformed
  @rest = @rest[end + 1..]
  type_for(letters, conversion) else fail :malformed
}

// A pair that C leaves undefined, such as %hs, has no type.
fn type_for(letters: [u8], conversion: u8) -> ArgumentType? {
  match (letters, conversion) {
    (_, 'd' | 'i') => :signed(try length_for(letters))
    (_, 'u' | 'o' | 'x' | 'X') => :unsigned(try length_for(letters))
    (_, 'b' | 'B') => :binary(try length_for(letters))
    ("" | "l", 'f' | 'F' | 'e' | 'E' | 'g' | 'G' | 'a' | 'A') => :double
    ("L", 'f' | 'F' | 'e' | 'E' | 'g' | 'G' | 'a' | 'A') => :long_double
    ("", 'c') => :char
    ("l", 'c') | ("", 'C') => :wide_char
    ("", 's') => :string
    ("l", 's') | ("", 'S') => :wide_string
    ("", 'p') => :pointer
    (_, 'n') if length_for(letters) is not none => :counter
    else => none
  }
}

fn length_for(letters: [u8]) -> Length? {
  match letters {
    // glibc has these older spellings.
    "q" | "L" => :long_long
    "Z" => :size
    else => Length.all.first_where(length => length.letters.bytes == letters)
  }
}
