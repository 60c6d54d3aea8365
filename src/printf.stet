// What printf reads for a format, as printf(3) and NOTES.md give it. Only claims use this, and
// format.stet is proved to agree with it. The two share nothing but types, so that one slip can't
// change both.

import ./format { ArgumentType, Extent, FormatFault, Length, Read, Role }
import ./macros { Macro, MacroSize }

// Returns none if the format isn't valid, or has a placeholder that isn't allowed.
pub spec fn reads(text: [u8]) -> [Read]? {
  (found, hazard) = try parse(text)
  if hazard is none { found } else { none }
}

// Returns the reads, and the fault of the first placeholder that isn't allowed. It's none if printf
// doesn't understand the format. Either all of its arguments are numbered, or none is.
pub spec fn parse(text: [u8]) -> ([Read], FormatFault?)? {
  parse_after([], none, text, true) else parse_after([], none, text, false)
}

// Goes on with the rest of a format, after a part that had these reads and this hazard.
pub spec fn parse_after(
  before: [Read],
  earlier: FormatFault?,
  text: [u8],
  is_numbered: Bool,
) -> ([Read], FormatFault?)? {
  decreases text.size

  at = text.find('%') else return (before, earlier)
  next = text[at + 1..]
  if next is ['%', ..] { return parse_after(before, earlier, next[1..], is_numbered) }

  (hazard, found, rest) = try placeholder(before, next, is_numbered)
  parse_after(found, earlier else hazard, rest, is_numbered)
}

// Whether a format that's allowed has a %m with a space among its flags. In such a format, each %
// begins a placeholder or a %%, and only a placeholder's flags can have a space.
pub spec fn has_spaced_errno(text: [u8]) -> Bool {
  decreases text.size

  at = text.find('%') else return false
  next = text[at + 1..]
  if next is ['%', ..] { return has_spaced_errno(next[1..]) }

  end = next.skip(0, before_conversion)
  (next[..end].has(' ') and next[end..] is ['m', ..]) or has_spaced_errno(next)
}

const before_conversion = ascii_set("123456789$#0- +'I*.")
const digits = ascii_set("0123456789")
const flags = ascii_set("#0- +'I")
const int_max = 2_147_483_647
const widest = 4095

// Each of these takes one part from the start of `text`, and returns the text after it last.

pub spec fn placeholder(
  before: [Read],
  text: [u8],
  is_numbered: Bool,
) -> (FormatFault?, [Read], [u8])? {
  claim if result is some((_, _, rest)) { rest.size <= text.size }

  (given, at_flags) = position(text)
  (width, at_point) = try amount(before, at_flags.trim_start_chars(flags), is_numbered)
  with_width = with_star(before, width, :padding)
  (limit, at_conversion) = try precision(with_width, at_point, is_numbered)

  // glibc's %m shows errno's message as a string, and has no argument of its own.
  if at_conversion is ['m', ..] {
    if given is not none and argument_for(given, before, is_numbered) is none { return none }
    if given is not none or width is :given_by(_) or limit is :given_by(_) {
      with_limit = with_star(with_width, limit, :string_precision)
      return (FormatFault.errno_argument, with_limit, at_conversion[1..])
    }

    return (hazard_in(:string, width, limit), before, at_conversion[1..])
  }

  (as_type, rest) = try conversion(at_conversion)
  found = with_star(with_width, limit, precision_role(as_type))
  argument = try argument_for(given, found, is_numbered)
  extent = if as_type is :string | :wide_string { limit } else { Extent.whole }
  is_quad = at_conversion is ['L' | 'q', 'd' | 'i' | 'o' | 'u' | 'x' | 'X' | 'b' | 'B', ..]
  hazard = if is_numbered and is_quad {
    some(FormatFault.numbered_quad)
  } else {
    hazard_in(as_type, width, limit)
  }

  (hazard, found + [Read { argument, as_type, extent }], rest)
}

spec fn with_star(before: [Read], size: Extent, role: Role) -> [Read] {
  :given_by(argument) = size else return before
  before + [Read { argument, as_type: :star, role }]
}

spec fn precision_role(as_type: ArgumentType) -> Role {
  match as_type {
    :signed(_) | :unsigned(_) | :double | :long_double | :pointer | :star | :counter => :padding
    :macro(_) | :binary(_) => :padding
    :string | :wide_string => :string_precision
    :char | :wide_char => :char_precision
  }
}

spec fn hazard_in(as_type: ArgumentType, width: Extent, limit: Extent) -> FormatFault? {
  match (as_type, width, limit) {
    (:counter, _, _) => :writes_memory
    (_, :at_most(size), _) if size > widest => :too_wide
    (:string | :wide_string, _, _) => none
    (_, _, :at_most(size)) if size > widest => :too_wide
    else => none
  }
}

pub spec fn position(text: [u8]) -> (Int?, [u8]) {
  claim result.1.size <= text.size

  end = text.skip(0, digits)
  if 0 < end < text.size and text[end] == '$' {
    (value_of_digits(text[..end], 10), text[end + 1..])
  } else {
    (none, text)
  }
}

pub spec fn precision(before: [Read], text: [u8], is_numbered: Bool) -> (Extent, [u8])? {
  if text is ['.', ..] { amount(before, text[1..], is_numbered) } else { (:whole, text) }
}

pub spec fn amount(before: [Read], text: [u8], is_numbered: Bool) -> (Extent, [u8])? {
  claim if result is some((_, rest)) { rest.size <= text.size }

  if text is ['*', ..] {
    (given, rest) = position(text[1..])
    return (:given_by(try argument_for(given, before, is_numbered)), rest)
  }

  end = text.skip(0, digits)
  size = value_of_digits(text[..end], 10)
  if size <= int_max { (:at_most(size), text[end..]) } else { none }
}

pub spec fn argument_for(given: Int?, before: [Read], is_numbered: Bool) -> Int? {
  match given {
    some(number) => if is_numbered and 1 <= number <= int_max { number } else { none }
    // No format that fits in memory reaches this limit, but a Read's number has to fit an Int.
    none => if not is_numbered and before.size < 1 << 62 { before.size + 1 } else { none }
  }
}

pub spec fn conversion(text: [u8]) -> (ArgumentType, [u8])? {
  claim if result is some((_, rest)) { rest.size <= text.size }

  match text {
    ['c', ..] => (:char, text[1..])
    ['C', ..] => (:wide_char, text[1..])
    ['l', 'c', ..] => (:wide_char, text[2..])
    ['s', ..] => (:string, text[1..])
    ['S', ..] => (:wide_string, text[1..])
    ['l', 's', ..] => (:wide_string, text[2..])
    ['p', ..] => (:pointer, text[1..])
    [letter, ..] if is_fraction(letter) => (:double, text[1..])
    ['l', letter, ..] if is_fraction(letter) => (:double, text[2..])
    ['L', letter, ..] if is_fraction(letter) => (:long_double, text[2..])
    ['h', 'h', ..] => integer(:char, text[2..])
    ['h', ..] => integer(:short, text[1..])
    ['l', 'l', ..] => integer(:long_long, text[2..])
    ['l', ..] => integer(:long, text[1..])
    ['q' | 'L', ..] => integer(:long_long, text[1..])
    ['j', ..] => integer(:intmax, text[1..])
    ['z' | 'Z', ..] => integer(:size, text[1..])
    ['t', ..] => integer(:ptrdiff, text[1..])
    ['<', 'P', 'R', 'I', ..] => {
      close = try text.find('>')
      (:macro(try macro(text[1..close])), text[close + 1..])
    }
    else => integer(:int, text)
  }
}

spec fn is_fraction(letter: u8) -> Bool { letter is 'a' | 'A' | 'e'..='g' | 'E'..='G' }

spec fn integer(length: Length, text: [u8]) -> (ArgumentType, [u8])? {
  match text {
    ['d' | 'i', ..] => (:signed(length), text[1..])
    ['o' | 'u' | 'x' | 'X', ..] => (:unsigned(length), text[1..])
    ['b' | 'B', ..] => (:binary(length), text[1..])
    ['n', ..] => (:counter, text[1..])
    else => none
  }
}

pub spec fn macro(name: [u8]) -> Macro? {
  match name {
    ['P', 'R', 'I', 'd' | 'i', ..] => Macro { is_signed: true, size: try macro_size(name[4..]) }
    ['P', 'R', 'I', 'o' | 'u' | 'x' | 'X', ..] => Macro {
      is_signed: false,
      size: try macro_size(name[4..]),
    }
    else => none
  }
}

spec fn macro_size(text: [u8]) -> MacroSize? {
  match text {
    "8" => :exact_8
    "16" => :exact_16
    "32" => :exact_32
    "64" => :exact_64
    "LEAST8" => :least_8
    "LEAST16" => :least_16
    "LEAST32" => :least_32
    "LEAST64" => :least_64
    "FAST8" => :fast_8
    "FAST16" => :fast_16
    "FAST32" => :fast_32
    "FAST64" => :fast_64
    "MAX" => :max
    "PTR" => :pointer
    else => none
  }
}
