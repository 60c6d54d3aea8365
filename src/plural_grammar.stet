// What a plural rule has to be, for the claims. plural_rule.stet is proved to agree with it, and
// shares no code with it.

const digits = ascii_set("0123456789")
const blanks = ascii_set(" \t")

pub spec fn is_acceptable(rule: [u8]) -> Bool {
  rule.size <= 1000 and is_expression(rule) and every at in 0..rule.size { is_harmless(rule[at..]) }
}

// Whether the text doesn't begin with a division, or divides by a number that's not 0 in 32 bits.
pub spec fn is_harmless(text: [u8]) -> Bool {
  if text is not ['/' | '%', ..] { return true }

  divisor = text[1..].trim_start_chars(blanks)
  0 < value_of_digits(divisor[..divisor.skip(0, digits)], 10) < 1 << 32
}

pub spec fn is_expression(text: [u8]) -> Bool { after(:expression, text) is some([]) }

// expression = "!" expression | "(" expression ")" tail | "n" tail | number tail
// tail       = operator expression | "?" expression ":" expression | nothing
pub type Part = expression | tail

// Returns what follows the part that `text` begins with, or none if it's malformed.
pub spec fn after(part: Part, text: [u8]) -> [u8]? {
  decreases text.size

  claim if result is some(rest) { rest.size <= text.size }

  if text is [' ' | '\t', ..] { return after(part, text[1..]) }
  match part {
    :expression => match text {
      ['!', ..] => after(:expression, text[1..])
      ['(', ..] => after(:tail, try past(')', after(:expression, text[1..])))
      ['n', ..] => after(:tail, text[1..])
      ['0'..='9', ..] => after(:tail, text.trim_start_chars(digits))
      else => none
    }
    :tail => match text {
      ['=', '=', ..] | ['!', '=', ..] | ['<', '=', ..] | ['>', '=', ..] =>
        after(:expression, text[2..])
      ['&', '&', ..] | ['|', '|', ..] => after(:expression, text[2..])
      ['<' | '>' | '+' | '-' | '*' | '/' | '%', ..] => after(:expression, text[1..])
      ['?', ..] => after(:expression, try past(':', after(:expression, text[1..])))
      else => text
    }
  }
}

pub spec fn past(symbol: u8, text: [u8]?) -> [u8]? {
  rest = try text
  if rest.first() == symbol { rest[1..] } else { none }
}
