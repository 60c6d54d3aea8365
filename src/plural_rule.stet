// Checks the C expression that chooses a plural form. gettext evaluates it inside the program,
// where a division by zero raises SIGFPE.

import ./plural_grammar { after, is_acceptable, is_expression, is_harmless, past }

// gettext evaluates a rule by recursion, and Python's refuses a catalog whose rule is longer than
// this. Real ones are under 300 bytes.
const max_rule_size = 1000

const digits = ascii_set("0123456789")
const blanks = ascii_set(" \t")

// Whether a rule is well formed, and divides only by numbers other than zero.
pub fn is_safe(rule: [u8]) -> Bool {
  claim result == is_acceptable(rule)

  if rule.size > max_rule_size { return false }

  // `unclosed` has each ( that awaits its ), and each ? that awaits its :.
  var rest = rule.trim_start_chars(blanks), wants_operand = true, unclosed = List<u8>()
  proof blanks_are_ignored(rule)
  while not rest.is_empty() {
    invariant rest.size <= rule.size and rest == rule[rule.size - rest.size..]
    invariant rest is not [' ' | '\t', ..]
    invariant every at in 0..rule.size - rest.size { is_harmless(rule[at..]) }
    invariant is_expression(rule)
      == closes(after(if wants_operand { :expression } else { :tail }, rest), unclosed)

    symbol = rest[0]
    var size = 1
    if wants_operand {
      match symbol {
        '!' => {}
        '(' => unclosed.push(symbol)
        'n' => wants_operand = false
        else => {
          size = rest.skip(0, digits)
          if size == 0 { return false }
          wants_operand = false
        }
      }
    } else {
      wants_operand = symbol != ')'
      match symbol {
        ')' => if unclosed.pop() != '(' { return false }
        '?' => unclosed.push(symbol)
        ':' => if unclosed.pop() != '?' { return false }

        // Nothing binds more tightly than these, so the number is the whole divisor.
        '/' | '%' => if not starts_with_divisor(rest[1..].trim_start_chars(blanks)) { return false }
        else => size = operator_size(rest) else return false
      }
    }

    proof blanks_are_ignored(rest[size..])
    rest = rest[size..].trim_start_chars(blanks)
  }

  not wants_operand and unclosed.is_empty()
}

// Whether the text closes each of these, from last to first, and has nothing left over.
spec fn closes(text: [u8]?, unclosed: [u8]) -> Bool {
  decreases unclosed.size

  claim if text is none { not result }

  last = unclosed.last() else return text is some([])
  outer = unclosed[..unclosed.size - 1]
  match last {
    '(' => past(')', text) is some(rest) and closes(after(:tail, rest), outer)
    '?' => past(':', text) is some(rest) and closes(after(:expression, rest), outer)
    else => false
  }
}

proof fn blanks_are_ignored(text: [u8]) {
  claim after(:expression, text.trim_start_chars(blanks)) == after(:expression, text)
  claim after(:tail, text.trim_start_chars(blanks)) == after(:tail, text)

  if text is [' ' | '\t', ..] { blanks_are_ignored(text[1..]) }
}

fn operator_size(text: [u8]) -> Size? {
  claim if result is some(size) { 0 < size <= text.size }

  match text {
    ['=' | '!' | '<' | '>', '=', ..] | ['&', '&', ..] | ['|', '|', ..] => 2
    ['<' | '>' | '+' | '-' | '*', ..] => 1
    else => none
  }
}

// A larger number could wrap to zero in gettext's unsigned long.
fn starts_with_divisor(text: [u8]) -> Bool {
  text[..text.skip(0, digits)].parse_digits(10) is some(number) and 0 < number <= 0xffff_ffff
}
