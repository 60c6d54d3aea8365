// Checks the C expression that chooses a plural form. gettext evaluates it inside the program,
// where a division by zero raises SIGFPE.

// gettext evaluates a rule by recursion, and Python's refuses a catalog whose rule is longer than
// this. Real ones are under 300 bytes.
const max_rule_size = 1000

const digits = ascii_set("0123456789")
const blanks = ascii_set(" \t")

// Whether a rule is well formed, and divides only by numbers other than zero.
pub fn is_safe(rule: [u8]) -> Bool {
  if rule.size > max_rule_size { return false }

  // `unclosed` has each ( that awaits its ), and each ? that awaits its :.
  var rest = rule.trim_start_chars(blanks), wants_operand = true, unclosed = List<u8>()
  while not rest.is_empty() {
    symbol = rest[0]
    var size = 1
    if wants_operand {
      match symbol {
        '!' => {}
        '(' => unclosed.push(symbol)
        'n' => wants_operand = false
        else => {
          size = rest.skip(0, digits)
          if size == 0 { return false }
          wants_operand = false
        }
      }
    } else {
      wants_operand = symbol != ')'
      match symbol {
        ')' => if unclosed.pop() != '(' { return false }
        '?' => unclosed.push(symbol)
        ':' => if unclosed.pop() != '?' { return false }

        // Nothing binds more tightly than these, so the number is the whole divisor.
        '/' | '%' => if not starts_with_divisor(rest[1..].trim_start_chars(blanks)) { return false }
        else => size = operator_size(rest) else return false
      }
    }

    rest = rest[size..].trim_start_chars(blanks)
  }

  not wants_operand and unclosed.is_empty()
}

fn operator_size(text: [u8]) -> Size? {
  claim if result is some(size) { 0 < size <= text.size }

  match text {
    ['=' | '!' | '<' | '>', '=', ..] | ['&', '&', ..] | ['|', '|', ..] => 2
    ['<' | '>' | '+' | '-' | '*', ..] => 1
    else => none
  }
}

// A larger number could wrap to zero in gettext's unsigned long.
fn starts_with_divisor(text: [u8]) -> Bool {
  text[..text.skip(0, digits)].parse_digits(10) is some(number) and 0 < number <= 0xffff_ffff
}
