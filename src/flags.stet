// The flags of an entry, which its `#,` comments list.

pub data Flags {
  // The translation needs review.
  is_fuzzy: Bool = false,
  // The program passes the message to printf.
  is_c_format: Bool = false,
  // The programmer has said that it doesn't.
  is_no_c_format: Bool = false,
  // The message has another language's placeholders, as with python-format.
  is_other_format: Bool = false,
}

// Whether the message never goes to printf. If it has both flags, it may.
pub fn Flags.rule_out_printf(self) -> Bool { @is_no_c_format and not @is_c_format }

const separators = ascii_set(", \t\r\u{b}\u{c}")

pub fn Flags.add(edit self, list: [u8]) {
  for flag in list.split_in(separators) {
    match flag {
      "fuzzy" => @is_fuzzy = true
      "c-format" | "possible-c-format" => @is_c_format = true
      "no-c-format" => @is_no_c_format = true
      else => if flag.ends_with("-format") and not flag.starts_with("no-") {
        @is_other_format = true
      }
    }
  }
}

pub fn Flags.merge(edit self, other: Flags) {
  @is_fuzzy = @is_fuzzy or other.is_fuzzy
  @is_c_format = @is_c_format or other.is_c_format
  @is_no_c_format = @is_no_c_format or other.is_no_c_format
  @is_other_format = @is_other_format or other.is_other_format
}
