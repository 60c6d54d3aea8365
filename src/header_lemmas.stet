// Why a header that's checked a line at a time is sound as a whole, which is how gettext reads it.

part of header

spec fn ends_a_line(text: [u8]) -> Bool { text.size == 0 or text[text.size - 1] == '\n' }

proof fn joined_lines_suit(first: [u8], second: [u8], charset: [u8]) {
  require ends_a_line(first), suits(first, charset), suits(second, charset)

  claim suits(first + second, charset)
  claim charset_of(first + second) == (charset_of(first) else charset_of(second))

  setting_stays_on_its_line(first, second, "charset=", word_ends)

  // The first rule in the whole is the first in one of the parts, so it has been checked.
  setting_stays_on_its_line(first, second, "plural=", rule_ends)
}

proof fn setting_stays_on_its_line(first: [u8], second: [u8], name: [u8], ends: AsciiSet) {
  require ends_a_line(first), name.size > 0, not name.has('\n'), ends.has('\n')

  claim setting(first + second, name, ends)
    == (setting(first, name, ends) else setting(second, name, ends))

  name_stays_on_its_line(first, second, name)
}

proof fn name_stays_on_its_line(first: [u8], second: [u8], name: [u8]) {
  require ends_a_line(first), name.size > 0, not name.has('\n')

  claim (first + second).find_bytes(name)
    == (first.find_bytes(name) else second.find_bytes(name).map(at => first.size + at))

  prove every at in 0..first.size {
    appears_at(first + second, name, at) == appears_at(first, name, at)
  }

  prove every at in 0..=second.size {
    appears_at(first + second, name, first.size + at) == appears_at(second, name, at)
  }
}
