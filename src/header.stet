// The header entry, which tells gettext the character set and the plural rule of all the others.
// They depend on it, so it's mended and never left out.

part header_lemmas

import ./advice { Advice, Problem, left_out, warning }
import ./entry { Entry, is_plain }
import ./plural_grammar
import ./plural_rule
import ./po { Draft, Translation }

pub data Header { text: List<u8>, conventions: Conventions, advice: List<Advice> }

// What the header asks of the other entries. The defaults are for a file with no header.
pub data Conventions {
  charset: List<u8> = "utf-8".bytes,
  // It's none unless the header has both a number and a plural rule.
  plural_count: Int? = none,
  // The file is in another charset, such as GBK, so its text beyond ASCII would be garbled.
  is_ascii_only: Bool = false,
}

pub fn Conventions.is_utf8(self) -> Bool { @charset == "utf-8" }

pub fn Header.entry(self) -> Entry { Entry { id: [], translations: [@text] } }

// What gettext takes for a setting. It searches the whole header, whatever a line's name is.
spec fn setting(text: [u8], name: [u8], ends: AsciiSet) -> [u8]? {
  rest = text[(try text.find_bytes(name)) + name.size..]
  rest[..rest.find_in_or_end(ends)]
}

const word_ends = ascii_set(" \t\n")
const rule_ends = ascii_set(";\n")

spec fn charset_of(text: [u8]) -> [u8]? { (try setting(text, "charset=", word_ends)).lower_ascii() }

spec fn has_no_bad_rule(text: [u8]) -> Bool {
  if setting(text, "plural=", rule_ends) is some(rule) {
    plural_grammar.is_acceptable(rule)
  } else {
    true
  }
}

// gettext ignores the number unless it also finds a rule.
spec fn plural_count_of(text: [u8]) -> Int? {
  if setting(text, "plural=", rule_ends) is none { return none }
  (try setting(text, "nplurals=", rule_ends)).trim().parse_digits(10)
}

// What programs rely on. The header names a usable charset, and its plural rule can't crash them.
// The entries were held to that charset, and to its number of forms.
pub spec fn Header.is_sound(self) -> Bool {
  charset_of(@text) is some(charset)
    and supported_charsets.has(charset)
    and @conventions.charset == charset
    and (not @conventions.is_utf8() or is_utf8(@text))
    and has_no_bad_rule(@text)
    and @conventions.plural_count == plural_count_of(@text)
}

// Whether these lines may be in a header that has this charset.
spec fn suits(lines: [u8], charset: [u8]) -> Bool {
  (charset_of(lines) else charset) == charset
    and (charset != "utf-8" or is_utf8(lines))
    and has_no_bad_rule(lines)
}

// What the translator relies on. The header has the first usable charset that the original names,
// and all the lines that suit it.
spec fn Header.keeps_good_lines(self, lines: [[u8]]) -> Bool {
  charset = usable_charset(lines)
  charset_of(@text) == charset and @text.ends_with(good_lines(lines, charset))
}

spec fn usable_charset(lines: [[u8]]) -> [u8] {
  line = lines.first() else return "utf-8"
  if charset_of(line) is some(name) and supported_charsets.has(name) { return name }
  usable_charset(lines[1..])
}

spec fn good_lines(lines: [[u8]], charset: [u8]) -> [u8] {
  lines.flat_map(line => if suits(line, charset) { line } else { [] })
}

// Whether the file's header is free of faults, and says that the file needs converting.
pub spec fn says_to_convert(drafts: [Draft]) -> Bool {
  drafts.first_where(draft => draft.has_empty_key()) is some(head)
    and head.fault is none
    and head.plural_id is none
    and head.translations is [body]
    and names_one_to_convert(body.text.split_inclusive('\n'))
}

spec fn names_one_to_convert(lines: [[u8]]) -> Bool {
  names_any(lines, charsets_to_convert) and not names_any(lines, supported_charsets)
}

spec fn names_any(lines: [[u8]], charsets: [List<u8>]) -> Bool {
  any line in lines { charset_of(line) is some(name) and charsets.has(name) }
}

// Returns the first header, mended, and all the other drafts. If there's no header, it makes one.
pub fn separate(take drafts: List<Draft>) -> (Header, List<Draft>) {
  claim result.0.is_sound()
  claim if drafts.first_where(draft => draft.has_empty_key()) is some(draft)
      and draft.fault is none
      and draft.plural_id is none
      and draft.translations is [body] {
    result.0.keeps_good_lines(body.text.split_inclusive('\n'))
  }

  claim if says_to_convert(drafts) { result.0.conventions.is_ascii_only }
  claim if every draft in drafts { draft.is_plain() } { is_plain(result.0.text) }
  claim every draft in result.1 { drafts.has(draft) }
  claim result.1 == drafts or any at, draft in drafts {
    result.1 == drafts.without(at) and (draft.has_empty_key() or draft.fault is not none)
  }

  claim every draft in drafts {
    draft.has_empty_key()
      or result.1.has(draft)
      or (draft.fault is some(fault)
        and result.0.advice.has(left_out(fault.line, :syntax(fault.kind))))
  }

  found = drafts.find_where(is_header) else drafts.first_items(1).find_where(is_damaged_header)
  at = found else return (mend([], 1), drafts)
  var others = drafts
  draft = others.remove(at)
  body = body_of(draft)
  text = if draft.fault is none { body.text } else { without_cut_rules(body) }
  var header = mend(text, body.line)
  if draft.flags.is_fuzzy {
    header.advice.push(warning(draft.line, :header_needs_review))
  }

  // This goes first, so that it's next to any other report of the same stray line.
  if draft.fault is some(fault) {
    header.advice.insert(0, left_out(fault.line, :syntax(fault.kind)))
  }

  (header, others)
}

// A fault in one of its msgstr's lines leaves the others to use. After an earlier fault, the msgid
// may only seem to be empty.
fn is_header(draft: Draft) -> Bool {
  [translation] = draft.translations else return false
  if draft.fault is some(fault) and (fault.line <= draft.line or fault.line < translation.line) {
    return false
  }

  draft.has_empty_key() and draft.plural_id is none
}

// A typo in the header's msgid or msgstr mustn't cost every entry its charset and plural rule.
fn is_damaged_header(draft: Draft) -> Bool {
  draft.fault is not none and body_of(draft).text.contains("Content-Type: text/plain; charset=")
}

// If its msgstr was lost, its strings were read as more of its msgid.
fn body_of(draft: Draft) -> Translation {
  draft.translations.first() else Translation { line: draft.line, text: draft.id }
}

// Leaves out the start of a plural rule that runs into a faulty line. What's left of a rule is
// often valid, and would choose the wrong forms.
fn without_cut_rules(body: Translation) -> List<u8> {
  claim if is_plain(body.text) { is_plain(result) }

  holes = Set.of(body.holes)
  var text = List<u8>(), line = List<u8>()
  for at, byte in body.text {
    line.push(byte)
    if byte == '\n' or holes.has(at + 1) {
      if not ends_inside_rule(line) { text.extend(line) }
      line.clear()
    }
  }

  text + line
}

fn ends_inside_rule(line: [u8]) -> Bool {
  line.cut_bytes("plural=").1 is some(rule) and not rule.has(';') and not rule.has('\n')
}

fn mend(original: [u8], line_number: Size) -> Header {
  claim result.is_sound() and result.keeps_good_lines(original.split_inclusive('\n'))
  claim result.conventions.is_ascii_only == names_one_to_convert(original.split_inclusive('\n'))
  claim if is_plain(original) { is_plain(result.text) }

  lines = original.split_inclusive('\n')
  charset = charset_for(lines)
  prove every at in 0..lines.size - 1 { ends_a_line(lines[at]) }
  prove if is_plain(original) {
    every line in lines { is_plain(line) }
  }

  var text = List<u8>(), advice = List<Advice>()
  for at, line in lines {
    invariant at == lines.size or ends_a_line(text)
    invariant suits(text, charset) and text == good_lines(lines[..at], charset)
    invariant if is_plain(original) { is_plain(text) }

    if problem_in(line, charset) is some(problem) {
      advice.push(left_out(line_number, problem))
    } else {
      proof joined_lines_suit(text, line, charset)
      text.extend(line)
    }
  }

  // The charset stands even if its line was left out for another fault, since the entries are in
  // it.
  if not text.contains("charset=") {
    if charset == "utf-8" { advice.push(warning(line_number, :no_charset)) }
    line = content_type(charset)
    proof joined_lines_suit(line, text, charset)
    text = line + text
  }

  plural_count = plural_count_in(text)
  is_ascii_only =
    has_charset(lines, charsets_to_convert) and not has_charset(lines, supported_charsets)
  Header { text, conventions: Conventions { charset, plural_count, is_ascii_only }, advice }
}

fn has_charset(lines: [[u8]], charsets: [List<u8>]) -> Bool {
  claim result == names_any(lines, charsets)

  for at, line in lines {
    invariant not names_any(lines[..at], charsets)

    if charset_in(line) is some(name) and charsets.has(name) { return true }
  }

  false
}

fn charset_for(lines: [[u8]]) -> List<u8> {
  claim result == usable_charset(lines) and supported_charsets.has(result)

  for at, line in lines {
    invariant usable_charset(lines[at..]) == usable_charset(lines)

    if charset_in(line) is some(name) and supported_charsets.has(name) { return name }
  }

  "utf-8".bytes
}

fn problem_in(line: [u8], charset: [u8]) -> Problem? {
  claim (result is none) == suits(line, charset)

  if charset_in(line) is some(name) and name != charset { return :unsupported_charset }
  if value_after(line, "plural=", ascii_set(";\n")) is some(rule)
      and not plural_rule.is_safe(rule) {
    return :bad_plural_rule
  }

  if charset == "utf-8" and line.utf8() is none { :not_utf8 } else { none }
}

fn content_type(charset: [u8]) -> List<u8> {
  proved require supported_charsets.has(charset)

  claim charset_of(result) == charset
  claim suits(result, charset) and ends_a_line(result) and is_plain(result)

  concat(["Content-Type: text/plain; charset=", charset.upper_ascii(), "\n"])
}

fn value_after(text: [u8], name: [u8], ends: AsciiSet) -> [u8]? {
  from text

  claim result == setting(text, name, ends)

  (try text.cut_bytes(name).1).cut_in(ends).0
}

fn charset_in(line: [u8]) -> List<u8>? {
  (try value_after(line, "charset=", ascii_set(" \t\n"))).lower_ascii()
}

fn plural_count_in(text: [u8]) -> Int? {
  claim result == plural_count_of(text)

  if not text.contains("plural=") { return none }
  (try value_after(text, "nplurals=", ascii_set(";\n"))).trim().parse_digits(10)
}

// In these, a byte under 128 is always that ASCII character, and no other bytes become one. In
// Shift_JIS half of a character can be a backslash, and UTF-7 can hide a % until gettext converts
// it.
const charset_names = """
  utf-8 koi8-r koi8-u koi8-t euc-jp euc-kr euc-tw gb2312 tis-620 cp866 cp874
  iso-8859-1 iso-8859-2 iso-8859-3 iso-8859-4 iso-8859-5 iso-8859-6 iso-8859-7 iso-8859-8
  iso-8859-9 iso-8859-10 iso-8859-11 iso-8859-13 iso-8859-14 iso-8859-15 iso-8859-16
  cp1250 cp1251 cp1252 cp1253 cp1254 cp1255 cp1256 cp1257 windows-1250 windows-1251
  windows-1252 windows-1253 windows-1254 windows-1255 windows-1256 windows-1257
  """

const supported_charsets: List<List<u8>> = charset_names.words().map(name => copy name.bytes)

// These can't be used, and some of their words would pass for other text in UTF-8. A name that's on
// neither list may be a typo, which mustn't cost a whole file.
const names_to_convert = "gbk gb18030 big5 big5-hkscs shift_jis sjis cp932 cp936 cp949 cp950 johab"

const charsets_to_convert: List<List<u8>> = names_to_convert.words().map(name => copy name.bytes)
