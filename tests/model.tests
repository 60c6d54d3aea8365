// Compares the library with a plain model, on whole files that are written from generated entries.

import ../catalog
import ../src/entry { Entry }

// There are few of each, so that entries often collide.
table Context | text: Str {
  menu        | "menu"
  empty       | ""
  a           | "a"
}

table Id   | text: Str {
  a        | "a"
  ab       | "ab"
  accented | "é"
  menu     | "menu"
}

// The original always has a string and then a number, and a plural may have a macro after them.
table Form  | text: Str    | is_safe: Bool {
  in_order  | "%s, %d"     | true
  reordered | "%2$d, %1$s" | true
  shortened | "%s"         | true
  swapped   | "%d, %s"     | false
  skipping  | "%2$d"       | false
  extended  | "%s %d %s"   | false
}

type Flaw =
  | fuzzy
  | untranslated
  | unclosed
  | misspelled
  | no_translation
  | misspelled_at_end
  | unquoted

type PluralCount = Int where 0 <= it <= 9

data Written {
  context: Context?,
  id: Id,
  first: Form,
  second: Form?,
  flaw: Flaw?,
  is_wrapped: Bool,
  is_sized: Bool,
}

fn Written.original(self) -> Text { "{@id.text} %s %d" }

fn Written.plural(self) -> Text {
  if @is_sized { "many %s %d %<PRIu64>" } else { "many %s %d" }
}

fn Written.has_macro(self) -> Bool { @is_sized and @second is not none }

fn Written.forms(self) -> List<Form> {
  if @second is some(second) { [@first, second] } else { [@first] }
}

fn Written.field(self, keyword: Str, text: Str) -> Text {
  if not @is_wrapped { return "{keyword} \"{text}\"\n" }
  "{keyword} \"\"\r\n" + text.char_list().map(char => "\"{char}\"\r\n").join("")
}

fn Written.source(self) -> Text {
  var source = if @flaw == :fuzzy { "#, fuzzy, c-format\n" } else { "#, c-format\n" }
  if @context is some(context) { source += @field("msgctxt", context.text) }
  source += @field(if @flaw == :misspelled { "msgdi" } else { "msgid" }, @original())
  if @second is not none { source += @field("msgid_plural", @plural()) }
  if @flaw == :no_translation { return source }

  for index, form in @forms() {
    keyword = if @second is none { "msgstr" } else { "msgstr[{index}]" }
    source += @field(keyword, if @flaw == :untranslated { "" } else { form.text })
  }

  if @flaw == :unclosed { source += "\"more\n" }
  if @flaw == :unquoted { source += "more\n" }
  if @flaw == :misspelled_at_end { source += @field("msgsrt[2]", "more") }
  source
}

fn Written.entry(self, plural_count: PluralCount?) -> Entry {
  var forms = @forms()
  if @second is some(last) and plural_count is some(count) {
    while forms.size < count and forms.size < 6 { forms.push(last) }
  }

  Entry {
    context: @context.map(context => copy context.text.bytes),
    id: @original().bytes,
    plural_id: @second.map(_ => @plural().into_bytes()),
    translations: forms.map(form => copy form.text.bytes),
  }
}

fn Written.sort_key(self) -> Text {
  if @context is some(context) { "{context.text}\u{4}{@original()}" } else { @original() }
}

test "a file compiles to its good entries, with advice on each of the others" (
  file: List<Written>,
  is_spaced: Bool,
  plural_count: PluralCount?,
) {
  var source = "", kept = List<Written>(), refused_lines = List<(Int, Int)>()
  if plural_count is some(count) {
    source += "msgid \"\"\nmsgstr \"nplurals={count}; plural=n;\"\n\n"
  }

  for written in file {
    first_line = source.count("\n") + 1
    source += written.source()
    last_line = source.count("\n")
    if is_spaced { source += "\n" }

    is_good = written.flaw is none and written.forms().all(form => form.is_safe)
    if is_good
        and not kept.any(other => other.context == written.context and other.id == written.id) {
      kept.push(written)
    } else if written.flaw != :untranslated {
      refused_lines.push((first_line, last_line))
    }
  }

  compiled = catalog.compile(source)
  expected = kept
    .sorted_by(written => (written.has_macro(), written.sort_key()))
    .map(written => written.entry(plural_count))
  expect catalog.read_entries(compiled.binary)[1..] == expected

  refusals = compiled.advice.filter(item => item.severity == :left_out)
  expect refusals.size == refused_lines.size
  for at, (first_line, last_line) in refused_lines {
    expect first_line <= refusals[at].line <= last_line
  }
}
