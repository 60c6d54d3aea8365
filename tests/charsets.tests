// A file in one of these charsets gets a header that names UTF-8, so only its ASCII can be shown.

import ../catalog
import ../src/advice { Advice }
import ./helpers { from_shorthand }

const names = "GBK GB18030 BIG5 BIG5-HKSCS SHIFT_JIS SJIS CP932 CP936 CP949 CP950 JOHAB"

// The header is all on line 1, and `lines` is in shorthand.
fn compiled(charsets: [Text], lines: Str) -> catalog.Compiled {
  header = charsets.map(name => "Content-Type: text/plain; charset={name}\\n").join("")
  catalog.compile("msgid \"\" msgstr \"{header}\"\n{from_shorthand(lines)}")
}

fn kept_count(result: catalog.Compiled) -> Int { catalog.read_entries(result.binary).size - 1 }

// Each digit marks a part that text can be put in.
const entries: List<Text> = [
  "msgctxt 'c2';msgid 'a3';msgid_plural 'b4';msgstr[0] 'A5';msgstr[1] '';'B6'",
  "# 2;#| msgid '3';msgid 'a4';msgstr 'A56';msgid 'a4';msgstr 'again6'",
  "#, no-c-format;msgid 'a23';msgstr 'A34'",
  "#, fuzzy;msgid 'a23';msgstr 'A34'",
  "msgid 'a2';msgstr ''",
  "msgid '%d23';msgstr '%s34'",
  "msgid 'a23';msgstr 'A34",
]

fn told_to_convert(item: Advice) -> (Size, Text) {
  (
    item.line,
    if item.message.contains("convert the file to UTF-8") { "convert" } else { item.message },
  )
}

fn told_not_utf8(item: Advice) -> (Size, Text) {
  if item.problem is :not_utf8 { (item.line, "convert") } else { told_to_convert(item) }
}

test "text beyond ASCII is left out as invalid UTF-8 is, with advice to convert the file" {
  name = each(names.words().list())
  spelling = each(name.upper_ascii(), name.lower_ascii(), name[..1] + name[1..].lower_ascii())
  for entry in entries {
    for part in 2..=6 {
      invalid = compiled(["CHARSET"], entry.replace("{part}", `\377`))
      for text in ["é", `\303\251`, `\200`] {
        found = compiled([spelling], entry.replace("{part}", text))
        expect (entry, part, found.binary) == (entry, part, invalid.binary)
        expect found.advice.map(told_to_convert) == invalid.advice.map(told_not_utf8)
      }
    }

    expect compiled([spelling], entry) == compiled(["CHARSET"], entry)
  }
}

test "a listed charset counts on any line of the header, unless another names a usable one" {
  choices: List<Text> = ["GBK", "GBK2", "BIG", "UTF-8", "ISO-8859-2"]
  charsets = [each(choices), each(choices), each(choices)]
  is_kept = not charsets.has("GBK") or charsets.has("UTF-8") or charsets.has("ISO-8859-2")
  expect kept_count(compiled(charsets, "msgid 'a';msgstr 'é'")) == Int(is_kept)
}

test "a listed charset counts even if another line of its header is faulty" {
  start = each("msgid \"\"\nmsgstr \"\\q\"", "#, fuzzy\nmsgdi \"\"\nmsgstr \"\"")
  source = "{start}\n\"Content-Type: text/plain; charset=BIG5\\n\"\n\nmsgid \"a\"\nmsgstr \"é\""
  expect kept_count(catalog.compile(source)) == 0
}
