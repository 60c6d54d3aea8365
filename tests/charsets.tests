// Text has to be UTF-8, unless the header names another charset that can be used.

import ../catalog
import ../src/advice { Advice }
import ./helpers { from_shorthand }
import ./outcomes { below_header, below_header_lines, outcome, utf8_line }

const latin_1_entry = "msgid \"a\"\nmsgstr \"\\344\"\n"

test "text has to be UTF-8 unless the header names another charset" {
  found = below_header_lines(["charset=UTF-8", `Last-Translator: J\366rg`], latin_1_entry)
  expect found.header == "charset=UTF-8\n" and found.kept == []
  expect found.left_out == [(2, :not_utf8), (7, :not_utf8)]

  entry = each(
    `msgctxt "\344" msgid "a" msgstr "A"`,
    `msgid "\344" msgstr "A"`,
    `msgid "a" msgid_plural "\344" msgstr[0] "A"`,
  )

  expect outcome(entry).left_out == [(1, :not_utf8)]
}

test "a charset that could hide a placeholder is replaced" {
  charset = each("UTF-7", "SHIFT_JIS", "UTF-16", "CHARSET", "ISO-8859-1//UTF-7", "")
  found = below_header_lines(["charset={charset}", "Language: ja"], `msgid "a" msgstr "+ACU-s"`)
  expect found.header == "{utf8_line}Language: ja\n" and found.kept == ["a=+ACU-s"]
  expect found.left_out == [(2, :unsupported_charset)] and found.warnings == [(2, :no_charset)]
}

test "a charset is kept when the plural rule on its line isn't" {
  found = below_header_lines(["charset=ISO-8859-1 plural=n/0"], latin_1_entry)
  expect found.header == "Content-Type: text/plain; charset=ISO-8859-1\n"
  expect found.kept == ["a=\u{fffd}"]
  expect found.left_out == [(2, :bad_plural_rule)] and found.warnings == []
}

fn chinese_file(directory: [u8], open: [u8]) -> List<u8> {
  concat([
    "msgid \"Directory\"\nmsgstr \"",
    directory,
    "\"\n\nmsgid \"Open\"\nmsgstr \"",
    open,
    "\"\n\nmsgid \"Yes\"\nmsgstr \"Y\"\n",
  ])
}

// These are 目录 and 打开. The first is also valid UTF-8, for Ŀ¼.
const gbk_file = chinese_file([0xc4, 0xbf, 0xc2, 0xbc], [0xb4, 0xf2, 0xbf, 0xaa])

test "a file in GBK keeps only its ASCII entries" {
  found = below_header(gbk_file, each("GBK", "gb18030"))
  expect found.header == utf8_line and found.kept == ["Yes=Y"]
  expect found.left_out
    == [(2, :unsupported_charset), (5, :needs_converting), (8, :needs_converting)]
  expect found.warnings == [(2, :no_charset)]
}

test "the same bytes are kept as GB2312" {
  found = below_header(gbk_file, "GB2312")
  expect found.kept.size == 3 and found.left_out == [] and found.warnings == []
}

test "a typo in the name of a charset costs no entry" {
  found = below_header(chinese_file("目录", "打开"), each("utf8", "CHARSET", "UFT-8"))
  expect found.header == utf8_line and found.kept == ["Directory=目录", "Open=打开", "Yes=Y"]
  expect found.left_out == [(2, :unsupported_charset)] and found.warnings == [(2, :no_charset)]
}

// A file in one of these charsets gets a header that names UTF-8, so only its ASCII can be shown.
const names = "GBK GB18030 BIG5 BIG5-HKSCS SHIFT_JIS SJIS CP932 CP936 CP949 CP950 JOHAB"

// The header is all on line 1, and `lines` is in shorthand.
fn compiled(charsets: [Text], lines: Str) -> catalog.Compiled {
  header = charsets.map(name => "Content-Type: text/plain; charset={name}\\n").join("")
  catalog.compile("msgid \"\" msgstr \"{header}\"\n{from_shorthand(lines)}")
}

fn kept_count(result: catalog.Compiled) -> Int { catalog.read_entries(result.binary).size - 1 }

// Each digit marks a part that text can be put in.
const entries: List<Text> = [
  "msgctxt 'c2';msgid 'a3';msgid_plural 'b4';msgstr[0] 'A5';msgstr[1] '';'B6'",
  "# 2;#| msgid '3';msgid 'a4';msgstr 'A56';msgid 'a4';msgstr 'again6'",
  "#, no-c-format;msgid 'a23';msgstr 'A34'",
  "#, fuzzy;msgid 'a23';msgstr 'A34'",
  "msgid 'a2';msgstr ''",
  "msgid '%d23';msgstr '%s34'",
  "msgid 'a23';msgstr 'A34",
]

fn told_to_convert(item: Advice) -> (Size, Text) {
  (
    item.line,
    if item.message.contains("convert the file to UTF-8") { "convert" } else { item.message },
  )
}

fn told_not_utf8(item: Advice) -> (Size, Text) {
  if item.problem is :not_utf8 { (item.line, "convert") } else { told_to_convert(item) }
}

test "text beyond ASCII is left out as invalid UTF-8 is, with advice to convert the file" {
  name = each(names.words().list())
  spelling = each(name.upper_ascii(), name.lower_ascii(), name[..1] + name[1..].lower_ascii())
  for entry in entries {
    for part in 2..=6 {
      invalid = compiled(["CHARSET"], entry.replace("{part}", `\377`))
      for text in ["é", `\303\251`, `\200`] {
        found = compiled([spelling], entry.replace("{part}", text))
        expect (entry, part, found.binary) == (entry, part, invalid.binary)
        expect found.advice.map(told_to_convert) == invalid.advice.map(told_not_utf8)
      }
    }

    expect compiled([spelling], entry) == compiled(["CHARSET"], entry)
  }
}

test "a listed charset counts on any line of the header, unless another names a usable one" {
  choices: List<Text> = ["GBK", "GBK2", "BIG", "UTF-8", "ISO-8859-2"]
  charsets = [each(choices), each(choices), each(choices)]
  is_kept = not charsets.has("GBK") or charsets.has("UTF-8") or charsets.has("ISO-8859-2")
  expect kept_count(compiled(charsets, "msgid 'a';msgstr 'é'")) == Int(is_kept)
}

test "a listed charset counts even if another line of its header is faulty" {
  start = each("msgid \"\"\nmsgstr \"\\q\"", "#, fuzzy\nmsgdi \"\"\nmsgstr \"\"")
  source = "{start}\n\"Content-Type: text/plain; charset=BIG5\\n\"\n\nmsgid \"a\"\nmsgstr \"é\""
  expect kept_count(catalog.compile(source)) == 0
}
