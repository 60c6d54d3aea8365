// Every catalog has a header, which is mended and never left out.

import ./helpers { three_forms }
import ./outcomes { Outcome, below_header_lines, outcome, utf8_line }

test "a file with no header gets one" {
  expect outcome("")
    == Outcome { header: utf8_line, kept: [], left_out: [], warnings: [(1, :no_charset)] }
}

test "a good header is kept as it is, even if it's fuzzy" {
  found = outcome(
    `#, fuzzy` + "\n" + `msgid "" msgstr "Language: de\nContent-Type: text/plain; charset=utf-8\n"`
  )
  expect found.header == "Language: de\nContent-Type: text/plain; charset=utf-8\n"
  expect found.warnings == [(2, :header_needs_review)] and found.left_out == []
}

test "a faulty line in the header costs neither its other lines nor the entries" {
  lines = [`Last-Translator: Jan \q`, "charset=ISO-8859-1", "nplurals=3; plural=n%3;"]
  found = below_header_lines(lines, "{three_forms}\nmsgid \"b\" msgstr \"\\344\"")
  expect found.header == "charset=ISO-8859-1\nnplurals=3; plural=n%3;\n"
  expect found.kept == ["a/as=A/B/C", "b=\u{fffd}"]
  expect found.left_out == [(3, :syntax(:bad_escape))] and found.warnings == []
  expect outcome("msgid \"\"\nmsgstr \"open\n\"charset=KOI8-R\"").header == "charset=KOI8-R"
  expect outcome("msgid \"\" msgstr \"charset=KOI8-R\"\nmsgsrt \"x\"").header == "charset=KOI8-R"
}

test "a header that's both faulty and fuzzy gets advice on each" {
  found = outcome("#, fuzzy\nmsgid \"\"\nmsgstr \"charset=UTF-8\"\n\"open")
  expect found.left_out == [(4, :syntax(:unclosed_string))]
  expect found.warnings == [(2, :header_needs_review)]
}

test "a fault in the second half of a plural rule costs the first half too" {
  found = outcome("""
    msgid ""
    msgstr "charset=UTF-8\\n"
    "Plural-Forms: nplurals=3; plural=n%10==1 "
    "&& n%100!=11 ? 0 : n != 0 ? 1 : 2;\\n
    """)

  expect found.header == "charset=UTF-8\n"
  expect found.left_out == [(4, :syntax(:unclosed_string))]
}

test "a plural rule that could crash the program is left out, and the entries stay" {
  rule = each("Plural-Forms: nplurals=3; plural=3/n;", "X-Note: plural=n%0")
  found = below_header_lines(["charset=UTF-8", rule], three_forms)
  expect found.header == "charset=UTF-8\n" and found.kept == ["a/as=A/B/C"]
  expect found.left_out == [(2, :bad_plural_rule)] and found.warnings == [(6, :form_count(2))]
}

test "nothing else can pass for the header" {
  entry = each(`msgid "" msgstr "plural=n/0"`, `msgid "" msgid_plural "s" msgstr[0] "plural=n/0"`)
  found = below_header_lines(["charset=UTF-8"], "{entry}\nmsgctxt \"c\" msgid \"\" msgstr \"C\"")
  expect found.header == "charset=UTF-8\n" and found.kept == ["c|=C"]
  expect found.left_out == [(5, :empty_id)]
  expect outcome("msgid \"\"\n\"lost\nmsgstr \"Language: de\"").header == utf8_line
}

test "in a file with no header, an entry whose msgid only seems empty isn't taken for one" {
  entry =
    each("msgid \"lost\nmsgstr \"A\"", `msgstr "A"`, `msgid "" msgid_plural "s" msgstr[0] "A"`)
  found = outcome(entry)
  expect found.header == utf8_line and found.kept == [] and found.left_out.size == 1
}
