// An entry with too few plural forms gets a warning, and its last form is repeated.

import ./helpers { blocks, quit, three_forms, two_forms }
import ./outcomes { Outcome, below_header_lines, outcome, string_for_number }

// How many forms an entry with three is told that it should have, or none if it isn't warned.
fn forms_wanted(plural_forms: Str) -> Int? {
  found = below_header_lines(["charset=UTF-8", plural_forms], three_forms)
  wanted = if found.warnings is [(6, :form_count(count))] { count } else { none }
  expect found.kept == [if wanted == 4 { "a/as=A/B/C/C" } else { "a/as=A/B/C" }]
  wanted
}

test forms_wanted {
  "nplurals=3; plural=n%3;"  => none
  "nplurals= 3 ; plural=n%3" => none
  "nplurals=1; plural=0;"    => 1
  "nplurals=4; plural=n%4;"  => 4

  // gettext uses English's rule unless it finds both parts.
  "nplurals=3;"              => 2
  "plural=n%3;"              => 2
}

const polish = `"Plural-Forms: nplurals=3; plural=n==1 ? 0 : n%10>=2 && n%10<=4 && (n%100<10 || n%100>=20) ? 1 : 2;\n"`

// `rule` is the header's last string, and `lines` begins on line 5.
fn below_plural_rule(lines: Str, rule: Str = polish) -> Outcome {
  outcome("msgid \"\"\nmsgstr \"Content-Type: text/plain; charset=UTF-8\\n\"\n{rule}\n\n{lines}")
}

const third_form = `msgstr[2] "%d plików"`

test "a missing form is filled in with the last one, and still gets its warning" {
  found = below_plural_rule(two_forms)
  expect found.kept == ["One file/%d files=Jeden plik/%d pliki/%d pliki"]
  expect found.left_out == [] and found.warnings == [(6, :form_count(3))]
}

test "an entry with all its forms, or more, is kept as it's written" {
  whole = below_plural_rule("{two_forms}\n{third_form}")
  expect whole.kept == ["One file/%d files=Jeden plik/%d pliki/%d plików"]
  expect whole.left_out == [] and whole.warnings == []

  extra = below_plural_rule("{two_forms}\n{third_form}\nmsgstr[3] \"%d pliku\"")
  expect extra.kept == ["One file/%d files=Jeden plik/%d pliki/%d plików/%d pliku"]
  expect extra.left_out == [] and extra.warnings == [(6, :form_count(3))]
}

test "an empty or unsafe form isn't a missing one" {
  empty = below_plural_rule("{two_forms}\nmsgstr[2] \"\"")
  expect empty.kept == [] and empty.left_out == [(10, :empty_form)] and empty.warnings == []

  unsafe = below_plural_rule(two_forms.replace("%d pliki", "%s pliki"))
  expect unsafe.kept == [] and unsafe.left_out == [(9, string_for_number)] and unsafe.warnings == []
}

test "an entry with macros and a context is filled in" {
  lines = """
    msgctxt "disk"
    msgid "One block"
    msgid_plural "%<PRIu64> blocks"
    msgstr[0] "A"
    msgstr[1] "B"
    msgstr[2] "C %<PRIu64>"
    """

  found = below_plural_rule(lines, `"Plural-Forms: nplurals=6; plural=n<5 ? n : 5;\n"`)
  expect found.kept == ["disk|One block/%<PRIu64> blocks=A/B" + "/C %<PRIu64>".repeat(4)]
  expect found.left_out == [] and found.warnings == [(6, :form_count(6))]
}

const one_form = """
  #, no-c-format
  msgid "File"
  msgid_plural "Files"
  msgstr[0] "Pliki"
  """

test "an entry that isn't compared is filled in, and one with no plural isn't" {
  found = below_plural_rule("{one_form}\n\n{quit}")
  expect found.kept == ["File/Files=Pliki/Pliki/Pliki", "Quit=Koniec"]
  expect found.left_out == [] and found.warnings == [(6, :form_count(3))]
}

test "nothing is filled in if the plural rule is missing or left out" {
  missing = below_plural_rule("{one_form}\n\n{quit}", "")
  expect missing.kept == ["File/Files=Pliki", "Quit=Koniec"]
  expect missing.left_out == [] and missing.warnings == [(6, :form_count(2))]
  expect below_plural_rule("{one_form}\n\n{quit}", `"Plural-Forms: nplurals=3; plural=n/0;\n"`)
    == Outcome { ..missing, left_out: [(2, :bad_plural_rule)] }
}

fn filled_under(rule: Str) -> Text { below_plural_rule(one_form, rule).kept.join(" ") }

test filled_under {
  `"nplurals=2; plural=n!=1;"`                         => "File/Files=Pliki/Pliki"
  `"nplurals= 3 \nplural=n%3"`                         => "File/Files=Pliki/Pliki/Pliki"
  `"nplurals=4; plural=n/0;\nnplurals=2; plural=n>1;"` => "File/Files=Pliki/Pliki"

  `"nplurals=3;"`                                      => "File/Files=Pliki"
  `"plural=n%3;"`                                      => "File/Files=Pliki"
  `"nplurals=0; plural=0;"`                            => "File/Files=Pliki"
  `"nplurals=-3; plural=n%3;"`                         => "File/Files=Pliki"
  `"nplurals=INTEGER; plural=n%3;"`                    => "File/Files=Pliki"
  `"nplurals=99999999999999999999; plural=n%3;"`       => "File/Files=Pliki"
  `"nplurals=3;\nplural=n/0;"`                         => "File/Files=Pliki"
  "\"nplurals=3; plural=n\"\n\"%3;"                    => "File/Files=Pliki"
}

test "an entry that's filled in isn't displaced by a later one that's whole" {
  expect below_plural_rule("{two_forms}\n\n{two_forms.trim_prefix("#, c-format\n")}\n{third_form}")
    == Outcome { ..below_plural_rule(two_forms), left_out: [(11, :duplicate(6))] }
}

test "forms are filled in up to six, and the warning gives the header's number" {
  count = each(6, 7, 10_000_000, 3_333_333_333, Int.max_value())
  rule = `"Plural-Forms: nplurals=N; plural=n==1 ? 0 : n<5 ? 1 : 2;\n"`.replace("N", "{count}")
  found = below_plural_rule(two_forms.trim_prefix("#, c-format\n"), rule)
  expect found.kept == ["One file/%d files=Jeden plik" + "/%d pliki".repeat(5)]
  expect found.left_out == [] and found.warnings == [(5, :form_count(count))]
}

test "a huge number of forms costs no entry" {
  count = each(33_333_333, 3_333_333_333, Int.max_value())
  found = below_plural_rule("{one_form}\n\n{quit}\n\n{blocks}", "\"nplurals={count}; plural=n%3;\"")
  expect found.kept == [
    "File/Files=Pliki" + "/Pliki".repeat(5),
    "Quit=Koniec",
    "disk|One block/%<PRIuMAX> blocks=Ein Block" + "/%<PRIuMAX> Blöcke".repeat(5),
  ]

  expect found.left_out == []
  expect found.warnings == [(6, :form_count(count)), (15, :form_count(count))]
}

test "more than six written forms are all kept, and none is added" {
  forms = List.filled_by(7, index => "msgstr[{index}] \"{index}\"").join("\n")
  found = below_plural_rule("msgid \"a\" msgid_plural \"as\"\n{forms}", `"nplurals=9; plural=n;"`)
  expect found.kept == ["a/as=0/1/2/3/4/5/6"] and found.warnings == [(5, :form_count(9))]
}
