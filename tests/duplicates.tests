// Of several entries for one message, the first is kept that's safe for the originals of all.

import random

import ../catalog
import ./helpers { blocks, file_with, two_forms }
import ./outcomes { Outcome, below_header, layout, only_kept, outcome }

test "of several translations of a message, the first good one is kept" {
  found = outcome("""
    #, fuzzy
    msgid "a"
    msgstr "first"
    msgid "a"
    msgstr "second"
    msgid "a"
    msgid_plural "as"
    msgstr[0] "third"
    """)

  expect found.kept == ["a=second"]
  expect found.left_out == [(2, :needs_review), (6, :duplicate(4))]
}

// Two entries for one message. The first has `above` above it, and this second form.
fn files_twice(above: Str, second_form: Str) -> Outcome {
  below_header("""
    {above}msgid "One file"
    msgid_plural "%s files"
    msgstr[0] "Jeden plik"
    {second_form}

    msgid "One file"
    msgid_plural "%d files"
    msgstr[0] "Jeden plik"
    msgstr[1] "%d pliki"
    """)
}

test "duplicates that would crash each other's programs are both left out" {
  found = files_twice("", `msgstr[1] "%s pliki"`)
  expect found.kept == [] and found.warnings == []
  expect found.left_out == [(4, :clash(9)), (9, :clash(4))]
}

test "the first duplicate is kept if it's safe for both, and a fuzzy one has no say" {
  expect files_twice("", `msgstr[1] "Pliki"`) == Outcome {
    ..only_kept("One file/%s files=Jeden plik/Pliki"),
    left_out: [(9, :duplicate(4))],
    warnings: [(4, :unused_argument)],
  }

  expect files_twice("#, fuzzy\n", `msgstr[1] "%s pliki"`) == Outcome {
    ..only_kept("One file/%d files=Jeden plik/%d pliki"),
    left_out: [(5, :needs_review)],
  }
}

test "an entry that isn't compared doesn't displace a safe one" {
  found = below_header("""
    #, no-c-format
    msgid "%d files"
    msgstr "%s pliki"

    #, c-format
    msgid "%d files"
    msgstr "%d pliki"
    """)

  expect found.kept == ["%d files=%d pliki"] and found.warnings == []
  expect found.left_out == [(5, :clash(9))]
}

test "against an entry with no plural, only the first form has to be safe" {
  lines = "{two_forms.trim_prefix("#, c-format\n")}\n\nmsgid \"One file\"\nmsgstr \"Plik\""
  expect below_header(lines) == Outcome {
    ..only_kept("One file/%d files=Jeden plik/%d pliki"),
    left_out: [(9, :duplicate(4))],
  }
}

test "a first form that isn't safe for an entry with no plural leaves its own entry out" {
  found = below_header("""
    msgid "One file"
    msgid_plural "%d files"
    msgstr[0] "%d plik"
    msgstr[1] "%d pliki"

    msgid "One file"
    msgstr "Plik"
    """)

  expect found == Outcome { ..only_kept("One file=Plik"), left_out: [(4, :clash(9))] }
}

test "an entry with both flags is compared, so it has a say" {
  found = below_header("""
    #, no-c-format
    msgid "%d files"
    msgstr "%s pliki"

    #, no-c-format, c-format
    msgid "%d files"
    msgstr "%d pliki"
    """)

  expect found == Outcome { ..only_kept("%d files=%d pliki"), left_out: [(5, :clash(9))] }
}

test "those before the one that's kept are told of a clash, and those after are its duplicates" {
  source = file_with("""
    msgid "Name"
    msgid_plural "%.8s names"
    msgstr[0] "A"
    msgstr[1] "%.8s A"

    msgid "Name"
    msgid_plural "%.4s names"
    msgstr[0] "B"
    msgstr[1] "%.4s B"

    msgid "Name"
    msgid_plural "%s names"
    msgstr[0] "C"
    msgstr[1] "%s C"
    """)

  expect outcome(source) == Outcome {
    ..only_kept("Name/%.4s names=B/%.4s B"),
    left_out: [(4, :clash(9)), (14, :duplicate(9))],
  }

  expect catalog.compile(source).advice.map(item => item.message) == [
    "the translation isn't safe for the placeholders that the same message has on line 9",
    "the same message and context are translated on line 9",
  ]
}

test "entries in different contexts never clash" {
  found = below_header("""
    msgctxt "disk"
    msgid "One file"
    msgid_plural "%s files"
    msgstr[0] "Jeden plik"
    msgstr[1] "%s pliki"

    msgid "One file"
    msgid_plural "%d files"
    msgstr[0] "Jeden plik"
    msgstr[1] "%d pliki"
    """)

  expect found.kept
    == ["One file/%d files=Jeden plik/%d pliki", "disk|One file/%s files=Jeden plik/%s pliki"]
  expect found.left_out == [] and found.warnings == []
}

test "an entry with macros and one without can be duplicates" {
  block = "msgctxt \"disk\"\nmsgid \"One block\"\nmsgstr \"Block\""
  expect below_header("{blocks}\n\n{block}") == Outcome {
    ..only_kept("disk|One block/%<PRIuMAX> blocks=Ein Block/%<PRIuMAX> Blöcke"),
    left_out: [(12, :duplicate(6))],
  }

  expect below_header("{block}\n\n{blocks}")
    == Outcome { ..only_kept("disk|One block=Block"), left_out: [(10, :duplicate(5))] }
  expect layout("{block}\n\n{blocks}") == (0, 2)
}

test "messages are told apart and sorted by how they're written" {
  found = below_header("""
    msgid "%<PRIu64>"
    msgstr "A %<PRIu64>"

    msgid "%lu"
    msgstr "B %lu"

    msgid "%<PRIu64>"
    msgstr "C %<PRIu64>"

    msgid "%<PRIu16>"
    msgstr "D %<PRIu16>"
    """)

  expect found.kept == ["%lu=B %lu", "%<PRIu16>=D %<PRIu16>", "%<PRIu64>=A %<PRIu64>"]
  expect found.left_out == [(10, :duplicate(4))] and found.warnings == []
}

// The rest compares that choice with a plain model, which only compiles one entry at a time.

// These read the first arguments in many ways, so that some are safe for others and some aren't.
const formats: List<Text> = [
  "none",
  "%d",
  "%d %s",
  "%s",
  "%.2s",
  "%.4s",
  "%*s",
  "%.*s",
  "%2$.*1$s %2$.4s",
  "%2$.2s %1$d",
  "%2$*1$.2s",
  "%2$.*1$s %3$.*1$d",
  "%2$*1$.*1$s",
  "%<PRIu64>",
  "% m",
  "％s",
  "100%",
]

data Written { flag: Text, id: Text, plural: Text?, forms: List<Text> }

// It's on one line, after its flags.
fn Written.source(self) -> Text {
  start = "#, {@flag}\nmsgid \"{@id}\""
  plural = @plural else return "{start} msgstr \"{@forms[0]}\"\n"
  forms = List.filled_by(@forms.size, at => " msgstr[{at}] \"{@forms[at]}\"").join("")
  "{start} msgid_plural \"{plural}\"{forms}\n"
}

fn Written.is_good(self) -> Bool {
  catalog.read_entries(catalog.compile(@source()).binary).size == 2
}

fn Written.is_compared(self) -> Bool { @flag != "no-c-format" and @plural != "100%" }

fn Written.is_safe_for(self, other: Written) -> Bool {
  if not other.is_compared() { return true }

  // A macro is only expanded in an entry that's compared.
  shown = if other.plural is none { @forms[..1] } else { @forms[..] }
  Written { ..other, forms: shown }.is_good()
    and (@is_compared() or not shown.any(form => form.contains("<PRI")))
}

fn random_entry(id: Str, pool: [Text], edit rng: random.Rng) -> Written {
  flag = ["", "", "", "c-format", "no-c-format", "fuzzy"][rng.below(6)]
  [plural, first, other] = List.filled_by(3, _ => pool[rng.below(pool.size)]) else panic("three")
  match rng.below(4) {
    0 => Written { flag, id, plural: none, forms: [first] }
    1 => Written { flag, id, plural, forms: [first, other] }
    else => Written { flag, id, plural, forms: ["one", plural] }
  }
}

test "the first duplicate that's safe for all the others is kept, and the rest are told why" (
  seed: u64,
) {
  var rng = random.new(seed)
  for _ in 0..20 {
    pool = List.filled_by(2 + rng.below(2), _ => formats[rng.below(formats.size)])
    id = ["a", "a", "%.*s", "%s"][rng.below(4)]
    file = List.filled_by(2 + rng.below(7), _ => random_entry(id, pool, edit rng))
    source = file.map(written => written.source()).join("")
    good = List.filled_by(file.size, at => at).filter(at => file[at].is_good())
    winner = good.filter(at => good.all(other => file[at].is_safe_for(file[other]))).first()

    compiled = catalog.compile(source)
    alone = catalog.compile(winner.map(at => file[at].source()) else "")
    expect (source, catalog.read_entries(compiled.binary))
      == (source, catalog.read_entries(alone.binary))

    for at in good.filter(at => at != winner) {
      [advice] = compiled.advice.filter(item => item.line == 2 * at + 2) else panic("{source}")
      named = (advice.message.words().last()?.to_int() else panic("{advice.message}")) / 2 - 1
      expect advice.severity == :left_out and good.has(named)
      if winner is some(first) and first < at {
        expect advice.problem == :duplicate(2 * first + 2)
      } else {
        expect (source, at, file[at].is_safe_for(file[named])) == (source, at, false)
      }
    }
  }
}
