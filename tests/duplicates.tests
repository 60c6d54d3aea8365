// Compares the choice among duplicates with a plain model, which only compiles one entry at a time.

import random

import ../catalog

// These read the first arguments in many ways, so that some are safe for others and some aren't.
const formats: List<Text> = [
  "none",
  "%d",
  "%d %s",
  "%s",
  "%.2s",
  "%.4s",
  "%*s",
  "%.*s",
  "%2$.*1$s %2$.4s",
  "%2$.2s %1$d",
  "%2$*1$.2s",
  "%2$.*1$s %3$.*1$d",
  "%2$*1$.*1$s",
  "%<PRIu64>",
  "% m",
  "％s",
  "100%",
]

data Written { flag: Text, id: Text, plural: Text?, forms: List<Text> }

// It's on one line, after its flags.
fn Written.source(self) -> Text {
  start = "#, {@flag}\nmsgid \"{@id}\""
  plural = @plural else return "{start} msgstr \"{@forms[0]}\"\n"
  forms = List.filled_by(@forms.size, at => " msgstr[{at}] \"{@forms[at]}\"").join("")
  "{start} msgid_plural \"{plural}\"{forms}\n"
}

fn Written.is_good(self) -> Bool {
  catalog.read_entries(catalog.compile(@source()).binary).size == 2
}

fn Written.is_compared(self) -> Bool { @flag != "no-c-format" and @plural != "100%" }

fn Written.is_safe_for(self, other: Written) -> Bool {
  if not other.is_compared() { return true }

  // A macro is only expanded in an entry that's compared.
  shown = if other.plural is none { @forms[..1] } else { @forms[..] }
  Written { ..other, forms: shown }.is_good()
    and (@is_compared() or not shown.any(form => form.contains("<PRI")))
}

fn random_entry(id: Str, pool: [Text], edit rng: random.Rng) -> Written {
  flag = ["", "", "", "c-format", "no-c-format", "fuzzy"][rng.below(6)]
  [plural, first, other] = List.filled_by(3, _ => pool[rng.below(pool.size)]) else panic("three")
  match rng.below(4) {
    0 => Written { flag, id, plural: none, forms: [first] }
    1 => Written { flag, id, plural, forms: [first, other] }
    else => Written { flag, id, plural, forms: ["one", plural] }
  }
}

test "the first duplicate that's safe for all the others is kept, and the rest are told why" (
  seed: u64,
) {
  var rng = random.new(seed)
  for _ in 0..20 {
    pool = List.filled_by(2 + rng.below(2), _ => formats[rng.below(formats.size)])
    id = ["a", "a", "%.*s", "%s"][rng.below(4)]
    file = List.filled_by(2 + rng.below(7), _ => random_entry(id, pool, edit rng))
    source = file.map(written => written.source()).join("")
    good = List.filled_by(file.size, at => at).filter(at => file[at].is_good())
    winner = good.filter(at => good.all(other => file[at].is_safe_for(file[other]))).first()

    compiled = catalog.compile(source)
    alone = catalog.compile(winner.map(at => file[at].source()) else "")
    expect (source, catalog.read_entries(compiled.binary))
      == (source, catalog.read_entries(alone.binary))

    for at in good.filter(at => at != winner) {
      [advice] = compiled.advice.filter(item => item.line == 2 * at + 2) else panic("{source}")
      named = (advice.message.words().last()?.to_int() else panic("{advice.message}")) / 2 - 1
      expect advice.severity == :left_out and good.has(named)
      if winner is some(first) and first < at {
        expect advice.problem == :duplicate(2 * first + 2)
      } else {
        expect (source, at, file[at].is_safe_for(file[named])) == (source, at, false)
      }
    }
  }
}
