// A file that's committed with a merge conflict in it has two versions of some of its lines.

import random

import ../catalog
import ./helpers { file_with, from_shorthand }
import ./outcomes { below_header, outcome }

fn kept(lines: Str) -> List<Text> { outcome(from_shorthand(lines)).kept }

test "a commit's title in a merge marker doesn't cost the entry below" {
  title = each("Revert 'Update'", "Review fuzzy strings")
  expect kept("<<<<<<< HEAD;#: a.c:1;=======;#: a.c:2;>>>>>>> 1f2e ({title});msgid 'a';msgstr 'A'")
    == ["a=A"]
}

test "a marker's label changes neither the catalog nor the advice" {
  marker = each("<<<<<<<", "|||||||", "=======", ">>>>>>>")
  lines = [`msgid "a"`, `msgstr "A"`, "", "# note", `msgctxt "c"`, `msgid "b"`, `msgstr "B"`, `"b"`]
  words = ["", "HEAD", `"`, `"x"`, "fuzzy", "#, fuzzy", `msgid "x"`, `\`]
  for at in 0..=lines.size {
    (before, after) = (lines[..at].join("\n"), lines[at..].join("\n"))
    bare = catalog.compile("{before}\n{marker}\n{after}")
    for first in words {
      for second in words {
        expect catalog.compile("{before}\n{marker} {first} {second}\n{after}") == bare
      }
    }
  }
}

const sides = "<<<<<<<;msgid 'a';msgstr 'A';=======;msgid 'b';msgstr 'B';>>>>>>>"

test "the lines around a conflict belong to both of its sides" {
  expect kept(sides) == ["a=A", "b=B"]
  expect kept(each("#, fuzzy;{sides}", "msgctxt 'c';{sides}", "{sides};'more'")) == []
  expect kept("msgctxt '';{sides.replace("msgid", "'c';msgid")}") == []
}

const unused =
  "<<<<<<<;msgid 'Unused';msgstr 'Unbenutzt';=======;msgid 'Spare';msgstr 'Übrig';>>>>>>>"

const unclosed = "<<<<<<<;{unused};=======;msgid 'Free';msgstr 'Frei'"
const reviewed = "msgid 'Free';msgstr 'Kostenlos'"

test "a flag above a conflict reaches each side of one inside it, and the sides after that" {
  source = file_with(from_shorthand("#, fuzzy;{unclosed};>>>>>>>;;{reviewed}"))
  expect outcome(source).kept == ["Free=Kostenlos"]

  advice = catalog.compile(source).advice
  expect advice.map(item => item.line) == [5, 6, 7, 9, 10, 12, 13, 14, 16]
  expect advice.filter(item => item.problem is :needs_review).map(item => item.line) == [7, 10, 14]
}

test "a flag or a context reaches each side of nested conflicts, even without the last marker" {
  above = each("#, fuzzy", "msgctxt 'disk'")
  expect kept("{above};{unclosed}{each(";>>>>>>>", "")};;{reviewed}") == ["Free=Kostenlos"]
}

test "a conflict on the second side doesn't hide that the first is cut off" {
  inner = "<<<<<<<;msgid 'A';msgstr 'Das ';=======;msgid 'B';msgstr 'Dies ';>>>>>>>"
  expect kept("<<<<<<<;msgid 'Keep';msgstr 'Die Datei ';=======;{inner};>>>>>>>;'nicht löschen'")
    == []
}

test "with no last marker, a wrapped translation further down costs the first side's last entry" {
  conflict = "<<<<<<< ours;msgid 'Open';msgstr 'Otwórz';=======;msgid 'Open';msgstr 'Otwieraj'"
  wrapped = below_header(from_shorthand("{conflict};;msgid 'Quit';msgstr '';'Koniec'"))
  expect wrapped.kept == ["Open=Otwieraj", "Quit=Koniec"] and wrapped.warnings == []
  expect wrapped.left_out == [(4, :syntax(:stray_line)), (7, :syntax(:stray_line))]

  short = below_header(from_shorthand("{conflict};;msgid 'Quit';msgstr 'Koniec'"))
  expect short.kept == ["Open=Otwórz", "Quit=Koniec"] and short.warnings == []
  expect short.left_out == wrapped.left_out + [(8, :duplicate(5))]
}

const id_ends = ascii_set("/=")

// A letter stands for an entry, and a marker is shortened to one character.
fn kept_from(words: Str) -> Text {
  lines = words.words().map(word => match word {
    "<" | "|" | "=" | ">" => word.repeat(7)
    "fuzzy" => "#, fuzzy"
    "context" => "msgctxt 'c'"
    "more" => "'more'"
    "third" => "msgstr[2] 'C'"
    "p" | "q" => "msgid '{word}';msgid_plural 's';msgstr[0] 'A';msgstr[1] 'B'"
    else => "msgid '{word}';msgstr 'A'"
  })

  kept(lines.join(";")).map(entry => "{entry.cut_in(id_ends).0}").join(" ")
}

test kept_from {
  "< < a = b > = < c | d = e > > f" => "a b c d e f"
  "fuzzy < < a b = c d > = e f > g" => "b d f g"
  "fuzzy < a = < b = c > d > e"     => "d e"
  "context < a = < b = c > d > e"   => "d e"
  "fuzzy < a < b = c > = d >"       => "b c"
  "< < a b = c d > = e f > more"    => "a c e"
  "< < a = b > c = d > more"        => "a b"

  // A last marker is lost.
  "< a = b c"                       => "a b c"
  "fuzzy < a b = c d < e = f >"     => "b d e f"
  "fuzzy < a < b = c = d > e"       => "b c e"
  "< a b = c d more"                => "a c d"
  "< a = < b = c more >"            => "c"
  "< a more = b"                    => "a b"
  "< a = p third"                   => "a p"
  "< p = q"                         => "p q"
  "< p = q third"                   => "q"

  // Another marker is lost. README.md gives this as a limit.
  "fuzzy a = b >"                   => "b"
  "fuzzy < a b >"                   => "b"
  "< a < b = c more >"              => "a b c"
}

// There are few of each part, so that two versions often begin or end alike.
table Flag   | lines: Str {
  plain      | ""
  fuzzy      | "#, fuzzy;"
  not_printf | "#, no-c-format;"
}

table Context | lines: Str {
  missing     | ""
  short       | "msgctxt 'c';"
  wrapped     | "msgctxt '';'c';"
}

table Body | lines: Str {
  short    | "msgstr 'A';"
  wrapped  | "msgstr 'A';'B';"
  unsafe   | "msgstr '%s';"
  plural   | "msgid_plural 'p';msgstr[0] 'A';msgstr[1] 'B';"
}

data Written { flag: Flag, context: Context, body: Body }

// One version of a file, whose messages have its name in them.
fn lines_of(name: Str, entries: [Written]) -> List<Text> {
  var text = "msgid 'x';msgstr 'above';;"
  for at, entry in entries {
    text += "{entry.flag.lines}{entry.context.lines}msgid '{name}{at}';{entry.body.lines};"
  }

  "{text}#: y.c:1;msgid 'y';msgstr 'below'".split(';').map(line => "{line}")
}

type Version = List<Written> where it.size <= 2

test "a conflict keeps the entries around it, and none that no version has" (
  ours: Version,
  base: Version?,
  theirs: Version,
  has_same_messages: Bool,
) {
  var versions: List<List<Text>> = [lines_of("a", ours)], markers: List<Text> = ["<<<<<<<"]
  if base is some(entries) {
    versions.push(lines_of("a", entries))
    markers.push("|||||||")
  }

  versions.push(lines_of(if has_same_messages { "a" } else { "b" }, theirs))
  markers.push("=======")
  allowed = versions.flat_map(lines => kept(lines.join(";")))

  // Any of the lines that they all begin or end with can be outside the markers.
  first = versions[0]
  room = versions.map(lines => lines.size).min() else panic("there are at least two")
  for head in 3..=room {
    for tail in 3..=room - head {
      (before, after) = (first.first_items(head), first.last_items(tail))
      if versions.any(lines => lines[..head] != before or lines.last_items(tail) != after) { break }

      var source = before.join(";")
      for at, lines in versions {
        source += ";{markers[at]}"
        for line in lines[head..lines.size - tail] { source += ";{line}" }
      }

      source += ";>>>>>>>;{after.join(";")}"
      found = kept(source)
      expect (source, found.filter(entry => not allowed.has(entry))) == (source, [])
      expect (source, found.has("x=above"), found.has("y=below")) == (source, true, true)
    }
  }
}

// A file that may have conflicts, and the entries of all the versions that went into it.
data Merged { lines: List<Text>, allowed: List<Text> }

fn random_version(edit rng: random.Rng) -> Merged {
  entries = List.filled_by(rng.below(3), _ => Written {
    flag: Flag.all[rng.below(Flag.all.size)],
    context: Context.all[rng.below(Context.all.size)],
    body: Body.all[rng.below(Body.all.size)],
  })

  lines = lines_of("m{rng.below(9)}", entries)
  Merged { lines, allowed: kept(lines.join(";")) }
}

// How many lines all the files begin with, before any conflict of their own.
fn shared_count(files: [List<Text>]) -> Int {
  var count = 0
  while files[0].get(count) is some(line)
      and line != "<<<<<<<"
      and line != ">>>>>>>"
      and files.all(lines => lines.get(count) == line) {
    count += 1
  }

  count
}

// Most of the lines that the sides begin or end with are outside the markers.
fn in_conflict(parts: [Merged], edit rng: random.Rng) -> Merged {
  starts = parts.map(part => copy part.lines[..part.lines.size - 3])
  head = max(3, shared_count(starts) - rng.below(4) / 2)
  tail = max(3, shared_count(parts.map(part => part.lines[head..].reversed())) - rng.below(4) / 2)
  var lines = copy parts[0].lines[..head]
  for at, part in parts {
    lines.push(
      if at == 0 { "<<<<<<<" } else if at + 1 < parts.size { "|||||||" } else { "=======" }
    )
    lines.extend(part.lines[head..part.lines.size - tail])
  }

  lines.push(">>>>>>>")
  lines.extend(parts[0].lines.last_items(tail))
  Merged { lines, allowed: parts.flat_map(part => part.allowed) }
}

fn random_merge(depth: Int, edit rng: random.Rng) -> Merged {
  if depth == 0 or rng.below(4) == 0 { return random_version(edit rng) }

  parts = List.filled_by(2 + rng.below(5) / 4, _ => random_merge(depth - 1, edit rng))
  if rng.below(5) > 0 { return in_conflict(parts, edit rng) }

  Merged {
    lines: parts.flat_map(part => part.lines),
    allowed: parts.flat_map(part => part.allowed),
  }
}

test "conflicts at any depth keep no entry that no version has, even if a last marker is lost" (
  seed: u64,
) {
  var rng = random.new(seed)
  for _ in 0..10 {
    Merged { lines, allowed } = random_merge(1 + rng.below(3), edit rng)
    var files: List<Text> = [lines.join(";")]
    for at, line in lines {
      if line == ">>>>>>>" { files.push((lines[..at] + lines[at + 1..]).join(";")) }
    }

    for source in files {
      found = kept(source)
      expect (source, found.filter(entry => not allowed.has(entry))) == (source, [])
      expect (source, found.has("x=above"), found.has("y=below")) == (source, true, true)
    }
  }
}
