import ./po

fn shown(item: Advice) -> Text {
  problem = match item.problem {
    :bad_original(fault) => "original {fault.name}"
    :bad_translation(fault) => fault.name
    :mismatch(:not_passed(_)) => "not_passed"
    :mismatch(:wrong_type(_)) => "wrong_type"
    :mismatch(:skipped(_)) => "skipped"
    :mismatch(:ambiguous(_)) => "ambiguous"
    :mismatch(:pads_by_precision(_)) => "pads_by_precision"
    :unused_argument => "unused_argument"
    :unchecked => "unchecked"
    :spaced_errno => "spaced_errno"
    else => item.message
  }

  "{item.line}:{problem}"
}

// The msgid is on line 2. A | separates plural forms.
fn judged(flags: Str, original: Str, translation: Str) -> Text {
  (id, plural) = original.cut('|')
  var source = "#, {flags}\nmsgid \"{id}\"\n"
  if plural is some(plural_id) {
    source += "msgid_plural \"{plural_id}\"\n"
    for index, form in translation.split('|').list() { source += "msgstr[{index}] \"{form}\"\n" }
  } else {
    source += "msgstr \"{translation}\"\n"
  }

  conventions = Conventions { plural_count: translation.count("|") + 1 }
  match verdict(po.parse(source).drafts[0], conventions) {
    :accepted(accepted) => "kept {accepted.warnings.map(shown).join(" ")}".trim()
    :untranslated => "untranslated"
    :refused(reason) => "left out {shown(reason)}"
  }
}

test judged {
  "c-format", "%s has %d", "%2$d hat %1$s"              => "kept"
  "c-format", "%s has %d", "%s"                         => "kept 2:unused_argument"
  "c-format", "%s has %d", "%d hat %s"                  => "left out 3:wrong_type"
  "c-format", "%d%%", "%d %"                            => "left out 3:malformed"
  "c-format", "%d", "%d%n"                              => "left out 3:writes_memory"
  "c-format", "%lld", "%1$Ld"                           => "left out 3:numbered_quad"
  "c-format", "%y", "%y"                                => "left out 2:original malformed"
  "c-format", "%<PRIu64>", "%<PRIu64>"                  => "kept"
  "c-format", "%<PRItime>", "%<PRItime>"                => "left out 2:original system_macro"

  // Neither an escape nor a continued string hides a placeholder.
  "c-format", "%d", `\45s`                              => "left out 3:wrong_type"
  "c-format", "%d", "%\"\n\"s"                          => "left out 3:wrong_type"

  "c-format", "One file|%d files", "%d plik|%d pliki|%d plików" => "kept"
  "c-format", "%d file|%d files", "Jeden plik|%d pliki" => "kept"
  "c-format", "%d file|%d files", "Plik|Pliki"          => "kept 2:unused_argument"
  "c-format", "%d file|%d files", "%d plik|%d pliki|%s plików" => "left out 6:wrong_type"
  "c-format", "%d file in %s|%d files in %s", "Plik w %s|%d w %s" => "left out 4:wrong_type"
  "c-format", "%d file in %s|%d files in %s", "Plik w %2$s|%d w %s" => "left out 4:skipped"
  "c-format", "A file in %s|%d files in %s", "Plik w %s|%d w %s" => "left out 2:ambiguous"
  "c-format", "%.*s|%.*s", "%.*s|%2$*1$.*1$s"           => "left out 5:pads_by_precision"
  "c-format", "%.*s|%2$*1$.*1$s", "%2$*1$.*1$s|%.*s"    => "kept"

  // A space in a %m is taken for a forgotten %%, unless an original has one.
  "", "%d%% more", "%d% mehr"                           => "left out 3:spaced_errno"
  "c-format", "%m", "%-# 20.5m"                         => "left out 3:spaced_errno"
  "c-format", "%d", "%d%%% m"                           => "left out 3:spaced_errno"
  "c-format", "%d", "% d m %-m %% m"                    => "kept"
  "c-format", "%d", "% m %s"                            => "left out 3:wrong_type"
  "c-format", "a|%d", "a|%d% mehr"                      => "left out 5:spaced_errno"
  "c-format", "a|% 5m", "% m|b"                         => "kept"
  "no-c-format", "a fifth more", "20% mehr"             => "kept"
  "", "20%", "20% mehr"                                 => "kept 2:unchecked"

  // A missing flag doesn't let a translation off.
  "", "%d files", "%s plików"                           => "left out 3:wrong_type"
  "", "Can't read the file", "Nie można odczytać %s"    => "left out 3:not_passed"
  "no-wrap, no-python-format", "%d files", "%d plików"  => "kept"
  "", "%Y-%m-%d", "%d.%m.%Y"                            => "kept 2:unchecked"
  "", "%d%", "%s"                                       => "kept 2:unchecked"
  "", "%s %2$d", "%d"                                   => "kept 2:unchecked"
  "", "%n is a name, and %Y a year", "%Y to rok, a %n nazwa" => "kept 2:unchecked"
  "", "%5000d", "%s"                                    => "left out 2:original too_wide"
  "", "%u: %s failed%n", "%s: %u%n"                     => "left out 2:original writes_memory"
  "", "%*m", "%s"                                       => "left out 2:original errno_argument"
  "", "20% more", "20% szybciej"                        => "left out 3:not_passed"
  "possible-c-format", "%Y", "%Y"                       => "left out 2:original malformed"

  "no-c-format", "100% done", "100% sicher"             => "kept"
  "no-c-format, c-format", "100% done", "100% sicher"   => "left out 3:wrong_type"

  "python-brace-format", `{count} files`, `{count} plików` => "kept 2:unchecked"
  "qt-plural-format", "%n files", "%n plików"           => "kept 2:unchecked"
  "python-format", "%*m", "%*m"                         => "kept 2:unchecked"
  "python-format", "%s files", "%d plików"              => "left out 3:wrong_type"
}
