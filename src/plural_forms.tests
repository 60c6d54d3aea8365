fn plural(form: Str) -> Entry {
  Entry { id: "a".bytes, plural_id: "as".bytes, translations: [form.bytes] }
}

fn has_room_for(plain: Str, with_macros: Str, count: Int) -> Bool {
  has_room(
    Selection { plain: [plural(plain)], with_macros: [plural(with_macros)], advice: [] },
    count,
  )
}

// A copy of each costs 56 and 72, which together go into 256 MiB just 2,097,152 times.
test has_room_for {
  "a".repeat(24), "%<PRIu8>", 2_097_153 => true
  "a".repeat(24), "%<PRIu8>", 2_097_154 => false
  "a".repeat(25), "%<PRIu8>", 2_097_153 => false
}
