// The flags of an entry, which its `#,` comments list.

pub data Flags {
  // The translation needs review.
  is_fuzzy: Bool = false,
}

const separators = ascii_set(", \t")

pub fn Flags.add(edit self, list: [u8]) {
  for flag in list.split_in(separators) {
    if flag == "fuzzy" { @is_fuzzy = true }
  }
}

pub fn Flags.merge(edit self, other: Flags) { @is_fuzzy = @is_fuzzy or other.is_fuzzy }
