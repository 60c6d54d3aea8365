// A message with its translations, and the key that a program looks it up by.

// Text is in the catalog's own character set, so it's held as bytes.
pub data Entry {
  // A missing context and an empty one are different.
  context: List<u8>? = none,
  // The original message. The catalog's header is the entry with an empty id and no context.
  id: List<u8>,
  plural_id: List<u8>? = none,
  // One translation, or one for each plural form.
  translations: List<List<u8>>,
}

// gettext puts this byte between a context and its message.
pub const context_end: u8 = 4

// Returns the bytes that gettext searches a catalog for.
pub fn Entry.key(self) -> List<u8> { key_of(@context, @id) }

pub fn key_of(context: List<u8>?, id: [u8]) -> List<u8> {
  if context is some(text) { text + [context_end] + id } else { id }
}

// Text with neither of the bytes that a catalog uses as separators.
pub spec fn is_plain(text: [u8]) -> Bool { not text.has(0) and not text.has(context_end) }

// Whether a catalog can hold the entry without confusing its parts.
pub spec fn Entry.is_storable(self) -> Bool {
  is_plain(@context else [])
    and is_plain(@id)
    and @translations.size > 0
    and every form in @translations { is_plain(form) }
}

pub spec fn Entry.is_ascii(self) -> Bool {
  (@context else []).is_ascii()
    and @id.is_ascii()
    and (@plural_id else []).is_ascii()
    and every form in @translations { form.is_ascii() }
}

pub proof fn contexts_stay_separate(one: Entry, other: Entry) {
  require one.is_storable(), other.is_storable()

  claim (one.key() == other.key()) == (one.context == other.context and one.id == other.id)
}
