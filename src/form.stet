// One form of a translation, with what decides how gettext hands it to printf.
pub data Form {
  text: [u8],
  // gettext converts the text from this charset, which can turn a wide percent sign into a %.
  charset: [u8],
  // If its entry isn't compared, its macros reach printf as they're written, and printf doesn't
  // understand them.
  expands_macros: Bool,
}
