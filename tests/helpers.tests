// Every way to drop, change or add one character, or to cut the text short.
pub fn typos_in(text: Str) -> List<Text> {
  chars = text.char_list().map(char => "{char}")
  var typos = List<Text>()
  for at in 0..chars.size {
    (before, after) = (chars[..at].join(""), chars[at + 1..].join(""))
    for typed in ["", "x", "0", "7", " ", "[", "]", "\"", "\\"] {
      typos.push("{before}{typed}{after}")
      typos.push("{before}{typed}{chars[at]}{after}")
    }

    if at > 0 { typos.push(before) }
  }

  typos
}
