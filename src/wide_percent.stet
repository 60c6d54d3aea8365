// If the user's locale has no ％ or ﹪, glibc's gettext turns them into %, and printf then reads
// them. They're ordinary in Chinese and Japanese, so they're allowed where that does no harm.

// Whether a translation has a wide sign that could begin a placeholder.
pub fn is_unsafe(text: [u8], charset: [u8]) -> Bool {
  match charset {
    "utf-8" => has_open_sign(text, "％") or has_open_sign(text, "﹪")

    // Each of these has its own codes for what could follow, so any wide sign counts.
    "euc-jp" => has_euc_character(text, charset, [0xa1f3])
    "euc-kr" | "gb2312" => has_euc_character(text, charset, [0xa3a5])
    "euc-tw" => has_euc_character(text, charset, [0xa2e8, 0xa2ed])
    else => false
  }
}

fn has_open_sign(text: [u8], sign: [u8]) -> Bool {
  require sign.size > 0

  var rest = text
  while rest.find_bytes(sign) is some(at) {
    rest = rest[at + sign.size..]
    if could_finish_placeholder(rest) { return true }
  }

  false
}

const modifiers = ascii_set("-+ #'.0123456789")

// Other characters change too, as é does to e, so only those that are known to be harmless pass.
fn could_finish_placeholder(text: [u8]) -> Bool {
  (next, _) = text.decode_char(text.skip(0, modifiers)) else return false
  match next {
    'a'..='z' | 'A'..='Z' | '%' | '*' | '$' => true
    '\u{1}'..='\u{7f}' | '”' | '…' | '！' | '（' | '）' | '，' | '：' | '；' | '？' | '～' => false

    // These are CJK punctuation with hiragana, and then katakana, ideographs and hangul.
    '、'..='ゖ' | 'ァ'..='ヿ' | '\u{4e00}'..='\u{9fff}' | '가'..='힣' => false
    else => true
  }
}

// Looks for a character of two bytes, and not for the end of one and the start of the next.
fn has_euc_character(text: [u8], charset: [u8], codes: [u16]) -> Bool {
  var at = 0
  while at < text.size {
    if text.be16(at) is some(code) and codes.has(code) { return true }
    at += match (text[at..], charset) {
      // In EUC-TW, 8e a1 can go before any ordinary character, and the rest choose other planes.
      ([0x8e, 0xa2..=0xb0, ..], "euc-tw") => 4
      ([0x8e, ..], "euc-jp" | "euc-tw") | ([0xa1..=0xff, ..], _) => 2
      else => 1
    }
  }

  false
}
