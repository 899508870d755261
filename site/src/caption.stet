// Words from outside that go on the poster.
import unicode

// An SVG file is XML, which can't hold any other characters, even if they're escaped.
fn is_allowed_in_xml(letter: Char) -> Bool {
  letter is '\t' | '\n' | '\r' | ' '..='\u{fffd}' | '\u{10000}'..='\u{10ffff}'
}

pub type Caption = Text where it.chars.all(is_allowed_in_xml)

// Whatever can't be printed becomes a space.
pub fn caption_of(text: Str) -> Caption {
  var printable = ""
  for letter in text.chars {
    printable.push_char(if is_allowed_in_xml(letter) { letter } else { ' ' })
  }

  unicode.trim(printable)
}

expect caption_of("\u{0} Zo\u{eb}\u{1f}the\u{ffff}\u{1f409}\u{fffe}") == "Zo\u{eb} the \u{1f409}"
expect caption_of(" \u{a0}\u{3000}") == ""

test "any text makes a caption, and one that's fit already is only trimmed" (text: Text) {
  caption = caption_of(text)
  if Caption.of(text) is not none { expect caption == unicode.trim(text) }
}
