// Words from outside that go on the poster.

// An SVG file is XML, which can't hold any other characters, even if they're escaped.
fn is_allowed_in_xml(letter: Char) -> Bool {
  letter is '\t' | '\n' | '\r' | ' '..='\u{fffd}' | '\u{10000}'..='\u{10ffff}'
}

pub type Caption = Text where it.chars.all(is_allowed_in_xml)
