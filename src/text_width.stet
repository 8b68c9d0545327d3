// Guesses how many pixels wide a text will be, since the viewer chooses the font.
import unicode

// The guess for labels, margins and most headings. It's generous, except for capitals.
pub fn ordinary(text: Str, font_size: F64) -> F64 {
  F64(unicode.display_width(text)) * font_size * 0.64
}

// A wider guess, for a long line in bold, which would outgrow `ordinary` if it had many capitals.
pub fn bold(text: Str, font_size: F64) -> F64 {
  broad = text.char_list().count(c => c is 'm' | 'w' or c is not 'a'..='z' | ' ' | ','..=':')
  (F64(unicode.display_width(text)) * 0.72 + F64(broad) * 0.4) * font_size
}

// A closer guess, for a joint's name, which is often in capitals and has no box to leave it room.
pub fn by_letter(text: Str, font_size: F64) -> F64 {
  font_size * text.char_list().sum(c => match c {
    'M' | 'W' | 'm' | 'w' => 1.0
    'A'..='Z' => 0.8
    'a'..='z' | ' ' | '\''..=';' | '_' => 0.64
    else => 1.1
  })
}
