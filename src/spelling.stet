// What a reader sees of a name that was typed or pasted.
import unicode

pub type Look = blank | no_room | seen

pub fn look_of(char: Char) -> Look {
  if char.is_space() or is_drawn_blank(char) { return :blank }
  if unicode.is_default_ignorable(char) or unicode.category(char) is :control | :format {
    return :no_room
  }

  :seen
}

// Unicode doesn't call these spaces, but each leaves a gap: the empty Braille cell, three Hangul
// fillers, two blank hieroglyphs and a musical note with no head.
fn is_drawn_blank(char: Char) -> Bool {
  Int(char) is 0x2800 | 0x115f | 0x3164 | 0xffa0 | 0x1_3441 | 0x1_3442 | 0x1_d159
}

pub fn is_blank(name: Str) -> Bool { name.chars.all(char => look_of(char) is not :seen) }

// Names that read the same, in any case, have the same key.
pub type Key { text: Text }

pub fn key(name: Str) -> Key {
  var seen = "", is_after_blank = false
  for char in name.chars {
    match look_of(char) {
      :blank => is_after_blank = true
      :no_room => {}
      :seen => {
        if is_after_blank and not seen.is_empty() { seen.push(' ') }
        seen.push_char(char)
        is_after_blank = false
      }
    }
  }

  // This comes last, since a character that was dropped may have kept a letter from its accent.
  Key { text: unicode.name_key(seen) }
}
