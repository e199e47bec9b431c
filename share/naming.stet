// What a buyer or a person may be called, and when two names are the same. src/name_order.stet puts
// names in order.
import unicode

// Stet only takes a literal after a `where`, so the two types below have to repeat this.
pub const enter_a_name = "Enter a name of up to 100 characters."

// These can't be one type, since only a buyer's saved name may be all zero-width spaces. A new name
// also has to pass `shows_something`.
pub type BuyerName = Text
  where not unicode.trim(it).is_empty() and it.char_count() <= 100,
    "Enter a name of up to 100 characters."

pub type UserName = Text
  where not it.is_blank() and it.char_count() <= 100, "Enter a name of up to 100 characters."

// Two names are the same buyer's, or the same person's, if they differ only in capitals, spaces or
// invisible characters.
pub fn name_key(name: Str) -> Text { unicode.name_key(visible_part(name)) }

// An earlier release saved names that fail this.
pub fn shows_something(name: Str) -> Bool { name.chars.any(letter => not is_unseen(letter)) }

// Whether they differ only in capitals, and in how much space is around each word. This tells apart
// the twins that an earlier release saved, which have one `name_key`.
pub fn is_same_spelling(a: Str, b: Str) -> Bool {
  unicode.name_key(unicode.words(a).join(" ")) == unicode.name_key(unicode.words(b).join(" "))
}

pub fn visible_part(text: Str) -> Text {
  var visible = ""
  for letter in text.chars {
    if not is_unseen(letter) { visible.push_char(letter) }
  }

  visible
}

fn is_unseen(letter: Char) -> Bool {
  letter.is_space()
    or unicode.is_default_ignorable(letter)
    or letter is '\u{0}'..='\u{1F}' | '\u{7F}'..='\u{9F}'  // control characters
    // Unicode doesn't call these ignorable, but they're drawn as nothing. The first is a Braille
    // cell with no dots.
    or letter is '\u{2800}' | '\u{FFF9}'..='\u{FFFC}' | '\u{13430}'..='\u{1343F}' | '\u{1D159}'
}
