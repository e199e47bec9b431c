// What the book says about a buyer. A form shows the message that follows each `where`.
import unicode

pub table Kind | label: Str {
  restaurant   | "Restaurant"
  shop         | "Shop"
  other        | "Other"
}

pub type BuyerName = Text
  where not unicode.trim(it).is_empty() and it.char_count() <= 100,
    "Enter a name of up to 100 characters."

pub type ShortText = Text where it.char_count() <= 100, "Keep this to 100 characters."
pub type Note = Text where it.char_count() <= 1_000, "Keep this to 1,000 characters."

pub data Details {
  name: BuyerName,
  kind: Kind = :restaurant,
  town: ShortText = "",
  contact: ShortText = "",
  phone: ShortText = "",
  note: Note = "",
}

// Two names are the same buyer's, or the same person's, if they differ only in capitals, spaces or
// invisible characters.
pub fn name_key(name: Str) -> Text { unicode.name_key(visible_part(name)) }

// The saved types can't demand this, since an earlier release saved names that fail it.
pub fn shows_something(name: Str) -> Bool { name.chars.any(letter => not is_unseen(letter)) }

// Whether they differ only in capitals, and in how much space is around each word. This tells apart
// the twins that an earlier release saved, which have one `name_key`.
pub fn is_same_spelling(a: Str, b: Str) -> Bool {
  unicode.name_key(unicode.words(a).join(" ")) == unicode.name_key(unicode.words(b).join(" "))
}

pub fn visible_part(text: Str) -> Text {
  var visible = ""
  for letter in text.chars {
    if not is_unseen(letter) { visible.push_char(letter) }
  }

  visible
}

fn is_unseen(letter: Char) -> Bool {
  letter.is_space()
    or unicode.is_default_ignorable(letter)
    or letter is '\u{0}'..='\u{1F}' | '\u{7F}'..='\u{9F}'  // control characters
    // Unicode doesn't call these ignorable, but they're drawn as nothing. The first is a Braille
    // cell with no dots.
    or letter is '\u{2800}' | '\u{FFF9}'..='\u{FFFC}' | '\u{13430}'..='\u{1343F}' | '\u{1D159}'
}
