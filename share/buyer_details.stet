// What the book says about a buyer. A form shows the message that follows each `where`.
import unicode

pub table Kind | label: Str {
  restaurant   | "Restaurant"
  shop         | "Shop"
  other        | "Other"
}

pub type BuyerName = Text
  where not unicode.trim(it).is_empty() and it.char_count() <= 100,
    "Enter a name of up to 100 characters."

pub type ShortText = Text where it.char_count() <= 100, "Keep this to 100 characters."
pub type Note = Text where it.char_count() <= 1_000, "Keep this to 1,000 characters."

pub data Details {
  name: BuyerName,
  kind: Kind = :restaurant,
  town: ShortText = "",
  contact: ShortText = "",
  phone: ShortText = "",
  note: Note = "",
}

// Two names are the same buyer's, or the same person's, if they differ only in capitals or spacing.
pub fn name_key(name: Str) -> Text { unicode.name_key(unicode.words(name).join(" ")) }
