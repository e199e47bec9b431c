// What the book says about a buyer. A form shows the message that follows each `where`.
import ./naming { BuyerName }

pub table Kind | label: Str {
  restaurant   | "Restaurant"
  shop         | "Shop"
  other        | "Other"
}

pub type ShortText = Text where it.char_count() <= 100, "Keep this to 100 characters."
pub type Note = Text where it.char_count() <= 1_000, "Keep this to 1,000 characters."

pub data Details {
  name: BuyerName,
  kind: Kind = :restaurant,
  town: ShortText = "",
  contact: ShortText = "",
  phone: ShortText = "",
  note: Note = "",
}
