// Puts names in the order of the Buyers list. The browser sorts that by the rules of the page's
// language, which the server doesn't have.
import unicode
import extra/text_order

// This is the browser's order, where text_order would go by their codes.
const signs = " _-–—,;:!?.'\"«»()[]\{}@*/\\&#%`^°+<=>|~$€"

table straightened(letter: Char) -> Char {
  '‘' or '’'        => '\''
  '“' or '”' or '„' => '"'
  else              => letter
}

// Gives what to sort by. Marks only decide between names that are otherwise alike, and then a plain
// letter comes first.
pub fn rank_of(name: Str) -> (Text, Text) {
  var ranked = "", marked = ""
  for letter in unicode.nfc(name).replace("…", "...").chars {
    if signs.find_bytes("{straightened(letter)}") is some(rank) {
      ranked.add("!{rank}!")
    } else {
      ranked.push_char(letter)
    }

    if not letter.is_digit() { marked.push_char(unicode.fold_char(letter)) }
  }

  (text_order.sort_key(ranked), marked)
}
