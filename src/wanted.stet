// The words that someone is searching for, and whether a note has them.
import unicode

pub const min_characters = 2  // apart from spaces
pub const max_characters = 100

pub type LengthProblem = too_short | too_long

pub fn length_problem(typed: Str) -> LengthProblem? {
  composed = unicode.nfc(typed)  // so that a letter and its mark count as one
  if composed.char_count() > max_characters { return :too_long }
  if unicode.words(composed).sum(word => word.char_count()) < min_characters { return :too_short }
  none
}

// Gives them folded, as `has_all` takes them.
pub fn words_of(typed: Str) -> List<Text> { unicode.words(typed).map(word => fold(word)) }

pub fn has_all(note: Str, words: [Text]) -> Bool {
  claim result == every word in words { fold(note).contains(word) }

  folded = fold(note)
  words.all(word => folded.contains(word))
}

// Takes away capitals and Polish marks. text_search.fold would also change signs, such as a dash to
// a hyphen, and those may only match themselves.
fn fold(text: Str) -> Text {
  var folded = ""
  for letter in unicode.nfc(text).chars {
    folded.push_char(without_mark(unicode.fold_char(letter)))
  }

  folded
}

table without_mark(letter: Char) -> Char {
  'ą'        => 'a'
  'ć'        => 'c'
  'ę'        => 'e'
  'ł'        => 'l'
  'ń'        => 'n'
  'ó'        => 'o'
  'ś'        => 's'
  'ź' or 'ż' => 'z'
  else       => letter
}
