// Which buyers "Record orders" offers for what has been typed, and in what order.
import locale
import text_search
import unicode
import widgets/combobox
import ../../share/naming { is_same_spelling, name_key, visible_part }
import ../../src/buyers { Named }

const max_offered = 50

// The best fit comes first, since Enter picks the top one. Equal fits go by name.
pub fn offers_for(all: [Named], typed: Str) -> List<combobox.Option> {
  wanted = letters_of(typed)
  var found = all.filter(buyer => letters_of(buyer.name).contains(wanted))
  locale.sort_by(edit found, buyer => buyer.name)
  var ranked = found.map(buyer => (fit_of(buyer.name, typed), option_for(buyer)))
  ranked.sort_by(((fit, _)) => Int(fit))
  ranked.truncate(max_offered)
  ranked.map(((_, option)) => option)
}

// How well what was typed fits a name that has its letters, from the best to the worst. Each
// example is for someone who has typed "bar k".
type Fit =
  | same_spelling            // "Bar K": the whole name, apart from capitals
  | same_name                // "Bark": the whole name, spaced otherwise
  | same_letters             // "Bąr K": the whole name, with other accents
  | start                    // "Bar Kurka"
  | start_spaced_otherwise   // "Barka"
  | inside                   // "A Bar Kurka"
  | inside_spaced_otherwise  // "Stara Barka"

fn fit_of(name: Str, typed: Str) -> Fit {
  if letters_of(name) == letters_of(typed) {
    if is_same_spelling(name, typed) { return :same_spelling }
    return if name_key(name) == name_key(typed) { :same_name } else { :same_letters }
  }

  if single_spaced(name).starts_with(single_spaced(typed)) { return :start }
  if letters_of(name).starts_with(letters_of(typed)) { return :start_spaced_otherwise }
  if single_spaced(name).contains(single_spaced(typed)) { return :inside }
  :inside_spaced_otherwise
}

// Both of these leave out capitals and accents. "Łąka  2" is "laka2" here, and "laka 2" below.
fn letters_of(text: Str) -> Text { text_search.fold(visible_part(text)) }

fn single_spaced(text: Str) -> Text { text_search.fold(unicode.words(text).join(" ")) }

fn option_for(buyer: Named) -> combobox.Option {
  combobox.Option { value: buyer.id, label: buyer.name }
}
