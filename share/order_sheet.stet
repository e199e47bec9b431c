// Reads orders that have been pasted from a spreadsheet. Each line has a buyer and a date, and may
// go on with their kind and their town.
import csv
import time { Date }
import unicode
import ./buyer_details { Details, Kind, ShortText }
import ./naming { BuyerName, name_key, shows_something }

pub type VisibleName = BuyerName where shows_something(it)

// The kind and the town are only used for a buyer who is new. An empty cell gives none, or "".
pub data SheetOrder { buyer: VisibleName, day: Date, kind: Kind? = none, town: ShortText = "" }

// This keeps an import to one quick request.
pub const max_orders = 5_000

pub type SheetOrders = List<SheetOrder>
  where it.size <= max_orders, "Import fewer orders at a time."

pub data Sheet { orders: List<SheetOrder> = [], problems: List<Text> = [] }

// Gives the details that each buyer gets if they're new, by their `name_key`.
pub fn buyers_in(lines: [SheetOrder]) -> Map<Text, Details> {
  claim every key, details in result {
    name_key(details.name) == key and shows_something(details.name)
  }

  var grouped = Map<Text, List<SheetOrder>>(), buyers = Map<Text, Details>()
  for line in lines {
    invariant every key, theirs in grouped { theirs.size > 0 and name_key(theirs[0].buyer) == key }

    grouped.get_or_insert(name_key(line.buyer), []).push(line)
  }

  for key, theirs in grouped {
    buyers[key] = Details {
      name: theirs[0].buyer,
      kind: theirs.filter_map(line => line.kind).first() else :other,
      town: theirs.first_where(line => not line.town.is_empty())?.town else "",
    }
  }

  buyers
}

data BadLine { why: Text }

// The first line is a heading if its second cell is one of these. A looser test would also skip an
// order whose date is missing.
const date_headings: List<Text> = [
  "date", "day", "order date", "ordered on", "data", "dzień", "data zamówienia",
]

pub fn read_sheet(text: Str, today: Date) -> Sheet {
  // A line may end in LF, CR LF, CR CR LF or a lone CR.
  plain = text.replace("\r\r\n", "\n").replace("\r\n", "\n").replace("\r", "\n")
  lines = plain.lines()
  var sheet = read_lines(lines, csv.guess_separator(plain), today)

  // Commas or quotation marks in the names can mislead that guess.
  others: List<csv.Separator> = ['\t', ';']
  for separator in others {
    if sheet.problems.is_empty() { break }
    other = read_lines(lines, separator, today)
    if other.orders.size > sheet.orders.size { sheet = other }
  }

  sheet
}

fn read_lines(lines: [Str], separator: csv.Separator, today: Date) -> Sheet {
  var sheet = Sheet {}, is_first = true
  for index, line in lines {
    {
      cells = read_cells(line, separator)
      if cells.all(cell => cell.is_empty()) { continue }
      if not (is_first and is_heading(cells)) { sheet.orders.push(read_order(cells, today)) }
    } catch bad {
      sheet.problems.push("Line {index + 1}: {bad.why}")
    }

    is_first = false
  }

  sheet
}

// This is given one line at a time, so that a stray quotation mark can't swallow the next ones.
fn read_cells(line: Str, separator: csv.Separator) -> List<Text> {
  // A spreadsheet copies a name such as Bar "Kurka" just as it is.
  repaired = csv.repair(line, separator, csv.Leniency { quotes: :allow_stray })
  var reader = csv.reader(repaired, separator)
  has_row = reader.next() catch _ { fail BadLine { why: "a quotation mark is out of place." } }
  if has_row { reader.row.map(cell => Text(unicode.trim(cell))) } else { [] }
}

fn is_heading(cells: [Text]) -> Bool {
  cells.get(1) is some(cell) and date_headings.has(unicode.lower(cell))
}

fn read_order(cells: [Text], today: Date) -> SheetOrder {
  [name, date, ..] = cells else fail BadLine { why: "it needs a buyer and then a date." }
  buyer = VisibleName.of(name) else fail BadLine { why: "it needs a name of up to 100 characters." }
  day = read_date(date) else fail BadLine { why: "“{date}” isn't a date such as 31.01.2027." }
  if day > today { fail BadLine { why: "{date} hasn't come yet." } }
  town = ShortText.of(cells.get(3) else "") else fail BadLine { why: "the town is too long." }
  SheetOrder { buyer, day, kind: kind_named(unicode.lower(cells.get(2) else "")), town }
}

// Reads 2027-01-31, or 31.01.2027 as it's written in Poland. Slashes aren't read, since a
// spreadsheet may have put the month first.
fn read_date(text: Str) -> Date? {
  day = try match text.split('.').list() {
    [d, m, y] => Date.of(try y.to_int(), try m.to_int(), try d.to_int())
    else => Date.parse(text)
  }

  if day.year >= 2000 { day } else { none }
}

table kind_named(word: Str) -> Kind? {
  ""                            => none
  "restaurant" or "restauracja" => :restaurant
  "shop" or "sklep"             => :shop
  else                          => :other
}
