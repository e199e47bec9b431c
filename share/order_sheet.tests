const today = Date { year: 2027, month: 3, day: 1 }

test "reads tabs, semicolons or commas, with a heading or without" {
  (between, heading) = (
    each("\t", ";", ","),
    each("", "Klient|Data|Rodzaj|Miasto\r\n", "Klient|DATA ZAMÓWIENIA\n", "Buyer|Date\n"),
  )
  text = "{heading}Żółta Kurka |1.03.2027|Restauracja|Tarnów\r\n\r\n|||\r\nSklep|2027-02-28||\r\n"
  expect read_sheet(text.replace("|", between), today) == Sheet {
    orders: [
      SheetOrder { buyer: "Żółta Kurka", day: today, kind: :restaurant, town: "Tarnów" },
      SheetOrder { buyer: "Sklep", day: Date { year: 2027, month: 2, day: 28 } },
    ],
  }
}

test "says what's wrong with each line that it can't use" {
  text =
    "A;29.02.2027\nB;02/03/2026\nC;2.03.2027\n;1.03.2027\nD;1.03.27\nE;soon\nF\nG;1.03.2027\n\"H"
  sheet = read_sheet(text, today)
  expect sheet.orders.size == 1
  expect sheet.problems == [
    "Line 1: “29.02.2027” isn't a date such as 31.01.2027.",
    "Line 2: “02/03/2026” isn't a date such as 31.01.2027.",
    "Line 3: 2.03.2027 hasn't come yet.",
    "Line 4: it needs a name of up to 100 characters.",
    "Line 5: “1.03.27” isn't a date such as 31.01.2027.",
    "Line 6: “soon” isn't a date such as 31.01.2027.",
    "Line 7: it needs a buyer and then a date.",
    "Line 9: a quotation mark is out of place.",
  ]
}

test "a first order whose date is missing isn't taken for a heading" {
  expect read_sheet("Bistro;wczoraj\nSklep;1.02.2027", today).problems
    == ["Line 1: “wczoraj” isn't a date such as 31.01.2027."]
}

test "a name may have quotation marks, as a spreadsheet copies it" {
  expect read_sheet("Restauracja \"Pod Lipami\"\t1.03.2027", today)
    == Sheet { orders: [SheetOrder { buyer: `Restauracja "Pod Lipami"`, day: today }] }
}

table Word      | text: Str {
  plain         | "Bar"
  quoted        | `"Pod Lipami"`
  polish_quotes | "„Kurka”"
  with_comma    | "Chleb,"
  inches        | `12"`
}

type Words = List<Word> where it.size <= 5

test "names are read as they were written, whatever their punctuation" (drawn: List<Words>) {
  names = drawn.map(words => (words.map(word => word.text) + ["s.c."]).join(" "))

  // A spreadsheet copies a cell as it is, and quotes it in a file.
  (between, is_quoted) = each(("\t", false), (";", false), ("; ", false), (";", true), (",", true))
  var text = ""
  for name in names {
    text.add(if is_quoted { "\"" + name.replace(`"`, `""`) + "\"" } else { name })
    text.add("{between}1.03.2027\n")
  }

  sheet = read_sheet(text, today)
  expect sheet.problems.is_empty() and sheet.orders.map(order => Text(order.buyer)) == names
}

table Cell        | text: Str {
  blank           | ""
  plain_name      | "Bistro"
  name_with_comma | "Kowalski, Nowak"
  date            | "1.02.2027"
  bad_date        | "30.02.2027"
  words           | "brak daty"
}

type Row = (Cell, Cell, Cell)

test "without a heading, every line gives an order or a problem" (rows: List<Row>) {
  between = each("\t", ";", ",")
  filled = rows.filter(row => row != (:blank, :blank, :blank))
  lines = filled.map(row => [row.0.text, row.1.text, row.2.text].join(between))
  sheet = read_sheet(lines.join("\n"), today)
  expect sheet.orders.size + sheet.problems.size == lines.size
}

table Marks | before: Str | after: Str {
  unmarked  | ""          | ""
  opening   | `"`         | ""
  closing   | ""          | `"`
  both      | `"`         | `"`
}

// A line has marks around its four cells and one that isn't read, or else it's blank.
type MarkedLine = [Marks; 5]?
type MarkedLines = List<MarkedLine> where it.size <= 28

test "wherever the marks are, each line is its own order or is reported" (drawn: MarkedLines) {
  (between, line_end) = (each("\t", ";", ","), each("\n", "\r\n", "\r"))
  var text = ""
  for i, line in drawn {
    if line is some(marks) {
      cells: List<Text> = ["Bar", "{i + 1}.02.2027", "sklep", "Tarnów", "5 kg"]
      text.add(List.filled_by(5, k => "{marks[k].before}{cells[k]}{marks[k].after}").join(between))
    }

    text.add(line_end)
  }

  // An order's day is the number of the line that it came from.
  sheet = read_sheet(text, today)
  for i, line in drawn {
    orders = sheet.orders.count(order => order.day.day == i + 1)
    problems = sheet.problems.count(problem => problem.starts_with("Line {i + 1}:"))
    expect orders + problems == if line is none { 0 } else { 1 }
    marks = line else continue
    if marks.all(it => it is :unmarked | :both) { expect orders == 1 }
    if marks.last_where(it => it is not :unmarked) == :opening
        and marks.count(it => it is :opening) == 1 {
      expect problems == 1
    }
  }
}

test "any text can be pasted" (text: Text) {
  expect read_sheet(text, today).orders.all(order => order.day <= today)
}
