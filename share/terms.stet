// The choices that the server saves or sends, with what the page calls them.

// The most worrying comes first, which is how a table sorts them.
pub table Status | label: Str     | tone: Literal {
  quiet          | "Quiet"        | "danger"
  late           | "Running late" | "warning"
  steady         | "On rhythm"    | "success"
  learning       | "Too new"      | "plain"
  lost           | "Lost"         | "plain"
}

pub table CallResult | label: Str       | got_through: Bool {
  spoke              | "Spoke to them"  | true
  left_message       | "Left a message" | true
  no_answer          | "No answer"      | false
}

pub table LossReason | label: Str {
  supplier           | "Went to another supplier"
  price              | "Price"
  quality            | "Quality"
  delivery           | "Deliveries"
  menu               | "Dropped mushrooms"
  shut_down          | "Closed for good"
  unreachable        | "Couldn't be reached"
  other              | "Something else"
}

// How a follow-up turned out.
pub table Outcome | label: Str               | tone: Literal {
  after_call      | "Ordered after a call"   | "success"
  without_call    | "Ordered without a call" | "plain"
  came_back       | "Lost, then came back"   | "warning"
  lost            | "Lost"                   | "danger"
}

pub table Period | label: Str | days: Int? {
  month          | "30 days"  | 30
  quarter        | "90 days"  | 90
  year           | "A year"   | 365
  all_time       | "All time" | none
}
