// Puts a replayed season into words.
import printf
import unicode
import ./booking { Booking, Outcome }
import ./replay { Event, Replay }
import ./season { OrderRow, Season }
import ./wood

// Lists each customer with the orders that differ, in the order that the first of those were
// placed.
pub fn differences(season: Season, played: Replay) -> Text {
  var customers = Map<Text, Text>(), count = 0
  for at, outcome in played.outcomes {
    what = difference(outcome) else continue
    order = season.orders[at]
    edit text =
      customers.get_or_insert(unicode.name_key(order.customer), "{safe(order.customer)}\n")
    text.add("  Ordered {order.placed}, {describe_order(order)}: {what}\n")
    text.add(describe_outcome(season, outcome))
    count += 1
  }

  summary =
    "Orders that differ from {season.first} to {season.last}: {count} of {season.orders.size}\n"
  ([summary] + customers.values()).join("\n")
}

fn difference(outcome: Outcome) -> Str? {
  match (outcome.dates_differ(), outcome.stacks_differ()) {
    (true, true) => "dates and stacks differ"
    (true, false) => "dates differ"
    (false, true) => "stacks differ"
    (false, false) => none
  }
}

// The wood that the new book has left to sell, in both measures.
pub fn unreserved(season: Season, played: Replay) -> Text {
  var lines = ""
  for at, liters in played.unreserved {
    if liters == 0 { continue }
    row = season.stacks[at]
    loose = wood.loose_liters(liters)
    lines.add("  {safe(row.stack)}: {liters} l of {row.species} stacked, or {loose} l loose\n")
  }

  if lines.is_empty() { "No wood is left to sell.\n" } else { "Left to sell:\n{lines}" }
}

// Tells the season day by day, with both books side by side.
pub fn journal(season: Season, played: Replay) -> Text {
  played.journal.map(((date, event)) => "{date} {describe_event(season, event)}").join("")
}

fn describe_event(season: Season, event: Event) -> Text {
  match event {
    :built(stack) => {
      row = season.stacks[stack]
      "{safe(row.stack)} is built: {row.stacked_liters} l of {row.species} at {row.moisture_percent}%\n"
    }
    :covered(stack) => "{safe(season.stacks[stack].stack)} is moved under cover\n"
    :order(order, outcome) => {
      row = season.orders[order]
      "{safe(row.customer)}, {describe_order(row)}\n{describe_outcome(season, outcome)}"
    }
  }
}

fn describe_outcome(season: Season, outcome: Outcome) -> Text {
  legacy = describe_booking(season, outcome.legacy)
  current = describe_booking(season, outcome.current)
  "    old: {legacy}\n    new: {current}\n"
}

fn describe_order(order: OrderRow) -> Text {
  "{order.liters} l of {order.measure} {order.species} at up to {order.max_moisture_percent}%"
}

fn describe_booking(season: Season, booking: Booking?) -> Text {
  booked = booking else return "refused"
  delivery = match booked.delivery {
    :made(date) => "delivered {date}"
    :expected(date) => "expected {date}"
    :undated => "waiting with no date"
  }

  lots = booked.lots.map(lot => "{safe(season.stacks[lot.stack].stack)} ({lot.liters} l)")
  "promised {booked.promised}, {delivery}, from {lots.join(" and ")}"
}

// A name can hold line breaks or escapes, which could forge lines of the report.
fn safe(name: Str) -> Text { printf.replace_control_chars(name) }
