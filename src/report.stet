// Puts a replayed season into words.
import printf
import unicode
import ./booking { Booking, Outcome, differs }
import ./day { Event }
import ./replay { Replay }
import ./season { OrderRow, Season }
import ./stack { OrderId }
import ./wood

// The sections in turn, with a blank line between each two. Each ends with a line break of its own.
pub fn full_text(season: Season, played: Replay, has_journal: Bool) -> Text {
  var sections = List<Text>()
  if has_journal { sections.push(journal(season, played)) }
  sections.push(differences(season, played))
  if turned_away(season, played) is some(section) { sections.push(section) }
  if waiting_list(season, played) is some(section) { sections.push(section) }
  sections.push(unreserved(season, played))
  sections.join("\n")
}

// A heading with its lines indented below it, or none if there are no lines.
fn headed_list(heading: Str, lines: [Text]) -> Text? {
  if lines.is_empty() { return none }
  "{heading}:\n{lines.map(line => "  {line}\n").join("")}"
}

// Each customer's orders that differ, under the key of their name.
type Listing = Map<Text, List<OrderId>>

fn listing(orders: [OrderRow], outcomes: [Outcome]) -> Listing {
  require outcomes.size == orders.size

  // Every customer whose dates or stacks differ is listed, with each order that does.
  claim every order, outcome in outcomes {
    if differs(outcome) {
      result.get(unicode.name_key(orders[order].customer)) is some(listed) and listed.has(order)
    }
  }

  // Nobody else is, and no order is listed twice or under another's name.
  claim lists_only(result, orders, outcomes, outcomes.size)
  claim result.values().sum(listed => listed.size) == outcomes.count(outcome => differs(outcome))

  var customers = Listing()
  for order, outcome in outcomes {
    invariant every done in 0..order {
      if differs(outcomes[done]) {
        customers.get(unicode.name_key(orders[done].customer)) is some(listed) and listed.has(done)
      }
    }

    invariant lists_only(customers, orders, outcomes, order)
    invariant customers.values().sum(listed => listed.size)
      == outcomes[..order].count(done => differs(done))

    if difference(outcome) is not none {
      customers.get_or_insert(unicode.name_key(orders[order].customer), []).push(order)
    }
  }

  customers
}

// Whether each entry has some orders, all below `end`, that are that customer's and that differ.
spec fn lists_only(customers: Listing, orders: [OrderRow], outcomes: [Outcome], end: Int) -> Bool {
  end <= outcomes.size == orders.size and every customer, listed in customers {
    listed.size > 0
      and (every at in 1..listed.size { listed[at - 1] < listed[at] })
      and every order in listed {
        order < end
          and differs(outcomes[order])
          and unicode.name_key(orders[order].customer) == customer
      }
  }
}

// Lists each customer with the orders that differ, in the order that the first of those were
// placed.
fn differences(season: Season, played: Replay) -> Text {
  customers = listing(season.orders, played.outcomes).values()
  count = customers.sum(listed => listed.size)
  var text =
    "Orders that differ from {season.first} to {season.last}: {count} of {season.orders.size}\n"
  for listed in customers {
    text.add("\n{safe(season.orders[listed[0]].customer)}\n")
    for order in listed {
      row = season.orders[order]
      outcome = played.outcomes[order]
      what = difference(outcome) else panic("only orders that differ are listed")
      text.add("  Ordered {row.placed}, {describe_order(row)}: {what}\n")
      text.add(describe_outcome(season, outcome))
    }
  }

  text
}

fn difference(outcome: Outcome) -> Str? {
  claim (result is not none) == differs(outcome)

  match (outcome.dates_differ(), outcome.stacks_differ()) {
    (true, true) => "dates and stacks differ"
    (true, false) => "dates differ"
    (false, true) => "stacks differ"
    (false, false) => none
  }
}

// The pickups that found wet wood, in the order placed, if any did.
fn turned_away(season: Season, played: Replay) -> Text? {
  var lines = List<Text>()
  for order, row in season.orders {
    books = match played.turned_away.get(order) {
      some(:legacy) => "the old book"
      some(:current) => "the new book"
      some(:both) => "both books"
      none => continue
    }

    came = row.pickup else panic("only a pickup is turned away")
    lines.push("{safe(row.customer)}, {describe_order(row)}: came {came}, too wet in {books}")
  }

  headed_list("Pickups turned away", lines)
}

// The orders that end the season on the waiting list, if any do.
fn waiting_list(season: Season, played: Replay) -> Text? {
  var lines = List<Text>()
  for order, outcome in played.outcomes {
    some(:until(last)) = outcome.wait else continue
    row = season.orders[order]
    dates = "ordered {row.placed}, waits until {last}"
    lines.push("{safe(row.customer)}, {describe_order(row)}: {dates}")
  }

  headed_list("Still on the waiting list", lines)
}

// The wood that the new book has left to sell, in both measures.
fn unreserved(season: Season, played: Replay) -> Text {
  var lines = List<Text>()
  for at, liters in played.unreserved {
    if liters == 0 { continue }
    row = season.stacks[at]
    loose = wood.loose_liters(liters)
    lines.push("{safe(row.stack)}: {liters} l of {row.species} stacked, or {loose} l loose")
  }

  headed_list("Left to sell", lines) else "No wood is left to sell.\n"
}

// Tells the season day by day, with both books side by side.
fn journal(season: Season, played: Replay) -> Text {
  played.journal.map(((date, event)) => "{date} {describe_event(season, event)}").join("")
}

fn describe_event(season: Season, event: Event) -> Text {
  match event {
    :built(stack) => {
      row = season.stacks[stack]
      "{safe(row.stack)} is built: {row.stacked_liters} l of {row.species} at {row.moisture_percent}%\n"
    }
    :covered(stack) => "{safe(season.stacks[stack].stack)} is moved under cover\n"
    :order(order, outcome) => {
      row = season.orders[order]
      "{safe(row.customer)}, {describe_order(row)}\n{describe_outcome(season, outcome)}"
    }
  }
}

fn describe_outcome(season: Season, outcome: Outcome) -> Text {
  legacy = describe_booking(season, outcome.legacy)
  current = match outcome.wait {
    some(:until(date)) => "on the waiting list until {date}"
    some(:left(date)) => "left the waiting list {date}"
    none => describe_booking(season, outcome.current)
  }

  "    old: {legacy}\n    new: {current}\n"
}

fn describe_order(order: OrderRow) -> Text {
  "{order.liters} l of {order.measure} {order.species} at up to {order.max_moisture_percent}%"
}

fn describe_booking(season: Season, booking: Booking?) -> Text {
  booked = booking else return "refused"
  delivery = match booked.delivery {
    :made(date) => "delivered {date}"
    :expected(date) => "expected {date}"
    :undated => "waiting with no date"
    :cancelled(date) => return "promised {booked.promised}, cancelled {date}"
  }

  lots = booked.lots.map(lot => "{safe(season.stacks[lot.stack].stack)} ({lot.liters} l)")
  "promised {booked.promised}, {delivery}, from {lots.join(" and ")}"
}

// A name can hold line breaks or escapes, which could forge lines of the report.
fn safe(name: Str) -> Text { printf.replace_control_chars(name) }
