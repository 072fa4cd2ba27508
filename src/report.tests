// These tests give the report drawn outcomes, so every kind of difference comes up often.
import time { Date }
import ./book { Lot }
import ./samples

// Two spellings of each of three customers, so names 2n and 2n + 1 are the same person.
const names = ["Mari", "MARI", "Ülo Saar", "ülo saar", "Ulo Saar", "ulo SAAR"]
const stack_names = ["A", "B", "C"]

type Name = Int where 0 <= it <= 5
type OneOrTwo = Int where 1 <= it <= 2
type SomeDelivery = made(OneOrTwo) | expected(OneOrTwo) | undated | cancelled(OneOrTwo)
type SomeStacks = Int where 1 <= it <= 7  // A bit for each stack.

data SomeBooking {
  promised: OneOrTwo,
  delivery: SomeDelivery,
  stacks: SomeStacks,
  liters: OneOrTwo,
}

// How the new book's booking is made from the old module's. Most are near misses.
type Change =
  | same
  | promised(OneOrTwo)
  | delivery(SomeDelivery)
  | stacks(SomeStacks)
  | liters(OneOrTwo)
  | all(SomeBooking?)

data SomeOrder { name: Name, legacy: SomeBooking?, change: Change }

fn SomeOrder.current(self) -> SomeBooking? {
  match @change {
    :same => @legacy
    :promised(promised) => SomeBooking { ..try @legacy, promised }
    :delivery(delivery) => SomeBooking { ..try @legacy, delivery }
    :stacks(stacks) => SomeBooking { ..try @legacy, stacks }
    :liters(liters) => SomeBooking { ..try @legacy, liters }
    :all(other) => other
  }
}

fn april(day: OneOrTwo) -> Date { Date { year: 2026, month: 4, day } }

fn SomeBooking.stack_list(self) -> List<Int> {
  if @delivery is :cancelled(_) { return [] }
  [0, 1, 2].filter(at => (@stacks >> at) % 2 == 1)
}

fn SomeBooking.booking(self) -> Booking {
  Booking {
    promised: april(@promised),
    delivery: match @delivery {
      :made(day) => :made(april(day))
      :expected(day) => :expected(april(day))
      :undated => :undated
      :cancelled(day) => :cancelled(april(day))
    },
    lots: @stack_list().map(stack => Lot { stack, liters: @liters }),
  }
}

// Order n is for n + 1 liters, so that its line can be told from the others.
fn report_on(orders: [SomeOrder]) -> Text {
  var stacks_file = copy samples.stacks_header, orders_file = copy samples.orders_header
  for name in stack_names { stacks_file.add("{name},birch,2026-04-01,100,20,\n") }
  for at, order in orders {
    orders_file.add("{names[order.name]},2026-04-01,birch,{at + 1},stacked,20,\n")
  }

  season = Season.read(samples.weather_by_month([samples.april]), stacks_file, orders_file)
  outcomes = orders.map(order => Outcome {
    legacy: order.legacy?.booking(),
    current: order.current()?.booking(),
  })

  differences(season, Replay { outcomes, unreserved: [], turned_away: Map(), journal: [] })
}

// The three lines that an order should have, or none if it shouldn't be listed.
fn expected_lines(order: SomeOrder, liters: Int) -> Text? {
  what = match (order.legacy, order.current()) {
    (none, none) => return none
    (some(a), some(b)) => {
      has_same_dates = a.promised == b.promised and a.delivery == b.delivery
      has_same_stacks = a.stack_list() == b.stack_list()
      if has_same_dates and has_same_stacks { return none }
      if has_same_dates { "stacks" } else if has_same_stacks { "dates" } else { "dates and stacks" }
    }
    (some(only), none) | (none, some(only)) => if only.delivery is :cancelled(_) {
      "dates"
    } else {
      "dates and stacks"
    }
  }

  """
    \n  Ordered 2026-04-01, {liters} l of stacked birch at up to 20.0%: {what} differ
        old: {expected_words(order.legacy)}
        new: {expected_words(order.current())}
    """
}

fn expected_words(booking: SomeBooking?) -> Text {
  booked = booking else return "refused"
  delivery = match booked.delivery {
    :made(day) => "delivered 2026-04-0{day}"
    :expected(day) => "expected 2026-04-0{day}"
    :undated => "waiting with no date"
    :cancelled(day) => return "promised 2026-04-0{booked.promised}, cancelled 2026-04-0{day}"
  }

  lots = booked.stack_list().map(at => "{stack_names[at]} ({booked.liters} l)")
  "promised 2026-04-0{booked.promised}, {delivery}, from {lots.join(" and ")}"
}

test "the report has each customer who differs, with just the orders that do" (
  orders: List<SomeOrder>,
) {
  var people = List<Int>(), entries = List<Text>(), count = 0
  for at, order in orders {
    lines = expected_lines(order, at + 1) else continue
    count += 1
    if people.find(order.name / 2) is some(entry) {
      entries[entry].add(lines)
    } else {
      people.push(order.name / 2)
      entries.push("{names[order.name]}{lines}")
    }
  }

  paragraphs = report_on(orders).trim_suffix("\n").split_text("\n\n").map(text => Text(text))
  expect paragraphs[0]
    == "Orders that differ from 2026-04-01 to 2026-04-30: {count} of {orders.size}"
  expect paragraphs[1..] == entries
}

test "what's left to sell has each stack's own name and species, unless it's sold out" {
  rows = "A,birch,2026-04-01,9,20,\nB,alder,2026-04-01,9,20,\nC,birch,2026-04-01,9,20,"
  season = Season.read(
    samples.weather_by_month([samples.april]),
    samples.stacks_header + rows,
    samples.orders_header,
  )
  expect unreserved(season, Replay {
    outcomes: [],
    unreserved: [0, 1, 9],
    turned_away: Map(),
    journal: [],
  }) == """
    Left to sell:
      B: 1 l of alder stacked, or 1 l loose
      C: 9 l of birch stacked, or 13 l loose

    """
}
