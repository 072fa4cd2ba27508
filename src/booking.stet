// Where an order stands with either book, and when a customer would notice a difference.
import time { Date }
import ./book { Lot }

pub type Delivery = made(Date) | expected(Date) | undated | cancelled(Date)

// `promised` is the date that the customer was first given. A cancelled order has
// no lots.
pub data Booking { promised: Date, delivery: Delivery, lots: List<Lot> }

// Where an order that has had no promise stands with the waiting list.
pub type Wait = until(Date) | left(Date)

// What the two books made of one order. One with no booking was never promised, and counts as
// refused even if the new book put it on the waiting list.
pub data Outcome { legacy: Booking?, current: Booking?, wait: Wait? = none }

pub type Books = legacy | current | both

// The books that still hold wood for the order, if either does.
pub fn Outcome.books_holding_wood(self) -> Books? {
  match (holds_wood(@legacy), holds_wood(@current)) {
    (true, true) => :both
    (true, false) => :legacy
    (false, true) => :current
    (false, false) => none
  }
}

fn holds_wood(booking: Booking?) -> Bool { booking?.delivery is some(:expected(_) | :undated) }

// Whether the customer would notice which book took the order, as NOTES.md words it.
pub spec fn differs(outcome: Outcome) -> Bool {
  has_other_dates(outcome) or has_other_stacks(outcome)
}

pub spec fn has_other_dates(outcome: Outcome) -> Bool {
  match (outcome.legacy, outcome.current) {
    (some(legacy), some(current)) =>
      legacy.promised != current.promised or legacy.delivery != current.delivery
    (none, none) => false
    else => true
  }
}

pub spec fn has_other_stacks(outcome: Outcome) -> Bool {
  any stack: Int {
    draws_on(outcome.legacy, stack) != draws_on(outcome.current, stack)
  }
}

spec fn draws_on(booking: Booking?, stack: Int) -> Bool {
  booking is some(booked) and any lot in booked.lots { lot.stack == stack }
}

pub fn Outcome.dates_differ(self) -> Bool {
  claim result == has_other_dates(self)

  @legacy?.promised != @current?.promised or @legacy?.delivery != @current?.delivery
}

// Liters aren't compared, since the two convert nearly every loose order differently.
pub fn Outcome.stacks_differ(self) -> Bool {
  claim result == has_other_stacks(self)

  stacks_of(@legacy) != stacks_of(@current)
}

fn stacks_of(booking: Booking?) -> Set<Int> {
  claim every stack: Int { result.has(stack) == draws_on(booking, stack) }

  var stacks = Set<Int>()
  if booking is some(booked) {
    for lot in booked.lots { stacks.add(lot.stack) }
  }

  stacks
}

test "dates and stacks count as differences, but liters don't" {
  monday = Date { year: 2026, month: 9, day: 7 }
  friday = Date { year: 2026, month: 9, day: 11 }
  lot = Lot { stack: 0, liters: 700 }
  legacy = Booking { promised: monday, delivery: :made(friday), lots: [lot] }
  (current, dates, stacks): (Booking?, Bool, Bool) = each(
    (legacy, false, false),
    (Booking { ..legacy, lots: [Lot { stack: 0, liters: 667 }] }, false, false),
    (Booking { ..legacy, lots: [lot, Lot { stack: 1, liters: 1 }] }, false, true),
    (Booking { ..legacy, promised: friday }, true, false),
    (Booking { ..legacy, delivery: :made(monday) }, true, false),
    (Booking { ..legacy, delivery: :undated }, true, false),
    (none, true, true),
  )
  outcome = Outcome { legacy, current }
  expect outcome.dates_differ() == dates and outcome.stacks_differ() == stacks
}

test "an order that both refuse doesn't differ" {
  outcome = Outcome { legacy: none, current: none }
  expect not outcome.dates_differ() and not outcome.stacks_differ()
}
