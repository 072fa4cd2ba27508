// How far a season has got, and what each step of a day leaves alone. The proof of the rules in
// rules.stet carries these facts from one step to the next.
import time { Date }
import ./allocation { same_wood }
import ./book { keeps_order }
import ./booking { Booking, Outcome, Wait }
import ./ledger {
  Ledger, first_day, has_nothing_due, is_report_of, is_same_day, is_told, was_answered,
}
import ./old_yard { Legacy }
import ./outlook { Drying }
import ./rules {
  current_of, has_sent_out_on, has_told_of_stacks, heeds_cancellation, heeds_wait,
  is_early_only_for_pickup, went_out_dry,
}
import ./season { OrderRow, Season, StackRow }
import ./stack { OrderId }
import ./wood { Request }

// Whether the ledger is as it should be on the morning of this day.
pub spec fn is_ready_for(ledger: Ledger, season: Season, day: Int) -> Bool {
  has_stacks_before(ledger, season, day)
    and has_orders_before(ledger.requests, season, day)
    and has_cancelled_before(ledger, season, day)
    and has_list_for(ledger, season, day)
    and has_nothing_due(ledger, day - 1)
}

// Whether the calls so far are those of this many whole days.
pub spec fn has_played(ledger: Ledger, season: Season, day_count: Int) -> Bool {
  Legacy.advance.calls.size == day_count
    and Legacy.build.calls.size == ledger.book.stacks.size
    and has_sent_out_on(day_count)
    and has_told_of_stacks(season, season.first.day_number() + day_count)
}

// The same, of the calls that one day makes.
pub spec fn has_told_of_day(before: Ledger, after: Ledger, season: Season, today: Date) -> Bool {
  Legacy.advance.calls.size == 1
    and has_built_alike(before, after)
    and has_sent_out_on(1)
    and has_covered(season.stacks, today)
}

// Whether the outcomes say where each order stands with the new book and its waiting list.
pub spec fn is_record_of(outcomes: [Outcome], ledger: Ledger) -> Bool {
  is_report_of(current_of(outcomes), ledger) and wait_of(outcomes) == ledger.waits
}

spec fn wait_of(outcomes: [Outcome]) -> [Wait?] { outcomes.map(outcome => outcome.wait) }

// Whether each order's first promise, or its lack of one, is an answer that the book gave.
pub spec fn has_only_answers(ledger: Ledger) -> Bool {
  every order in 0..ledger.requests.size { was_answered(order, first_day(ledger, order)) }
}

// The same, of the orders whose first promise isn't as it was before.
pub spec fn adds_only_answers(before: Ledger, after: Ledger) -> Bool {
  every order in 0..after.requests.size {
    (order < before.requests.size and first_day(after, order) == first_day(before, order))
      or was_answered(order, first_day(after, order))
  }
}

// Whether each order that has gone out was dry, and was early only for its pickup.
pub spec fn has_closed_fairly(ledger: Ledger, season: Season) -> Bool {
  every order, closed in ledger.closed {
    if closed is some(booking) { is_fair_end(booking, season, order) }
  }
}

// The same, of the orders that weren't closed before.
pub spec fn closes_fairly(before: Ledger, after: Ledger, season: Season) -> Bool {
  every order, closed in after.closed {
    if closed is some(booking) and before.closed.get(order) != some(closed) {
      is_fair_end(booking, season, order)
    }
  }
}

spec fn is_fair_end(booking: Booking, season: Season, order: OrderId) -> Bool {
  season.orders.get(order) is some(row)
    and went_out_dry(booking, row.request())
    and is_early_only_for_pickup(booking, row)
}

// The first day that's still to be done for a row, while a step goes through the rows in turn and
// has come to `next`. Today's work is done for the rows that it has passed, and not for the rest.
pub spec fn first_day_to_do(today: Date, row: Int, next: Int) -> Int {
  today.day_number() + if row < next { 1 } else { 0 }
}

// Whether the book has just the stacks that were built before this day, each with its own size.
pub spec fn has_stacks_before(ledger: Ledger, season: Season, day: Int) -> Bool {
  ledger.book.stacks.size <= season.stacks.size
    and (every at, row in season.stacks {
      (at < ledger.book.stacks.size) == (row.built.day_number() < day)
    })
    and every at, stack in ledger.book.stacks { stack.built == season.stacks[at].stacked_liters }
}

// Whether the module has been told of as many new stacks as the book has.
pub spec fn has_built_alike(before: Ledger, after: Ledger) -> Bool {
  before.book.stacks.size + Legacy.build.calls.size == after.book.stacks.size
}

pub spec fn has_covered(stacks: [StackRow], today: Date) -> Bool {
  every at, row in stacks {
    if row.covered == today { Legacy.cover(stack: at) called }
  }
}

// Whether these are just the orders that were placed before this day.
pub spec fn has_orders_before(requests: [Request], season: Season, day: Int) -> Bool {
  requests.size <= season.orders.size
    and (every at, row in season.orders { (at < requests.size) == (row.placed.day_number() < day) })
    and every at, request in requests { request == season.orders[at].request() }
}

// Whether each cancellation before this day has been carried out.
pub spec fn has_cancelled_before(ledger: Ledger, season: Season, day: Int) -> Bool {
  every order, row in season.orders { has_heeded(ledger, order, row, day) }
}

pub spec fn has_heeded(ledger: Ledger, order: OrderId, row: OrderRow, day: Int) -> Bool {
  (if ledger.closed.get(order) is some(some(booking)) { heeds_cancellation(booking, row) })
    and if row.cancelled is some(date) and date.day_number() < day {
      not ledger.book.promises.has(order) and ledger.waits.get(order) is not some(some(:until(_)))
    }
}

// Whether each order has waited as its row says, and those on the list are willing to on this day.
pub spec fn has_list_for(ledger: Ledger, season: Season, day: Int) -> Bool {
  ledger.waits.size <= season.orders.size and every order, wait in ledger.waits {
    heeds_wait(wait, first_day(ledger, order) is not none, season.orders[order])
      and if wait is some(:until(last)) { last.day_number() >= day }
  }
}

pub spec fn is_forecast(stack: Int, drying: Drying) -> Bool {
  any Legacy.forecast(_, asked) returned readings { asked == stack and readings == drying.readings }
}

pub spec fn has_same_orders(before: Ledger, after: Ledger) -> Bool {
  after.requests == before.requests
    and after.closed == before.closed
    and after.waits == before.waits
    and identical(after.book.promises, before.book.promises)
}

// Whether each order was first promised the same day in both, and nothing more has gone out.
pub spec fn only_cancels(before: Ledger, after: Ledger) -> Bool {
  is_same_day(before, after) and every order, closed in after.closed {
    first_day(after, order) == first_day(before, order)
      and (closed == before.closed[order] or closed?.delivery is some(:cancelled(_)))
  }
}

// A new order never pushes back a date already promised to someone else, or moves their wood.
pub spec fn only_adds_orders(before: Ledger, after: Ledger) -> Bool {
  identical(after.book.outlook, before.book.outlook)
    and same_wood(before.book.stacks, after.book.stacks)
    and before.requests.is_prefix_of(after.requests)
    and before.waits.is_prefix_of(after.waits)
    and (every order, closed in after.closed { closed == (before.closed.get(order) else none) })
    and every order in 0..before.requests.size { keeps_order(before.book, after.book, order) }
}

// Once the last day has been played, the ledger has every stack and order, and the outcomes tell
// of each order.
pub proof fn nothing_is_left_out(outcomes: [Outcome], ledger: Ledger, season: Season) {
  require is_ready_for(ledger, season, season.last.day_number() + 1)
  require is_record_of(outcomes, ledger)
  claim outcomes.size == season.orders.size and ledger.book.stacks.size == season.stacks.size
  claim every order, outcome in outcomes { is_told(outcome.current, ledger, order) }
}
