// How far a season has got, and what each step of a day leaves alone. The proof of the rules in
// rules.stet carries these facts from one step to the next.
import time { Date }
import ./allocation { same_wood }
import ./book { keeps_order }
import ./booking { Outcome, Wait }
import ./ledger { Ledger, first_day, is_same_day }
import ./old_yard { Legacy }
import ./rules { heeds_cancellation, heeds_wait }
import ./season { OrderRow, Season, StackRow }
import ./stack { OrderId }
import ./wood { Request }

// Whether the book has just the stacks that were built before this day, each with its own size.
pub spec fn has_stacks_before(ledger: Ledger, season: Season, day: Int) -> Bool {
  ledger.book.stacks.size <= season.stacks.size
    and (every at, row in season.stacks {
      (at < ledger.book.stacks.size) == (row.built.day_number() < day)
    })
    and every at, stack in ledger.book.stacks { stack.built == season.stacks[at].stacked_liters }
}

pub spec fn has_covered(stacks: [StackRow], today: Date) -> Bool {
  every at, row in stacks {
    if row.covered == today { Legacy.cover(stack: at) called }
  }
}

// Whether these are just the orders that were placed before this day.
pub spec fn has_orders_before(requests: [Request], season: Season, day: Int) -> Bool {
  requests.size <= season.orders.size
    and (every at, row in season.orders { (at < requests.size) == (row.placed.day_number() < day) })
    and every at, request in requests { request == season.orders[at].request() }
}

// Whether each cancellation before this day has been carried out.
pub spec fn has_cancelled_before(ledger: Ledger, season: Season, day: Int) -> Bool {
  every order, row in season.orders { has_heeded(ledger, order, row, day) }
}

pub spec fn has_heeded(ledger: Ledger, order: OrderId, row: OrderRow, day: Int) -> Bool {
  (if ledger.closed.get(order) is some(some(booking)) { heeds_cancellation(booking, row) })
    and if row.cancelled is some(date) and date.day_number() < day {
      not ledger.book.promises.has(order) and ledger.waits.get(order) is not some(some(:until(_)))
    }
}

// Whether each order has waited as its row says, and those on the list are willing to on this day.
pub spec fn has_list_for(ledger: Ledger, season: Season, day: Int) -> Bool {
  ledger.waits.size <= season.orders.size and every order, wait in ledger.waits {
    heeds_wait(wait, first_day(ledger, order) is not none, season.orders[order])
      and if wait is some(:until(last)) { last.day_number() >= day }
  }
}

pub spec fn wait_of(outcomes: [Outcome]) -> [Wait?] { outcomes.map(outcome => outcome.wait) }

pub spec fn has_same_orders(before: Ledger, after: Ledger) -> Bool {
  after.requests == before.requests
    and after.closed == before.closed
    and after.waits == before.waits
    and identical(after.book.promises, before.book.promises)
}

// Whether each order was first promised the same day in both, and nothing more has gone out.
pub spec fn only_cancels(before: Ledger, after: Ledger) -> Bool {
  is_same_day(before, after) and every order, closed in after.closed {
    first_day(after, order) == first_day(before, order)
      and (closed == before.closed[order] or closed?.delivery is some(:cancelled(_)))
  }
}

// A new order never pushes back a date already promised to someone else, or moves their wood.
pub spec fn only_adds_orders(before: Ledger, after: Ledger) -> Bool {
  identical(after.book.outlook, before.book.outlook)
    and same_wood(before.book.stacks, after.book.stacks)
    and before.requests.is_prefix_of(after.requests)
    and before.waits.is_prefix_of(after.waits)
    and (every order, closed in after.closed { closed == (before.closed.get(order) else none) })
    and every order in 0..before.requests.size { keeps_order(before.book, after.book, order) }
}
