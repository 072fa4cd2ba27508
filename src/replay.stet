// Plays a season through the Python module and the new book, a day at a time. Both see the same
// moisture, which is the module's, but each has its own copy of the wood to sell.
import time { Date }
import ./allocation { same_wood }
import ./book { Book, keeps_order }
import ./booking { Booking, Books, Outcome, Wait }
import ./ledger {
  Ledger, date_of, fills, first_day, has_nothing_due, is_dry, is_report_of, is_same_day,
  jumps_nobody, taken, was_answered,
}
import ./old_ledger { OldLedger }
import ./old_yard { Legacy, OldYard }
import ./outlook { Drying, Outlook }
import ./season { OrderRow, Season, StackRow }
import ./stack { OrderId, StackId }
import ./wood { Liters, Request }

// An order has an event on the day that it's placed, and on each day that either book changes it.
pub type Event = built(StackId) | covered(StackId) | order(OrderId, Outcome)

pub data Replay {
  // One for each of the season's orders.
  outcomes: List<Outcome>,

  // The new book's free wood in each stack when the season ends.
  unreserved: List<Liters>,

  // The orders whose wood was too wet for their pickup, and in which books.
  turned_away: Map<OrderId, Books> = Map(),

  journal: List<(Date, Event)>,
}

type Yards {
  legacy: OldYard,
  old_ledger: OldLedger,
  ledger: Ledger,
  today: Date,

  // Where each order stood at the end of the last day that was played.
  outcomes: List<Outcome> = [],
  turned_away: Map<OrderId, Books> = Map(),
  journal: List<(Date, Event)> = [],
}

pub fn play(season: Season) -> Replay {
  claim if succeeds {
    result.outcomes.size == season.orders.size and result.unreserved.size == season.stacks.size
  }

  // No stack is promised for more liters than it holds, and the rest of it is left to sell.
  claim if succeeds {
    every at, row in season.stacks {
      taken(current_of(result.outcomes), at) + result.unreserved[at] == row.stacked_liters
    }
  }

  // A promised order has all of its wood, unless it's cancelled. If it went out, that wood was dry
  // enough on the day.
  claim if succeeds {
    every order, row in season.orders {
      if result.outcomes[order].current is some(booking) {
        fills(booking, row.request(), season.stacks.size) and went_out_dry(booking, row.request())
      }
    }
  }

  // A cancelled order never goes out, and no other order is cancelled.
  claim if succeeds {
    every order, row in season.orders {
      if result.outcomes[order].current is some(booking) { heeds_cancellation(booking, row) }
    }
  }

  // No order goes out before the date first promised, except on the day of its own pickup.
  claim if succeeds {
    every order, row in season.orders {
      if result.outcomes[order].current is some(booking) { is_early_only_for_pickup(booking, row) }
    }
  }

  // Each day, both books send out wood, and are told of just that day's pickups.
  claim if succeeds {
    Ledger.send_due.calls.size == season.weather.size
      and Legacy.deliver.calls.size == season.weather.size
  }

  claim before Ledger.send_due(ledger, pickups) {
    ledger.book.outlook.today == model_day(season)
      and are_pickups_on(pickups, season, model_day(season))
  }

  claim before Legacy.deliver(_, pickups) { are_pickups_on(pickups, season, model_day(season)) }

  // An order that's willing to wait is never just refused, and stays listed for as long as it
  // asked.
  claim if succeeds {
    every order, outcome in result.outcomes {
      heeds_wait(outcome.wait, outcome.current is not none, season.orders[order])
        and if outcome.wait is some(:until(last)) {
          last > season.last and season.orders[order].cancelled is none
        }
    }
  }

  // Each order is put to the book on its own day, and again only while it's willing to wait. The
  // book's answer is the date first promised.
  claim before Ledger.place(ledger, _, _) {
    season.orders.get(ledger.requests.size) is some(row)
      and row.placed.day_number() == ledger.book.outlook.today
  }

  claim before Book.place(book, order, request) {
    season.orders.get(order) is some(row)
      and may_be_tried(row, book.outlook.today)
      and request == row.request()
  }

  claim if succeeds {
    every order, outcome in result.outcomes {
      was_answered(order, outcome.current?.promised.day_number())
    }
  }

  // Nobody is left waiting for a day that has come.
  claim if succeeds {
    every outcome in result.outcomes {
      if outcome.current?.delivery is some(:expected(date)) { date > season.last }
    }
  }

  // The module starts on the first day, and is given each day's weather in turn.
  claim Legacy.open.calls.size <= 1
  claim before Legacy.open(today) { today == season.first }
  claim before Legacy.advance(_, weather) {
    season.weather.get(Legacy.advance.calls.size) == weather
  }

  claim if succeeds { Legacy.advance.calls.size == season.weather.size }

  // It's told of each stack, roof and order as the files have it, and on its own day.
  claim before Legacy.build(_, species, liters, moisture) {
    season.stacks.get(Legacy.build.calls.size) is some(row)
      and row.built.day_number() == model_day(season)
      and (species, liters, moisture) == (row.species, row.stacked_liters, row.moisture_percent)
  }

  claim before Legacy.cover(_, stack) {
    season.stacks.get(stack) is some(row)
      and row.covered is some(date)
      and date.day_number() == model_day(season)
  }

  claim before Legacy.reserve(_, order, request) {
    season.orders.get(order) is some(row)
      and row.placed.day_number() == model_day(season)
      and request == row.request()
  }

  claim before Legacy.cancel(_, order) {
    season.orders.get(order) is some(row)
      and row.cancelled is some(date)
      and date.day_number() == model_day(season)
  }

  // So the moisture that the book gets for a day is that day's, with every stack and roof in place.
  claim before read_outlook(_, _, today) {
    today.day_number() == model_day(season) and has_told_of_stacks(season, today.day_number() + 1)
  }

  var yards = Yards {
    legacy: OldYard.open(season.first),
    old_ledger: OldLedger.new(),
    ledger: Ledger.new(season.first.day_number()),
    today: season.first,
  }

  for at, weather in season.weather {
    invariant has_stacks_before(yards.ledger, season, season.first.day_number() + at)
    invariant has_orders_before(yards.ledger.requests, season, season.first.day_number() + at)
    invariant Legacy.advance.calls.size == at
      and Legacy.build.calls.size == yards.ledger.book.stacks.size
    invariant Ledger.send_due.calls.size == at and Legacy.deliver.calls.size == at
    invariant has_told_of_stacks(season, season.first.day_number() + at)
    invariant every order in 0..yards.ledger.requests.size {
      was_answered(order, first_day(yards.ledger, order))
    }

    invariant has_nothing_due(yards.ledger, season.first.day_number() + at - 1)
    invariant is_report_of(current_of(yards.outcomes), yards.ledger)
    invariant wait_of(yards.outcomes) == yards.ledger.waits
    invariant has_cancelled_before(yards.ledger, season, season.first.day_number() + at)
    invariant has_list_for(yards.ledger, season, season.first.day_number() + at)
    invariant every order, closed in yards.ledger.closed {
      if closed is some(booking) { went_out_dry(booking, yards.ledger.requests[order]) }
    }

    invariant every order, closed in yards.ledger.closed {
      if closed is some(booking) { is_early_only_for_pickup(booking, season.orders[order]) }
    }

    yards.today = date_of(season.first.day_number() + at)
    yards.build_and_cover(season)
    yards.cancel_orders(season)

    // Existing promises get first call on the wood, then the waiting list, and then new orders.
    stacks = season.stacks[..yards.ledger.book.stacks.size]
    yards.ledger.review(read_outlook(edit yards.legacy, stacks, yards.today))
    yards.ledger.try_waiting_list()
    yards.place_orders(season)

    pickups = pickups_on(season, yards.today)
    yards.old_ledger.send_out(edit yards.legacy, pickups, yards.today)
    yards.ledger.send_due(pickups)
    yards.note_changes()
    yards.note_turned_away(pickups)
    yards.legacy.advance(weather)
  }

  Replay {
    outcomes: yards.outcomes,
    unreserved: yards.ledger.book.stacks.map(stack => stack.free),
    turned_away: yards.turned_away,
    journal: yards.journal,
  }
}

spec fn current_of(outcomes: [Outcome]) -> [Booking?] { outcomes.map(outcome => outcome.current) }

spec fn wait_of(outcomes: [Outcome]) -> [Wait?] { outcomes.map(outcome => outcome.wait) }

// Whether a delivery's wood suited the order, by what Python said of it on the day that it left.
spec fn went_out_dry(booking: Booking, request: Request) -> Bool {
  if booking.delivery is :made(date) {
    any read_outlook returned outlook {
      outlook.today == date.day_number() and is_dry(booking.lots, request, outlook)
    }
  }
}

spec fn is_early_only_for_pickup(booking: Booking, row: OrderRow) -> Bool {
  if booking.delivery is :made(date) and date.day_number() < booking.promised.day_number() {
    row.pickup is some(pickup) and pickup.day_number() == date.day_number()
  }
}

// Whether a booking ends as its row says: cancelled on that day, unless it went out before.
spec fn heeds_cancellation(booking: Booking, row: OrderRow) -> Bool {
  match booking.delivery {
    :cancelled(date) => row.cancelled == date
    :made(date) => if row.cancelled is some(cancelled) {
      date.day_number() < cancelled.day_number()
    }
    :expected(_) | :undated => row.cancelled is none
  }
}

// Whether each cancellation before this day has been carried out.
spec fn has_cancelled_before(ledger: Ledger, season: Season, day: Int) -> Bool {
  every order, row in season.orders { has_heeded(ledger, order, row, day) }
}

spec fn has_heeded(ledger: Ledger, order: OrderId, row: OrderRow, day: Int) -> Bool {
  (if ledger.closed.get(order) is some(some(booking)) { heeds_cancellation(booking, row) })
    and if row.cancelled is some(date) and date.day_number() < day {
      not ledger.book.promises.has(order) and ledger.waits.get(order) is not some(some(:until(_)))
    }
}

// Whether an order has waited as its row says: until it was promised or cancelled, or its last day.
spec fn heeds_wait(wait: Wait?, is_promised: Bool, row: OrderRow) -> Bool {
  last = row.wait_until else return wait is none
  match wait {
    none => is_promised
    some(:until(date)) => not is_promised and date == last
    some(:left(date)) => not is_promised
      and date.day_number() == min(last.day_number(), (row.cancelled else last).day_number())
  }
}

// Whether each order has waited as its row says, and those on the list are willing to on this day.
spec fn has_list_for(ledger: Ledger, season: Season, day: Int) -> Bool {
  ledger.waits.size <= season.orders.size and every order, wait in ledger.waits {
    heeds_wait(wait, first_day(ledger, order) is not none, season.orders[order])
      and if wait is some(:until(last)) { last.day_number() >= day }
  }
}

spec fn may_be_tried(row: OrderRow, day: Int) -> Bool {
  row.placed.day_number() <= day <= (row.wait_until else row.placed).day_number()
    and if row.cancelled is some(cancelled) { day < cancelled.day_number() }
}

// The day that the module has been brought to.
spec fn model_day(season: Season) -> Int { season.first.day_number() + Legacy.advance.calls.size }

// Whether the module has been told of each stack that was built or covered before this day.
spec fn has_told_of_stacks(season: Season, day: Int) -> Bool {
  every at, row in season.stacks {
    (row.built.day_number() >= day or at < Legacy.build.calls.size)
      and if row.covered is some(date) and date.day_number() < day {
        Legacy.cover(stack: at) called
      }
  }
}

// Whether the book has just the stacks that were built before this day, each with its own size.
spec fn has_stacks_before(ledger: Ledger, season: Season, day: Int) -> Bool {
  ledger.book.stacks.size <= season.stacks.size
    and (every at, row in season.stacks {
      (at < ledger.book.stacks.size) == (row.built.day_number() < day)
    })
    and every at, stack in ledger.book.stacks { stack.built == season.stacks[at].stacked_liters }
}

// Whether these are just the orders that were placed before this day.
spec fn has_orders_before(requests: [Request], season: Season, day: Int) -> Bool {
  requests.size <= season.orders.size
    and (every at, row in season.orders { (at < requests.size) == (row.placed.day_number() < day) })
    and every at, request in requests { request == season.orders[at].request() }
}

fn Yards.build_and_cover(edit self, season: Season) {
  proved require has_stacks_before(@ledger, season, @today.day_number())
  claim if succeeds { has_stacks_before(@ledger, season, @today.day_number() + 1) }
  claim if succeeds { has_covered(season.stacks, @today) }
  claim @today == old @today and has_same_orders(old @ledger, @ledger)

  for stack, row in season.stacks {
    invariant @today == old @today and has_same_orders(old @ledger, @ledger)
    invariant has_covered(season.stacks[..stack], @today)
    invariant @ledger.book.stacks.size <= season.stacks.size
    invariant every at, other in season.stacks {
      (at < @ledger.book.stacks.size)
        == (other.built.day_number() < @today.day_number() + if at < stack { 1 } else { 0 })
    }

    invariant every at, added in @ledger.book.stacks {
      added.built == season.stacks[at].stacked_liters
    }

    if row.built == @today {
      @legacy.build(row.species, row.stacked_liters, row.moisture_percent)
      @ledger.add_stack(row.stacked_liters)
      @journal.push((@today, :built(stack)))
    }

    if row.covered == @today {
      @legacy.cover(stack)
      @journal.push((@today, :covered(stack)))
    }
  }
}

spec fn has_same_orders(before: Ledger, after: Ledger) -> Bool {
  after.requests == before.requests
    and after.closed == before.closed
    and after.waits == before.waits
    and identical(after.book.promises, before.book.promises)
}

spec fn has_covered(stacks: [StackRow], today: Date) -> Bool {
  every at, row in stacks {
    if row.covered == today { Legacy.cover(stack: at) called }
  }
}

fn Yards.cancel_orders(edit self, season: Season) {
  proved require has_orders_before(@ledger.requests, season, @today.day_number())
  proved require has_cancelled_before(@ledger, season, @today.day_number())
  proved require has_list_for(@ledger, season, @today.day_number())
  claim has_list_for(@ledger, season, @today.day_number())
  claim if succeeds {
    has_cancelled_before(@ledger, season, @today.day_number() + 1)
  }

  claim @today == old @today and only_cancels(old @ledger, @ledger)

  for order, row in season.orders {
    invariant @today == old @today and only_cancels(old @ledger, @ledger)
    invariant has_list_for(@ledger, season, @today.day_number())
    invariant every at, other in season.orders {
      has_heeded(@ledger, at, other, @today.day_number() + if at < order { 1 } else { 0 })
    }

    if row.cancelled != @today { continue }
    @old_ledger.cancel(edit @legacy, order, @today)
    @ledger.cancel(order, @today)
  }
}

// Whether each order was first promised the same day in both, and nothing more has gone out.
spec fn only_cancels(before: Ledger, after: Ledger) -> Bool {
  is_same_day(before, after) and every order, closed in after.closed {
    first_day(after, order) == first_day(before, order)
      and (closed == before.closed[order] or closed?.delivery is some(:cancelled(_)))
  }
}

// Each stack's own species, and what Python now says of its moisture.
fn read_outlook(edit legacy: OldYard, stacks: [StackRow], today: Date) -> Outlook {
  claim if succeeds {
    result.today == today.day_number() and result.stacks.size == stacks.size
  }

  claim if succeeds {
    every at, drying in result.stacks {
      drying.species == stacks[at].species and is_forecast(at, drying)
    }
  }

  var outlook = Outlook { today: today.day_number(), stacks: [] }
  for stack, row in stacks {
    outlook.stacks.push(Drying { species: row.species, readings: legacy.forecast(stack) })
  }

  outlook
}

spec fn is_forecast(stack: Int, drying: Drying) -> Bool {
  any Legacy.forecast(_, asked) returned readings { asked == stack and readings == drying.readings }
}

fn Yards.place_orders(edit self, season: Season) {
  proved require has_orders_before(@ledger.requests, season, @today.day_number())
  proved require has_list_for(@ledger, season, @today.day_number() + 1)
  proved require has_cancelled_before(@ledger, season, @today.day_number() + 1)
  proved require jumps_nobody(@ledger, @ledger.requests.size)
  claim if succeeds {
    has_orders_before(@ledger.requests, season, @today.day_number() + 1)
  }

  claim has_list_for(@ledger, season, @today.day_number() + 1)
  claim has_cancelled_before(@ledger, season, @today.day_number() + 1)

  claim @today == old @today and only_adds_orders(old @ledger, @ledger)
  claim every order in old @ledger.requests.size..@ledger.requests.size {
    was_answered(order, first_day(@ledger, order))
  }

  for order, row in season.orders {
    invariant @today == old @today and only_adds_orders(old @ledger, @ledger)
    invariant has_list_for(@ledger, season, @today.day_number() + 1)
    invariant has_cancelled_before(@ledger, season, @today.day_number() + 1)
    invariant jumps_nobody(@ledger, @ledger.requests.size)
    invariant every done in old @ledger.requests.size..@ledger.requests.size {
      was_answered(done, first_day(@ledger, done))
    }

    invariant @ledger.requests.size <= season.orders.size
    invariant every at, other in season.orders {
      (at < @ledger.requests.size)
        == (other.placed.day_number() < @today.day_number() + if at < order { 1 } else { 0 })
    }

    invariant every at, request in @ledger.requests { request == season.orders[at].request() }

    if row.placed != @today { continue }
    @old_ledger.place(edit @legacy, order, row.request())
    @ledger.place(row.request(), row.wait_until)
  }
}

// A new order never pushes back a date already promised to someone else, or moves their wood.
spec fn only_adds_orders(before: Ledger, after: Ledger) -> Bool {
  identical(after.book.outlook, before.book.outlook)
    and same_wood(before.book.stacks, after.book.stacks)
    and before.requests.is_prefix_of(after.requests)
    and before.waits.is_prefix_of(after.waits)
    and (every order, closed in after.closed { closed == (before.closed.get(order) else none) })
    and every order in 0..before.requests.size { keeps_order(before.book, after.book, order) }
}

// The orders whose customers come for their wood today.
fn pickups_on(season: Season, today: Date) -> List<OrderId> {
  claim are_pickups_on(result, season, today.day_number())

  List<OrderId>
    .filled_by(season.orders.size, order => order)
    .filter(order => season.orders[order].pickup == today)
}

spec fn are_pickups_on(orders: [OrderId], season: Season, day: Int) -> Bool {
  every order, row in season.orders {
    orders.has(order) == (row.pickup is some(date) and date.day_number() == day)
  }
}

fn Yards.note_changes(edit self) {
  claim is_report_of(current_of(@outcomes), @ledger) and identical(@ledger, old @ledger)
  claim wait_of(@outcomes) == @ledger.waits

  bookings = @ledger.bookings()
  var outcomes = List<Outcome>()
  for order, current in bookings {
    invariant current_of(outcomes) == bookings[..order]

    outcome = Outcome { legacy: @old_ledger.bookings[order], current, wait: @ledger.waits[order] }
    if @outcomes.get(order) != outcome { @journal.push((@today, :order(order, outcome))) }
    outcomes.push(outcome)
  }

  @outcomes = outcomes
}

// Both books have sent out each of today's pickups that's dry, so any wood that's left is too wet.
fn Yards.note_turned_away(edit self, pickups: [OrderId]) {
  for order in pickups {
    if @outcomes[order].books_holding_wood() is some(books) { @turned_away[order] = books }
  }
}
