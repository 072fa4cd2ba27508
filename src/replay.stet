// Plays a season through the Python module and the new book, a day at a time. Both see the same
// moisture, which is the module's, but each has its own copy of the wood to sell.
import time { Date }
import ./book { Book }
import ./booking { Books, Outcome }
import ./ledger {
  Ledger, date_of, first_day, has_nothing_due, is_report_of, jumps_nobody, was_answered,
}
import ./old_ledger { OldLedger }
import ./old_yard { Legacy, OldYard }
import ./outlook { Drying, Outlook }
import ./progress {
  has_cancelled_before, has_covered, has_list_for, has_orders_before, has_same_orders,
  has_stacks_before, only_adds_orders, only_cancels, wait_of, has_heeded,
}
import ./rules {
  accounts_for_each_liter, are_pickups_on, covers_season, current_of, has_nothing_overdue,
  has_sent_out_on, has_told_of_stacks, has_whole_and_dry_orders, heeds_cancellations, heeds_waits,
  is_cancelled_today, is_covered_today, is_early_only_for_pickup, is_early_only_for_pickups,
  is_fair_try, is_model_ready, is_next_placed_today, is_next_stack, is_next_weather,
  is_placed_today, is_told_of_pickups, model_day, records_first_promises, went_out_dry,
}
import ./season { Season, StackRow }
import ./stack { OrderId, StackId }
import ./wood { Liters }

// An order has an event on the day that it's placed, and on each day that either book changes it.
pub type Event = built(StackId) | covered(StackId) | order(OrderId, Outcome)

pub data Replay {
  // One for each of the season's orders.
  outcomes: List<Outcome>,

  // The new book's free wood in each stack when the season ends.
  unreserved: List<Liters>,

  // The orders whose wood was too wet for their pickup, and in which books.
  turned_away: Map<OrderId, Books> = Map(),

  journal: List<(Date, Event)>,
}

type Yards {
  legacy: OldYard,
  old_ledger: OldLedger,
  ledger: Ledger,
  today: Date,

  // Where each order stood at the end of the last day that was played.
  outcomes: List<Outcome> = [],
  turned_away: Map<OrderId, Books> = Map(),
  journal: List<(Date, Event)> = [],
}

// rules.stet says what each of these claims means.
pub fn play(season: Season) -> Replay {
  // What's true of every stack and order when the season ends.
  claim if succeeds { covers_season(result, season) }
  claim if succeeds { accounts_for_each_liter(result, season) }
  claim if succeeds { has_whole_and_dry_orders(result, season) }
  claim if succeeds { heeds_cancellations(result, season) }
  claim if succeeds { heeds_waits(result, season) }
  claim if succeeds { is_early_only_for_pickups(result, season) }
  claim if succeeds { records_first_promises(result) }
  claim if succeeds { has_nothing_overdue(result, season) }

  // Each day, both books send out wood, and the module is given the weather.
  claim if succeeds { has_sent_out_on(season.weather.size) }
  claim if succeeds { Legacy.advance.calls.size == season.weather.size }

  // The new book is told of each thing on its own day, with that day's moisture.
  claim before read_outlook(_, _, today) { is_model_ready(season, today) }
  claim before Ledger.place(ledger, _, _) { is_next_placed_today(ledger, season) }
  claim before Book.place(book, order, request) { is_fair_try(book, season, order, request) }
  claim before Ledger.send_due(ledger, pickups) { is_told_of_pickups(ledger, season, pickups) }

  // The module starts on the first day, and is told of each thing as the files have it, on its day.
  claim Legacy.open.calls.size <= 1
  claim before Legacy.open(today) { today == season.first }
  claim before Legacy.build(_, species, liters, moisture) {
    is_next_stack(season, species, liters, moisture)
  }

  claim before Legacy.cover(_, stack) { is_covered_today(season, stack) }
  claim before Legacy.cancel(_, order) { is_cancelled_today(season, order) }
  claim before Legacy.reserve(_, order, request) { is_placed_today(season, order, request) }
  claim before Legacy.deliver(_, pickups) { are_pickups_on(pickups, season, model_day(season)) }
  claim before Legacy.advance(_, weather) { is_next_weather(season, weather) }

  var yards = Yards {
    legacy: OldYard.open(season.first),
    old_ledger: OldLedger.new(),
    ledger: Ledger.new(season.first.day_number()),
    today: season.first,
  }

  for at, weather in season.weather {
    invariant has_stacks_before(yards.ledger, season, season.first.day_number() + at)
    invariant has_orders_before(yards.ledger.requests, season, season.first.day_number() + at)
    invariant Legacy.advance.calls.size == at
      and Legacy.build.calls.size == yards.ledger.book.stacks.size
    invariant has_sent_out_on(at)
    invariant has_told_of_stacks(season, season.first.day_number() + at)
    invariant every order in 0..yards.ledger.requests.size {
      was_answered(order, first_day(yards.ledger, order))
    }

    invariant has_nothing_due(yards.ledger, season.first.day_number() + at - 1)
    invariant is_report_of(current_of(yards.outcomes), yards.ledger)
    invariant wait_of(yards.outcomes) == yards.ledger.waits
    invariant has_cancelled_before(yards.ledger, season, season.first.day_number() + at)
    invariant has_list_for(yards.ledger, season, season.first.day_number() + at)
    invariant every order, closed in yards.ledger.closed {
      if closed is some(booking) { went_out_dry(booking, yards.ledger.requests[order]) }
    }

    invariant every order, closed in yards.ledger.closed {
      if closed is some(booking) { is_early_only_for_pickup(booking, season.orders[order]) }
    }

    yards.today = date_of(season.first.day_number() + at)
    yards.build_and_cover(season)
    yards.cancel_orders(season)

    // Existing promises get first call on the wood, then the waiting list, and then new orders.
    stacks = season.stacks[..yards.ledger.book.stacks.size]
    yards.ledger.review(read_outlook(edit yards.legacy, stacks, yards.today))
    yards.ledger.try_waiting_list()
    yards.place_orders(season)

    pickups = pickups_on(season, yards.today)
    yards.old_ledger.send_out(edit yards.legacy, pickups, yards.today)
    yards.ledger.send_due(pickups)
    yards.note_changes()
    yards.note_turned_away(pickups)
    yards.legacy.advance(weather)
  }

  Replay {
    outcomes: yards.outcomes,
    unreserved: yards.ledger.book.stacks.map(stack => stack.free),
    turned_away: yards.turned_away,
    journal: yards.journal,
  }
}

fn Yards.build_and_cover(edit self, season: Season) {
  proved require has_stacks_before(@ledger, season, @today.day_number())
  claim if succeeds { has_stacks_before(@ledger, season, @today.day_number() + 1) }
  claim if succeeds { has_covered(season.stacks, @today) }
  claim @today == old @today and has_same_orders(old @ledger, @ledger)

  for stack, row in season.stacks {
    invariant @today == old @today and has_same_orders(old @ledger, @ledger)
    invariant has_covered(season.stacks[..stack], @today)
    invariant @ledger.book.stacks.size <= season.stacks.size
    invariant every at, other in season.stacks {
      (at < @ledger.book.stacks.size)
        == (other.built.day_number() < @today.day_number() + if at < stack { 1 } else { 0 })
    }

    invariant every at, added in @ledger.book.stacks {
      added.built == season.stacks[at].stacked_liters
    }

    if row.built == @today {
      @legacy.build(row.species, row.stacked_liters, row.moisture_percent)
      @ledger.add_stack(row.stacked_liters)
      @journal.push((@today, :built(stack)))
    }

    if row.covered == @today {
      @legacy.cover(stack)
      @journal.push((@today, :covered(stack)))
    }
  }
}

fn Yards.cancel_orders(edit self, season: Season) {
  proved require has_orders_before(@ledger.requests, season, @today.day_number())
  proved require has_cancelled_before(@ledger, season, @today.day_number())
  proved require has_list_for(@ledger, season, @today.day_number())
  claim has_list_for(@ledger, season, @today.day_number())
  claim if succeeds {
    has_cancelled_before(@ledger, season, @today.day_number() + 1)
  }

  claim @today == old @today and only_cancels(old @ledger, @ledger)

  for order, row in season.orders {
    invariant @today == old @today and only_cancels(old @ledger, @ledger)
    invariant has_list_for(@ledger, season, @today.day_number())
    invariant every at, other in season.orders {
      has_heeded(@ledger, at, other, @today.day_number() + if at < order { 1 } else { 0 })
    }

    if row.cancelled != @today { continue }
    @old_ledger.cancel(edit @legacy, order, @today)
    @ledger.cancel(order, @today)
  }
}

// Each stack's own species, and what Python now says of its moisture.
pub fn read_outlook(edit legacy: OldYard, stacks: [StackRow], today: Date) -> Outlook {
  claim if succeeds {
    result.today == today.day_number() and result.stacks.size == stacks.size
  }

  claim if succeeds {
    every at, drying in result.stacks {
      drying.species == stacks[at].species and is_forecast(at, drying)
    }
  }

  var outlook = Outlook { today: today.day_number(), stacks: [] }
  for stack, row in stacks {
    outlook.stacks.push(Drying { species: row.species, readings: legacy.forecast(stack) })
  }

  outlook
}

spec fn is_forecast(stack: Int, drying: Drying) -> Bool {
  any Legacy.forecast(_, asked) returned readings { asked == stack and readings == drying.readings }
}

fn Yards.place_orders(edit self, season: Season) {
  proved require has_orders_before(@ledger.requests, season, @today.day_number())
  proved require has_list_for(@ledger, season, @today.day_number() + 1)
  proved require has_cancelled_before(@ledger, season, @today.day_number() + 1)
  proved require jumps_nobody(@ledger, @ledger.requests.size)
  claim if succeeds {
    has_orders_before(@ledger.requests, season, @today.day_number() + 1)
  }

  claim has_list_for(@ledger, season, @today.day_number() + 1)
  claim has_cancelled_before(@ledger, season, @today.day_number() + 1)

  claim @today == old @today and only_adds_orders(old @ledger, @ledger)
  claim every order in old @ledger.requests.size..@ledger.requests.size {
    was_answered(order, first_day(@ledger, order))
  }

  for order, row in season.orders {
    invariant @today == old @today and only_adds_orders(old @ledger, @ledger)
    invariant has_list_for(@ledger, season, @today.day_number() + 1)
    invariant has_cancelled_before(@ledger, season, @today.day_number() + 1)
    invariant jumps_nobody(@ledger, @ledger.requests.size)
    invariant every done in old @ledger.requests.size..@ledger.requests.size {
      was_answered(done, first_day(@ledger, done))
    }

    invariant @ledger.requests.size <= season.orders.size
    invariant every at, other in season.orders {
      (at < @ledger.requests.size)
        == (other.placed.day_number() < @today.day_number() + if at < order { 1 } else { 0 })
    }

    invariant every at, request in @ledger.requests { request == season.orders[at].request() }

    if row.placed != @today { continue }
    @old_ledger.place(edit @legacy, order, row.request())
    @ledger.place(row.request(), row.wait_until)
  }
}

// The orders whose customers come for their wood today.
fn pickups_on(season: Season, today: Date) -> List<OrderId> {
  claim are_pickups_on(result, season, today.day_number())

  List<OrderId>
    .filled_by(season.orders.size, order => order)
    .filter(order => season.orders[order].pickup == today)
}

fn Yards.note_changes(edit self) {
  claim is_report_of(current_of(@outcomes), @ledger) and identical(@ledger, old @ledger)
  claim wait_of(@outcomes) == @ledger.waits

  bookings = @ledger.bookings()
  var outcomes = List<Outcome>()
  for order, current in bookings {
    invariant current_of(outcomes) == bookings[..order]

    outcome = Outcome { legacy: @old_ledger.bookings[order], current, wait: @ledger.waits[order] }
    if @outcomes.get(order) != outcome { @journal.push((@today, :order(order, outcome))) }
    outcomes.push(outcome)
  }

  @outcomes = outcomes
}

// Both books have sent out each of today's pickups that's dry, so any wood that's left is too wet.
fn Yards.note_turned_away(edit self, pickups: [OrderId]) {
  for order in pickups {
    if @outcomes[order].books_holding_wood() is some(books) { @turned_away[order] = books }
  }
}
