// The steps of one day, which both books take side by side.
import time { Date }
import ./booking { Books, Outcome }
import ./ledger { Ledger, first_day, jumps_nobody, was_answered }
import ./old_ledger { OldLedger }
import ./old_yard { OldYard, Weather }
import ./outlook { Drying, Outlook }
import ./progress {
  adds_only_answers, closes_fairly, first_day_to_do, has_built_alike, has_cancelled_before,
  has_covered, has_heeded, has_list_for, has_orders_before, has_same_orders, has_stacks_before,
  has_told_of_day, is_forecast, is_ready_for, is_record_of, only_adds_orders, only_cancels,
}
import ./rules { are_pickups_on, current_of }
import ./season { Season, StackRow }
import ./stack { OrderId, StackId }

// An order has an event on the day that it's placed, and on each day that either book changes it.
pub type Event = built(StackId) | covered(StackId) | order(OrderId, Outcome)

pub type Yards {
  legacy: OldYard,
  old_ledger: OldLedger,
  pub readonly ledger: Ledger,
  today: Date,

  // Where each order stood at the end of the last day that was played.
  pub readonly outcomes: List<Outcome> = [],
  pub readonly turned_away: Map<OrderId, Books> = Map(),
  pub readonly journal: List<(Date, Event)> = [],
}

pub fn Yards.open(today: Date) -> Yards {
  Yards {
    legacy: OldYard.open(today),
    old_ledger: OldLedger.new(),
    ledger: Ledger.new(today.day_number()),
    today,
  }
}

pub fn Yards.play_day(edit self, season: Season, today: Date, weather: Weather) {
  proved require is_ready_for(@ledger, season, today.day_number())
  claim if succeeds { is_ready_for(@ledger, season, today.day_number() + 1) }
  claim if succeeds { is_record_of(@outcomes, @ledger) }
  claim if succeeds { adds_only_answers(old @ledger, @ledger) }
  claim if succeeds { closes_fairly(old @ledger, @ledger, season) }
  claim if succeeds { has_told_of_day(old @ledger, @ledger, season, today) }

  @today = today
  @build_and_cover(season)
  @cancel_orders(season)

  // Existing promises get first call on the wood, then the waiting list, and then new orders.
  stacks = season.stacks[..@ledger.book.stacks.size]
  @ledger.review(read_outlook(edit @legacy, stacks, today))
  @ledger.try_waiting_list()
  @place_orders(season)

  pickups = pickups_on(season, today)
  @old_ledger.send_out(edit @legacy, pickups, today)
  @ledger.send_out(pickups)
  @note_changes()
  @note_turned_away(pickups)
  @legacy.advance(weather)
}

fn Yards.build_and_cover(edit self, season: Season) {
  proved require has_stacks_before(@ledger, season, @today.day_number())
  claim if succeeds { has_stacks_before(@ledger, season, @today.day_number() + 1) }
  claim if succeeds {
    has_built_alike(old @ledger, @ledger) and has_covered(season.stacks, @today)
  }

  claim @today == old @today and has_same_orders(old @ledger, @ledger)

  for stack, row in season.stacks {
    invariant @today == old @today and has_same_orders(old @ledger, @ledger)
    invariant has_built_alike(old @ledger, @ledger) and has_covered(season.stacks[..stack], @today)
    invariant @ledger.book.stacks.size <= season.stacks.size
    invariant every at, other in season.stacks {
      (at < @ledger.book.stacks.size)
        == (other.built.day_number() < first_day_to_do(@today, at, stack))
    }

    invariant every at, added in @ledger.book.stacks {
      added.built == season.stacks[at].stacked_liters
    }

    if row.built == @today {
      @legacy.build(row.species, row.stacked_liters, row.moisture_percent)
      @ledger.add_stack(row.stacked_liters)
      @journal.push((@today, :built(stack)))
    }

    if row.covered == @today {
      @legacy.cover(stack)
      @journal.push((@today, :covered(stack)))
    }
  }
}

fn Yards.cancel_orders(edit self, season: Season) {
  proved require has_orders_before(@ledger.requests, season, @today.day_number())
  proved require has_cancelled_before(@ledger, season, @today.day_number())
  proved require has_list_for(@ledger, season, @today.day_number())
  claim has_list_for(@ledger, season, @today.day_number())
  claim if succeeds {
    has_cancelled_before(@ledger, season, @today.day_number() + 1)
  }

  claim @today == old @today and only_cancels(old @ledger, @ledger)

  for order, row in season.orders {
    invariant @today == old @today and only_cancels(old @ledger, @ledger)
    invariant has_list_for(@ledger, season, @today.day_number())
    invariant every at, other in season.orders {
      has_heeded(@ledger, at, other, first_day_to_do(@today, at, order))
    }

    if row.cancelled != @today { continue }
    @old_ledger.cancel(edit @legacy, order, @today)
    @ledger.cancel(order, @today)
  }
}

// Each stack's own species, and what Python now says of its moisture.
pub fn read_outlook(edit legacy: OldYard, stacks: [StackRow], today: Date) -> Outlook {
  claim if succeeds {
    result.today == today.day_number() and result.stacks.size == stacks.size
  }

  claim if succeeds {
    every at, drying in result.stacks {
      drying.species == stacks[at].species and is_forecast(at, drying)
    }
  }

  var outlook = Outlook { today: today.day_number(), stacks: [] }
  for stack, row in stacks {
    outlook.stacks.push(Drying { species: row.species, readings: legacy.forecast(stack) })
  }

  outlook
}

fn Yards.place_orders(edit self, season: Season) {
  proved require has_orders_before(@ledger.requests, season, @today.day_number())
  proved require has_list_for(@ledger, season, @today.day_number() + 1)
  proved require has_cancelled_before(@ledger, season, @today.day_number() + 1)
  proved require jumps_nobody(@ledger, @ledger.requests.size)
  claim if succeeds {
    has_orders_before(@ledger.requests, season, @today.day_number() + 1)
  }

  claim has_list_for(@ledger, season, @today.day_number() + 1)
  claim has_cancelled_before(@ledger, season, @today.day_number() + 1)

  claim @today == old @today and only_adds_orders(old @ledger, @ledger)
  claim every order in old @ledger.requests.size..@ledger.requests.size {
    was_answered(order, first_day(@ledger, order))
  }

  for order, row in season.orders {
    invariant @today == old @today and only_adds_orders(old @ledger, @ledger)
    invariant has_list_for(@ledger, season, @today.day_number() + 1)
    invariant has_cancelled_before(@ledger, season, @today.day_number() + 1)
    invariant jumps_nobody(@ledger, @ledger.requests.size)
    invariant every done in old @ledger.requests.size..@ledger.requests.size {
      was_answered(done, first_day(@ledger, done))
    }

    invariant @ledger.requests.size <= season.orders.size
    invariant every at, other in season.orders {
      (at < @ledger.requests.size)
        == (other.placed.day_number() < first_day_to_do(@today, at, order))
    }

    invariant every at, request in @ledger.requests { request == season.orders[at].request() }

    if row.placed != @today { continue }
    @old_ledger.place(edit @legacy, order, row.request())
    @ledger.place(row.request(), row.wait_until)
  }
}

// The orders whose customers come for their wood today.
fn pickups_on(season: Season, today: Date) -> List<OrderId> {
  claim are_pickups_on(result, season, today.day_number())

  List<OrderId>
    .filled_by(season.orders.size, order => order)
    .filter(order => season.orders[order].pickup == today)
}

fn Yards.note_changes(edit self) {
  claim is_record_of(@outcomes, @ledger) and identical(@ledger, old @ledger)

  bookings = @ledger.bookings()
  var outcomes = List<Outcome>()
  for order, current in bookings {
    invariant current_of(outcomes) == bookings[..order]

    outcome = Outcome { legacy: @old_ledger.bookings[order], current, wait: @ledger.waits[order] }
    if @outcomes.get(order) != outcome { @journal.push((@today, :order(order, outcome))) }
    outcomes.push(outcome)
  }

  @outcomes = outcomes
}

// Both books have sent out each of today's pickups that's dry, so any wood that's left is too wet.
fn Yards.note_turned_away(edit self, pickups: [OrderId]) {
  for order in pickups {
    if @outcomes[order].books_holding_wood() is some(books) { @turned_away[order] = books }
  }
}
