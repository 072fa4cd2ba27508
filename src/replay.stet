// Plays a season through the Python module and the new book, a day at a time. Both see the same
// moisture, which is the module's, but each has its own copy of the wood to sell.
import time { Date }
import ./book { Lot }
import ./booking { Booking, Outcome }
import ./ledger { Ledger, date_of }
import ./old_yard { OldYard }
import ./outlook { Drying, Outlook }
import ./season { Season }
import ./stack { OrderId, StackId }
import ./wood { Liters, Request }

// An order has an event on the day that it's placed, and on each day that either book changes it.
pub type Event = built(StackId) | covered(StackId) | order(OrderId, Outcome)

pub data Replay {
  // One for each of the season's orders.
  outcomes: List<Outcome>,

  // The new book's free wood in each stack when the season ends.
  unreserved: List<Liters>,

  journal: List<(Date, Event)>,
}

type Yards {
  legacy: OldYard,
  legacy_bookings: List<Booking?> = [],
  ledger: Ledger,
  today: Date,

  // Where each order stood at the end of the last day that was played.
  outcomes: List<Outcome> = [],
  journal: List<(Date, Event)> = [],
}

pub fn play(season: Season) -> Replay {
  var yards = Yards {
    legacy: OldYard.open(season.first),
    ledger: Ledger.new(season.first.day_number()),
    today: season.first,
  }

  for at, weather in season.weather {
    yards.today = date_of(season.first.day_number() + at)
    yards.build_and_cover(season)

    // Existing promises get first call on the wood, before the day's new orders.
    yards.review(season)
    for order, row in season.orders {
      if row.placed == yards.today { yards.place(order, row.request()) }
    }

    yards.deliver_legacy()
    yards.ledger.send_due()
    yards.note_changes()
    yards.legacy.advance(weather)
  }

  Replay {
    outcomes: yards.outcomes,
    unreserved: yards.ledger.book.stacks.map(stack => stack.free),
    journal: yards.journal,
  }
}

fn Yards.build_and_cover(edit self, season: Season) {
  for stack, row in season.stacks {
    if row.built == @today {
      @legacy.build(row.species, row.stacked_liters, row.moisture_percent)
      @ledger.add_stack(row.stacked_liters)
      @journal.push((@today, :built(stack)))
    }

    if row.covered == @today {
      @legacy.cover(stack)
      @journal.push((@today, :covered(stack)))
    }
  }
}

fn Yards.review(edit self, season: Season) {
  var stacks = List<Drying>()
  for stack in 0..@ledger.book.stacks.size {
    stacks.push(Drying { species: season.stacks[stack].species, readings: @legacy.forecast(stack) })
  }

  @ledger.review(Outlook { today: @today.day_number(), stacks })
}

fn Yards.place(edit self, order: OrderId, request: Request) {
  require order == @ledger.requests.size

  legacy = @legacy.reserve(order, request).map(reserved => Booking {
    promised: reserved.promised,
    delivery: :expected(reserved.promised),
    lots: [Lot { stack: reserved.stack, liters: reserved.liters }],
  })

  @legacy_bookings.push(legacy)
  @ledger.place(request)
}

fn Yards.deliver_legacy(edit self) {
  sent = @legacy.deliver()
  for order, edit legacy in @legacy_bookings {
    if edit legacy is some(booking) {
      if sent.has(order) {
        booking.delivery = :made(@today)
      } else if booking.delivery == :expected(@today) {
        booking.delivery = :undated  // The module never gives a second date.
      }
    }
  }
}

fn Yards.note_changes(edit self) {
  var outcomes = List<Outcome>()
  for order, current in take @ledger.bookings() {
    outcome = Outcome { legacy: @legacy_bookings[order], current }
    if @outcomes.get(order) != outcome { @journal.push((@today, :order(order, outcome))) }
    outcomes.push(outcome)
  }

  @outcomes = outcomes
}
