// Plays a season through the Python module and the new book, a day at a time. Both see the same
// moisture, which is the module's, but each has its own copy of the wood to sell.
import time { Date }
import ./book { Book, Lot }
import ./booking { Booking, Outcome }
import ./old_yard { OldYard }
import ./outlook { Day, Drying, Outlook }
import ./season { Season }
import ./stack { OrderId, StackId }
import ./wood { Liters, Request }

// An order has an event on the day that it's placed, and on each day that either book changes it.
pub type Event = built(StackId) | covered(StackId) | order(OrderId, Outcome)

pub data Replay {
  // One for each of the season's orders.
  outcomes: List<Outcome>,

  // The new book's free wood in each stack when the season ends.
  unreserved: List<Liters>,

  journal: List<(Date, Event)>,
}

type Yards {
  legacy: OldYard,
  book: Book,
  today: Date,
  outcomes: List<Outcome> = [],
  journal: List<(Date, Event)> = [],
}

pub fn play(season: Season) -> Replay {
  var yards = Yards {
    legacy: OldYard.open(season.first),
    book: Book.new(Outlook { today: season.first.day_number(), stacks: [] }),
    today: season.first,
  }

  for at, weather in season.weather {
    yards.today = date_of(season.first.day_number() + at)
    yesterday = copy yards.outcomes
    yards.build_and_cover(season)

    // Existing promises get first call on the wood, before the day's new orders.
    yards.review(season)
    for order, row in season.orders {
      if row.placed == yards.today { yards.place(order, row.request()) }
    }

    yards.deliver_legacy()
    yards.deliver_current()
    yards.note_changes(yesterday)
    yards.legacy.advance(weather)
  }

  Replay {
    outcomes: yards.outcomes,
    unreserved: yards.book.stacks.map(stack => stack.free),
    journal: yards.journal,
  }
}

fn Yards.build_and_cover(edit self, season: Season) {
  for stack, row in season.stacks {
    if row.built == @today {
      @legacy.build(row.species, row.stacked_liters, row.moisture_percent)
      @book.add_stack(row.stacked_liters)
      @journal.push((@today, :built(stack)))
    }

    if row.covered == @today {
      @legacy.cover(stack)
      @journal.push((@today, :covered(stack)))
    }
  }
}

fn Yards.review(edit self, season: Season) {
  var stacks = List<Drying>()
  for stack in 0..@book.stacks.size {
    stacks.push(Drying { species: season.stacks[stack].species, readings: @legacy.forecast(stack) })
  }

  @book.review(Outlook { today: @today.day_number(), stacks })
}

fn Yards.place(edit self, order: OrderId, request: Request) {
  require order == @outcomes.size

  legacy = @legacy.reserve(order, request).map(reserved => Booking {
    promised: reserved.promised,
    delivery: :expected(reserved.promised),
    lots: [Lot { stack: reserved.stack, liters: reserved.liters }],
  })

  current = @book.place(order, request).map(_ => @open_booking(order))
  @outcomes.push(Outcome { legacy, current })
}

fn Yards.deliver_legacy(edit self) {
  sent = @legacy.deliver()
  for order, edit outcome in @outcomes {
    if edit outcome.legacy is some(booking) {
      if sent.has(order) {
        booking.delivery = :made(@today)
      } else if booking.delivery == :expected(@today) {
        booking.delivery = :undated  // The module never gives a second date.
      }
    }
  }
}

fn Yards.deliver_current(edit self) {
  for order in @book.promises.keys() {
    var booking = @open_booking(order)
    if @book.release(order) is some(lots) {
      booking = Booking { ..booking, delivery: :made(@today), lots }
    }

    @outcomes[order].current = booking
  }
}

fn Yards.note_changes(edit self, yesterday: [Outcome]) {
  for order, outcome in @outcomes {
    if yesterday.get(order) != outcome { @journal.push((@today, :order(order, outcome))) }
  }
}

fn Yards.open_booking(self, order: OrderId) -> Booking {
  promise = @book.promises[order]
  Booking {
    promised: date_of(promise.first_day),
    delivery: if promise.day is some(day) { :expected(date_of(day)) } else { :undated },
    lots: @book.lots(order),
  }
}

fn date_of(day: Day) -> Date { Date.from_day_number(day) }
