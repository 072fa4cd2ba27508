// The rules of a season, in the words that `play` claims them. First come those about how the
// season ends, and then those about what each book is told, and when.
import time { Date }
import ./book { Book }
import ./booking { Booking, Outcome, Wait }
import ./day { read_outlook }
import ./ledger { Ledger, fills, is_dry, taken, was_answered }
import ./old_yard { Legacy, Weather }
import ./replay { Replay }
import ./season { OrderRow, Season }
import ./stack { OrderId, StackId }
import ./wood { Liters, Moisture, Request, Species }

pub spec fn covers_season(replay: Replay, season: Season) -> Bool {
  replay.outcomes.size == season.orders.size and replay.unreserved.size == season.stacks.size
}

// No stack is promised for more liters than it holds, and the rest of it is left to sell.
pub spec fn accounts_for_each_liter(replay: Replay, season: Season) -> Bool {
  covers_season(replay, season) and every at, row in season.stacks {
    taken(current_of(replay.outcomes), at) + replay.unreserved[at] == row.stacked_liters
  }
}

pub spec fn current_of(outcomes: [Outcome]) -> [Booking?] {
  outcomes.map(outcome => outcome.current)
}

// A promised order has all of its wood, unless it's cancelled. If it went out, that wood was dry
// enough on the day.
pub spec fn has_whole_and_dry_orders(replay: Replay, season: Season) -> Bool {
  covers_season(replay, season) and every order, row in season.orders {
    if replay.outcomes[order].current is some(booking) {
      fills(booking, row.request(), season.stacks.size) and went_out_dry(booking, row.request())
    }
  }
}

// Whether a delivery's wood suited the order, by what Python said of it on the day that it left.
pub spec fn went_out_dry(booking: Booking, request: Request) -> Bool {
  if booking.delivery is :made(date) {
    any read_outlook returned outlook {
      outlook.today == date.day_number() and is_dry(booking.lots, request, outlook)
    }
  }
}

// A cancelled order never goes out, and no other order is cancelled.
pub spec fn heeds_cancellations(replay: Replay, season: Season) -> Bool {
  covers_season(replay, season) and every order, row in season.orders {
    if replay.outcomes[order].current is some(booking) { heeds_cancellation(booking, row) }
  }
}

// Whether a booking ends as its row says: cancelled on that day, unless it went out before.
pub spec fn heeds_cancellation(booking: Booking, row: OrderRow) -> Bool {
  match booking.delivery {
    :cancelled(date) => row.cancelled == date
    :made(date) => if row.cancelled is some(cancelled) {
      date.day_number() < cancelled.day_number()
    }
    :expected(_) | :undated => row.cancelled is none
  }
}

// An order that's willing to wait is never just refused, and stays listed for as long as it asked.
pub spec fn heeds_waits(replay: Replay, season: Season) -> Bool {
  covers_season(replay, season) and every order, outcome in replay.outcomes {
    heeds_wait(outcome.wait, outcome.current is not none, season.orders[order])
      and if outcome.wait is some(:until(last)) {
        last > season.last and season.orders[order].cancelled is none
      }
  }
}

// Whether an order has waited as its row says: until it was promised or cancelled, or its last day.
pub spec fn heeds_wait(wait: Wait?, is_promised: Bool, row: OrderRow) -> Bool {
  last = row.wait_until else return wait is none
  match wait {
    none => is_promised
    some(:until(date)) => not is_promised and date == last
    some(:left(date)) => not is_promised
      and date.day_number() == min(last.day_number(), (row.cancelled else last).day_number())
  }
}

// No order goes out before the date first promised, except on the day of its own pickup.
pub spec fn is_early_only_for_pickups(replay: Replay, season: Season) -> Bool {
  covers_season(replay, season) and every order, row in season.orders {
    if replay.outcomes[order].current is some(booking) { is_early_only_for_pickup(booking, row) }
  }
}

pub spec fn is_early_only_for_pickup(booking: Booking, row: OrderRow) -> Bool {
  if booking.delivery is :made(date) and date.day_number() < booking.promised.day_number() {
    row.pickup is some(pickup) and pickup.day_number() == date.day_number()
  }
}

// The date that's recorded as first promised is the book's own answer.
pub spec fn records_first_promises(replay: Replay) -> Bool {
  every order, outcome in replay.outcomes {
    was_answered(order, outcome.current?.promised.day_number())
  }
}

// Nobody is left waiting for a day that has come.
pub spec fn has_nothing_overdue(replay: Replay, season: Season) -> Bool {
  every outcome in replay.outcomes {
    if outcome.current?.delivery is some(:expected(date)) { date > season.last }
  }
}

// Whether both books have sent out wood on this many days.
pub spec fn has_sent_out_on(day_count: Int) -> Bool {
  Ledger.send_out.calls.size == day_count and Legacy.deliver.calls.size == day_count
}

// The day that the module has been brought to. It's "today" in the rules about the module.
pub spec fn model_day(season: Season) -> Int {
  season.first.day_number() + Legacy.advance.calls.size
}

// The moisture that the book gets for a day is that day's, with every stack and roof in place.
pub spec fn is_model_ready(season: Season, today: Date) -> Bool {
  today.day_number() == model_day(season) and has_told_of_stacks(season, today.day_number() + 1)
}

// Whether the module has been told of each stack that was built or covered before this day.
pub spec fn has_told_of_stacks(season: Season, day: Int) -> Bool {
  every at, row in season.stacks {
    (row.built.day_number() >= day or at < Legacy.build.calls.size)
      and if row.covered is some(date) and date.day_number() < day {
        Legacy.cover(stack: at) called
      }
  }
}

// Each order is put to the ledger on its own day.
pub spec fn is_next_placed_today(ledger: Ledger, season: Season) -> Bool {
  season.orders.get(ledger.requests.size) is some(row)
    and row.placed.day_number() == ledger.book.outlook.today
}

// An order is tried as its row has it, on its own day, and again only while it's willing to wait.
pub spec fn is_fair_try(book: Book, season: Season, order: OrderId, request: Request) -> Bool {
  season.orders.get(order) is some(row)
    and may_be_tried(row, book.outlook.today)
    and request == row.request()
}

spec fn may_be_tried(row: OrderRow, day: Int) -> Bool {
  row.placed.day_number() <= day <= (row.wait_until else row.placed).day_number()
    and if row.cancelled is some(cancelled) { day < cancelled.day_number() }
}

// The new book is on the module's day when it sends out wood, and has just that day's pickups.
pub spec fn is_told_of_pickups(ledger: Ledger, season: Season, pickups: [OrderId]) -> Bool {
  ledger.book.outlook.today == model_day(season)
    and are_pickups_on(pickups, season, model_day(season))
}

pub spec fn are_pickups_on(orders: [OrderId], season: Season, day: Int) -> Bool {
  every order, row in season.orders {
    orders.has(order) == (row.pickup is some(date) and date.day_number() == day)
  }
}

pub spec fn is_next_stack(
  season: Season,
  species: Species,
  liters: Liters,
  moisture: Moisture,
) -> Bool {
  season.stacks.get(Legacy.build.calls.size) is some(row)
    and row.built.day_number() == model_day(season)
    and (species, liters, moisture) == (row.species, row.stacked_liters, row.moisture_percent)
}

pub spec fn is_covered_today(season: Season, stack: StackId) -> Bool {
  season.stacks.get(stack) is some(row)
    and row.covered is some(date)
    and date.day_number() == model_day(season)
}

pub spec fn is_cancelled_today(season: Season, order: OrderId) -> Bool {
  season.orders.get(order) is some(row)
    and row.cancelled is some(date)
    and date.day_number() == model_day(season)
}

pub spec fn is_placed_today(season: Season, order: OrderId, request: Request) -> Bool {
  season.orders.get(order) is some(row)
    and row.placed.day_number() == model_day(season)
    and request == row.request()
}

pub spec fn is_next_weather(season: Season, weather: Weather) -> Bool {
  season.weather.get(Legacy.advance.calls.size) == weather
}
