// Plays a season through the Python module and the new book, a day at a time. Both see the same
// moisture, which is the module's, but each has its own copy of the wood to sell.
//
// day.stet has the steps of a day, and rules.stet says what each of the claims here means.
import time { Date }
import ./book { Book }
import ./booking { Books, Outcome }
import ./day { Event, Yards, read_outlook }
import ./ledger { Ledger, date_of }
import ./old_yard { Legacy }
import ./progress {
  has_closed_fairly, has_only_answers, has_played, is_ready_for, is_record_of, nothing_is_left_out,
}
import ./rules
import ./season { Season }
import ./stack { OrderId }
import ./wood { Liters }

pub data Replay {
  // One for each of the season's orders.
  outcomes: List<Outcome>,

  // The new book's free wood in each stack when the season ends.
  unreserved: List<Liters>,

  // The orders whose wood was too wet for their pickup, and in which books.
  turned_away: Map<OrderId, Books>,

  journal: List<(Date, Event)>,
}

pub fn play(season: Season) -> Replay {
  // What's true of every stack and order when the season ends.
  claim if succeeds { rules.covers_season(result, season) }
  claim if succeeds { rules.accounts_for_each_liter(result, season) }
  claim if succeeds { rules.has_whole_and_dry_orders(result, season) }
  claim if succeeds { rules.heeds_cancellations(result, season) }
  claim if succeeds { rules.heeds_waits(result, season) }
  claim if succeeds { rules.is_early_only_for_pickups(result, season) }
  claim if succeeds { rules.records_first_promises(result) }
  claim if succeeds { rules.has_nothing_overdue(result, season) }

  // Each day, both books send out wood, and the module is given the weather.
  claim if succeeds { rules.has_sent_out_on(season.weather.size) }
  claim if succeeds { Legacy.advance.calls.size == season.weather.size }

  // The new book is told of each thing on its own day, with that day's moisture.
  claim before read_outlook(_, _, today) { rules.is_model_ready(season, today) }
  claim before Ledger.place(ledger, _, _) { rules.is_next_placed_today(ledger, season) }
  claim before Book.place(book, order, request) { rules.is_fair_try(book, season, order, request) }
  claim before Ledger.send_out(ledger, pickups) {
    rules.is_told_of_pickups(ledger, season, pickups)
  }

  // The module starts on the first day, and is told of each thing as the files have it, on its day.
  claim Legacy.open.calls.size <= 1
  claim before Legacy.open(today) { today == season.first }
  claim before Legacy.build(_, species, liters, moisture) {
    rules.is_next_stack(season, species, liters, moisture)
  }

  claim before Legacy.cover(_, stack) { rules.is_covered_today(season, stack) }
  claim before Legacy.cancel(_, order) { rules.is_cancelled_today(season, order) }
  claim before Legacy.reserve(_, order, request) { rules.is_placed_today(season, order, request) }
  claim before Legacy.deliver(_, pickups) {
    rules.are_pickups_on(pickups, season, rules.model_day(season))
  }

  claim before Legacy.advance(_, weather) { rules.is_next_weather(season, weather) }

  var yards = Yards.open(season.first)
  for at, weather in season.weather {
    invariant is_ready_for(yards.ledger, season, season.first.day_number() + at)
    invariant has_played(yards.ledger, season, at)
    invariant is_record_of(yards.outcomes, yards.ledger)
    invariant has_only_answers(yards.ledger) and has_closed_fairly(yards.ledger, season)

    yards.play_day(season, date_of(season.first.day_number() + at), weather)
  }

  proof nothing_is_left_out(yards.outcomes, yards.ledger, season)
  Replay {
    outcomes: yards.outcomes,
    unreserved: yards.ledger.book.stacks.map(stack => stack.free),
    turned_away: yards.turned_away,
    journal: yards.journal,
  }
}
