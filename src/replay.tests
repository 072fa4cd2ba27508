// These tests call the real Python module.
import ./old_yard { Reading }
import ./samples { april, august, first_of_april, july, june, may, september, wet }
import ./wood { Measure, Species }

fn season_of(months: [Str], stacks: Str, orders: Str) -> Season {
  Season.read(
    samples.weather_by_month(months),
    samples.stacks_header + stacks,
    samples.orders_header + orders,
  )
}

fn both(outcome: Outcome) -> (Booking, Booking) {
  (outcome.legacy else panic("it's accepted"), outcome.current else panic("it's accepted"))
}

const open_and_covered = "A,birch,2026-04-01,5000,45,\nB,birch,2026-04-01,5000,45,2026-05-01"
const for_mid_august = "Mari,2026-04-02,birch,3000,stacked,20,2026-08-15"

test "in normal weather both books keep their promise" {
  season = season_of([april, may, june, july, august], open_and_covered, for_mid_august)
  (legacy, current) = both(play(season).outcomes[0])
  expect current == legacy
  expect "{current.promised}" == "2026-08-15" and current.delivery == :made(current.promised)
}

test "after a wet month, the module waits for its stack and the new book uses the covered one" {
  season = season_of([april, may, june, wet, august], open_and_covered, for_mid_august)
  replay = play(season)
  (legacy, current) = both(replay.outcomes[0])
  expect legacy.promised == current.promised and legacy.delivery == :undated
  expect current.delivery == :made(current.promised)
  expect current.lots == [Lot { stack: 1, liters: 3000 }]
  expect replay.unreserved == [5000, 2000]
}

test "a stack can be built, covered and sold in one day" {
  season = season_of(
    [april],
    "A,alder,2026-04-30,1000,20,2026-04-30",
    "Mari,2026-04-29,alder,1,stacked,20,\nÜlo,2026-04-30,alder,1000,stacked,20,",
  )
  outcomes = play(season).outcomes
  expect outcomes[0] == Outcome { legacy: none, current: none }
  (legacy, current) = both(outcomes[1])
  expect current == legacy and current.delivery == :made(season.last)
}

type Early = Int where 0 <= it <= 20
type Offset = Int where 0 <= it <= 60
type Liters100 = Int where 1 <= it <= 30
type Percent = Int where 18 <= it <= 28

data SomeStack {
  species: Species,
  built: Early,
  size: Liters100,
  moisture: Percent,
  covered: Offset?,
}

data SomeOrder {
  species: Species,
  placed: Offset,
  size: Liters100,
  measure: Measure,
  limit: Percent,
  wait: Offset,
}

fn after(days: Int) -> Date { date_of(first_of_april.day_number() + days) }

// Each stack's moisture on a morning, from a Python yard that takes no orders.
fn moisture_on(season: Season, stack: StackId, morning: Date) -> Reading {
  row = season.stacks[stack]
  var yard = OldYard.open(row.built)
  yard.build(row.species, row.stacked_liters, row.moisture_percent)
  for date in row.built.through(morning) {
    if row.covered == date { yard.cover(0) }
    if date < morning {
      yard.advance(season.weather[time.days_between(season.first, date)])
    }
  }

  yard.forecast(0)[0]
}

test "in any season, customers get whole orders of dry wood that was there to sell" (
  has_surprises: Bool,
  is_wet: [Bool; 3],
  stacks: [SomeStack; 4],
  orders: [SomeOrder; 8],
) {
  set_time_limit(300s)  // Every run replays three months in Python.
  stack_rows = [0, 1, 2, 3].map(at => {
    stack = stacks[at]
    covered = if has_surprises and stack.covered is some(days) {
      "{after(stack.built + days)}"
    } else {
      ""
    }

    "S{at},{stack.species},{after(stack.built)},{200 * stack.size},{stack.moisture},{covered}"
  })

  order_rows = orders.map(order => {
    wood = "{order.species},{100 * order.size},{order.measure},{order.limit}"
    "Mari,{after(order.placed)},{wood},{after(order.placed + order.wait)}"
  })

  months = [april, may, june]
  season = season_of(
    [0, 1, 2].map(at => if has_surprises and is_wet[at] { wet } else { months[at] }),
    stack_rows.join("\n"),
    order_rows.join("\n"),
  )

  replay = play(season)
  var left = season.stacks.map(row => Int(row.stacked_liters))
  for at, order in season.orders {
    booking = replay.outcomes[at].current else continue
    liters = booking.lots.sum(lot => lot.liters)
    expect liters == if order.measure is :loose { (2 * order.liters + 2) / 3 } else { order.liters }
    expect booking.promised >= order.request().wanted
    for lot in booking.lots {
      left[lot.stack] -= lot.liters
      expect season.stacks[lot.stack].species == order.species
      if booking.delivery is :made(date) {
        expect date >= booking.promised
        expect moisture_on(season, lot.stack, date) <= order.max_moisture_percent.units
      }
    }

    // If the weather does as forecast and no roof changes it, later orders never cost anyone a day.
    if not has_surprises {
      expect booking.delivery == :made(booking.promised)
        or booking.delivery == :expected(booking.promised)
    }
  }

  expect left == replay.unreserved.map(liters => Int(liters))
}
