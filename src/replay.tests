// These tests call the real Python module.
import ./book { Lot }
import ./booking { Booking }
import ./drawn { SomeSeason }
import ./drying_model { Pile }
import ./old_yard { OldYard, Reading }
import ./samples { april, august, july, june, may, september, wet }
import ./season { OrderRow }
import ./stack { StackId }

fn season_of(months: [Str], stacks: Str, orders: Str) -> Season {
  Season.read(
    samples.weather_by_month(months),
    samples.stacks_header + stacks,
    samples.orders_header + orders,
  )
}

fn both(outcome: Outcome) -> (Booking, Booking) {
  (outcome.legacy else panic("it's accepted"), outcome.current else panic("it's accepted"))
}

const open_and_covered = "A,birch,2026-04-01,5000,45,\nB,birch,2026-04-01,5000,45,2026-05-01"
const for_mid_august = "Mari,2026-04-02,birch,3000,stacked,20,2026-08-15"

test "in normal weather both books keep their promise" {
  season = season_of([april, may, june, july, august], open_and_covered, for_mid_august)
  (legacy, current) = both(play(season).outcomes[0])
  expect current == legacy
  expect "{current.promised}" == "2026-08-15" and current.delivery == :made(current.promised)
}

test "after a wet month, the module waits for its stack and the new book uses the covered one" {
  season = season_of([april, may, june, wet, august], open_and_covered, for_mid_august)
  replay = play(season)
  (legacy, current) = both(replay.outcomes[0])
  expect legacy.promised == current.promised and legacy.delivery == :undated
  expect current.delivery == :made(current.promised)
  expect current.lots == [Lot { stack: 1, liters: 3000 }]
  expect replay.unreserved == [5000, 2000]
}

// With no wanted date, Jaan could use the shed's wood at once. With one, only after the rain.
test "a later order doesn't cost an earlier customer her dry wood, and so her date" {
  wanted = each("", "2026-07-15")
  season = season_of(
    [april, may, june, wet, wet, september],
    "Shed,birch,2026-04-01,5000,18,2026-04-01\nOpen,birch,2026-04-01,5000,45,",
    """
      Mari,2026-04-02,birch,5000,stacked,20,2026-09-01
      Jaan,2026-04-03,birch,5000,stacked,20,{wanted}
      """,
  )
  (_, mari) = both(play(season).outcomes[0])
  expect "{mari.promised}" == "2026-09-01" and mari.delivery == :made(mari.promised)
}

test "an order that no day suits keeps its own wood, even beside dry wood of another species" {
  season = season_of(
    [wet],
    "A,alder,2026-04-01,1000,5,2026-04-01\nB,birch,2026-04-01,1000,10,",
    "Mari,2026-04-01,birch,600,stacked,11,2026-04-10",
  )
  replay = play(season)
  (legacy, current) = both(replay.outcomes[0])
  expect current == legacy and current.delivery == :undated
  expect current.lots == [Lot { stack: 1, liters: 600 }] and replay.unreserved == [1000, 400]
}

test "a stack can be built, covered and sold in one day" {
  season = season_of(
    [april],
    "A,alder,2026-04-30,1000,20,2026-04-30",
    "Mari,2026-04-29,alder,1,stacked,20,\nÜlo,2026-04-30,alder,1000,stacked,20,",
  )
  outcomes = play(season).outcomes
  expect outcomes[0] == Outcome { legacy: none, current: none }
  (legacy, current) = both(outcomes[1])
  expect current == legacy and current.delivery == :made(season.last)
}

// Each stack's moisture on a morning, from a Python yard that takes no orders.
fn moisture_on(season: Season, stack: StackId, morning: Date) -> Reading {
  row = season.stacks[stack]
  var yard = OldYard.open(row.built)
  yard.build(row.species, row.stacked_liters, row.moisture_percent)
  for date in row.built.through(morning) {
    if row.covered == date { yard.cover(0) }
    if date < morning {
      yard.advance(season.weather[time.days_between(season.first, date)])
    }
  }

  yard.forecast(0)[0]
}

test "in any season, customers get whole orders of dry wood that was there to sell" (
  some_season: SomeSeason,
) {
  set_time_limit(300s)  // Every run replays three months in Python.
  season = some_season.read()
  replay = play(season)
  var left = season.stacks.map(row => Int(row.stacked_liters))
  for at, order in season.orders {
    booking = replay.outcomes[at].current else continue
    if order.cancelled is some(cancelled)
        and not (booking.delivery is :made(date) and date < cancelled) {
      expect booking.delivery == :cancelled(cancelled) and booking.lots.is_empty()
      continue
    }

    liters = booking.lots.sum(lot => lot.liters)
    expect liters == if order.measure is :loose { (2 * order.liters + 2) / 3 } else { order.liters }
    expect booking.promised >= order.request().wanted
    for lot in booking.lots {
      left[lot.stack] -= lot.liters
      expect season.stacks[lot.stack].species == order.species
      if booking.delivery is :made(date) {
        expect date >= booking.promised or date == order.pickup
        expect moisture_on(season, lot.stack, date) <= order.max_moisture_percent.units
      }
    }

    // If the weather does as forecast and no roof changes it, later orders never cost anyone a day.
    if not some_season.has_surprises {
      expect booking.delivery == :made(booking.promised)
        or booking.delivery == :expected(booking.promised)
        or (booking.delivery is :made(date) and date == order.pickup and date < booking.promised)
    }
  }

  expect left == replay.unreserved.map(liters => Int(liters))
}

// A stack as the drying model has it on a morning, with no help from Python.
fn pile_on(season: Season, stack: StackId, morning: Date) -> Pile {
  row = season.stacks[stack]
  var pile = Pile.new(row.species, row.moisture_percent)
  for date in row.built.through(morning) {
    if row.covered == date { pile.is_covered = true }
    if date < morning {
      pile.advance(season.weather[time.days_between(season.first, date)])
    }
  }

  pile
}

// What the old module should do with an order. `delivered` is none if that's after the season, and
// `cancelled` is none unless that comes first.
data OldOrder { lot: Lot, promised: Date, delivered: Date?, cancelled: Date? }

fn OldOrder.is_cancelled_by(self, date: Date) -> Bool {
  @cancelled is some(cancelled) and cancelled <= date
}

// The old module's rule, from README.md: the oldest stack with room for the whole order.
fn old_order(season: Season, order: OrderId, earlier: [OldOrder?]) -> OldOrder? {
  row = season.orders[order]
  liters = if row.measure is :loose { (7 * row.liters).ceil_div(10) } else { row.liters }
  limit = row.max_moisture_percent.units
  lots = earlier
    .filter_map(other => other)
    .filter(other => not other.is_cancelled_by(row.placed))
    .map(other => other.lot)
  for stack, built in season.stacks {
    taken = lots.filter(lot => lot.stack == stack).sum(lot => lot.liters)
    if built.built > row.placed or built.species != row.species { continue }
    if taken + liters > built.stacked_liters { continue }

    wait = time.days_between(row.placed, row.wanted else row.placed)
    forecast = pile_on(season, stack, row.placed).forecast(row.placed)
    days = forecast[wait..].find_where(reading => reading <= limit) else continue
    promised = Date.from_day_number(row.placed.day_number() + wait + days)
    delivered = row.placed.through(season.last).first_where(date => {
      (date >= promised or date == row.pickup) and pile_on(season, stack, date).reading() <= limit
    })

    is_too_late = delivered is some(date) and row.cancelled is some(asked) and date < asked
    cancelled = if is_too_late { none } else { row.cancelled }
    return OldOrder { lot: Lot { stack, liters }, promised, delivered, cancelled }
  }

  none
}

fn OldOrder.on_evening(self, date: Date) -> Booking {
  if @cancelled is some(cancelled) and cancelled <= date {
    return Booking { promised: @promised, delivery: :cancelled(cancelled), lots: [] }
  }

  Booking {
    promised: @promised,
    delivery: if @delivered is some(delivered) and delivered <= date {
      :made(delivered)
    } else if date < @promised {
      :expected(@promised)
    } else {
      :undated
    },
    lots: [@lot],
  }
}

// What the journal last said of an order, up to the evening of this date.
fn last_told(replay: Replay, order: OrderId, evening: Date) -> Outcome? {
  var told: Outcome? = none
  for (date, event) in replay.journal {
    if date <= evening and event is :order(about, outcome) and about == order { told = outcome }
  }

  told
}

test "in any season, the old module's dates and stacks are recorded exactly, day by day" (
  some_season: SomeSeason,
) {
  set_time_limit(300s)  // Every run replays three months in Python.
  season = some_season.read()
  replay = play(season)
  var expected = List<OldOrder?>()
  for order, row in season.orders {
    expected.push(old_order(season, order, expected))
    expect last_told(replay, order, season.last) == replay.outcomes[order]
    for date in season.first.through(season.last) {
      told = last_told(replay, order, date)
      expect (told is none) == (date < row.placed)
      if told is some(outcome) {
        expect outcome.legacy == expected[order].map(booked => booked.on_evening(date))
      }
    }
  }
}

// The first day on which this free wood would fill an order, by the forecast on one morning.
fn day_for(season: Season, row: OrderRow, free: [Int], today: Date) -> Date? {
  liters = if row.measure is :loose { (2 * row.liters + 2) / 3 } else { row.liters }
  var dry = List.filled(367, 0)
  for stack, built in season.stacks {
    if built.built > today or built.species != row.species { continue }
    for ahead, reading in pile_on(season, stack, today).forecast(today) {
      if reading <= row.max_moisture_percent.units { dry[ahead] += free[stack] }
    }
  }

  wait = max(time.days_between(today, row.wanted else today), 0)
  today.plus_days(wait + try dry[wait..].find_where(enough => enough >= liters))
}

// What's free when it's an order's turn: all that isn't sold, promised on an earlier day, or
// promised today to an order that was placed before it.
fn free_for(season: Season, order: OrderId, morning: [Outcome], evening: [Outcome]) -> List<Int> {
  var free = season.stacks.map(row => Int(row.stacked_liters))
  for other, outcome in evening {
    booking = outcome.current else continue
    if other < order or morning.get(other)?.current is not none {
      for lot in booking.lots { free[lot.stack] -= lot.liters }
    }
  }

  free
}

test "in any season, new and listed orders take their turns at the free wood, day by day" (
  some_season: SomeSeason,
) {
  set_time_limit(300s)  // Every run replays three months in Python.
  season = some_season.read()
  replay = play(season)
  var morning = List<Outcome>()
  for today in season.first.through(season.last) {
    told = List.filled_by(season.orders.size, order => last_told(replay, order, today))
    evening = told.filter_map(outcome => outcome)
    for order, outcome in evening {
      row = season.orders[order]
      if morning.get(order) is some(was) and was.wait is not some(:until(_)) {
        expect outcome.wait == was.wait and outcome.current?.promised == was.current?.promised
      } else if row.cancelled == today {
        expect outcome.wait == :left(today) and outcome.current is none
      } else {
        promised = day_for(season, row, free_for(season, order, morning, evening), today)
        expect outcome.current?.promised == promised
        if promised is none and row.wait_until is some(last) {
          expect outcome.wait == if today < last { :until(last) } else { :left(last) }
        } else {
          expect outcome.wait is none
        }
      }
    }

    morning = evening
  }
}

test "in any season, the new book lets a pickup go just when all of the order's wood is dry" (
  some_season: SomeSeason,
) {
  set_time_limit(300s)  // Every run replays three months in Python.
  season = SomeSeason { ..some_season, has_pickups: true }.read()
  replay = play(season)
  for order, row in season.orders {
    pickup = row.pickup else continue
    booking = last_told(replay, order, pickup)?.current else continue
    if booking.delivery is :cancelled(_) { continue }
    if booking.delivery is :made(date) and date < pickup { continue }

    limit = row.max_moisture_percent.units
    is_dry = booking.lots.all(lot => pile_on(season, lot.stack, pickup).reading() <= limit)
    expect (booking.delivery == :made(pickup)) == is_dry
    if is_dry { expect replay.outcomes[order].current == booking }
  }
}

// Whether a booking had wood set aside on this morning that the drying model says was too wet.
fn is_too_wet(season: Season, booking: Booking?, row: OrderRow, morning: Date) -> Bool {
  booked = booking else return false
  if booked.delivery is :made(date) and date < morning { return false }
  limit = row.max_moisture_percent.units
  booked.lots.any(lot => pile_on(season, lot.stack, morning).reading() > limit)
}

test "in any season, a pickup is turned away in just the books whose wood is too wet that day" (
  some_season: SomeSeason,
) {
  set_time_limit(300s)  // Every run replays three months in Python.
  season = SomeSeason { ..some_season, has_pickups: true }.read()
  replay = play(season)
  for order, row in season.orders {
    books = replay.turned_away.get(order)
    if row.pickup is some(pickup) and last_told(replay, order, pickup) is some(told) {
      expect (books is some(:legacy | :both)) == is_too_wet(season, told.legacy, row, pickup)
      expect (books is some(:current | :both)) == is_too_wet(season, told.current, row, pickup)
    } else {
      expect books is none
    }
  }
}
