// These tests call the real Python module.
import ./drying_model { Pile }
import ./wood { Measure, Volume }

const first_of_may = time.Date { year: 2026, month: 5, day: 1 }
const normal_may = Weather { temperature_c: 11.5, humidity_percent: 65, rain_mm: 1.7 }
const downpour = Weather { temperature_c: 11.5, humidity_percent: 95, rain_mm: 20 }

fn yard_with(species: [Species], moisture: Moisture) -> OldYard {
  var yard = OldYard.open(first_of_may)
  for kind in species { yard.build(kind, 10_000, moisture) }
  yard
}

test "a new stack reads as it was measured" {
  var yard = yard_with([], 0)
  for tenths in 0..=1000 {
    yard.build(:birch, 1, Moisture.units(tenths))
    expect yard.forecast(tenths)[0] == tenths
  }
}

test "green wood is dry by autumn, and alder is ahead of birch" {
  var yard = yard_with([:birch, :alder], 45)
  birch = yard.forecast(0)
  alder = yard.forecast(1)
  expect birch.size == 367
  expect birch[30] > 250 and birch[120] <= 200
  expect alder[60] < birch[60]
}

test "normal weather does exactly what was forecast" {
  var yard = yard_with([:birch], 45)
  expected = yard.forecast(0)
  for _ in 0..31 { yard.advance(normal_may) }
  expect yard.forecast(0)[..300] == expected[31..331]
}

test "rain soaks an open stack, but not a covered one" {
  var yard = yard_with([:birch, :birch], 25)
  yard.cover(1)
  for _ in 0..10 { yard.advance(downpour) }
  expect yard.forecast(0)[0] > 250 and yard.forecast(1)[0] < 250
}

test "any weather leaves a moisture that can be read" (
  species: Species,
  moisture: Moisture,
  days: List<Weather>,
) {
  var yard = yard_with([species], moisture)
  for weather in days { yard.advance(weather) }
  expect yard.forecast(0).size == 367
}

// The reading of a stack that was at 40% before this day's weather.
fn after_one_day(
  species: Species,
  is_covered: Bool,
  temperature_c: Celsius,
  humidity_percent: Humidity,
  rain_mm: Millimeters,
) -> Reading {
  var yard = yard_with([species], 40)
  if is_covered { yard.cover(0) }
  yard.advance(Weather { temperature_c, humidity_percent, rain_mm })
  yard.forecast(0)[0]
}

// These were worked out by hand. At 20 degrees and 50% humidity, wood dries toward 11.5%.
test after_one_day {
  :birch, false, 20, 50, 0    => 385  // 40 - 28.5 * 0.055 = 38.43
  :alder, false, 20, 50, 0    => 382  // 40 - 28.5 * 0.065 = 38.15
  :birch, false, 5, 50, 0     => 393  // Half the warmth: 39.22
  :birch, false, 20, 0, 0     => 361  // Twice as fast, toward 4%: 36.04
  :birch, false, 20, 50, 6    => 393  // Half the drying, and a little soaking: 39.23
  :birch, true, 20, 50, 6     => 385  // A roof keeps off all of the rain.
  :birch, false, -30, 50, 0   => 400  // Nothing dries below -10 degrees,
  :birch, false, 20, 100, 0   => 400  // or in saturated air.
  :birch, false, 20, 100, 400 => 409  // A sixth of the way to 45%: 40.83
}

test "in every month, each kind of stack has exactly the model's forecast" {
  today = time.Date { year: 2028, month: each(1..=12), day: 28 }
  var yard = OldYard.open(today)
  kinds: [(Species, Bool)] = [(:birch, false), (:birch, true), (:alder, false), (:alder, true)]
  for at, (species, is_covered) in kinds {
    var pile = Pile.new(species, 47.3)
    pile.is_covered = is_covered
    yard.build(species, 1, 47.3)
    if is_covered { yard.cover(at) }
    expect yard.forecast(at) == pile.forecast(today)
  }
}

type DayOfYear = Int where 0 <= it <= 365
type StackOfTwo = Int where 0 <= it <= 1
type Step = weather(Weather) | cover(StackOfTwo)

// Python keeps each day's normal weather between forecasts, so this asks after every step.
test "whatever the weather and the roofs, every reading is exactly the model's" (
  start: DayOfYear,
  stacks: [(Species, Moisture); 2],
  steps: [Step; 8],
) {
  var today = time.Date.from_day_number(first_of_may.day_number() + start)
  var yard = OldYard.open(today)
  var piles = stacks.map(((species, moisture)) => Pile.new(species, moisture))
  for (species, moisture) in stacks { yard.build(species, 1, moisture) }
  for step in steps {
    match step {
      :weather(weather) => {
        yard.advance(weather)
        for edit pile in piles { pile.advance(weather) }
        today = time.Date.from_day_number(today.day_number() + 1)
      }
      :cover(stack) => {
        yard.cover(stack)
        piles[stack].is_covered = true
      }
    }

    for at, pile in piles { expect yard.forecast(at) == pile.forecast(today) }
  }
}

test "a Python exception is a failure" {
  var yard = yard_with([], 0)
  expect yard.cover(0) fails glue.LibraryError { .. }
}

fn order_of(liters: Liters, measure: Measure = :stacked, limit: Moisture = 20) -> Request {
  Request { species: :birch, volume: Volume { liters, measure }, limit, wanted: first_of_may }
}

test "an order goes whole to the oldest stack of its species that has room" {
  var yard = yard_with([:alder, :birch, :birch], 18)
  expect yard.reserve(0, order_of(10_000, :loose))
    == Reservation { stack: 1, liters: 7000, promised: first_of_may }
  expect yard.reserve(1, order_of(7000))?.stack == 2
  expect yard.reserve(2, order_of(3001)) is none
  expect yard.reserve(3, order_of(3000))?.stack == 1
}

test "an order is promised for when it's dry and wanted, or else refused" {
  var yard = yard_with([:birch], 45)
  days_to_dry = yard.forecast(0).find_where(reading => reading <= 200) else panic("it dries")
  expect yard.reserve(0, order_of(1))?.promised == first_of_may.plus_days(days_to_dry)

  wanted = time.Date { year: 2026, month: 9, day: 15 }
  expect yard.reserve(1, Request { ..order_of(1), wanted })?.promised == wanted
  expect yard.reserve(2, order_of(1, limit: 5)) is none
}

test "a loose order takes seven tenths, rounded up to a whole liter" {
  (loose, stacked): (Liters, Liters) = each((1, 1), (3, 3), (10, 7), (11, 8), (1001, 701))
  var yard = yard_with([:birch], 18)
  expect yard.reserve(0, order_of(loose, :loose))?.liters == stacked
}

test "an order's limit counts to the tenth" {
  var yard = yard_with([:birch], 20.5)
  expect yard.reserve(0, order_of(1, limit: 20.5))?.promised == first_of_may
  expect yard.reserve(1, order_of(1, limit: 20.4))?.promised == first_of_may.plus_days(1)
  expect yard.deliver([]) == [0]
}

test "a due order waits for its own stack, even beside a dry one" {
  var yard = yard_with([:birch], 20.1)
  expect yard.reserve(7, order_of(1000))?.promised == first_of_may.plus_days(1)
  yard.build(:birch, 10_000, 15)
  expect yard.deliver([]).is_empty()
  yard.advance(downpour)
  expect yard.deliver([]).is_empty()
  while yard.forecast(0)[0] > 200 { yard.advance(normal_may) }
  expect yard.deliver([]) == [7]
  expect yard.deliver([]).is_empty()
}

test "a cancelled order frees just what it reserved, once, and doesn't go out" {
  var yard = yard_with([:birch, :birch], 18)
  expect yard.reserve(0, order_of(10_000))?.stack == 0
  expect yard.reserve(1, order_of(10_000, :loose))?.stack == 1
  expect yard.reserve(2, order_of(3000))?.stack == 1
  expect yard.cancel(1) and not yard.cancel(1)
  expect yard.reserve(3, order_of(7001)) is none
  expect yard.reserve(4, order_of(7000))?.stack == 1
  expect yard.deliver([]) == [0, 2, 4]
}

test "cancelling an order that was delivered or refused frees nothing" {
  var yard = yard_with([:birch], 18)
  expect yard.reserve(0, order_of(10_000)) is not none and yard.reserve(1, order_of(1)) is none
  expect yard.deliver([]) == [0]
  expect not yard.cancel(0) and not yard.cancel(1)
  expect yard.reserve(2, order_of(1)) is none
}

fn for_september(liters: Liters, limit: Moisture = 20) -> Request {
  Request { ..order_of(liters, limit: limit), wanted: time.Date { year: 2026, month: 9, day: 1 } }
}

test "a pickup sends out just that order, once, and frees no wood" {
  var yard = yard_with([:birch], 18)
  expect yard.reserve(0, for_september(6000)) is not none
  expect yard.reserve(1, for_september(4000)) is not none
  expect yard.deliver([1]) == [1] and yard.deliver([1]).is_empty()
  expect not yard.cancel(1) and yard.reserve(2, order_of(1)) is none
  expect yard.cancel(0) and yard.deliver([0, 2]).is_empty()
}

test "a pickup of wood that's a tenth too wet sends nothing, and isn't kept for later" {
  var yard = yard_with([:birch], 20.1)
  expect yard.reserve(0, for_september(1000, limit: 20)) is not none
  expect yard.reserve(1, for_september(1000, limit: 20.1)) is not none
  expect yard.deliver([0, 1]) == [1]
  yard.advance(normal_may)
  expect yard.deliver([]).is_empty() and yard.deliver([0]) == [0]
}
