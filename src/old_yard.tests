// These tests call the real Python module.
import ./wood { Measure, Volume }

const first_of_may = time.Date { year: 2026, month: 5, day: 1 }
const normal_may = Weather { temperature_c: 11.5, humidity_percent: 65, rain_mm: 1.7 }
const downpour = Weather { temperature_c: 11.5, humidity_percent: 95, rain_mm: 20 }

fn yard_with(species: [Species], moisture: Moisture) -> OldYard {
  var yard = OldYard.open(first_of_may)
  for kind in species { yard.build(kind, 10_000, moisture) }
  yard
}

test "a new stack reads as it was measured" {
  var yard = yard_with([], 0)
  for tenths in 0..=1000 {
    yard.build(:birch, 1, Moisture.units(tenths))
    expect yard.forecast(tenths)[0] == tenths
  }
}

test "green wood is dry by autumn, and alder is ahead of birch" {
  var yard = yard_with([:birch, :alder], 45)
  birch = yard.forecast(0)
  alder = yard.forecast(1)
  expect birch.size == 367
  expect birch[30] > 250 and birch[120] <= 200
  expect alder[60] < birch[60]
}

test "normal weather does exactly what was forecast" {
  var yard = yard_with([:birch], 45)
  expected = yard.forecast(0)
  for _ in 0..31 { yard.advance(normal_may) }
  expect yard.forecast(0)[..300] == expected[31..331]
}

test "rain soaks an open stack, but not a covered one" {
  var yard = yard_with([:birch, :birch], 25)
  yard.cover(1)
  for _ in 0..10 { yard.advance(downpour) }
  expect yard.forecast(0)[0] > 250 and yard.forecast(1)[0] < 250
}

test "any weather leaves a moisture that can be read" (
  species: Species,
  moisture: Moisture,
  days: List<Weather>,
) {
  var yard = yard_with([species], moisture)
  for weather in days { yard.advance(weather) }
  expect yard.forecast(0).size == 367
}

test "a Python exception is a failure" {
  var yard = yard_with([], 0)
  expect yard.cover(0) fails glue.LibraryError { .. }
}

fn order_of(liters: Liters, measure: Measure = :stacked, limit: Moisture = 20) -> Request {
  Request { species: :birch, volume: Volume { liters, measure }, limit, wanted: first_of_may }
}

test "an order goes whole to the oldest stack of its species that has room" {
  var yard = yard_with([:alder, :birch, :birch], 18)
  expect yard.reserve(0, order_of(10_000, :loose))
    == Reservation { stack: 1, liters: 7000, promised: first_of_may }
  expect yard.reserve(1, order_of(7000))?.stack == 2
  expect yard.reserve(2, order_of(3001)) is none
  expect yard.reserve(3, order_of(3000))?.stack == 1
}

test "an order is promised for when it's dry and wanted, or else refused" {
  var yard = yard_with([:birch], 45)
  days_to_dry = yard.forecast(0).find_where(reading => reading <= 200) else panic("it dries")
  expect yard.reserve(0, order_of(1))?.promised == first_of_may.plus_days(days_to_dry)

  wanted = time.Date { year: 2026, month: 9, day: 15 }
  expect yard.reserve(1, Request { ..order_of(1), wanted })?.promised == wanted
  expect yard.reserve(2, order_of(1, limit: 5)) is none
}

test "a due order waits for its own stack, even beside a dry one" {
  var yard = yard_with([:birch], 20.1)
  expect yard.reserve(7, order_of(1000))?.promised == first_of_may.plus_days(1)
  yard.build(:birch, 10_000, 15)
  expect yard.deliver().is_empty()
  yard.advance(downpour)
  expect yard.deliver().is_empty()
  while yard.forecast(0)[0] > 200 { yard.advance(normal_may) }
  expect yard.deliver() == [7]
  expect yard.deliver().is_empty()
}
