// These tests call the real Python module.

const first_of_may = time.Date { year: 2026, month: 5, day: 1 }
const normal_may = Weather { temperature_c: 11.5, humidity_percent: 65, rain_mm: 1.7 }
const downpour = Weather { temperature_c: 11.5, humidity_percent: 95, rain_mm: 20 }

fn yard_with(species: [Species], moisture: Moisture) -> OldYard {
  var yard = OldYard.open(first_of_may)
  for kind in species { yard.build(kind, 10_000, moisture) }
  yard
}

test "a new stack reads as it was measured" {
  var yard = yard_with([], 0)
  for tenths in 0..=1000 {
    yard.build(:birch, 1, Moisture.units(tenths))
    expect yard.forecast(tenths)[0] == tenths
  }
}

test "green wood is dry by autumn, and alder is ahead of birch" {
  var yard = yard_with([:birch, :alder], 45)
  birch = yard.forecast(0)
  alder = yard.forecast(1)
  expect birch.size == 367
  expect birch[30] > 250 and birch[120] <= 200
  expect alder[60] < birch[60]
}

test "normal weather does exactly what was forecast" {
  var yard = yard_with([:birch], 45)
  expected = yard.forecast(0)
  for _ in 0..31 { yard.advance(normal_may) }
  expect yard.forecast(0)[..300] == expected[31..331]
}

test "rain soaks an open stack, but not a covered one" {
  var yard = yard_with([:birch, :birch], 25)
  yard.cover(1)
  for _ in 0..10 { yard.advance(downpour) }
  expect yard.forecast(0)[0] > 250 and yard.forecast(1)[0] < 250
}

test "any weather leaves a moisture that can be read" (
  species: Species,
  moisture: Moisture,
  days: List<Weather>,
) {
  var yard = yard_with([species], moisture)
  for weather in days { yard.advance(weather) }
  expect yard.forecast(0).size == 367
}

test "a Python exception is a failure" {
  var yard = yard_with([], 0)
  expect yard.cover(0) fails glue.LibraryError { .. }
}
