// How dry each stack is today and is expected to be, and which promises that suits.
import ./old_yard { Reading }
import ./stack { OrderId, StackId }
import ./wood { Liters, Moisture, Species }

// A count of days, as `time.Date.day_number` gives.
pub type Day = Int

// The first reading is today's modeled moisture, and the rest are forecasts for the days after.
pub data Drying { species: Species, readings: List<Reading> }

pub data Outlook { today: Day, stacks: List<Drying> }

pub data Promise {
  species: Species,
  limit: Moisture,
  liters: Liters,

  // Orders are ranked as they're first promised, so an older one has a lower rank.
  rank: Size,

  // The day that was first promised. Only a pickup takes the order before it.
  first_day: Day,

  // The day that the order is to go out. It's none while no day in the forecast will do.
  day: Day?,
} where (day else first_day) >= first_day

pub type Promises = Map<OrderId, Promise>

// Whether a stack is the right species for a promise, and dry enough on the promised day.
pub fn Outlook.suits(self, stack: StackId, promise: Promise) -> Bool {
  claim if result {
    @stacks[stack].species == promise.species
      and promise.day is some(promised)
      and @stacks[stack].readings[promised - @today] <= promise.limit.units
  }

  // Wood that's forecast to be dry enough is never turned down.
  claim if stack < @stacks.size and promise.day is some(promised) {
    readings = @stacks[stack].readings
    result
      or @stacks[stack].species != promise.species
      or not (0 <= promised - @today < readings.size)
      or readings[promised - @today] > promise.limit.units
  }

  day = promise.day else return false
  @suits_on(stack, promise, day)
}

// The same for any day, whichever is promised. Today is judged by today's moisture, and not by a
// forecast.
pub fn Outlook.suits_on(self, stack: StackId, promise: Promise, day: Day) -> Bool {
  claim result
    == (stack < @stacks.size
      and @stacks[stack].species == promise.species
      and 0 <= day - @today < @stacks[stack].readings.size
      and @stacks[stack].readings[day - @today] <= promise.limit.units)

  drying = @stacks.get(stack) else return false
  reading = drying.readings.get(day - @today) else return false
  drying.species == promise.species and reading <= promise.limit.units
}

// The first day from `start` on when any of these stacks would suit a promise. Every late order
// asks this every day, so it reads one forecast at a time, and only up to the best day so far.
pub fn Outlook.first_suited_day(self, stacks: [StackId], promise: Promise, start: Day) -> Day? {
  require start >= @today

  var first: Day? = none
  for stack in stacks {
    drying = @stacks.get(stack) else continue
    from = start - @today
    to = min(drying.readings.size, if first is some(day) { day - @today } else { Int.max_value() })
    if drying.species != promise.species or from >= to { continue }
    if first_at_most(drying.readings[from..to], u16(promise.limit.units)) is some(ahead) {
      first = start + ahead
    }
  }

  first
}

simd fn first_at_most(readings: [Reading], limit: u16) -> Size? {
  for at, reading in readings {
    if reading <= limit { return at }
  }

  none
}

// The first day that's beyond every forecast.
pub fn Outlook.end(self) -> Day {
  claim every drying in @stacks { @today + drying.readings.size <= result }

  @today + (@stacks.map(drying => drying.readings.size).max() else 0)
}

test "wood suits a promise at the limit itself, and only on days that are forecast" {
  outlook = Outlook { today: 10, stacks: [Drying { species: :birch, readings: [201, 200, 201] }] }
  promise = Promise { species: :birch, limit: 20, liters: 1, rank: 0, first_day: 9, day: 11 }
  expect outlook.suits(0, promise)
  expect not outlook.suits(0, Promise { ..promise, day: each(9, 10, 12, 13) })
  expect not outlook.suits(0, Promise { ..promise, day: none })
  expect not outlook.suits(0, Promise { ..promise, species: :alder })
  expect outlook.end() == 13
}

type NearLimit = u16 where 200 <= it <= 203

test "the first suited day is the one that trying each day in turn finds" (
  forecasts: [(Species, List<NearLimit>); 3],
) {
  stacks = forecasts.map(((species, readings)) => Drying {
    species,
    readings: readings.map(reading => Reading(reading)),
  })

  outlook = Outlook { today: 10, stacks }
  promise = Promise { species: :birch, limit: 20, liters: 1, rank: 0, first_day: 10, day: none }
  asked: List<StackId> = each([], [1], [2, 0], [0, 1, 2, 3])
  start = each(10, 11, 15)
  var expected: Day? = none
  for day in reverse start..outlook.end() {
    if asked.any(at => outlook.suits(at, Promise { ..promise, day })) { expected = day }
  }

  expect outlook.first_suited_day(asked, promise, start) == expected
}
