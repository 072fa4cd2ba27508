// How dry each stack is today and is expected to be, and which promises that suits.
import ./old_yard { Reading }
import ./stack { StackId }
import ./wood { Liters, Moisture, Species }

// A count of days, as `time.Date.day_number` gives.
pub type Day = Int

// The first reading is today's modeled moisture, and the rest are forecasts for the days after.
pub data Drying { species: Species, readings: List<Reading> }

pub data Outlook { today: Day, stacks: List<Drying> }

pub data Promise {
  species: Species,
  limit: Moisture,
  liters: Liters,

  // Orders are ranked as they're first promised, so an older one has a lower rank.
  rank: Size,

  // The day that was first promised. The order never goes out before it.
  first_day: Day,

  // The day that the order is to go out. It's none while no day in the forecast will do.
  day: Day?,
} where (day else first_day) >= first_day

// Whether a stack is the right species for a promise, and dry enough on the promised day.
pub fn Outlook.suits(self, stack: StackId, promise: Promise) -> Bool {
  // What goes out today is judged by today's moisture, and not by a forecast.
  claim if result and promise.day == @today { @stacks[stack].readings[0] <= promise.limit.units }
  claim if result {
    @stacks[stack].species == promise.species
      and promise.day is some(promised)
      and @stacks[stack].readings[promised - @today] <= promise.limit.units
  }

  // Wood that's forecast to be dry enough is never turned down.
  claim if stack < @stacks.size and promise.day is some(promised) {
    readings = @stacks[stack].readings
    result
      or @stacks[stack].species != promise.species
      or not (0 <= promised - @today < readings.size)
      or readings[promised - @today] > promise.limit.units
  }

  drying = @stacks.get(stack) else return false
  day = promise.day else return false
  reading = drying.readings.get(day - @today) else return false
  drying.species == promise.species and reading <= promise.limit.units
}

// The first day that's beyond every forecast.
pub fn Outlook.end(self) -> Day {
  claim every drying in @stacks { @today + drying.readings.size <= result }

  @today + (@stacks.map(drying => drying.readings.size).max() else 0)
}

test "wood suits a promise at the limit itself, and only on days that are forecast" {
  outlook = Outlook { today: 10, stacks: [Drying { species: :birch, readings: [201, 200, 201] }] }
  promise = Promise { species: :birch, limit: 20, liters: 1, rank: 0, first_day: 9, day: 11 }
  expect outlook.suits(0, promise)
  expect not outlook.suits(0, Promise { ..promise, day: each(9, 10, 12, 13) })
  expect not outlook.suits(0, Promise { ..promise, day: none })
  expect not outlook.suits(0, Promise { ..promise, species: :alder })
  expect outlook.end() == 13
}
