// When free wood alone would fill an order, which decides whether it can have a first promise.
import ./old_yard { Reading }
import ./outlook { Day, Outlook, Promise }
import ./stack { Stack }
import ./wood { Liters }

// The whole waiting list asks this every day, so it makes just one pass over the forecasts.
pub fn first_day_with_room(stacks: [Stack], outlook: Outlook, promise: Promise) -> Day? {
  var missing = List<Liters>.filled(outlook.end() - outlook.today, promise.liters)
  for at, stack in stacks {
    drying = outlook.stacks.get(at) else continue
    if stack.free > 0 and drying.species == promise.species {
      deduct_on_dry_days(edit missing, drying.readings, promise.limit.units, stack.free)
    }
  }

  for day in max(outlook.today, promise.first_day)..outlook.end() {
    if missing[day - outlook.today] == 0 { return day }
  }

  none
}

simd fn deduct_on_dry_days(edit missing: [Liters], readings: [Reading], limit: Int, free: Liters) {
  require readings.size <= missing.size

  for ahead, reading in readings {
    missing[ahead] = max(missing[ahead] - if reading <= limit { free } else { 0 }, 0)
  }
}
