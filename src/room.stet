// When free wood alone would fill an order, which decides whether it can have a first promise.
import ./old_yard { Reading }
import ./outlook { Day, Outlook }
import ./stack { Stack }
import ./wood { Liters, Request }

// Whether an order is wanted by this day, and there's enough free wood that will suit it then.
pub spec fn has_room(stacks: [Stack], outlook: Outlook, request: Request, day: Int) -> Bool {
  day >= request.wanted.day_number()
    and 0 < request.volume.stacked_liters() <= room(stacks, outlook, request, day, stacks.size)
}

// The free wood that suits an order on a day, in the stacks that are numbered below `end`.
spec fn room(stacks: [Stack], outlook: Outlook, request: Request, day: Int, end: Int) -> Int {
  claim result >= 0

  if end <= 0 or end > stacks.size { return 0 }
  room(stacks, outlook, request, day, end - 1)
    + if is_suitable(outlook, end - 1, request, day) { stacks[end - 1].free } else { 0 }
}

spec fn is_suitable(outlook: Outlook, stack: Int, request: Request, day: Int) -> Bool {
  0 <= stack < outlook.stacks.size
    and outlook.stacks[stack].species == request.species
    and 0 <= day - outlook.today < outlook.stacks[stack].readings.size
    and outlook.stacks[stack].readings[day - outlook.today] <= request.limit.units
}

// The whole waiting list asks this every day, so it makes just one pass over the forecasts.
pub fn first_day_with_room(stacks: [Stack], outlook: Outlook, request: Request) -> Day? {
  claim if result is some(day) { day >= outlook.today and day >= request.wanted.day_number() }
  claim every day: Int {
    if has_room(stacks, outlook, request, day) { result is some(first) and first <= day }
  }

  liters = request.volume.stacked_liters()
  end = outlook.end()
  var missing = List<Liters>.filled(end - outlook.today, liters)
  for at, stack in stacks {
    invariant every day: Int {
      if outlook.today <= day < end {
        missing[day - outlook.today] == max(liters - room(stacks, outlook, request, day, at), 0)
      } else {
        room(stacks, outlook, request, day, at) == 0
      }
    }

    drying = outlook.stacks.get(at) else continue
    if stack.free > 0 and drying.species == request.species {
      deduct_on_dry_days(edit missing, drying.readings, request.limit.units, stack.free)
    }
  }

  for day in max(outlook.today, request.wanted.day_number())..end {
    // So the day that's returned is the first with room.
    invariant every earlier: Int {
      if earlier < day { not has_room(stacks, outlook, request, earlier) }
    }

    if missing[day - outlook.today] == 0 { return day }
  }

  none
}

simd fn deduct_on_dry_days(edit missing: [Liters], readings: [Reading], limit: Int, free: Liters) {
  require readings.size <= missing.size
  claim every ahead, was in old missing {
    missing[ahead]
      == if ahead < readings.size and readings[ahead] <= limit { max(was - free, 0) } else { was }
  }

  for ahead, reading in readings {
    missing[ahead] = max(missing[ahead] - if reading <= limit { free } else { 0 }, 0)
  }
}

// Taking free wood never makes room for anyone.
pub proof fn no_more_room(before: [Stack], after: [Stack], outlook: Outlook) {
  require after.size == before.size and every at, was in before { after[at].free <= was.free }
  claim every request: Request {
    every day: Int {
      if has_room(after, outlook, request, day) { has_room(before, outlook, request, day) }
    }
  }
}
