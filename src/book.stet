// The new order book, which takes over from the Python module's reservations.
import ./allocation {
  allocate, harms_no_other, held, is_backed, moves_only_newer, same_wood, usable_stacks,
}
import ./outlook { Day, Outlook, Promise, Promises }
import ./room { first_day_with_room, has_room, no_more_room }
import ./stack { OrderId, Stack, StackId, holding_frees_nothing }
import ./wood { Liters, Request }

// An order's share of one stack.
pub data Lot { stack: StackId, liters: Liters }

// How much these lots take from one stack.
pub spec fn share(lots: [Lot], stack: Int) -> Int {
  lots.sum(lot => if lot.stack == stack { lot.liters } else { 0 })
}

pub type Book {
  pub readonly outlook: Outlook,
  pub readonly stacks: List<Stack> = [],

  // The orders that are yet to go out, oldest first.
  pub readonly promises: Promises = Map(),
  next_rank: Size = 0,
}
  claim every _, promise in @promises { promise.rank < @next_rank }

  // An accepted order always has all of its wood set aside, and nobody else has any.
  claim is_whole(@stacks, @promises)

  // Every promised day can be kept if the forecast is right.
  claim every order, promise in @promises {
    if promise.day is not none { is_backed(@stacks, @outlook, order, promise) }
  }

spec fn is_whole(stacks: [Stack], promises: Promises) -> Bool {
  (every order, promise in promises { held(stacks, order) == promise.liters })
    and every order: OrderId {
      if not promises.has(order) { held(stacks, order) == 0 }
    }
}

pub fn Book.new(take outlook: Outlook) -> Book { Book { outlook } }

// Stacks are numbered from 0 as they're added. One isn't used until the outlook covers it.
pub fn Book.add_stack(edit self, liters: Liters) {
  claim @stacks.size == old @stacks.size + 1 and identical(@stacks[..old @stacks.size], old @stacks)
  claim @stacks.last() is some(added) and added.built == added.free == liters and added.sold == 0
  claim identical(@promises, old @promises) and identical(@outlook, old @outlook)

  @stacks.push(Stack.new(liters))
}

// Promises an order the earliest day that free wood allows, or refuses it and returns none. One
// that was refused may be placed again.
pub fn Book.place(edit self, order: OrderId, request: Request) -> Day? {
  require not @promises.has(order)

  // A new order never pushes back a date already promised to someone else. Nor does it touch the
  // wood that their date depends on.
  claim leaves_others(old self, self, order)
  claim identical(@outlook, old @outlook) and same_wood(old @stacks, @stacks)

  claim if result is none { identical(self, old self) }
  claim if result is some(day) {
    day >= @outlook.today
      and day >= request.wanted.day_number()
      and @promises.get(order) is some(promise)
      and promise.day == day
      and promise.first_day == day
      and promise.species == request.species
      and promise.limit == request.limit
      and promise.liters == request.volume.stacked_liters()
  }

  // It's newer than every order that was promised before it, whenever those were placed.
  claim if @promises.get(order) is some(promise) {
    every _, other in old @promises { other.rank < promise.rank }
  }

  // It gets the earliest day that free wood allows, and is refused only if there's none.
  claim every day: Int {
    if has_room(old @stacks, @outlook, request, day) { result is some(first) and first <= day }
  }

  // It frees no wood, so an order that didn't fit before still doesn't.
  claim every other: Request {
    if could_promise(self, other) { could_promise(old self, other) }
  }

  day = try first_day_with_room(@stacks, @outlook, request)
  promise = Promise {
    species: request.species,
    limit: request.limit,
    liters: request.volume.stacked_liters(),
    rank: @next_rank,
    first_day: day,
    day,
  }

  usable = usable_stacks(@stacks, @promises, promise.rank)
  @stacks = allocate(@stacks, usable, @promises, @outlook, order, promise) catch _ {
    panic("there's enough free wood on that day")
  }

  prove every at, was in old @stacks { @stacks[at].free <= was.free } by {
    holding_frees_nothing(was, @stacks[at], order)
  }

  proof no_more_room(old @stacks, @stacks, @outlook)
  @promises[order] = promise
  @next_rank += 1
  day
}

pub spec fn could_promise(book: Book, request: Request) -> Bool {
  any day: Int { has_room(book.stacks, book.outlook, request, day) }
}

// Takes an order out of the book, and frees its wood.
pub fn Book.cancel(edit self, order: OrderId) {
  claim not @promises.has(order)
  claim identical(@outlook, old @outlook) and same_wood(old @stacks, @stacks)

  // It frees exactly the wood that the order still holds, and nobody else's.
  claim every at, was in old @stacks { @stacks[at].free == was.free + was.held_for(order) }
  claim leaves_others(old self, self, order)

  for edit stack in @stacks { stack.give_back(order, stack.held_for(order)) }
  @promises.retain((other, _) => other != order)
}

// Whether an order has the promise that it had, and the same wood in the same stacks.
pub spec fn keeps_order(before: Book, after: Book, order: OrderId) -> Bool {
  after.promises.get(order) == before.promises.get(order)
    and after.stacks.size == before.stacks.size
    and every at, was in before.stacks { after.stacks[at].held_for(order) == was.held_for(order) }
}

pub spec fn leaves_others(before: Book, after: Book, order: OrderId) -> Bool {
  every other: OrderId {
    if other != order { keeps_order(before, after, other) }
  }
}

// Takes in a new day's outlook. Each order gets the earliest day that it can have, from the one
// that it was first promised. If there's none, it waits with wood still set aside.
pub fn Book.review(edit self, take outlook: Outlook) {
  claim identical(@outlook, old outlook) and same_wood(old @stacks, @stacks)
  claim keeps_terms(old @promises, @promises)

  // An order's latest date is never pushed back to help another, if its own wood can still keep it.
  claim keeps_days(old @stacks, old @promises, @stacks, @promises, @outlook)

  // While the oldest orders are on time, no newer order's trouble costs them their wood.
  claim keeps_oldest(old @stacks, old @promises, @stacks, @promises, @outlook)

  // An order that moves may free wood for an older one, so go round until none does. After the
  // first round every promise is backed, so days only get earlier, and this ends.
  while reschedule_all(edit @stacks, edit @promises, outlook) {
    invariant is_whole(@stacks, @promises) and same_wood(old @stacks, @stacks)
    invariant keeps_terms(old @promises, @promises)
    invariant keeps_days(old @stacks, old @promises, @stacks, @promises, outlook)
    invariant keeps_oldest(old @stacks, old @promises, @stacks, @promises, outlook)
  }

  @outlook = outlook
}

// Whether the same orders are open, and nothing but their days has changed.
pub spec fn keeps_terms(before: Promises, after: Promises) -> Bool {
  (every order, _ in after { before.has(order) }) and every order, was in before {
    after.get(order) is some(now) and now == Promise { ..was, day: now.day }
  }
}

// Whether each promise that was backed is still backed, for the same day or an earlier one.
spec fn keeps_days(
  stacks_before: [Stack],
  before: Promises,
  stacks_after: [Stack],
  after: Promises,
  outlook: Outlook,
) -> Bool {
  every order, was in before {
    if was.liters > 0
        and was.day is some(promised)
        and is_backed(stacks_before, outlook, order, was) {
      after.get(order) is some(now)
        and now.day is some(day)
        and day <= promised
        and is_backed(stacks_after, outlook, order, now)
    }
  }
}

// Whether the oldest orders, as far as they were all on time, still are and haven't been moved.
spec fn keeps_oldest(
  stacks_before: [Stack],
  before: Promises,
  stacks_after: [Stack],
  after: Promises,
  outlook: Outlook,
) -> Bool {
  every rank: Int {
    if older_are_on_time(stacks_before, before, outlook, rank) {
      older_are_on_time(stacks_after, after, outlook, rank)
        and moves_no_older(stacks_before, stacks_after, before, rank)
    }
  }
}

// Whether each order that's older than this rank has just the wood that it had, in the same stacks.
spec fn moves_no_older(before: [Stack], after: [Stack], promises: Promises, rank: Int) -> Bool {
  after.size == before.size and every at in 0..after.size {
    every older, promise in promises {
      if promise.rank < rank { after[at].held_for(older) == before[at].held_for(older) }
    }
  }
}

// Whether each order that's older than this rank can keep its first day with its own wood.
spec fn older_are_on_time(
  stacks: [Stack],
  promises: Promises,
  outlook: Outlook,
  rank: Int,
) -> Bool {
  every older, promise in promises {
    if promise.rank < rank {
      promise.day == promise.first_day and is_backed(stacks, outlook, older, promise)
    }
  }
}

// Reschedules each order, oldest first, and returns whether any day changed.
fn reschedule_all(edit stacks: List<Stack>, edit promises: Promises, outlook: Outlook) -> Bool {
  proved require is_whole(stacks, promises)
  claim is_whole(stacks, promises) and same_wood(old stacks, stacks)
  claim keeps_terms(old promises, promises)
  claim keeps_days(old stacks, old promises, stacks, promises, outlook)
  claim keeps_oldest(old stacks, old promises, stacks, promises, outlook)
  claim every order, promise in promises {
    if promise.day is not none { is_backed(stacks, outlook, order, promise) }
  }

  orders = promises.keys()
  var has_changed = false
  for at, order in orders {
    invariant is_whole(stacks, promises) and same_wood(old stacks, stacks)
    invariant keeps_terms(old promises, promises)
    invariant keeps_days(old stacks, old promises, stacks, promises, outlook)
    invariant keeps_oldest(old stacks, old promises, stacks, promises, outlook)
    invariant every done in orders[..at] {
      if promises.get(done) is some(promise) and promise.day is not none {
        is_backed(stacks, outlook, done, promise)
      }
    }

    promise = promises[order]
    if is_on_time(stacks, outlook, order, promise) { continue }

    day = schedule(edit stacks, promises, outlook, order, promise)
    if day != promise.day { has_changed = true }
    promises[order] = Promise { ..promise, day }
  }

  has_changed
}

// Most orders on most days need no search.
fn is_on_time(stacks: [Stack], outlook: Outlook, order: OrderId, promise: Promise) -> Bool {
  claim result == (promise.day == promise.first_day and is_backed(stacks, outlook, order, promise))

  promise.day == promise.first_day
    and has_suitable_wood(stacks, outlook, order, promise, promise.first_day)
}

// Whether all of an order's wood is of its species, and dry enough on this day.
fn has_suitable_wood(
  stacks: [Stack],
  outlook: Outlook,
  order: OrderId,
  promise: Promise,
  day: Day,
) -> Bool {
  claim if promise.day == day { result == is_backed(stacks, outlook, order, promise) }

  for at, stack in stacks {
    if stack.held_for(order) > 0 and not outlook.suits_on(at, promise, day) { return false }
  }

  true
}

// Sets an order's wood aside for the earliest day that can be had, from its first day on.
fn schedule(
  edit stacks: List<Stack>,
  promises: Promises,
  outlook: Outlook,
  order: OrderId,
  promise: Promise,
) -> Day? {
  proved require held(stacks, order) == promise.liters
  claim if result is none { identical(stacks, old stacks) }
  claim if result is some(day) {
    day >= outlook.today
      and day >= promise.first_day
      and held(stacks, order) == promise.liters
      and is_backed(stacks, outlook, order, Promise { ..promise, day })
  }

  claim harms_no_other(old stacks, stacks, promises, outlook, order)
  claim same_wood(old stacks, stacks)
    and moves_only_newer(old stacks, stacks, promises, order, promise.rank)

  spec is_safe = promise.liters > 0 and is_backed(old stacks, outlook, order, promise)
  claim if is_safe and promise.day is some(promised) { result is some(day) and day <= promised }

  usable = usable_stacks(stacks, promises, promise.rank)
  start = max(outlook.today, promise.first_day)
  var next_chance = outlook.first_suited_day(usable, promise, start)
  for day in start..outlook.end() {
    invariant identical(stacks, old stacks)
    invariant if is_safe and promise.day is some(promised) { day <= promised }

    if day != promise.day and day != next_chance { continue }
    trial = Promise { ..promise, day }
    if has_suitable_wood(stacks, outlook, order, trial, day) { return day }

    // A day that doesn't work out may have moved others first, so each is tried on a copy.
    stacks = allocate(copy stacks, usable, promises, outlook, order, trial) catch shortage {
      next_chance = outlook.first_suited_day(shortage.unreached, promise, day + 1)
      continue
    }

    return day
  }

  none
}

// The wood that's set aside for an order, oldest stack first.
pub fn Book.lots(self, order: OrderId) -> List<Lot> {
  claim result.sum(lot => lot.liters) == held(@stacks, order)
  claim every lot in result {
    lot.stack < @stacks.size and 0 < lot.liters == @stacks[lot.stack].held_for(order)
  }

  claim every at, stack in @stacks { share(result, at) == stack.held_for(order) }

  var lots = List<Lot>()
  for at, stack in @stacks {
    invariant every each, counted in @stacks {
      share(lots, each) == if each < at { counted.held_for(order) } else { 0 }
    }

    liters = stack.held_for(order)
    if liters > 0 { lots.push(Lot { stack: at, liters }) }
  }

  lots
}

// Whether an order is promised for today, or its customer has come for it and all of its wood is
// fit to go.
pub spec fn may_go_out(book: Book, order: OrderId, is_pickup: Bool) -> Bool {
  promise = book.promises.get(order) else return false
  promise.day == book.outlook.today
    or (is_pickup and every at, stack in book.stacks {
      if stack.held_for(order) > 0 {
        book.outlook.stacks.get(at) is some(drying)
          and drying.species == promise.species
          and drying.readings.first() is some(reading)
          and reading <= promise.limit.units
      }
    })
}

// Sends an order out if it's promised for today, or for a pickup, if its wood is dry enough today.
// Returns the wood that left.
pub fn Book.release(edit self, order: OrderId, is_pickup: Bool) -> List<Lot>? {
  claim (result is not none) == may_go_out(old self, order, is_pickup)
  claim if result is none { identical(self, old self) }

  // Wood is released only when its modeled moisture meets the order's limit.
  claim if result is some(lots) and (old @promises).get(order) is some(promise) {
    every lot in lots {
      @outlook.stacks[lot.stack].readings[0] <= promise.limit.units
        and @outlook.stacks[lot.stack].species == promise.species
    }
  }

  // The customer gets the whole order, once.
  claim if result is some(lots) and (old @promises).get(order) is some(promise) {
    lots.sum(lot => lot.liters) == promise.liters and not @promises.has(order)
  }

  // Each stack sells what it held for the order and no more, and that's what the customer gets.
  claim identical(@outlook, old @outlook) and @stacks.size == old @stacks.size
  claim if result is some(lots) {
    (every lot in lots { lot.stack < @stacks.size and lot.liters > 0 })
      and every at, was in old @stacks {
        share(lots, at) == was.held_for(order) and @stacks[at].sold == was.sold + share(lots, at)
      }
  }

  // No free wood appears or vanishes, and every other order keeps its promise and its wood.
  claim every at, was in old @stacks {
    @stacks[at].built == was.built and @stacks[at].free == was.free
  }

  claim leaves_others(old self, self, order)

  promise = try @promises.get(order)
  if is_pickup {
    // The promised day plays no part, since the customer has come today.
    if not has_suitable_wood(@stacks, @outlook, order, promise, @outlook.today) { return none }
  } else if promise.day != @outlook.today {
    return none
  }

  lots = @lots(order)
  for edit stack in @stacks { stack.sell(order) }
  @promises.retain((other, _) => other != order)
  lots
}
