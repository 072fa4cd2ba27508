// The new book's side of a season: the book, the waiting list, and a record of the orders that have
// left the book.
import time { Date }
import ./allocation { same_wood }
import ./book {
  Book, Lot, could_promise, keeps_order, keeps_terms, leaves_others, may_go_out, share,
}
import ./booking { Booking, Wait }
import ./outlook { Day, Outlook, Promise }
import ./stack { OrderId, StackId, held_below, one_more_hold }
import ./wood { Liters, Request }

// Orders are numbered from 0 as they're placed.
pub type Ledger {
  pub readonly book: Book,
  pub readonly requests: List<Request> = [],

  // The orders that went out or were cancelled. This is none for one that was never promised, or
  // that's still in the book.
  pub readonly closed: List<Booking?> = [],

  // This is none for an order that was never on the waiting list, or has been promised from it.
  pub readonly waits: List<Wait?> = [],
}
  claim @closed.size == @requests.size and @waits.size == @requests.size

  // An order that's on the waiting list, or has left it, has no promise and so no wood.
  claim every order, wait in @waits {
    if wait is not none { @closed[order] is none and not @book.promises.has(order) }
  }

  // The book has each open order as the customer asked for it.
  claim every order, promise in @book.promises {
    order < @closed.size and @closed[order] is none and is_promise_for(promise, @requests[order])
  }

  claim every order, closed in @closed {
    if closed is some(booking) {
      booking.delivery is :made(_) | :cancelled(_)
        and fills(booking, @requests[order], @book.stacks.size)
    }
  }

  // The wood that each stack has sold is the wood that the customers got.
  claim every at, stack in @book.stacks { stack.sold == taken(@closed, at) }

spec fn is_promise_for(promise: Promise, request: Request) -> Bool {
  promise.species == request.species
    and promise.limit == request.limit
    and is_enough(promise.liters, request)
    and promise.first_day >= request.wanted.day_number()
}

spec fn is_enough(liters: Int, request: Request) -> Bool {
  match request.volume.measure {
    :stacked => liters == request.volume.liters
    :loose => 3 * liters >= 2 * request.volume.liters > 3 * (liters - 1)
  }
}

// Whether a booking is for all of the wood that was asked for, from stacks that exist, and was
// promised for no sooner than it was wanted. Once it's cancelled, it has no wood.
pub spec fn fills(booking: Booking, request: Request, stack_count: Int) -> Bool {
  is_whole = is_enough(booking.lots.sum(lot => lot.liters), request)
  (every lot in booking.lots { lot.stack < stack_count })
    and booking.promised.day_number() >= request.wanted.day_number()
    and match booking.delivery {
      :expected(date) => is_whole and date.day_number() >= booking.promised.day_number()
      :made(_) | :undated => is_whole
      :cancelled(_) => booking.lots.is_empty()
    }
}

// All that these bookings take from one stack.
pub spec fn taken(bookings: [Booking?], stack: Int) -> Int {
  bookings.sum(booking => taken_by(booking, stack))
}

pub spec fn taken_by(booking: Booking?, stack: Int) -> Int {
  if booking is some(booked) { share(booked.lots, stack) } else { 0 }
}

pub fn Ledger.new(today: Day) -> Ledger {
  claim result.book.stacks.is_empty() and result.requests.is_empty()

  Ledger { book: Book.new(Outlook { today, stacks: [] }) }
}

pub fn Ledger.add_stack(edit self, liters: Liters) {
  claim @book.stacks.size == old @book.stacks.size + 1
  claim @book.stacks[old @book.stacks.size].built == liters
  claim same_wood(old @book.stacks, @book.stacks[..old @book.stacks.size])
  claim identical(@book.promises, old @book.promises)
  claim @requests == old @requests and @closed == old @closed and @waits == old @waits

  @book.add_stack(liters)
}

pub fn Ledger.review(edit self, take outlook: Outlook) {
  claim identical(@book.outlook, old outlook) and same_wood(old @book.stacks, @book.stacks)
  claim keeps_terms(old @book.promises, @book.promises)
  claim @requests == old @requests and @closed == old @closed and @waits == old @waits

  @book.review(outlook)
}

// If the book can't promise a new order that's willing to wait, it goes on the waiting list.
pub fn Ledger.place(edit self, request: Request, wait_until: Date?) {
  proved require jumps_nobody(self, @requests.size)
  claim jumps_nobody(self, @requests.size)
  claim @requests == old @requests + [request] and @closed == old @closed + [none]
  claim identical(@book.outlook, old @book.outlook) and same_wood(old @book.stacks, @book.stacks)

  claim was_answered(old @requests.size, first_day(self, old @requests.size))

  // With this, the replay's proof of when an order is tried needn't look inside.
  claim before Book.place(book, order, asked) {
    order == old @requests.size
      and asked == request
      and book.outlook.today == old @book.outlook.today
  }

  // A new order never pushes back a date already promised to someone else, or moves their wood.
  claim leaves_others(old @book, @book, old @requests.size)

  claim @waits[..old @waits.size] == old @waits
  claim if wait_until is some(last) and not @book.promises.has(old @requests.size) {
    @waits[old @waits.size] == :until(last)
  } else {
    @waits[old @waits.size] is none
  }

  day = @book.place(@requests.size, request)
  @requests.push(request)
  @closed.push(none)
  @waits.push(if day is none and wait_until is some(last) { :until(last) } else { none })
}

// Tries each order on the waiting list, in the order that they were placed.
pub fn Ledger.try_waiting_list(edit self) {
  claim jumps_nobody(self, @requests.size)
  claim is_same_day(old self, self) and @closed == old @closed
  claim every order in 0..@requests.size { is_tried_if_listed(old self, self, order) }

  // Only listed orders are tried, as they were asked for, and on the same day.
  claim before Book.place(book, order, asked) {
    (old @waits).get(order) is some(some(:until(_)))
      and (old @requests).get(order) == asked
      and book.outlook.today == old @book.outlook.today
  }

  // Promising an order from the list never changes anyone else's date or stacks.
  claim every order, _ in old @book.promises { keeps_order(old @book, @book, order) }

  for order in 0..@requests.size {
    // Those that were tried and are still listed don't fit, so promising this one jumps nobody.
    invariant jumps_nobody(self, order)
    invariant every later in order..@requests.size { is_left_alone(old self, self, later) }

    if @waits[order] is some(:until(last)) { @try_again(order, last) }
  }
}

fn Ledger.try_again(edit self, order: OrderId, last: Date) {
  proved require @waits.get(order) == some(some(:until(last)))
  proved require jumps_nobody(self, order)
  claim jumps_nobody(self, order + 1)
  claim is_same_day(old self, self) and @closed == old @closed
  claim is_tried_if_listed(old self, self, order) and leaves_others(old @book, @book, order)
  claim every other in 0..@requests.size {
    if other != order { is_left_alone(old self, self, other) }
  }

  if @book.place(order, @requests[order]) is not none {
    @waits[order] = none
  } else if last.day_number() == @book.outlook.today {
    @waits[order] = :left(last)
  }
}

// No order gets its first promise while one placed before it is on the list and could be promised
// instead. So both of the functions that put an order to the book require this.
pub spec fn jumps_nobody(ledger: Ledger, order: Int) -> Bool {
  every earlier, wait in ledger.waits {
    if earlier < order and wait is some(:until(_)) {
      not could_promise(ledger.book, ledger.requests[earlier])
    }
  }
}

// Whether a listed order was put to the book, and left the list only if that promised it a day or
// was its last try.
pub spec fn is_tried_if_listed(before: Ledger, after: Ledger, order: OrderId) -> Bool {
  if before.waits.get(order) is some(some(:until(last))) {
    was_answered(order, first_day(after, order))
      and after.waits.get(order) is some(wait)
      and if after.book.promises.has(order) {
        wait is none
      } else if last.day_number() == before.book.outlook.today {
        wait == :left(last)
      } else {
        wait == :until(last)
      }
  } else {
    is_left_alone(before, after, order)
  }
}

// Takes an order off the waiting list, or out of the book. Nothing changes if it's in neither.
pub fn Ledger.cancel(edit self, order: OrderId, today: Date) {
  require order < @requests.size
  claim is_same_day(old self, self) and is_cancelled(old self, self, order, today)
  claim every other in 0..@requests.size {
    if other != order { is_left_alone(old self, self, other) }
  }

  // It frees exactly the wood that the order still holds, and nobody else's.
  claim leaves_others(old @book, @book, order)
  claim every at, was in old @book.stacks {
    @book.stacks[at].free == was.free + was.held_for(order)
  }

  if @waits[order] is some(:until(_)) { @waits[order] = :left(today) }
  promise = @book.promises.get(order) else return
  promised = date_of(promise.first_day)
  @book.cancel(order)
  @closed[order] = Booking { promised, delivery: :cancelled(today), lots: [] }
}

pub spec fn is_cancelled(before: Ledger, after: Ledger, order: OrderId, today: Date) -> Bool {
  if before.waits.get(order) is some(some(:until(_))) {
    return after.waits.get(order) == some(some(:left(today)))
  }

  promise = before.book.promises.get(order) else return is_left_alone(before, after, order)
  after.closed.get(order) is some(some(booking))
    and booking.promised.day_number() == promise.first_day
    and booking.delivery == :cancelled(today)
}

// Whether the book gave an order this day when it was placed or tried again, or for a none, refused
// it.
pub spec fn was_answered(order: OrderId, day: Int?) -> Bool {
  any Book.place(_, placed, _) returned answer { placed == order and answer == day }
}

// The day that an order was first promised, whether or not it's still in the book.
pub spec fn first_day(ledger: Ledger, order: OrderId) -> Int? {
  if ledger.book.promises.get(order) is some(promise) { return promise.first_day }
  if ledger.closed.get(order) is some(some(booking)) { booking.promised.day_number() } else { none }
}

// Sends out the orders that are promised for today, and those in `pickups` whose wood is dry
// enough. It leaves the rest as they are.
pub fn Ledger.send_out(edit self, pickups: [OrderId]) {
  claim is_same_day(old self, self) and has_nothing_due(self, @book.outlook.today)
  claim every order in 0..@requests.size {
    is_sent_if_ready(old self, self, order, pickups.has(order))
  }

  for order in 0..@requests.size {
    invariant is_same_day(old self, self)
    invariant every done in 0..order { is_sent_if_ready(old self, self, done, pickups.has(done)) }
    invariant every later in order..@requests.size {
      is_left_alone(old self, self, later) and keeps_order(old @book, @book, later)
    }

    @send_if_ready(order, pickups.has(order))
  }
}

fn Ledger.send_if_ready(edit self, order: OrderId, is_pickup: Bool) {
  require order < @requests.size
  claim is_same_day(old self, self) and is_sent_if_ready(old self, self, order, is_pickup)
  claim leaves_others(old @book, @book, order)
  claim every other in 0..@requests.size {
    if other != order { is_left_alone(old self, self, other) }
  }

  promise = @book.promises.get(order) else return
  lots = @book.release(order, is_pickup) else return
  today = date_of(@book.outlook.today)
  @closed[order] = Booking { promised: date_of(promise.first_day), delivery: :made(today), lots }
}

pub spec fn has_nothing_due(ledger: Ledger, today: Int) -> Bool {
  every _, promise in ledger.book.promises {
    if promise.liters > 0 and promise.day is some(day) { day > today }
  }
}

// Whether the two have the same orders, stacks and outlook.
pub spec fn is_same_day(before: Ledger, after: Ledger) -> Bool {
  after.requests == before.requests
    and identical(after.book.outlook, before.book.outlook)
    and after.book.stacks.size == before.book.stacks.size
    and every at, stack in after.book.stacks { stack.built == before.book.stacks[at].built }
}

// Whether an order went out today if it was due, or was picked up and dry, and is otherwise as it
// was.
pub spec fn is_sent_if_ready(
  before: Ledger,
  after: Ledger,
  order: OrderId,
  is_pickup: Bool,
) -> Bool {
  outlook = before.book.outlook
  if before.book.promises.get(order) is some(promise)
      and may_go_out(before.book, order, is_pickup) {
    after.closed.get(order) is some(some(booking))
      and booking.promised.day_number() == promise.first_day
      and booking.delivery is :made(date)
      and date.day_number() == outlook.today
      and is_dry(booking.lots, before.requests[order], outlook)
  } else {
    is_left_alone(before, after, order)
  }
}

pub spec fn is_left_alone(before: Ledger, after: Ledger, order: OrderId) -> Bool {
  after.closed.get(order) == before.closed.get(order)
    and after.waits.get(order) == before.waits.get(order)
    and after.book.promises.get(order) == before.book.promises.get(order)
}

// Whether the wood is of the species that was asked for, and meets the limit on the outlook's day.
pub spec fn is_dry(lots: [Lot], request: Request, outlook: Outlook) -> Bool {
  every lot in lots {
    outlook.stacks.get(lot.stack) is some(drying)
      and drying.species == request.species
      and drying.readings.first() is some(reading)
      and reading <= request.limit.units
  }
}

// Where each order stands now. A none means that it was never promised.
pub fn Ledger.bookings(self) -> List<Booking?> {
  claim is_report_of(result, self)

  var bookings = List<Booking?>()
  for order in 0..@requests.size {
    invariant bookings.size == order
    invariant every at, stack in @book.stacks {
      taken(bookings, at) == taken(@closed[..order], at) + held_below(stack, order)
    }

    prove every stack in @book.stacks {
      held_below(stack, order + 1) == held_below(stack, order) + stack.held_for(order)
    } by {
      one_more_hold(stack, order)
    }

    bookings.push(@booking(order))
  }

  prove every at, stack in @book.stacks {
    held_below(stack, @requests.size) == stack.holds.values().sum()
  } by {
    holds_add_up(@book, at, @requests.size)
  }

  bookings
}

// Whether these are all of the ledger's orders, and each liter of a stack is either in one of them
// or free.
pub spec fn is_report_of(bookings: [Booking?], ledger: Ledger) -> Bool {
  bookings.size == ledger.requests.size
    and (every order, booking in bookings { is_told(booking, ledger, order) })
    and (every order, booking in bookings {
      if booking is some(booked) {
        fills(booked, ledger.requests[order], ledger.book.stacks.size)
      }
    })
    and every at, stack in ledger.book.stacks { taken(bookings, at) + stack.free == stack.built }
}

// Whether a booking says what the book has promised for an order, or else how it ended.
pub spec fn is_told(booking: Booking?, ledger: Ledger, order: OrderId) -> Bool {
  promise = ledger.book.promises.get(order) else return ledger.closed.get(order) == some(booking)
  booking is some(booked)
    and booked.promised.day_number() == promise.first_day
    and (every at, stack in ledger.book.stacks { share(booked.lots, at) == stack.held_for(order) })
    and match booked.delivery {
      :made(_) | :cancelled(_) => false
      :expected(date) => promise.day == date.day_number()
      :undated => promise.day is none
    }
}

fn Ledger.booking(self, order: OrderId) -> Booking? {
  require order < @requests.size
  claim is_told(result, self, order)
  claim if result is some(booked) { fills(booked, @requests[order], @book.stacks.size) }
  claim every at, stack in @book.stacks {
    taken_by(result, at) == taken_by(@closed[order], at) + stack.held_for(order)
  }

  promise = @book.promises.get(order) else return @closed[order]
  Booking {
    promised: date_of(promise.first_day),
    delivery: if promise.day is some(day) { :expected(date_of(day)) } else { :undated },
    lots: @book.lots(order),
  }
}

pub fn date_of(day: Day) -> Date {
  claim result.day_number() == day

  Date.from_day_number(day)
}

// A stack holds wood only for open orders, so counting those leaves none out.
proof fn holds_add_up(book: Book, at: StackId, end: Int) {
  require at < book.stacks.size
  require every order, _ in book.promises { order < end }
  claim held_below(book.stacks[at], end) == book.stacks[at].holds.values().sum()

  prove every order, _ in book.stacks[at].holds { order < end }
}
