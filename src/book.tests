import ./old_yard { Reading }
import ./samples { birch, birch_outlook }
import ./wood { Moisture, Volume }

// A book on day 0, with 1,000 liters of birch for each list of readings.
fn book_of(readings: [List<Reading>]) -> Book {
  var book = Book.new(birch_outlook(0, readings))
  for _ in readings { book.add_stack(1000) }
  book
}

test "an order gets the first day on which it's wanted and there's enough dry wood" {
  var book = book_of([[300, 200, 190, 180], [300, 250, 200, 190]])
  expect book.place(0, birch(100, wanted: 3)) == 3
  expect book.place(1, birch(1001)) == 2
  expect book.place(2, birch(899)) == 2
  expect book.place(3, birch(1)) is none
}

test "a split order needs its stacks to be dry on the same day" {
  var book = book_of([[200, 210, 200], [210, 200, 200]])
  expect book.place(0, birch(2000)) == 2
}

test "an order is refused if the forecast has nothing for it" {
  var book = book_of([[200, 200]])
  expect book.place(0, birch(1, limit: 19.9)) is none
  expect book.place(0, birch(1, wanted: 2)) is none
  expect book.place(0, Request { ..birch(1), species: :alder }) is none

  var empty = book_of([])
  expect empty.place(0, birch(1)) is none
}

test "free wood is counted without overflow, however much there is" {
  var book = Book.new(birch_outlook(0, List.filled(200, [200])))
  for _ in 0..200 { book.add_stack(1 << 56) }
  expect book.place(0, birch(1 << 56)) == 0
}

test "a stack fills half as much again in loose orders" {
  var book = book_of([[200]])
  expect book.place(0, Request { ..birch(1), volume: Volume { liters: 1501, measure: :loose } })
    is none
  expect book.place(0, Request { ..birch(1), volume: Volume { liters: 1500, measure: :loose } })
    == 0
}

test "a new order waits rather than change another's stack or day" {
  var book = book_of([[200, 200, 200], [300, 200, 200]])
  expect book.place(0, birch(1000, wanted: 1)) == 1
  expect book.place(1, birch(1000)) == 1
  expect book.lots(0) == [Lot { stack: 0, liters: 1000 }]

  book = book_of([[200, 200, 200], [300, 300, 200]])
  expect book.place(0, birch(1000, wanted: 1)) == 1
  expect book.place(1, birch(1000)) == 2
}

test "an order is released once, and only on its day" {
  var book = book_of([[200, 200]])
  expect book.place(0, birch(400)) == 0 and book.place(1, birch(600, wanted: 1)) == 1
  expect book.release(1, is_pickup: false) is none
  expect book.release(0, is_pickup: false) == [Lot { stack: 0, liters: 400 }]
  expect book.release(0, is_pickup: false) is none
  expect book.place(2, birch(1)) is none
}

test "a release leaves the free wood and the other orders' wood where they are" {
  var book = book_of([[200, 200], [200, 200], [200, 200]])
  expect book.place(0, birch(1200)) == 0 and book.place(1, birch(300, wanted: 1)) == 1
  expect book.release(0, is_pickup: false)
    == [Lot { stack: 0, liters: 1000 }, Lot { stack: 1, liters: 200 }]
  expect book.stacks.map(stack => (stack.sold, stack.free)) == [(1000, 0), (200, 500), (0, 1000)]
  expect book.lots(1) == [Lot { stack: 1, liters: 300 }]
}

fn Book.day_of(self, order: OrderId) -> Day? { @promises[order].day }

test "when its stack dries slowly, an order moves to another and keeps its day" {
  var book = book_of([[300, 250, 200], [300, 250, 200]])
  expect book.place(0, birch(1000)) == 2
  book.review(birch_outlook(1, [[280, 240, 200], [250, 200, 190]]))
  expect book.day_of(0) == 2 and book.lots(0) == [Lot { stack: 1, liters: 1000 }]
}

test "a late order comes forward again, but not before its first day" {
  var book = book_of([[300, 280, 250, 230, 200]])
  expect book.place(0, birch(1000)) == 4
  book.review(birch_outlook(1, [[300, 280, 250, 230, 200]]))
  expect book.day_of(0) == 5
  book.review(birch_outlook(2, [[200, 190, 180, 170]]))
  expect book.day_of(0) == 4
}

test "wood that's wet on the day isn't released, and stays set aside" {
  var book = book_of([[300, 200]])
  expect book.place(0, birch(1000)) == 1
  book.review(birch_outlook(1, [[201, 201]]))
  expect book.day_of(0) is none and book.release(0, is_pickup: false) is none
  expect book.place(1, birch(1, limit: 30)) is none
  book.review(birch_outlook(2, [[200]]))
  expect book.release(0, is_pickup: false) == [Lot { stack: 0, liters: 1000 }]
}

test "rain on the stack that was free delays the new order, and not the older one" {
  has_new_order = each(false, true)
  var book = book_of([[200, 200, 200], [300, 200, 200]])
  expect book.place(0, birch(1000, wanted: 1)) == 1
  if has_new_order { expect book.place(1, birch(1000)) == 1 }

  book.review(birch_outlook(1, [[200, 200], [210, 200]]))
  expect book.day_of(0) == 1
  if has_new_order { expect book.day_of(1) == 2 }
}

test "to keep its day, an order swaps stacks with a newer one, but not with an older one" {
  after_rain = birch_outlook(1, [[210, 200], [200, 200]])
  var book = book_of([[300, 200, 200], [300, 200, 200]])
  expect book.place(0, birch(1000)) == 1 and book.place(1, birch(1000, wanted: 2)) == 2
  book.review(after_rain)
  expect book.day_of(0) == 1 and book.day_of(1) == 2
  expect book.lots(1) == [Lot { stack: 0, liters: 1000 }]

  book = book_of([[300, 200, 210], [300, 200, 200]])
  expect book.place(0, birch(1000, wanted: 2)) == 2 and book.place(1, birch(1000)) == 1
  book.review(after_rain)
  expect book.day_of(0) == 2 and book.day_of(1) == 2
  expect book.lots(0) == [Lot { stack: 1, liters: 1000 }]
}

test "the oldest order gets the spare dry wood" {
  var book = book_of([[300, 200], [300, 200], [300, 200]])
  expect book.place(0, birch(1000)) == 1 and book.place(1, birch(1000)) == 1
  book.review(birch_outlook(1, [[210, 200], [210, 200], [200, 200]]))
  expect book.day_of(0) == 1 and book.day_of(1) == 2
}

test "an order's age counts from its promise, and not from when it was first placed" {
  var book = book_of([[300, 200, 200], [300, 200, 200]])
  expect book.place(1, birch(1000)) == 1 and book.place(0, birch(1000, wanted: 2)) == 2
  book.review(birch_outlook(1, [[210, 200], [200, 200]]))
  expect book.day_of(1) == 1 and book.lots(0) == [Lot { stack: 0, liters: 1000 }]

  book = book_of([[300, 200, 210], [300, 200, 200]])
  expect book.place(1, birch(1000, wanted: 2)) == 2 and book.place(0, birch(1000)) == 1
  book.review(birch_outlook(1, [[210, 200], [200, 200]]))
  expect book.day_of(0) == 2 and book.lots(1) == [Lot { stack: 1, liters: 1000 }]

  book = book_of([[300, 200], [300, 200], [300, 200]])
  expect book.place(1, birch(1000)) == 1 and book.place(0, birch(1000)) == 1
  book.review(birch_outlook(1, [[210, 200], [210, 200], [200, 200]]))
  expect book.day_of(1) == 1 and book.day_of(0) == 2
}

test "an older order keeps its day on wood that a later one gives up" {
  var book = book_of([[300, 200], [300, 180]])
  book.add_stack(1000)
  expect book.place(0, birch(1000)) == 1 and book.place(1, birch(1000, limit: 18)) == 1
  book.review(birch_outlook(1, [[210, 210], [190, 190], [210, 180]]))
  expect book.day_of(0) == 1 and book.day_of(1) == 2
}

test "an order with no day gives way to an older one, and waits on wood of its own species" {
  var outlook = birch_outlook(0, [[300, 300], [300, 200], [300, 180]])
  outlook.stacks[0].species = :alder
  var book = Book.new(outlook)
  for _ in 0..3 { book.add_stack(1000) }
  expect book.place(0, birch(1000)) == 1 and book.place(1, birch(1000, limit: 18)) == 1

  outlook = birch_outlook(1, [[300], [210], [190]])
  outlook.stacks[0].species = :alder
  book.review(outlook)
  expect book.day_of(0) == 1 and book.day_of(1) is none
  expect book.lots(1) == [Lot { stack: 1, liters: 1000 }]
}

test "a cancellation frees the order's wood in each stack, and nobody else's" {
  var book = book_of([[200, 200], [200, 200]])
  expect book.place(0, birch(1200)) == 0 and book.place(1, birch(300)) == 0
  book.cancel(0)
  expect book.stacks.map(stack => stack.free) == [1000, 700]
  expect book.release(0, is_pickup: false) is none
    and book.lots(1) == [Lot { stack: 1, liters: 300 }]
  expect book.place(2, birch(1701)) is none and book.place(3, birch(1700)) == 0
}

test "a cancellation frees the wood that an order was moved to, even if it has no day" {
  has_day = each(true, false)
  var book = book_of([[300, 200, 200], [300, 200, 200]])
  expect book.place(0, birch(1000)) == 1
  book.review(birch_outlook(1, [[210, 210], [210, 200]]))
  if not has_day { book.review(birch_outlook(2, [[210], [210]])) }
  expect book.stacks.map(stack => stack.free) == [1000, 0]

  book.cancel(0)
  expect book.stacks.map(stack => stack.free) == [1000, 1000] and book.promises.is_empty()
}

test "wood that has gone out isn't freed by a cancellation" {
  var book = book_of([[200]])
  expect book.place(0, birch(400)) == 0 and book.release(0, is_pickup: false) is not none
  book.cancel(0)
  expect book.stacks[0].free == 600
}

test "a pickup takes the order's wood from each stack, once, and nobody else's" {
  var book = book_of([[200, 200], [200, 200]])
  expect book.place(0, birch(1200, wanted: 1)) == 1 and book.place(1, birch(300, wanted: 1)) == 1
  expect book.release(0, is_pickup: true)
    == [Lot { stack: 0, liters: 1000 }, Lot { stack: 1, liters: 200 }]
  expect book.release(0, is_pickup: true) is none
  expect book.stacks.map(stack => (stack.sold, stack.free)) == [(1000, 0), (200, 500)]
  expect book.day_of(1) == 1 and book.lots(1) == [Lot { stack: 1, liters: 300 }]

  book.review(birch_outlook(1, [[200], [200]]))
  expect book.release(0, is_pickup: false) is none
}

test "a pickup takes nothing if any of the order's wood is too wet, even beside free dry wood" {
  (first, second): (Reading, Reading) = each((201, 200), (200, 201))
  var book = book_of([[first, 200], [second, 200], [150, 150]])
  expect book.place(0, birch(1001, wanted: 1)) == 1
  before = copy book
  expect book.release(0, is_pickup: true) is none and book == before
}

test "an order with no day can be picked up while its wood is dry" {
  var book = book_of([[200, 200, 200]])
  expect book.place(0, birch(1000, wanted: 2)) == 2
  book.review(birch_outlook(1, [[200, 201]]))
  expect book.day_of(0) is none
  expect book.release(0, is_pickup: true) == [Lot { stack: 0, liters: 1000 }]
}

// With only a few values, orders often compete for the same wood.
type Tenths = u16 where 199 <= it <= 202
type Loads = Int where 1 <= it <= 4
type Ahead = Int where 0 <= it <= 3
data Wish { loads: Loads, limit: Tenths, wanted: Ahead }
data Morning { readings: [[Tenths; 4]; 3], wishes: [Wish; 2] }

// Whether these promises can all be kept, by Hall's theorem. One that was made before `served`
// keeps what it holds, and a newer one with no day can wait on any stack.
fn can_keep(book: Book, promises: Promises, served: OrderId) -> Bool {
  for set in 0..8 {
    inside = [0, 1, 2].filter(at => (set >> at) % 2 == 1)
    var room = inside.sum(at => book.stacks[at].built - book.stacks[at].sold)
    var is_older = true
    for order, promise in promises {
      if order == served { is_older = false }
      if is_older {
        room -= inside.sum(at => book.stacks[at].held_for(order))
      } else if promise.day is some(day) {
        needs_set = [0, 1, 2].all(at => {
          inside.has(at)
            or book.outlook.stacks[at].readings[day - book.outlook.today] > promise.limit.units
        })

        if needs_set { room -= promise.liters }
      } else if inside.size == 3 {
        room -= promise.liters
      }
    }

    if room < 0 { return false }
  }

  true
}

fn earliest_day(book: Book, order: OrderId, promise: Promise) -> Day? {
  var promises = copy book.promises
  for day in max(book.outlook.today, promise.first_day)..book.outlook.today + 4 {
    promises[order] = Promise { ..promise, day }
    if can_keep(book, promises, order) { return day }
  }

  none
}

test "whatever the weather, no order could have an earlier day" (mornings: [Morning; 5]) {
  var book = book_of([[], [], []])
  for today, morning in mornings {
    book.review(birch_outlook(today, morning.readings.map(days => days.map(day => Reading(day)))))
    for order, promise in book.promises { expect promise.day == earliest_day(book, order, promise) }

    for at, wish in morning.wishes {
      order = 7 * (2 * today + at) % 10  // An order's number says nothing about its age.
      liters = 300 * wish.loads
      limit = Moisture.units(wish.limit)
      first_day = today + wish.wanted
      expected = earliest_day(book, order, Promise {
        species: :birch,
        limit,
        liters,
        rank: 0,
        first_day,
        day: none,
      })

      expect book.place(order, birch(liters, limit, first_day)) == expected
    }

    for order in book.promises.keys() { _ = book.release(order, is_pickup: false) }
  }
}
