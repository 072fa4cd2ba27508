import time
import ./old_yard { Reading }
import ./outlook { Drying }
import ./wood { Moisture, Volume }

fn birch_outlook(today: Day, readings: [List<Reading>]) -> Outlook {
  Outlook { today, stacks: readings.map(days => Drying { species: :birch, readings: days }) }
}

// A book on day 0, with 1,000 liters of birch for each list of readings.
fn book_of(readings: [List<Reading>]) -> Book {
  var book = Book.new(birch_outlook(0, readings))
  for _ in readings { book.add_stack(1000) }
  book
}

fn birch(liters: Liters, limit: Moisture = 20, wanted: time.DayNumber = 0) -> Request {
  Request {
    species: :birch,
    volume: Volume { liters, measure: :stacked },
    limit,
    wanted: time.Date.from_day_number(wanted),
  }
}

test "an order gets the first day on which it's wanted and there's enough dry wood" {
  var book = book_of([[300, 200, 190, 180], [300, 250, 200, 190]])
  expect book.place(0, birch(100, wanted: 3)) == 3
  expect book.place(1, birch(1001)) == 2
  expect book.place(2, birch(899)) == 1
  expect book.place(3, birch(1)) is none
}

test "a split order needs its stacks to be dry on the same day" {
  var book = book_of([[200, 210, 200], [210, 200, 200]])
  expect book.place(0, birch(2000)) == 2
}

test "an order is refused if the forecast has nothing for it" {
  var book = book_of([[200, 200]])
  expect book.place(0, birch(1, limit: 19.9)) is none
  expect book.place(0, birch(1, wanted: 2)) is none
  expect book.place(0, Request { ..birch(1), species: :alder }) is none

  var empty = book_of([])
  expect empty.place(0, birch(1)) is none
}

test "a stack fills half as much again in loose orders" {
  var book = book_of([[200]])
  expect book.place(0, Request { ..birch(1), volume: Volume { liters: 1501, measure: :loose } })
    is none
  expect book.place(0, Request { ..birch(1), volume: Volume { liters: 1500, measure: :loose } })
    == 0
}

test "a new order may change another's stack, but waits rather than change its day" {
  var book = book_of([[200, 200, 200], [300, 200, 200]])
  expect book.place(0, birch(1000, wanted: 1)) == 1
  expect book.place(1, birch(1000)) == 0
  expect book.lots(0) == [Lot { stack: 1, liters: 1000 }]

  book = book_of([[200, 200, 200], [300, 300, 200]])
  expect book.place(0, birch(1000, wanted: 1)) == 1
  expect book.place(1, birch(1000)) == 2
}

test "an order is released once, and only on its day" {
  var book = book_of([[200, 200]])
  expect book.place(0, birch(400)) == 0 and book.place(1, birch(600, wanted: 1)) == 1
  expect book.release(1) is none
  expect book.release(0) == [Lot { stack: 0, liters: 400 }]
  expect book.release(0) is none
  expect book.place(2, birch(1)) is none
}
