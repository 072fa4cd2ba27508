import ./booking { Delivery }
import ./old_yard { Reading }
import ./samples { birch, birch_outlook }

test "a booking follows its order through a delay and a wait, and keeps the date first promised" {
  var ledger = Ledger.new(0)
  ledger.add_stack(1000)
  ledger.review(birch_outlook(0, [[210, 200]]))
  ledger.place(birch(600), wait_until: none)
  ledger.place(birch(401), wait_until: none)

  lots: List<Lot> = [Lot { stack: 0, liters: 600 }]
  booking = Booking { promised: date_of(1), delivery: :expected(date_of(1)), lots }
  expect ledger.bookings() == [booking, none]

  days: [(List<Reading>, Delivery)] = [
    ([201, 200], :expected(date_of(2))),
    ([201, 201], :undated),
    ([200, 201], :made(date_of(3))),
    ([201, 200], :made(date_of(3))),
  ]
  for at, (readings, delivery) in days {
    ledger.review(birch_outlook(at + 1, [readings]))
    ledger.send_out(pickups: [])
    expect ledger.bookings() == [Booking { ..booking, delivery }, none]
  }
}
