// The old module's side of a season: it passes the orders on to Python, and keeps a record of the
// answers in the form that the new book's are compared with.
import time { Date }
import ./book { Lot }
import ./booking { Booking }
import ./old_yard { OldYard }
import ./stack { OrderId }
import ./wood { Request }

// Orders are numbered from 0 as they're placed. One that was refused has no booking.
pub type OldLedger { pub readonly bookings: List<Booking?> = [] }

pub fn OldLedger.new() -> OldLedger { OldLedger {} }

pub fn OldLedger.place(edit self, edit yard: OldYard, order: OrderId, request: Request) {
  @bookings.push(yard.reserve(order, request).map(reserved => Booking {
    promised: reserved.promised,
    delivery: :expected(reserved.promised),
    lots: [Lot { stack: reserved.stack, liters: reserved.liters }],
  }))
}

// Nothing changes if the order was refused, or has gone out.
pub fn OldLedger.cancel(edit self, edit yard: OldYard, order: OrderId, today: Date) {
  if not yard.cancel(order) { return }
  booking = @bookings[order] else panic("the module only cancels what it reserved")
  @bookings[order] = Booking { ..booking, delivery: :cancelled(today), lots: [] }
}

// Sends out the orders that are due or in `pickups`, if their wood is dry enough.
pub fn OldLedger.send_out(edit self, edit yard: OldYard, pickups: [OrderId], today: Date) {
  sent = yard.deliver(pickups)
  for order, edit entry in @bookings {
    if edit entry is some(booking) {
      if sent.has(order) {
        booking.delivery = :made(today)
      } else if booking.delivery == :expected(today) {
        booking.delivery = :undated  // The module never gives a second date.
      }
    }
  }
}
