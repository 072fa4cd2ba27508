# Notes

## Open questions
- **Should wood that's taken from two of an order's stacks be replaced as one amount?** The rule speaks of
  "what a move takes from an order's stack", so each stack's share is replaced by itself, as is what each
  older order takes. An order that loses 1,000 l in one stack and 3,000 l in another may get them from two
  stacks, though a newer one has room for all 4,000 l. Rule 15 could be read as ruling that out.

## Rules that must always hold
1. No stack is promised for more whole liters than it holds.
2. Wood is released only when its modeled moisture meets the order's limit. That goes for a pickup too.
3. A new order never pushes back a date already promised to someone else. So no order is moved to other
   stacks for the sake of a newer one.
4. Unless it's cancelled, a promised order always has all of its wood set aside, and gets all of it, of
   the right species.
5. Converting between loose and stacked volume never shorts a customer or overstates the stock.
6. Every customer whose delivery dates or stacks differ is listed, and nobody else.
7. No order gets its first promise while one placed before it is on the waiting list and could be
   promised instead.
8. Promising an order from the list never changes anyone else's date or stacks.
9. A cancellation frees exactly the wood that the order still holds, and nobody else's. A cancelled
   order never goes out.
10. An order that's picked up goes out whole, and only once.
11. A pickup takes only the wood that's set aside for that order, and nobody else's.
12. Pickups change nothing that's printed for a season that has none.
13. Every filled column of the orders is read or refused, unless its name begins with `#`.
14. Every pickup that's turned away for wet wood is listed once, and no other is.
15. Wood that a move takes is never replaced from several stacks while one suitable stack has free room
    for all of it.

## Other rules
- The season is the days in the weather file. A stack or an order dated outside it is an error, though
  an order may be wanted, or wait, after it ends.
- `wait_until`, `cancelled` and `pickup` are later than `placed`, and the last two are within the season.
- Each day, in turn: stacks are built and covered, orders are cancelled, open orders are reviewed, the
  waiting list is tried, new orders are placed in the file's order, wood is delivered or picked up, and
  then the day's weather acts.
- Neither book sees the future. A forecast assumes normal weather and a stack's present cover, and
  reaches 366 days ahead.
- Moisture is a share of the wet weight, and is rounded up to a tenth of a percent. Rain can wet an
  open stack again.
- An order that can't be promised a day from the stacks already built is refused, and isn't tried again,
  unless it has `wait_until`. Then the new book lists it, holding no wood. The old module has no list.
- A listed order is tried on each later day, up to and including `wait_until`, just as a new order would
  be. If its last try fails, it leaves the list that day. Once it's promised, that date no longer matters.
- The list is tried in the order placed, and one that doesn't fit holds up nobody.
- In reviews and moves, an order's age counts from when it was promised, and not from when it was placed.
- Wood that a cancellation frees can be used that same day. The old module moves no other reservation.
  A listed order that's cancelled leaves the list. Nothing changes in a book that has already delivered
  the order, refused it or dropped it from the list.
- Three loose liters count as two stacked ones, for both species and any length of log.
- An order goes out whole, on one day. Only a pickup takes it before the date that it was first promised,
  and that date stays as it was.
- Each book judges a pickup by the wood that it holds for the order after that day's review, even if the
  order has no date. It doesn't look for drier wood, so one book may send the order out and the other not.
- A pickup is for its own day only. It changes nothing in a book that holds no wood for the order then.
- Moves take no account of pickups, and a pickup may take wood that would later have rescued another order.
- Among suitable stacks, an order takes the oldest that has room for all that it needs. Failing that, a
  split takes the oldest stacks until one has room for all the rest, so it may skip one. Newer orders are
  moved only when free wood won't do.
- What a move takes from an order's stack is replaced from the oldest suitable stack with free room for
  all of it, and is split only if there's none. The order keeps whatever wasn't taken.
- A first promise never gets earlier, even if drier wood arrives.
- Open orders are reviewed oldest first. A delayed one comes forward again when it can. One that no
  day suits waits with no date. Its wood stays set aside unless it's cancelled, but an older order may
  swap that for any other of the same species.
- A delayed order may move a newer one to a stack that's forecast to be dry on the newer one's date.
  If rain then slows that stack, the newer order is late.
- Only an order's latest date is protected. While its own wood can keep that date, it's never pushed back
  to help another, even if it's already late and its wood would keep an older order on time.
- Spare dry wood isn't held back, so an order may take what would have rescued an older one from later rain.
- An order differs if only one book accepts it, or in the date first promised, the date delivered (or
  still expected when the season ends), or the set of stacks. Liters alone don't count, and an order
  that both books delay alike doesn't differ.
- In that comparison, an order that was never promised counts as refused. A cancelled one has no stacks,
  and its cancellation stands in for its delivery.
- A day's journal entries for orders are in the order placed. A failed try that changes nothing gets none.
- Spaces around a cell or a column's name are ignored, even outside its quotes, and a tab counts as a
  space. Any other stray quote, or text after a closing one, is bad input.
- A row with quotes in it, such as `"",""`, or with only a `#` column filled, isn't skipped as blank.
- An unknown column of the orders is reported at its first filled line, by its position if it has no
  name. No two columns can share a name, even if they're ignored.
- Names of customers and stacks are compared without regard to case. Two stacks can't share a name.
- Dates are in the years 1 to 9997, so that the forecast fits Python's calendar.
