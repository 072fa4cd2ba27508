# Notes

## Rules that must always hold
1. No stack is promised for more whole liters than it holds.
2. Wood is released only when its modeled moisture meets the order's limit. That goes for a pickup too.
3. A new order never pushes back a date already promised to someone else. So promising an order, whether
   it's new or from the waiting list, changes nobody else's date or stacks, and no order is ever moved
   for the sake of a newer one.
4. Unless it's cancelled, a promised order always has all of its wood set aside, of the right species.
   Whether it's delivered or picked up, it goes out whole and only once, and takes no other wood.
5. Converting between loose and stacked volume never shorts a customer or overstates the stock.
6. Every customer whose delivery dates or stacks differ is listed, and nobody else.
7. No order gets its first promise while one placed before it is on the waiting list and could be
   promised instead.
8. A cancellation frees exactly the wood that the order still holds, and nobody else's. A cancelled
   order never goes out.
9. Every filled column of the orders is read or refused, unless its name begins with `#`.
10. Every pickup that's turned away for wet wood is listed once, and no other is.
11. The share that a move takes from one of an order's stacks, for one older order, is never replaced
    from several stacks while one suitable stack has free room for all of it.

## Other rules
### The season
- The season is the days in the weather file. A stack or an order dated outside it is an error, though
  an order may be wanted, or wait, after it ends.
- Each day, in turn: stacks are built and covered, orders are cancelled, open orders are reviewed, the
  waiting list is tried, new orders are placed in the file's order, wood is delivered or picked up, and
  then the day's weather acts.
- Neither book sees the future. It promises only from the stacks already built, by a forecast that
  assumes normal weather and a stack's present cover, and reaches 366 days ahead.
- Moisture is a share of the wet weight, and is rounded up to a tenth of a percent. Rain can wet an
  open stack again.

### Promises and the waiting list
- Three loose liters count as two stacked ones for both species, and for any length of log.
- Among suitable stacks, an order takes the oldest that has room for all that it needs. Failing that, a
  split takes the oldest stacks until one has room for all the rest, so it may skip one.
- A refused order isn't tried again. A listed one is tried just as a new order would be, and holds up
  nobody if it doesn't fit. If its last try fails, it leaves the list that day. Once it's promised,
  `wait_until` no longer matters.

### Delays and moves
- Open orders are reviewed oldest first. In reviews and moves, an order's age counts from when it was
  promised, and not from when it was placed.
- A delayed order comes forward again when it can. One that no day suits waits with no date. Its wood
  stays set aside, but an older order may swap that for any other of the same species.
- Only when free wood won't do, a delayed order may move a newer one to a stack that's forecast to be dry
  on the newer one's date.
- A moved order keeps whatever wasn't taken. What's taken from each of its stacks is replaced by itself,
  as is what each older order takes, from the oldest suitable stack with free room for that share. It's
  split only if there's none. Two shares may end up in two stacks, though one has room for both.
- While its own wood can keep it, an order's latest date is protected, even if it's already late and that
  wood would keep an older order on time. Its first date isn't, so once it's been delayed, an older order
  may take wood that would have brought it back to that date.

### Cancellations and pickups
- The old module moves no other reservation after a cancellation. An order that has already left the
  waiting list isn't changed by one.
- Each book judges a pickup by the wood that it holds for the order after that day's review, even if the
  order has no date. It doesn't look for drier wood, so one book may send the order out and the other not.
- A pickup may take wood that would later have rescued another order.

### The report
- An order differs if only one book accepts it, or in the date first promised, the date delivered (or
  still expected when the season ends), or the set of stacks. Liters alone don't count.
- In that comparison, an order that was never promised counts as refused. A cancelled one has no stacks,
  and its cancellation stands in for its delivery.
- A day's journal entries for orders are in the order placed. A failed try that changes nothing gets none.

### The files
- Spaces around a column's name are ignored, as they are around a cell, and a tab counts as a space. A
  stray quote, or any other text after a closing one, is bad input.
- A row with quotes, such as `"",""`, or with only a `#` column filled, isn't blank.
- An unknown column of the orders is reported at its first filled line, by its position if it has no name.
- No two columns can share a name, even if they're ignored. Two columns with no name may be refused as a
  repeated name if their headings have spaces in them.
- Names of customers and stacks are compared without regard to case. Two stacks can't share a name.
- Dates are in the years 1 to 9997, so that the forecast fits Python's calendar.
