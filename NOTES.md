# Notes

## Open questions
- **May a delayed order take the stack that's set aside for someone else?** Only from a newer order,
  which moves to a stack that's forecast to be dry on its date. If rain then slows that stack, the newer
  order is late, though its first stack would have kept the date. Never moving anyone would be safer for
  it, but would leave more orders late.
- **How much stacked wood is a loose load?** SPEC.md gives no ratio. Three loose liters count as two
  stacked ones, for both species and any length of log.
- **Who waits when the weather leaves too little dry wood?** A promise that its own wood can still
  keep is never broken to help another, even an older one. So an order may take spare wood today
  that would have rescued an older order from next month's rain. That delay counts as the weather's.
- **Are the drying rates right?** They and the normal Estonian weather in legacy/yard.py are
  plausible figures, not measured ones. Rain pulls an open stack toward 45%, so it dries wood that's
  wetter than that.

## Rules that must always hold
1. No stack is promised for more whole liters than it holds.
2. Wood is released only when its modeled moisture meets the order's limit.
3. A new order never pushes back a date already promised to someone else. So no order is moved to other
   stacks for the sake of a newer one.
4. An accepted order always has all of its wood set aside, and gets all of it, of the right species.
5. Converting between loose and stacked volume never shorts a customer or overstates the stock.
6. Every customer whose delivery dates or stacks differ is listed, and nobody else.

## Other rules
- The season is the days in the weather file. A stack or an order dated outside it is an error, though
  an order may be wanted after it ends.
- Each day, in turn: stacks are built and covered, open orders are reviewed, new orders are placed in
  the file's order, wood goes out, and then the day's weather acts.
- Neither book sees the future. A forecast assumes normal weather and a stack's present cover, and
  reaches 366 days ahead.
- Moisture is a share of the wet weight, and is rounded up to a tenth of a percent. Rain can wet an
  open stack again.
- An order that can't be promised a day from the stacks already built is refused, and isn't tried again.
- An order goes out whole, on one day, and never before the date that it was first promised.
- Among suitable stacks, an order takes the oldest that has room for all that it needs, or else is
  split from the oldest on. Newer orders are moved only when free wood won't do.
- Open orders are reviewed oldest first. A delayed one comes forward again when it can. One that no
  day suits waits with no date. Its wood stays set aside, but an older order may swap that for any
  other of the same species.
- An order differs if only one book accepts it, or in the date first promised, the date delivered (or
  still expected when the season ends), or the set of stacks. Liters alone don't count.
- Spaces around a cell or a column's name are ignored.
- Names of customers and stacks are compared without regard to case. Two stacks can't share a name.
- Dates are in the years 1 to 9997, so that the forecast fits Python's calendar.
