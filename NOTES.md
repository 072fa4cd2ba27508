# Notes

## Open questions
- **How much stacked wood is a loose load?** SPEC.md gives no ratio. Three loose liters count as two
  stacked ones, for both species and any length of log.
- **Who waits when the weather leaves too little dry wood?** A promise that its own wood can still
  keep is never broken to help another, even an older one. So an order may take spare wood today
  that would have rescued an older order from next month's rain. That delay counts as the weather's.
- **Are the drying rates right?** They and the normal Estonian weather in legacy/yard.py are
  plausible figures, not measured ones.

## Rules that must always hold
1. No stack is promised for more whole liters than it holds.
2. Wood is released only when its modeled moisture meets the order's limit.
3. A new order never pushes back a date already promised to someone else.
4. An accepted order always has all of its wood set aside, and gets all of it, of the right species.
5. Converting between loose and stacked volume never shorts a customer or overstates the stock.
6. Every customer whose delivery dates or stacks differ is listed, and nobody else.
