# Reviews

## 2027-01-06
Read the spec, the code, the claims and the guards. Ran the built program on the gaps that the notes
name, on damaged and unusual CSV, odd names, the largest numbers, the first and last dates, pipes, a link
and a full disk, and on generated years of up to 400 stacks and 4,000 orders. Nothing panicked.

### Bugs, both fixed
1. **A later order could cost an earlier customer her date.** There are two stacks of 5,000 l of birch
   on April 1: Shed, covered, at 18%, and then Open, at 45%. Mari orders 5,000 l at up to 20% for
   September 1, and Jaan orders the same the next day. July and August are wet. By SPEC.md's third rule,
   Mari should be on time, as she is without Jaan. The program gave him her stack, and left her to wait
   until April 24. It did so at once if he gave no date, and after the rain if he wanted July 15.
2. **A header with spaces after its commas was refused,** with "there's no column named placed". It
   should be read, as rows with the same spaces are.

### For the owner to decide
The first four were tried and left as they are, since SPEC.md doesn't settle them. The owner has
since settled them as they stand, and NOTES.md and README.md have the rules.
- **An older order can still cost a newer one its date.** List Open first above, and let Mari want July
  15 and Jaan September 1. When the rain comes they swap, so she's on time and he waits until April.
- **Spare dry wood isn't held back.** With Open listed first, Mari's September order is on Open, and
  Shed would rescue it. If Jaan has bought Shed by then, she waits until April.
- **Rain dries very green wood** in the old module. A stack at 55% is below 53% after 29 days of heavy
  rain in saturated air, while a covered one isn't.
- **An order with no date is never given up.** One that needs 11% keeps its stack for good once rain has
  spoiled it, while a later customer who'd take that wood waits three months for other wood.
- **Protecting older orders has a price.** These are totals for 20 generated years of 30 stacks, most
  with a wet month or two. Single years vary a lot: one larger year went from 45 late orders to 100, and
  another from 385 to 322.

  | Who may be moved for an order | Accepted | Late | Days late | Late, though its first wood was dry |
  |-|-|-|-|-|
  | Anyone, as before | 4,532 | 784 | 37,382 | 136 |
  | Only newer orders, as now | 4,512 | 776 | 40,732 | 25 |
  | Nobody | 4,512 | 933 | 57,987 | 13 |
