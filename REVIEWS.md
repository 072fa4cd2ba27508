# Reviews

## 2027-01-06
Read the spec, the code, the claims and the guards. Ran the built program on the gaps that the notes
name, on damaged and unusual CSV, odd names, the largest numbers, the first and last dates, pipes, a link
and a full disk, and on generated years of up to 400 stacks and 4,000 orders. Nothing panicked.

### Bugs, both fixed
1. **A later order could cost an earlier customer her date.** There are two stacks of 5,000 l of birch
   on April 1: Shed, covered, at 18%, and then Open, at 45%. Mari orders 5,000 l at up to 20% for
   September 1, and Jaan orders the same the next day. July and August are wet. By SPEC.md's third rule,
   Mari should be on time, as she is without Jaan. The program gave him her stack, and left her to wait
   until April 24. It did so at once if he gave no date, and after the rain if he wanted July 15.
2. **A header with spaces after its commas was refused,** with "there's no column named placed". It
   should be read, as rows with the same spaces are.

### For the owner to decide
The first four were tried and left as they are, since SPEC.md doesn't settle them. The owner has
since settled them as they stand, and NOTES.md and README.md have the rules.
- **An older order can still cost a newer one its date.** List Open first above, and let Mari want July
  15 and Jaan September 1. When the rain comes they swap, so she's on time and he waits until April.
- **Spare dry wood isn't held back.** With Open listed first, Mari's September order is on Open, and
  Shed would rescue it. If Jaan has bought Shed by then, she waits until April.
- **Rain dries very green wood** in the old module. A stack at 55% is below 53% after 29 days of heavy
  rain in saturated air, while a covered one isn't.
- **An order with no date is never given up.** One that needs 11% keeps its stack for good once rain has
  spoiled it, while a later customer who'd take that wood waits three months for other wood.
- **Protecting older orders has a price.** These are totals for 20 generated years of 30 stacks, most
  with a wet month or two. Single years vary a lot: one larger year went from 45 late orders to 100, and
  another from 385 to 322.

  | Who may be moved for an order | Accepted | Late | Days late | Late, though its first wood was dry |
  |-|-|-|-|-|
  | Anyone, as before | 4,532 | 784 | 37,382 | 136 |
  | Only newer orders, as now | 4,512 | 776 | 40,732 | 25 |
  | Nobody | 4,512 | 933 | 57,987 | 13 |

## 2027-01-07
Read the spec, the code and the claims, with most care for the waiting list, cancellations and pickups.
Ran the built program on odd and damaged CSV, the edges of each date, the largest numbers, a pipe and a
full disk. Checked the journals of 2,000 generated seasons day by day against a separate script: stock,
species, dryness, pickups, the old module's record, and the earliest day for each late order. None broke
SPEC.md's rules on stock or moisture, and nothing panicked. The slowest large year, with 1,000 stacks
and 1,000 orders, took 41 s.

The cases below run from 2026-04-01 to 2026-10-31, in the module's normal weather. A "wet June" has
12 degrees, 93% humidity and 10 mm each day. All wood is birch, and all limits are 20%.

### Bugs
The first two are fixed. In the third, it was the note that was wrong.
1. **A column headed `Cancelled` or `Pickup` is dropped without a word.** B1 has 9,000 l at 18%, built
   and covered on April 1, and the orders are:

       customer,placed,species,liters,measure,max_moisture_percent,wanted,Cancelled
       Mari,2026-04-01,birch,6000,loose,20,2026-09-01,2026-06-04

   The order should be cancelled, or else the file refused, since the answer is wrong otherwise. The
   program exits with 0, has both books deliver it on September 1, and leaves 5,000 l to sell in place of
   9,000. `canceled`, `pick_up`, and `pickup` with a no-break space after it are dropped too. Ignoring an
   unrelated column, such as a phone number, would be fair.
2. **A space beside a quoted cell gets the file refused.** The orders are:

       placed, customer, species, liters, measure, max_moisture_percent, wanted
       2026-04-01, "Tamm, Mari", birch, 6000, loose, 20,

   They should be read, since NOTES.md says that spaces around a cell are ignored. The program exits with
   2 and "line 2: an unquoted cell contains a quote". A space after the closing quote is refused too.
3. **A split order can skip an older stack.** A, B and C are built in that order, all at 18%, with 1,000,
   1,000 and 3,000 l. Mari orders 4,000 l stacked, with no date. NOTES.md says that it's "split from the
   oldest on", which gives A 1,000, B 1,000 and C 2,000. The program gives A 1,000 and C 3,000, and leaves
   B to sell. A test in src/allocation.tests expects such a skip, so it may be the note that's wrong.

### For the owner to decide
The owner has since settled these as they stand, except that the report now lists a pickup of wet wood.

In the first three, Open (45%) and then Shed (18%, covered) each have 5,000 l on April 1. Each order is
for 5,000 l stacked, and Mari's is placed a day before Jaan's.
- **A pickup of wet wood leaves no trace,** which is the open question in NOTES.md. Mari orders for
  September 1, gets Open, and comes on May 1. Both books keep the order and deliver it in September,
  though Shed is dry and unsold. Not even the journal mentions her visit. If she did take the wood, the
  books are wrong and nothing says so.
- **A move can spoil a pickup.** Mari wants July 15 and gets Open. Jaan wants September 15 and gets Shed.
  In a wet June the new book swaps them, so his pickup on June 25 sends nothing. The old module's goes out.
- **A newer customer's pickup can cost an older one her date.** If Jaan picks up Shed on May 1, there's
  nothing to swap, and Mari gets her wood on September 12. With no pickup, both are on time.
- **One day's delay can cost an order the wood that would have kept its promise.** A and B each have
  5,000 l at 45%, in the open. Mari has A and Jaan has B, both for August 15. After a wet June, both are
  put off to September 12 on July 1. B is covered on July 2, and would now keep Jaan's first date, but
  Mari is given it and he stays late. NOTES.md says that a promise that its own wood can still keep is
  never broken to help another. That holds only for an order's latest date.

## 2027-01-07, a second look
Looked where the review above didn't. Its three bugs are still open, as the code hasn't changed since.
- Searched the journals of 5,000 small, wet seasons for moves, splits and delays that weren't needed.
  That found the bug below, and the first case for the owner.
- Replayed 300 seasons with waiting, cancellations and pickups in four other ways: with the days' rows
  in reverse, without the alder, cut short, and with ten times the liters. The journals always agreed.
- Tried other ways to write numbers and dates, repeated columns and rows, other encodings, and names
  that look alike. Ran the program through a link, from another folder, beside a stray yard.py, and
  eight times at once. Each run was right, or refused its input with a message.
- Five years of 100 stacks and 700 orders each took 40 s. So did a wet season of 2,000 small stacks and
  500 orders. Nothing panicked.

The cases below have the same season, weather and "wet June" as above. Stacks are built on April 1 in
the open, and orders are for 5,000 l of stacked birch at up to 20%, unless it says otherwise.

### Bug, since fixed
1. **An order that's moved for an older one is split, though one stack has room for all of it.** That can
   make it late. June is wet, and the files are:

       stack,species,built,stacked_liters,moisture_percent,covered
       Rest,birch,2026-04-01,1000,50,
       Open,birch,2026-04-01,5000,45,
       Shed,birch,2026-04-01,5000,18,2026-04-01

       customer,placed,species,liters,measure,max_moisture_percent,wanted
       Mari,2026-04-01,birch,5000,stacked,20,2026-07-15
       Jaan,2026-04-02,birch,5000,stacked,20,2026-09-15
       Kadri,2026-06-10,birch,1000,stacked,20,2026-09-15

   On June 5, Mari takes Shed from Jaan, which leaves all of Open free. He should get Open, since NOTES.md
   says that an order takes the oldest suitable stack "that has room for all that it needs". The program
   gives him Rest (1,000 l) and Open (4,000 l). Kadri then buys what's left of Open, Rest dries slowly,
   and he gets his wood on September 28, while she's on time. With Rest listed last, he gets all of Open
   and is on time, and the delay is hers.

### For the owner to decide
The owner has since settled these as they stand, and NOTES.md and README.md have the rules.
- **An older customer can lose six weeks to save a newer one three days, next spring.** A (45%) and then
  B (30%) each have 5,000 l. Mari orders on April 1 and gets A. Jaan orders the next day, at up to 18%,
  and gets B. Both want August 1. A wet June spoils his date first, and he ends up expected on 2027-05-05.
  B would keep her date, but it's held for him, and she's served from A on September 12. Had they
  swapped, she'd be on time, and A would be ready for him on 2027-05-08. Should a promise that's already
  broken give way to an older one that can still be kept? README.md reads as if it does, where it says
  that a delayed order gets the earliest day "that's possible without moving an older one".
- **A first promise never gets earlier, even beside dry wood that nobody wants.** Green (5,000 l, 45%) is
  built on July 15. Mari orders the next day with no date, and is promised 2027-05-02. Shed (5,000 l, 18%,
  covered) is built on July 17, and is still unsold when the season ends. `wait_until` makes no
  difference. Without Green, `wait_until` would have listed her, and she'd have had Shed on July 17.
- **The report says nothing of a customer whom both books fail alike.** Open (5,000 l, 45%) is the only
  stack, and Mari is promised July 15. After a wet June both books deliver on September 12. The report
  says that "0 of 1" orders differ, which is all that SPEC.md asks, and only the journal shows the delay.
