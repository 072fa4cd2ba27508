Orders that differ from 2026-04-01 to 2026-10-31: 3 of 6

Mari Tamm
  Ordered 2026-04-03, 6000 l of loose birch at up to 20.0%: dates and stacks differ
    old: promised 2026-08-01, delivered 2026-08-12, from B1 (4200 l)
    new: promised 2026-08-01, delivered 2026-08-01, from B2 (4000 l)

Pärnu Saun
  Ordered 2026-06-02, 7500 l of loose alder at up to 18.0%: dates and stacks differ
    old: refused
    new: promised 2026-10-01, delivered 2026-10-01, from A1 (5000 l)

Liis Kask
  Ordered 2026-06-15, 8000 l of stacked birch at up to 22.0%: dates and stacks differ
    old: refused
    new: promised 2026-09-20, delivered 2026-09-20, from B1 (6000 l) and B2 (2000 l)

Left to sell:
  B1: 1000 l of birch stacked, or 1500 l loose
  B3: 6000 l of birch stacked, or 9000 l loose
