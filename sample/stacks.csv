stack,species,built,stacked_liters,moisture_percent,covered
B1,birch,2026-04-01,12000,45,
A1,alder,2026-04-05,8000,48,2026-06-20
B2,birch,2026-04-15,10000,44,2026-06-01
B3,birch,2026-05-10,6000,46,2026-07-15
