# Notes

## Open questions about the spec
None.

## Rules that must always hold
1. Layers stay in age order, with the oldest at the bottom.
2. No layer melts while another covers it.
3. No water appears or vanishes: a point gains only what snows on it, and loses only what runs off. The only exception is a correction to a depth in the field log.
4. We're never sent to a point that's under snow, whether it fell or was measured. Snow lies until a thaw, unless a correction takes it off.
5. Visits made and proposed together never exceed our allowance, unless those made already do, and then none is proposed.
6. A missing weather day is refused by its date, and never treated as cold.
7. On a measured evening, the cover is what we measured, to within 0.1 cm, and is gone only if we measured 0.
8. Nothing that we've picked up is counted again.
9. No plan leaves out a booked day that's still ahead, or calls another day booked.
10. Booking a day changes only the plan, never the predicted snow and ice.
11. Every run on allowed input finishes.
12. No visit is left unused while a free day that's open to survey would add to what the plan saves.
13. Booking days that the plan proposed with no bookings never makes it save less.

## Other rules
These are the ones that neither SPEC.md nor README.md gives.

### The files
- Blank rows are skipped. Any other row with more or fewer cells than the header is refused by its line number, since its values may have shifted.
- A column that's used may not be repeated. If an optional column is missing, a heading that begins with its first word, such as `aspect`, is refused as a misnaming. In the log, that refusal comes before the one for `depth` or `cm`.
- Thousands separators aren't read. A thickness or a logged depth that could hold one is refused: `1.200` unless commas separate the cells, and `1,200` unless semicolons do.
- Layers that are out of order are refused, and not sorted. They may share a date, and a bare year counts as its 1 January.
- A point with no layers is refused, and so is a density that doesn't match its layer's kind.
- A weather cell that's empty, `-`, `NA`, `N/A` or `NaN` makes its day missing, which only matters between the start and the end. An impossible value, such as -999, or a repeated date is refused anywhere in the file, even in a row that lacks another value.
- A faulty row of the log is refused by file and line. That includes an unknown point, and an empty `walked` cell, which isn't taken for `no`.
- A log needs its header, but may have no rows. It then still gives FIELD LOG, "remaining" visits, "X walked" in the legend and the column `walked`.

### The snow, the ice and the finds
- A slope with no aspect takes direct sun as level ground does. Sunshine beyond the day's length counts as a whole day's.
- Rain runs off and melts nothing. What a correction takes off doesn't refreeze either.
- Refrozen water takes the date of the layer that it fills, so refrozen old firn is old ice. It can be listed as an exposure and walked, even where no ice was measured. It also counts as the point's first old ice, which lowers the score of the ice below.
- An exposure is dated to the day on which the cover melts away, so the first whole bare day is usually the next.
- A point's layers reach the ground, and its finds are left lying there once the old ice has gone. Finds go on decaying under new snow.

### The plan
- A walk is worth making if it saves anything at all, even "<0.1%", and isn't proposed otherwise. So a spare visit is used just when finds still lie at a bare point on a free day, with the other visits as they are. Finds that decayed long ago count too, and may be proposed on any day when they lie bare, and not on their best.
- Of points that would save the same, the one that's listed first is chosen and walked first.
- Snow is taken to fall before the morning, so even a dusting that melts by evening rules a point out for that day. A storm doesn't: a day of 2 °C with 90 mm of rain can be proposed, and its weather is printed beside it.
- A log that reaches the last predicted day leaves an empty plan, and is no error.
- Another visit may take all that a booked day would have saved, if the whole plan then saves more.
- A refusal of bookings names all the days at fault, with or without `--csv`. A date outside the predicted days is refused even if it has passed, and so is a single day ahead once the log has used the allowance up.

### The output
- The calendar leaves out months with no proposed visit, no logged walk and no old ice on top. A booked day with nothing to walk has its month drawn, but gets no `W`.
- The calendar shows each time that old ice is covered and bared again. Ice that comes out gets a `+` even if it melts away, or a correction covers it, on the same day. A bare day on which the last ice melts to the ground gets a `#`, and a day with no old ice shows its morning.
- `--csv` is for a map or a script, so it has commas, decimal points and no byte-order mark. It shows only each day's morning and evening.
