# Notes

## Open questions about the spec
None.

## Rules that must always hold
1. Layers stay in age order, with the oldest at the bottom.
2. No layer melts while another covers it.
3. No water appears or vanishes: a point gains only what snows on it, and loses only what runs off. The only exception is a correction to a depth in the field log.
4. We're never sent to a point that's under snow, whether it fell or was measured. Snow lies until a thaw, unless a correction takes it off.
5. Visits made and proposed together never exceed our allowance, unless those made already do, and then none is proposed.
6. A missing weather day is refused by its date, and never treated as cold.
7. On a measured evening, the cover is what we measured, to within 0.1 cm, and is gone only if we measured 0.
8. Nothing that we've picked up is counted again.
9. No plan leaves out a booked day that's still ahead, or calls another day booked.
10. Booking a day changes only the plan, never the predicted snow and ice.
11. Every run on allowed input finishes.
12. No visit is left unused while a free day that's open to survey would add to what the plan saves.
13. Booking days that the plan proposed with no bookings never makes it save less.

## Other rules
- A visit is one day on the patch, on which the team walks several points.
- Old ice is at least 10 years old by default, which leaves out refrozen snow from recent winters.
- Refrozen old firn is old ice, since refrozen water takes its layer's date. So it can be listed as an exposure and walked, even where no ice was measured. It also counts as the point's first old ice, which lowers the score of the ice below.
- Bare ground may be recommended where old ice has melted away, since its objects are left lying there. A point's layers reach the ground.
- The rates of melting, packing, refreezing and decay are the typical values in README.md, and aren't fitted to a real patch.
- Anything above nothing is worth a visit, even one that saves "<0.1%".
- Finds that decayed long ago may be proposed on any day when they lie bare, and not on their best.
- A free day adds to the plan if finds are still lying at one of its bare points, with the other visits as they are.
- Only snow rules a day out, and a storm doesn't. A day of 2 °C with 90 mm of rain can be proposed, and its weather is printed beside it.
- `--csv` is for a map or a script, so it has commas, decimal points and no byte-order mark.
- A point is only recommended if it's bare all day. Snow is taken to fall before the morning, so even a dusting that melts by evening rules that day out.
- An exposure is dated to the day on which the cover melts away, so the first whole bare day is usually the next.
- Only ice that's older than any before it at that point is listed as an exposure. The calendar shows the times that it's covered and bared again.
- A visit or a walk that would save nothing isn't proposed, even if the allowance has room, except that a booked day is always a visit. There's at most one visit a day.
- Finds go on decaying under new snow.
- Layers that are out of order are refused, and not sorted. They may share a date, and a bare year counts as its 1 January.
- A point with no layers is refused, and so is a density that doesn't match its layer's kind.
- Refrozen water takes the date of the layer that it fills. Rain runs off, and melts nothing.
- A slope with no aspect takes direct sun as level ground does. Sunshine beyond the day's length counts as a whole day's.
- A weather cell that's empty, `-`, `NA`, `N/A` or `NaN` makes its day missing, which only matters between the start and the end. An impossible value, such as -999, or a repeated date is refused anywhere in the file, even in a row that lacks another value.
- Thousands separators aren't read. A thickness or a logged depth that could hold one is refused: `1.200` unless commas separate the cells, and `1,200` unless semicolons do.
- A column that looks like a misnamed optional one, such as `aspect`, is refused. So is a repeat of a column that's used.
- Blank rows are skipped. Any other row with more or fewer cells than the header is refused by its line number, since its values may have shifted.
- The calendar leaves out months with no proposed visit, no logged walk and no old ice on top. Ice that comes out and melts away within one day gets a `+`, though `--csv` shows only the morning and the evening. A bare day on which the last ice melts to the ground gets a `#`.

### With a field log
- The log needs its header, even if it has no rows. A `walked` cell that's empty is a bad value, and isn't taken for `no`.
- It's refused by file and line for an unknown point, a date outside the predicted days, a point twice on one date, a bad value, or a row with neither a walk nor a depth.
- A depth corrects its point after that day's melting and refreezing, even in a frost. An excess comes off the top without refreezing, and no old ice goes. A shortfall goes on top as snow of 400 kg/m³ with that day's date. Any depth above 0, however small, leaves a cover.
- Old ice that a correction uncovers is exposed that day. No melting, exposure or finds are undone, so old ice that came out that day keeps its `+` in the calendar though the correction covers it. On a day with no old ice, the calendar shows the morning.
- Each date with a walk is one visit made, even if the walk picks up nothing or has more points than `--points-per-visit`. A depth alone uses none.
- A walk picks up all that lies at its point if the corrected evening is old ice or ground, and otherwise nothing.
- No day is proposed up to the log's latest date, even if that has only a depth. A log that reaches the last predicted day leaves an empty plan, and is no error.
- A log with no rows still gives FIELD LOG, "remaining" visits, "X walked" in the legend and the column `walked`.

### With booked days
- A booked date outside the predicted days is refused, even if it has passed. All such dates are named.
- More booked days ahead than the allowance has left are refused with exit 1, naming those days, even with `--csv`. That includes one booked day after the log has used the allowance up.
- A booked day that has passed uses none of the allowance, unless the log has a walk on it.
- Booking a day doesn't open a point that's under snow. If all are, the day has "Nothing to walk."
- Another visit may take all that a booked day would have saved, if the whole plan then saves more.
- A booked day with nothing to walk is a proposed visit, so the calendar draws its month, with no `W` on that day.
