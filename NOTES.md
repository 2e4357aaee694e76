# Notes

## Open questions about the spec
- **What is a visit?** It's taken to be one day on the patch, on which the team walks several points. `--points-per-visit` limits how many.
- **How old is old ice?** It's taken to be at least 10 years old, which leaves out refrozen snow from recent winters. `--min-age` changes that.
- **May bare ground be recommended?** Yes, where old ice has melted away, since its objects are left lying there. A point's layers are taken to reach the ground.
- **Which rates?** The spec gives none for melting, packing, refreezing or decay. Those in README.md are typical values, and haven't been fitted to a real patch.
- **Is refrozen old firn old ice?** It's taken to be, since refrozen water takes its layer's date. So the last of some 10-year-old firn can be listed as an exposure and walked, even where no ice was measured. It also counts as the point's first old ice, which lowers the score of the ice below: over the same ice from 4000 BC, firn from 2017 gave 34.5% of the finds and firn from 2018 gave 62.3%. The alternative is to count only ice that was measured as ice.
- **How little is worth a visit?** Anything above nothing. So ground whose ice melted two years earlier can get a visit that saves "<0.1%". The alternative is a least share.
- **Should a storm rule a day out?** Only snow does. A day of 2 °C with 90 mm of rain can be proposed, and its weather is printed beside it. The alternative is a limit on rain, or a margin above 2 °C.
- **Do earlier visits count?** No, there's no way to give them. With `--survey-from`, `--visits` has to be what's left of the allowance, and points that were already walked are scored as if they hadn't been.
- **Who reads `--csv`?** It's taken to be a map or a script, so it has commas, decimal points and no byte-order mark. Excel needs that mark to show names such as Søkket, and a Norwegian one expects semicolons.

## Rules that must always hold
1. Layers stay in age order, with the oldest at the bottom.
2. No layer melts while another covers it.
3. No water appears or vanishes: a point gains only what snows on it, and loses only what runs off.
4. We're never sent to a point that's under fresh snow.
5. We're never given more visits than our allowance.
6. A missing weather day is refused by its date, and never treated as cold.

## Other rules
- A point is only recommended if it's bare all day. Snow is taken to fall before the morning, so even a dusting that melts by evening rules that day out.
- An exposure is dated to the day on which the cover melts away, so the first whole bare day is usually the next.
- Only ice that's older than any before it at that point is listed as an exposure. The calendar shows the times that it's covered and bared again.
- A visit or a walk that would save nothing isn't proposed, even if the allowance has room. There's at most one visit a day, and rain doesn't rule a day out.
- Finds go on decaying under new snow.
- Layers that are out of order are refused, and not sorted. They may share a date, and a bare year counts as its 1 January.
- A point with no layers is refused, and so is a density that doesn't match its layer's kind.
- Refrozen water takes the date of the layer that it fills. Rain runs off, and melts nothing.
- A slope with no aspect takes direct sun as level ground does. Sunshine beyond the day's length counts as a whole day's.
- A weather cell that's empty, `-`, `NA`, `N/A` or `NaN` makes its day missing, which only matters between the start and the end. An impossible value, such as -999, or a repeated date is refused anywhere in the file, even in a row that lacks another value.
- Thousands separators aren't read. A thickness that could hold one is refused: `1.200` unless commas separate the cells, and `1,200` unless semicolons do.
- A column that looks like a misnamed optional one, such as `aspect`, is refused. So is a repeat of a column that's used.
- Blank rows are skipped. Any other row with more or fewer cells than the header is refused by its line number, since its values may have shifted.
- The calendar leaves out months with no visit and no old ice on top. Ice that comes out and melts away within one day gets a `+`, though `--csv` shows only the morning and the evening. A bare day on which the last ice melts to the ground gets a `#`.
