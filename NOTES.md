# Notes

## Open questions about the spec
- **What is a visit?** It's taken to be one day on the patch, on which the team walks several points. `--points-per-visit` limits how many.
- **How old is old ice?** It's taken to be at least 10 years old, which leaves out refrozen snow from recent winters. `--min-age` changes that.
- **May bare ground be recommended?** Yes, where old ice has melted away, since its objects are left lying there. A point's layers are taken to reach the ground.
- **Which rates?** The spec gives none for melting, packing, refreezing or decay. Those in README.md are typical values, and haven't been fitted to a real patch.

## Rules that must always hold
1. Layers stay in age order, with the oldest at the bottom.
2. No layer melts while another covers it.
3. No water appears or vanishes: a point gains only what snows on it, and loses only what runs off.
4. We're never sent to a point that's under fresh snow.
5. We're never given more visits than our allowance.
6. A missing weather day is refused by its date, and never treated as cold.
