# Ice Patch Exposure Calendar

`icepatch` builds and melts dated layers of snow and ice at each point of a mountain ice patch. It lists when older ice comes to the surface, draws a calendar of it, and proposes survey days with the points to walk first.

    stet release -o out/icepatch
    out/icepatch example/points.csv example/layers.csv example/weather.csv --visits 3 --points-per-visit 3

The example is a made-up season. Here's part of its report:

    Visit 2: Sun 2027-08-29 (6.3 °C, 0 mm, 4.5 h of sun)
    Order  Point        Surface  Oldest ice so far  Finds
        1  Midtfonna    old ice  4000 BC             7.2%
        2  Nedre tunge  old ice  1300 BC             6.7%
        3  Søkket       old ice  2200 BC             5.8%

    Point        Exposed     Ice from
    Nedre tunge  2027-06-30  AD 1650
                 2027-07-09  AD 400
                 2027-07-23  1300 BC

                 August 2027                      September 2027
                 1   5    10   15   20   25   30  1   5    10   15   20   25   30
    Nedre tunge  ################...+########W#+  ##.+#############W#+#.....++##

`#` is old ice that's bare all day, `+` for part of the day, `.` is snow and `W` is a walk. "Finds" is a walk's share of all that's expected to emerge from the patch.

After a trip, write down what you walked and measured, as in example/log.csv:

    date,point,walked,cover_cm
    2027-07-10,Midtfonna,no,45
    2027-07-29,Nedre tunge,yes,0
    2027-07-29,Østkanten,yes,
    2027-07-29,Skavlen,no,150
    2027-07-29,Søkket,yes,0

Add `--log example/log.csv` to the same command, and it plans the rest of the season. The calendar marks each logged walk `X`, and the report begins:

    FIELD LOG
    1 of 3 visits made.

    Date        Point        Walked  Predicted cm  Measured cm
    2027-07-10  Midtfonna    no              30.1         45.0
    2027-07-29  Nedre tunge  yes              0.0          0.0
    2027-07-29  Østkanten    yes              0.0            -
    2027-07-29  Skavlen      no             207.5        150.0
    2027-07-29  Søkket       yes              0.0          0.0

    SURVEY PLAN
    2 of 2 remaining visits, saving about 30.4% of the finds that emerge.

"Predicted cm" is that evening's cover before its correction. The plan's share counts only the proposed walks.

If the helicopter is already booked, add `--booked DATE` for each such day. It becomes one of the visits, and the others are placed around it. Here's the first command with `--booked 2027-08-20`, when most of the patch is under snow:

    Visit 2: Fri 2027-08-20 (3.7 °C, 0 mm, 8.6 h of sun), booked
    Order  Point   Surface  Oldest ice so far  Finds
        1  Ryggen  ground   AD 1850             0.1%

A booked day with no point worth walking is still listed and counted, with "Nothing to walk." One that's before `--survey-from`, or on or before the log's latest date, has passed and is ignored, so the same command serves all season. The log says whether you went.

## The files
Each is CSV in UTF-8 with a header, and other columns are ignored. Semicolons, decimal commas and dates such as 30.06.2027 are read too.

| File | Column | Meaning |
|-|-|-|
| Points | `point` | Its name |
| | `slope_deg` | 0 to 90 |
| | `aspect_deg` (optional) | The way that it faces: 0 is north and 90 is east |
| | `shade` | The share of direct sunshine that's blocked, from 0 to 1 |
| | `drift` | How much of a snowfall stays: 0.5 on a scoured ridge, 2 in a lee |
| Layers | `point` | List each point's layers from the surface down, as they lay on the first morning |
| | `kind` | `snow`, `firn` or `ice` |
| | `formed` | A date, or a year such as `1650`, `AD 300`, `1300 BC` or `3200 BP` (calibrated) |
| | `thickness_cm` | |
| | `density_kg_m3` (optional) | Otherwise 400 for snow, 650 for firn and 900 for ice |
| Weather | `date` | One row for every day, whether observed or forecast |
| | `temp_c` | The day's mean at the height of the patch |
| | `precip_mm` | Rain and snow, as water |
| | `sunshine_h` | Hours of sunshine |
| Log (optional) | `date` | One of the predicted days. Rows may come in any order, with a point at most once on a date |
| | `point` | |
| | `walked` | `yes` or `no`. A row with `no` needs a depth |
| | `cover_cm` (optional) | 0 to 10000: the depth that evening over the old ice, or over the ground where there's none |

In the log, depths under any heading other than `cover_cm` are ignored. So a log that has no `cover_cm` is refused if one of its headings contains `depth` or `cm`, in any letter case.

A day that's left out, or lacks a value, stops the run: `the weather is missing for 2027-07-02, 2027-07-04 to 2027-07-06`.

## Options
| Option | Meaning |
|-|-|
| `--visits N` | The most days that the team can spend on the patch in the whole season, counting each date with a walk in the log. Required |
| `--log FILE` | The field log. No day is proposed up to and including its latest date |
| `--booked DATE` | A day that has to be one of the visits, unless it has passed. Give it once for each day, in any order; a repeat counts once. A date outside the predicted days is refused, and so are more days ahead than the allowance has left |
| `--points-per-visit N` | The most points that the team can walk in a day. It limits only proposals, and there's no limit by default |
| `--survey-from DATE` | Propose no earlier day. Give today's date once the season has begun |
| `--start DATE`, `--end DATE` | The day when the layers were measured, and the last to predict. They default to the weather's first and last |
| `--min-age YEARS` | The age from which ice is old (10) |
| `--half-life DAYS` | The time in which half of the exposed objects are lost (14) |
| `--latitude DEGREES` | For the sun's course (61.6, which is Jotunheimen) |
| `--melt-factor N` | Scales all melting (1). Adjust it until `cover_cm` follows your stakes |
| `--csv` | Print a row for each point and day in place of the report, with the depth that covers the old ice, and the walking order. With a log, the last column is `walked` |

Only `--booked` may be given more than one value. Any other option that takes a value is refused if it's repeated, so keep all the trips in one log.

It exits with 1 if it refuses the data or a booking, 2 for a wrong option or a file that it can't read, and 3 if output was lost.

## The model
The rates are typical values, and haven't been checked against a real patch. Each day, at each point:
1. **Snow packs,** from 100 kg/m³ toward 450 within weeks, and then to firn (550) and ice (830) over years.
2. **Snow falls** as a layer with that day's date. It turns to rain between 0 and 2 °C, is multiplied by the drift, and slides off slopes between 35° and 60°.
3. **The top melts,** if the mean is above 0 °C: 2.5 mm of water for each degree, and 0.22 mm for each W/m² of sunlight absorbed. New snow absorbs 20%, older snow 35%, firn 45% and ice 70%. Sunlight counts fully from 3 °C.
4. **A tenth of the meltwater refreezes** in the snow just above the ice, as far as there's room.
5. **A logged depth corrects the cover,** even in a frost, and later days go on from there. An excess comes off the top, and any old ice that this uncovers is exposed that day. A shortfall goes on top as snow of 400 kg/m³. No melting, exposure or finds are undone, so ice that was melted too early isn't put back.

Finds emerge in proportion to the old ice that melts, times the square root of its age, and then decay. A point's first old ice also carries as many as 10 cm of it holds. A logged walk picks up all that lies at its point if the corrected evening is old ice or ground, and otherwise nothing. So log a depth of 0 where you found a point bare. The plan takes the visits that save most, and then moves each while that helps. If that leaves finds for a spare visit, it adds one and goes on. A booked day only changes its points, which are tried both before and after the other visits are placed. If the plan without bookings visits every booked day and saves more, it's used. It's a good plan, but not always the best possible.

## What's proved, and what's tested
Most of the proofs begin once the input has been read, and end before the answer is printed: see "Only tested" below.

**Every run ends.** Making sense of the files' text, predicting, planning and writing the answer's text can't go on for ever. That they're prompt, and don't crash or run out of memory, is only tested. The rest of the proofs are about the runs that give an answer or a refusal.

**The layers**
- They stay in age order, and none that was measured is later than the first day. Turning a written year into a day, and counting a layer's age in years, are only tested.
- A row that lists snow or firn is never read as ice, whatever density it gives. No point is dropped or given another's terrain when its layers are read.
- The first day begins with the measured layers, and each later day with those that the day before left. Any snowfall goes on top. The surface that's predicted for a morning or an evening is the layer that's really on top.
- A layer that's still covered after a day's melting has lost nothing. Melting only removes whole layers from the top, and thins the next. Exactly that counts as melted.
- Apart from a correction, each day a point's water changes by exactly its snowfall less its runoff, and nothing runs off at 0 °C or below.
- No snow settles on a dry day, at 2 °C or above, on a slope of 60° or more, or with a drift of 0. Otherwise some always does, if each value is at least 0.001 clear of those limits.
- The snow that settles is never more than the precipitation times the drift. In a frost, on a slope of up to 35°, it's all of that. Both hold to within a gram per m².

**The field log**
- Each point gets its own walks and depths, and nothing is corrected without a depth.
- On a measured evening, the layers over the old ice or the ground are as deep as was measured, to within 0.1 cm, and are gone only if that was 0. The `cover_cm` that's printed is only tested.
- A correction either takes from the top downwards, or lays snow of 400 kg/m³ with that day's date. It takes no old ice, and undoes no exposure or finds.
- The visits made are just the dates with a walk, and every proposed day is later than every entry.
- A proposed walk saves something, and no more than has emerged at its point since the last logged walk on an evening of old ice or ground. Three things are only tested: the exact amount, that two proposed walks never count the same finds, and that a logged walk over a cover picks up nothing.

**Exposures and finds**
- An exposure is of old ice that was uncovered on that date, and is older than all before it. Whenever old ice is uncovered, it or older ice has been listed by then.
- Finds emerge only on a day when old ice is on top for at least part of it. Some always do if it's on top in the morning, and melts.

**The plan**
- Visits made and proposed together never exceed `--visits`, unless those made already do, and then none is proposed. The plan has no more points in a visit than `--points-per-visit`, and no day before `--survey-from`.
- No day has two visits, no visit has a point twice, and no visit is empty unless it's booked.
- A point is only walked when no snow settles on it that day, and its top layer is old ice, or it's bare ground, both morning and evening.
- Snow from an earlier day, whether it fell or a correction added it, keeps a point out of the plan while the frost lasts, unless a correction takes something off. That's proved for frosts of up to four years.
- The plan has at least one walk if finds emerge at a bare point on a day that the team can go: a booked day that's still ahead, or any day open to survey if there's a visit to spare.
- The plan uses the rest of the allowance. A visit is only left unused if, on every free day that's open to survey, the earlier walks have left nothing at any bare point. That includes finds from earlier days.

**Booked days**
- Every booked day that's still ahead has a visit, and no other visit counts as booked.
- The bookings are refused just when a date is outside the predicted days, or more days are ahead than the allowance has left.
- The predicted snow, ice and finds don't depend on the bookings.
- If the plan without bookings visits every booked day that's still ahead, the plan with them saves no less. That goes by the amounts that the plans give for their walks, which are only tested.

**The weather**
- Every value in every row is checked, and a row that lacks one gives no reading.
- The predicted days run from `--start` to `--end`, or else as far as the file's dates.
- If no row is refused, the weather is accepted exactly when every predicted day has a reading, and each day gets its own row's. Otherwise the refusal names just the days that have none.

**Only tested**
- Reading the command line and the CSV, with its numbers and dates, and giving each point its own rows. That includes refusing a repeated option, and reading and refusing the log's headings and rows.
- The amounts of sleet, of snow on steep slopes, and of sunlight, packing, melt, refreezing, cover and finds. So the day on which a cover melts away is only as good as those.
- How good the plan is otherwise, including the points chosen for a booked day, and the walking order.
- All that's printed, including a refusal's words and exit code. But the lists of walks behind the calendar's `W` and the CSV's `walk_order` are proved to match the plan. On generated seasons, a test reads the report, the calendar and `--csv` back, and compares them with the plan and with each other. Others compare them with generated logs and bookings.

**Checked on every run:** the share of finds that lasts a day, which comes from `--half-life`, is above 0 and at most 1. The proof that the plan has a walk relies on that.

A year of 10,000 points takes about 3 seconds and 200 MB. With `--booked`, the planning takes up to about three times as long. Reading a log takes about 0.5 KB for each row.
