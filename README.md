# Ice Patch Exposure Calendar

Objects that melt out of a mountain ice patch soon decay, and archaeologists can only visit a few times in a season. `icepatch` helps them to choose when to go and where to walk.

You give it the points of a patch, the layers of snow and ice that are known to lie at each, and the daily weather. It builds and melts those layers day by day, and predicts when old ice lies bare. Then it proposes visits. A visit is one day on the patch, on which the team walks several points.

## Planning a season
The folder example/ has a made-up season. From the project's top, build the program, which takes a few minutes. Then ask for three visits of up to three points each:

    stet release -o out/icepatch
    out/icepatch example/points.csv example/layers.csv example/weather.csv --visits 3 --points-per-visit 3

It prints this report:

    6 points, from 2027-06-01 to 2027-09-30. Old ice is at least 10 years old.

    SURVEY PLAN
    3 of 3 visits, saving about 53.2% of the finds that emerge.

    Visit 1: Thu 2027-07-29 (8.5 °C, 0 mm, 11 h of sun)
    Order  Point        Surface  Oldest ice so far  Finds
        1  Søkket       old ice  2200 BC             8.5%
        2  Nedre tunge  old ice  1300 BC             8.1%
        3  Østkanten    ground   3400 BP             6.0%

    Visit 2: Sun 2027-08-29 (6.3 °C, 0 mm, 4.5 h of sun)
    Order  Point        Surface  Oldest ice so far  Finds
        1  Midtfonna    old ice  4000 BC             7.2%
        2  Nedre tunge  old ice  1300 BC             6.7%
        3  Søkket       old ice  2200 BC             5.8%

    Visit 3: Sat 2027-09-18 (3.5 °C, 8.6 mm, 0.9 h of sun)
    Order  Point        Surface  Oldest ice so far  Finds
        1  Midtfonna    old ice  4000 BC             4.3%
        2  Nedre tunge  old ice  1300 BC             3.4%
        3  Søkket       old ice  2200 BC             3.1%

    WHEN OLDER ICE IS EXPOSED
    Point        Exposed     Ice from
    Nedre tunge  2027-06-30  AD 1650
                 2027-07-09  AD 400
                 2027-07-23  1300 BC
    Østkanten    2027-06-24  AD 850
                 2027-07-09  3400 BP
    Midtfonna    2027-07-17  AD 1100
                 2027-08-16  4000 BC
    Skavlen      never       (at least 86.2 cm covers it)
    Ryggen       2027-06-16  AD 1850
    Søkket       2027-07-12  2200 BC

    CALENDAR
    W walk it   # old ice all day   + old ice for part of the day
    . snow      : firn              - young ice   _ ground

                 June 2027                        July 2027
                 1   5    10   15   20   25   30  1   5    10   15   20   25   30
    Nedre tunge  ...........................::+   ############################W##
    Østkanten    ......................:+######   #####################_______W__
    Midtfonna    ..............................   .....:----------+##############
    Skavlen      ..............................   ...............................
    Ryggen       ..............:+###########___   _______________________________
    Søkket       ..............................   ........:::+################W##

                 August 2027                      September 2027
                 1   5    10   15   20   25   30  1   5    10   15   20   25   30
    Nedre tunge  ################...+########W#+  ##.+#############W#+#.....++##
    Østkanten    ________________...-__________.  __.._______________._.......__
    Midtfonna    ################....+#######W#+  ##.+#############W#+#......+##
    Skavlen      ..............::.....:::::::::.  .....::::----------.-........-
    Ryggen       ________________...___________.  __.._______________._.......__
    Søkket       ################....+#######W#.  ....+############W#+#.......+#

SURVEY PLAN gives the days to go, with the points in the order to walk them. "Finds" is a walk's share of all that's expected to emerge from the patch. The next section gives each date on which a point shows older ice than it has before. The calendar has a character for each point and day.

### After a trip
Write down what you walked and measured, as in example/log.csv:

    date,point,walked,cover_cm
    2027-07-10,Midtfonna,no,45
    2027-07-29,Nedre tunge,yes,0
    2027-07-29,Østkanten,yes,
    2027-07-29,Skavlen,no,150
    2027-07-29,Søkket,yes,0

Give that log to the same command, and it plans the rest of the season:

    out/icepatch example/points.csv example/layers.csv example/weather.csv --visits 3 --points-per-visit 3 --log example/log.csv

The calendar now marks each logged walk `X`, and the report begins like this:

    6 points, from 2027-06-01 to 2027-09-30. Old ice is at least 10 years old.

    FIELD LOG
    1 of 3 visits made.

    Date        Point        Walked  Predicted cm  Measured cm
    2027-07-10  Midtfonna    no              30.1         45.0
    2027-07-29  Nedre tunge  yes              0.0          0.0
    2027-07-29  Østkanten    yes              0.0            -
    2027-07-29  Skavlen      no             207.5        150.0
    2027-07-29  Søkket       yes              0.0          0.0

    SURVEY PLAN
    2 of 2 remaining visits, saving about 30.4% of the finds that emerge.

"Predicted cm" is that evening's cover before it was corrected to your measurement. The plan's share counts only the proposed walks.

### With a day already booked
If the helicopter is already booked, add `--booked DATE` for each such day. It becomes one of the visits, and the others are placed around it:

    out/icepatch example/points.csv example/layers.csv example/weather.csv --visits 3 --points-per-visit 3 --booked 2027-08-20

Most of the patch is under snow on that day, so the plan's second visit is a short one:

    Visit 2: Fri 2027-08-20 (3.7 °C, 0 mm, 8.6 h of sun), booked
    Order  Point   Surface  Oldest ice so far  Finds
        1  Ryggen  ground   AD 1850             0.1%

A booked day with no point worth walking is still listed and counted, with "Nothing to walk." One that's before `--survey-from`, or on or before the log's latest date, has passed and is ignored, so the same command serves all season. The log says whether you went.

## The files
Each file is CSV in UTF-8 with a header, and other columns are ignored. Semicolons, decimal commas and dates such as 30.06.2027 are read too.

| File | Column | Meaning |
|-|-|-|
| Points | `point` | Its name |
| | `slope_deg` | 0 to 90 |
| | `aspect_deg` (optional) | The way that it faces: 0 is north and 90 is east |
| | `shade` | The share of direct sunshine that's blocked, from 0 to 1 |
| | `drift` | How much of a snowfall stays: 0.5 on a scoured ridge, 2 in a lee |
| Layers | `point` | List each point's layers from the surface down, as they lay on the first morning |
| | `kind` | `snow`, `firn` or `ice` |
| | `formed` | A date, or a year such as `1650`, `AD 300`, `1300 BC` or `3200 BP` (calibrated) |
| | `thickness_cm` | How thick the layer is |
| | `density_kg_m3` (optional) | Otherwise 400 for snow, 650 for firn and 900 for ice |
| Weather | `date` | One row for every day, whether observed or forecast |
| | `temp_c` | The day's mean at the height of the patch |
| | `precip_mm` | Rain and snow, as water |
| | `sunshine_h` | Hours of sunshine |
| Log (optional) | `date` | One of the predicted days. Rows may come in any order, with a point at most once on a date |
| | `point` | A name from the points' file |
| | `walked` | `yes` or `no`. A row with `no` needs a depth |
| | `cover_cm` (optional) | 0 to 10000: the depth that evening over the old ice, or over the ground where there's none |

In the log, depths under any heading other than `cover_cm` are ignored. So a log that has no `cover_cm` is refused if one of its headings contains `depth` or `cm`, in any letter case.

A day that's left out, or lacks a value, stops the run: `the weather is missing for 2027-07-02, 2027-07-04 to 2027-07-06`.

## Options
A number in brackets is the default.

| Option | Meaning |
|-|-|
| `--visits N` | The most days that the team can spend on the patch in the whole season, counting each date with a walk in the log. Required |
| `--log FILE` | The field log. No day is proposed up to and including its latest date |
| `--booked DATE` | A day that has to be one of the visits, unless it has passed. Give it once for each day, in any order; a repeat counts once. A date outside the predicted days is refused, and so are more days ahead than the allowance has left |
| `--points-per-visit N` | The most points that the team can walk in a day. It limits only proposals, and there's no limit by default |
| `--survey-from DATE` | Propose no earlier day. Give today's date once the season has begun. It can't be after the last predicted day |
| `--start DATE`, `--end DATE` | The day when the layers were measured, and the last to predict. They default to the weather's first and last |
| `--min-age YEARS` | The age from which ice is old (10, which leaves out refrozen snow from recent winters) |
| `--half-life DAYS` | The time in which half of the exposed objects are lost (14) |
| `--latitude DEGREES` | For the sun's course (61.6, which is Jotunheimen) |
| `--melt-factor N` | Scales all melting (1). Adjust it until `cover_cm` follows your stakes |
| `--csv` | Print a row for each point and day in place of the report, with the depth that covers the old ice, and the walking order. With a log, the last column is `walked` |

Only `--booked` may be given more than one value. Any other option that takes a value is refused if it's repeated, so keep all the trips in one log.

The program exits with 1 if it refuses the data or a booking, 2 for a wrong option or a file that it can't read, and 3 if output was lost.

## The model
The rates are typical values, and haven't been checked against a real patch. Each day, at each point:
1. **Snow packs,** from 100 kg/m³ toward 450 within weeks, and then to firn (550) and ice (830) over years.
2. **Snow falls** as a layer with that day's date. It turns to rain between 0 and 2 °C, is multiplied by the drift, and slides off slopes between 35° and 60°.
3. **The top melts,** if the mean is above 0 °C: 2.5 mm of water for each degree, and 0.22 mm for each W/m² of sunlight absorbed. New snow absorbs 20%, older snow 35%, firn 45% and ice 70%. Sunlight counts fully from 3 °C.
4. **A tenth of the meltwater refreezes** in the snow just above the ice, as far as there's room.
5. **A logged depth corrects the cover,** even in a frost, and later days go on from there. An excess comes off the top, and any old ice that this uncovers is exposed that day. A shortfall goes on top as snow of 400 kg/m³ with that day's date. No old ice is taken off. No melting, exposure or finds are undone, so ice that was melted too early isn't put back.

Finds emerge in proportion to the old ice that melts, times the square root of its age, and then decay. A point's first old ice also carries as many as 10 cm of it holds. A logged walk picks up all that lies at its point if the corrected evening is old ice or ground, and otherwise nothing. So log a depth of 0 where you found a point bare.

The plan takes the visits that save most, and then moves each while that helps. If that leaves finds for a spare visit, it adds one and goes on. A booked day only changes its points, which are tried both before and after the other visits are placed. If the plan without bookings visits every booked day and saves more, it's used. It's a good plan, but not always the best possible.

## Known limits
- Two ditto marks (`"`) in a column of notes are read as one quoted cell, which swallows a row without a warning.
- A layer's row that's pasted twice doubles the layer.
- `--csv` puts an apostrophe before a name such as `+10N`, so that a spreadsheet won't run it as a formula.
- There's no warning for a logged walk with no depth where the model has a cover. It picks up nothing, so what you collected is counted again.
- Nor is there a warning for a depth where the model has melted all the ice, though it may mean that the ice there was never bare.

A year of 10,000 points takes about 3 seconds and 200 MB. With `--booked`, the planning takes up to about three times as long. Reading a log takes about 0.5 KB for each row.

## What's proved, and what's only tested
A proof holds for every input, and a test only for those that it tries. The proofs are about the program's model, and not about the real patch. Most of them begin once the files have been read, and end before the answer is printed.

### What a team can rely on
These are proved:
- **You aren't sent to a point that the model has under snow.** A point is only proposed if no snow settles on it that day, and it has old ice or bare ground on top both morning and evening.
- **The plan keeps to your limits.** Visits made and proposed together never exceed `--visits`, unless those made already do, and then none is proposed. No visit has more points than `--points-per-visit`, comes before `--survey-from`, or is on or before the log's latest date.
- **The plan uses your allowance.** A visit is only left unused if no finds are still lying at a bare point on any free day that's open to survey.
- **Every booked day that's still ahead has a visit,** or else the run is refused. Bookings never change the predicted snow, ice or finds.
- **What you've logged counts.** On a measured evening, the model's cover is your depth to within 0.1 cm, and is gone only if you measured 0. A proposed walk counts no more than has emerged at its point since your last logged walk there on an evening of old ice or ground.
- **A predicted day with no weather stops the run,** and is never taken for a cold one.
- **Layers stay in age order, and none melts while another covers it.**
- **The calculation always ends,** from making sense of the files' text to writing the answer's.

### What's only tested
- The amounts of sleet, of snow on steep slopes, and of sunlight, packing, melt, refreezing, cover and finds are only tested. So the day on which a cover melts away is only as good as those.
- So is how good the plan is, beyond what's said here. That includes the points chosen for a booked day, the walking order, and each walk's exact amount. It also includes that two proposed walks never count the same finds, and that a logged walk over a cover picks up nothing.
- Reading the command line and the CSV is only tested. That includes numbers, dates and years, counting a layer's age, giving each point its own rows, and refusing a repeated option or a faulty log.
- All that's printed is only tested, including `cover_cm` and a refusal's words and exit code. On generated seasons, logs and bookings, tests read the report, the calendar and `--csv` back, and compare them with the plan and with each other.
- That a run is prompt, and doesn't crash or run out of memory, is only tested. Apart from ending, the proofs are about the runs that give an answer or a refusal.

### What else is proved
**The layers.** No measured layer is later than the first day, and a row of snow or firn is never read as ice. No point is dropped or given another's terrain. Each day begins with the layers that the day before left, or the measured ones, with any snowfall on top. The predicted surface is the layer that's really on top. Apart from a correction, a point's water changes by exactly its snowfall less its runoff, and nothing runs off at 0 °C or below.

**Snow.** None settles on a dry day, at 2 °C or above, on a slope of 60° or more, or with a drift of 0. Some always does if each value is at least 0.001 clear of those limits. To within a gram per m², it's never more than the precipitation times the drift, and is all of that in a frost on a slope of up to 35°. Snow that fell, or that a correction added, keeps a point out of the plan through a frost of up to four years, unless a correction takes something off.

**The field log.** Once it's read, each point gets its own walks and depths, and the visits made are just the dates with a walk. Nothing is corrected without a depth. A correction changes only the top, takes no old ice, and undoes no exposure or finds.

**Exposures and finds.** An exposure is of old ice that was uncovered on that date, and is older than all before it. Whenever old ice is uncovered, it or older ice has been listed by then. Finds emerge only on a day when old ice is uncovered, and some always do if it's on top in the morning and melts.

**The plan.** No day has two visits, no visit has a point twice, and no visit is empty unless it's booked. Every walk saves something. There's at least one walk if finds emerge at a bare point on a booked day that's still ahead, or on any open day when there's a visit to spare. The lists of walks behind the calendar's `W` and the CSV's `walk_order` match the plan.

**Bookings.** They're refused just when a date is outside the predicted days, or more days are ahead than the allowance has left. No other visit counts as booked. If the plan without bookings visits every booked day that's still ahead, the plan with them saves no less, going by the amounts that the two plans give.

**The weather.** Every value in every row is checked, and a row that lacks one gives no reading. The predicted days run from `--start` to `--end`, or else as far as the file's dates. If no row is refused, the weather is accepted just when every one of those days has a reading, and each gets its own row's. Otherwise the refusal names just the days that have none.

The proof that the plan has a walk relies on one thing that's checked on every run. The share of finds that lasts a day, which comes from `--half-life`, has to be above 0 and at most 1.

## Changing the program
src/main.stet reads the files and prints the answer, which comes from src/outlook.stet. That calls src/forecast.stet to predict each point, and src/survey.stet to plan the visits. Each module's tests are beside it, the whole command's are in src/end_to_end/, and the scripts in test/ try the built program. NOTES.md has the rules that must always hold, and the smaller ones that this page leaves out.

Before a change lands, run `stet prove --thorough` and then `stet test --thorough --scripts`.
