# Ice Patch Exposure Calendar

`icepatch` builds and melts dated layers of snow and ice at each point of a mountain ice patch. It lists when older ice comes to the surface, draws a calendar of it, and proposes survey days with the points to walk first.

    stet release -o out/icepatch
    out/icepatch example/points.csv example/layers.csv example/weather.csv --visits 3 --points-per-visit 3

The example is a made-up season. Here's part of its report:

    Visit 2: Sun 2027-08-29 (6.3 °C, 0 mm, 4.5 h of sun)
    Order  Point        Surface  Oldest ice so far  Finds
        1  Midtfonna    old ice  4000 BC             7.2%
        2  Nedre tunge  old ice  1300 BC             6.7%
        3  Søkket       old ice  2200 BC             5.8%

    Point        Exposed     Ice from
    Nedre tunge  2027-06-30  AD 1650
                 2027-07-09  AD 400
                 2027-07-23  1300 BC

                 August 2027                      September 2027
                 1   5    10   15   20   25   30  1   5    10   15   20   25   30
    Nedre tunge  ################...+########W#+  ##.+#############W#+#.....++##

`#` is old ice that's bare all day, `+` for part of the day, `.` is snow and `W` is a walk. "Finds" is a walk's share of all that's expected to emerge from the patch.

## The three files
Each is CSV in UTF-8 with a header, and other columns are ignored. Semicolons, decimal commas and dates such as 30.06.2027 are read too.

| File | Column | Meaning |
|-|-|-|
| Points | `point` | Its name |
| | `slope_deg` | 0 to 90 |
| | `aspect_deg` (optional) | The way that it faces: 0 is north and 90 is east |
| | `shade` | The share of direct sunshine that's blocked, from 0 to 1 |
| | `drift` | How much of a snowfall stays: 0.5 on a scoured ridge, 2 in a lee |
| Layers | `point` | List each point's layers from the surface down, as they lay on the first morning |
| | `kind` | `snow`, `firn` or `ice` |
| | `formed` | A date, or a year such as `1650`, `AD 300`, `1300 BC` or `3200 BP` (calibrated) |
| | `thickness_cm` | |
| | `density_kg_m3` (optional) | Otherwise 400 for snow, 650 for firn and 900 for ice |
| Weather | `date` | One row for every day, whether observed or forecast |
| | `temp_c` | The day's mean at the height of the patch |
| | `precip_mm` | Rain and snow, as water |
| | `sunshine_h` | Hours of sunshine |

A day that's left out, or lacks a value, stops the run: `the weather is missing for 2027-07-02, 2027-07-04 to 2027-07-06`.

## Options
| Option | Meaning |
|-|-|
| `--visits N` | The most days that the team can spend on the patch. Required |
| `--points-per-visit N` | The most points that it can walk in a day. There's no limit by default |
| `--survey-from DATE` | Propose no earlier day. Give today's date once the season has begun |
| `--start DATE`, `--end DATE` | The day when the layers were measured, and the last to predict. They default to the weather's first and last |
| `--min-age YEARS` | The age from which ice is old (10) |
| `--half-life DAYS` | The time in which half of the exposed objects are lost (14) |
| `--latitude DEGREES` | For the sun's course (61.6, which is Jotunheimen) |
| `--melt-factor N` | Scales all melting (1). Adjust it until `cover_cm` follows your stakes |
| `--csv` | Print a row for each point and day in place of the report, with the depth that covers the old ice, and the walking order |

It exits with 1 if it refuses the data, 2 for a wrong option or a file that it can't read, and 3 if output was lost.

## The model
The rates are typical values, and haven't been checked against a real patch. Each day, at each point:
1. **Snow packs,** from 100 kg/m³ toward 450 within weeks, and then to firn (550) and ice (830) over years.
2. **Snow falls** as a layer with that day's date. It turns to rain between 0 and 2 °C, is multiplied by the drift, and slides off slopes between 35° and 60°.
3. **The top melts,** if the mean is above 0 °C: 2.5 mm of water for each degree, and 0.22 mm for each W/m² of sunlight absorbed. New snow absorbs 20%, older snow 35%, firn 45% and ice 70%. Sunlight counts fully from 3 °C.
4. **A tenth of the meltwater refreezes** in the snow just above the ice, as far as there's room.

Finds emerge in proportion to the old ice that melts, times the square root of its age, and then decay. A point's first old ice also carries as many as 10 cm of it holds. The plan takes the visits that save most, and then moves each while that helps. It's a good plan, but not always the best possible.

## What's proved, and what's tested
Proved, for every run that finishes:
- Layers stay in age order.
- A layer that's still covered at the end of a day has lost nothing. Melting only removes whole layers from the top, and thins the next.
- Each day, a point's water changes by exactly its snowfall less its runoff.
- The plan never has more visits, or more points in a visit, than it's allowed.
- A point is never planned on a day when snow settles on it, or when the forecast has anything but old ice or ground on top in the morning or the evening. A top layer of snow or firn is never classed as either. That the forecast records the right top layer is only tested.
- The weather is accepted exactly when every day of the span has a reading, and each day gets its own. Reading the file, and the dates named in a refusal, are only tested.

Also only tested: the amounts of snow, sunlight, packing, melt and refreezing, the dates of exposure, how good the plan is, and all that's printed. That no known layer is later than the first day is checked on every run.

A year of 10,000 points takes about 3 seconds and 200 MB.
