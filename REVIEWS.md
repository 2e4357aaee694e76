# Reviews

## 2027-01-07, after `--booked`
One bug, and five things for the owner to decide.

### What was tried
- 250,000 small generated seasons, with and without logs, bookings and limits, against a separate model of the snow, ice and finds. No plan walked a covered point, exceeded the allowance, used a closed day, or lost or invented a booking. About 1 season in 10,000 differed in a cover or a share, mostly where a density lay within rounding of a threshold. The smaller plans were also compared with the best of all possible plans.
- Bookings on the first and last days, repeated, passed, outside the season, under snow and beyond the allowance. The ends of the options' ranges.
- Files cut short, doubled, linked and piped, `--csv` fed back as the log, a full disk, semicolons, a byte-order mark, stray quotes and odd names.
- A year of 10,000 points: 5 s for 12 visits, 17 s for 30 with a booking, and 38 s for 60 of 2,000 points each with a booking.

### Bug: the plan leaves visits unused while finds lie bare on a free day
    p.csv                                     l.csv
    point,slope_deg,aspect_deg,shade,drift    point,kind,formed,thickness_cm
    A,10,180,0.5,2                            A,ice,400,5
    B,0,180,0.5,0.5                           B,firn,2024,3
                                              B,ice,400,5
    w.csv
    date,temp_c,precip_mm,sunshine_h
    2027-08-01,3,0,4
    2027-08-02,5,0,4
    2027-08-03,-1,5,8
    2027-08-04,-3,0,12
    2027-08-05,3,5,0
    2027-08-06,9,0,4
    2027-08-07,5,5,4

    icepatch p.csv l.csv w.csv --visits 5 --points-per-visit 1

**The right answer** has a fourth visit, to B on 7 August, and saves at least 96.7%. B is bare that day with 4.3% of the finds, the day is free, and two visits are left. NOTES.md says that "anything above nothing is worth a visit", and README.md said that the plan "uses the rest of the allowance". Adding `--booked 2027-08-07` prints just that plan, with the other three visits unchanged.

**The program** prints "3 of 5 visits, saving about 92.4%", on 1, 2 and 6 August, so the team would take it that no other trip is worth making. It proposes the same three with `--visits 100`. It happens with a booking too: `--booked 2027-08-03` gives "4 of 5 visits" and 92.4%.

It's rare: 16 of 150,000 seasons that were made to provoke it, with thin ice and 1 or 2 points per visit. It wasn't seen without `--points-per-visit`.

### For the owner to decide
1. **Is a good plan enough?** The ticket asks that the plan save "as much as it can", and README.md says that it isn't always the best. About 1 small season in 40 fell short. With `--points-per-visit` the worst was by 30% of all the finds, and without it by 3%. With the files below and `--visits 3 --points-per-visit 1 --booked 2027-08-02`, the plan walks A twice and B never, for 65.7%. Walking A on 9 August and B on the 10th saves 81.9%, as adding `--booked 2027-08-09` shows. On README.md's first example the gap is small: 53.2%, against 54.2% with `--booked 2027-09-14`.

       points:   A,30,0,0,0.5   B,45,90,0,1
       layers:   A,ice,400,200   B,snow,2027,40   B,ice,400,10
       weather, from 2027-08-01:
         1,20,8   -3,5,8   -1,0,12   9,0,4   3,0,0   8,20,8   9,0,12   8,0,4   8,20,12   8,0,12

2. **Should a second `--log` be refused?** Only the last is read, with no warning, though `--booked` adds up when it's repeated. Give the example `--visits 3 --log example/log.csv`, and then a second log with `2027-07-05,Ryggen,yes`. It reports "1 of 3 visits made" and proposes two more, which makes four. One is on 29 July, the day of the first log's trip.
3. **Should a log's depths under another heading be refused?** `cover` is, but `depth_cm` is ignored like any other column, if every row is a walk. On the example with `--visits 3`, `2027-07-29,Nedre tunge,yes,300` under that heading sends the team there on 2 August. Under `cover_cm`, the point has 271 cm of snow that day. The only sign is a `-` under "Measured cm".
4. **Should a walk with no depth warn when the model has the point covered?** It picks up nothing, as README.md says, so what the team did collect is counted again. On the example with `--visits 2`, `2027-08-19,Nedre tunge,yes,` leaves that point first on 30 August, with 8.5%. With a depth of 0 it's third, with 4.3%.
5. **Should `--csv` keep names exactly?** `+10N` and `@cairn` are written as `'+10N` and `'@cairn`, so that a spreadsheet won't run them as formulas. That's deliberate, but neither README.md nor NOTES.md says so, and a map or a script that joins on the name would miss those points.

## 2027-01-07, a second look
One new bug, and four more things for the owner to decide. The code hasn't changed, so all of the above still stands.

### What was tried
- Weather records of up to 70 years, with half-lives from 0.1 to 36,500 days, and allowances larger than the season. That found the bug.
- 20,000 runs with extreme values in the files and the options together, such as the years 1 and 9999, 5 km of ice and the poles. None panicked, was refused, or printed something that isn't a number.
- 3,000 full summers, each run again with one thing changed. Shuffled weather rows, and semicolons with decimal commas, gave the same report. Shuffled points gave the same share, one more visit never saved less, and logging the first visit as planned changed no snow. Booking the plan's own days did matter: see 1 below.
- Ditto marks, lone CRs as line ends, a row pasted twice, and some gaps that README.md and NOTES.md name.

### Bug: with a long weather record, the program may never finish
    p.csv                            l.csv
    point,slope_deg,shade,drift      point,kind,formed,thickness_cm
    A,0,0,0                          A,ice,400,10
    B,0,0,1                          B,ice,400,10
    C,0,0,2                          C,ice,400,10
    D,0,0,3                          D,ice,400,10

w.csv has 45 years, from 1983 to 2027, and is printed by this Python:

    import datetime as D
    print("date,temp_c,precip_mm,sunshine_h")
    for n in range(16436):
        d = D.date(1983, 1, 1) + D.timedelta(n)
        print(d, "5,0,5" if 6 <= d.month <= 9 else "-5,2,5", sep=",")

Then:

    icepatch p.csv l.csv w.csv --visits 2 --survey-from 2027-06-01

**The right answer** is a report within a second. The input is allowed, and the same command takes under half a second with `--visits 1`, with `--visits 3`, or without `--survey-from`.

**The program** prints nothing and keeps a core busy, until it was stopped after 400 s. It stalls with `--csv` too. So did 100 varied points with 70 years of random weather and `--visits 5`, stopped after 9 minutes, where `--visits 3` takes 4 s.

A shorter half-life needs a shorter record: the command above also stalls with `--start 2021-01-01 --half-life 2`, which is 7 years. With random weather and that half-life, 6 of 553 runs of 7 or 10 years stalled. It wasn't seen with under 7 years, or without `--survey-from`, so a team that gives one season's weather is unlikely to meet it.

### For the owner to decide
1. **May booking the proposed days make the plan worse?** It's the natural next step: run the plan, book the helicopter for its days, and add them with `--booked`. With `--points-per-visit`, that lowered the share in 185 of 1,495 full summers, by up to 3.2% of all the finds. Without that option it never did. With the files below, `--visits 3 --points-per-visit 1` walks A, B and C on 2, 4 and 5 August, for 89.8%. Booking those three days swaps A and B, for 71.0%. README.md says that the plan isn't always the best, but here the program had already found a better one for the same days.

       points:   A,0,0,1   B,0,0,1   C,0,0,1
       layers:   A,ice,400,5   B,ice,400,100   C,snow,2027,20   C,ice,400,20
       weather, from 2027-08-01:   9,0,0   1,0,0   9,0,8   9,0,8   3,0,0

2. **Should a cell that runs over several lines be refused, or warned of?** In a log that's typed by hand, two ditto marks in a column of notes read as one quoted cell, and the second row is lost. That's correct CSV, and a spreadsheet would have saved the marks safely. On the example with `--visits 3`, this log sends the team first to Nedre tunge on 2 August. With `fog` in place of each mark, that point has 271 cm of snow that day. The only sign is a row fewer under FIELD LOG.

       date,point,walked,cover_cm,notes
       2027-07-29,Søkket,yes,0,fog
       2027-07-29,Skavlen,no,150,"
       2027-07-29,Nedre tunge,yes,300,"

3. **Should a layer's row that's repeated exactly be refused?** A repeated point, weather day or log row is. But layers may share a date, so a row that's pasted twice doubles the layer, with no warning. Repeating the example's `Søkket,snow,2026-10-12,250,` moves that point's exposure from 12 July to 10 September.
4. **Should the report warn when a depth is logged where the model has melted all the ice?** The ticket asked that ice which was melted too early isn't put back, and README.md says so. On the example with `--visits 3`, the log row `2027-07-29,Østkanten,no,100` may mean that the ice there has never been bare. The report still has it exposed on 24 June, and sends the team there on 29 August, to "ground" with 1.3% of the finds.
