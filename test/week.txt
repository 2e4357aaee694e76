4 points, from 2027-07-29 to 2027-08-04. Old ice is at least 10 years old.

SURVEY PLAN
2 of 2 visits, saving about 95.3% of the finds that emerge.

Visit 1: Sat 2027-07-31 (8 °C, 2 mm, 6 h of sun)
Order  Point   Surface  Oldest ice so far  Finds
    1  Kanten  ground   AD 900             38.1%
    2  Tunga   old ice  1300 BC            27.0%

Visit 2: Wed 2027-08-04 (8 °C, 0 mm, 13 h of sun)
Order  Point  Surface  Oldest ice so far  Finds
    1  Tunga  old ice  1300 BC            30.2%

WHEN OLDER ICE IS EXPOSED
Point   Exposed     Ice from
Tunga   2027-07-30  AD 1650
        2027-07-31  1300 BC
Søkket  never       (at least 115.3 cm covers it)
Kanten  2027-07-29  AD 900
Fonna   never       (it has no old ice)

CALENDAR
W walk it   # old ice all day   + old ice for part of the day
. snow      : firn              - young ice   _ ground

        July 2027  August 2027
        29         1
Tunga   .+W        ..+W
Søkket  ...        ....
Kanten  ##W        ____
Fonna   :::        ...:
