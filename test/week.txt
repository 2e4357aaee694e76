4 points, from 2027-07-29 to 2027-08-04. Old ice is at least 10 years old.

WHEN OLDER ICE IS EXPOSED
Point   Exposed     Ice from
Tunga   2027-07-30  AD 1650
        2027-07-31  1300 BC
Søkket  never       (at least 115.3 cm covers it)
Kanten  2027-07-29  AD 900
Fonna   never       (it has no old ice)
