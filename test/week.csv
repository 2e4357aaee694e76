point,date,morning,evening,bare,cover_cm,oldest_exposed,walk_order
Tunga,2027-07-29,snow,firn,no,1.9,,
Tunga,2027-07-30,firn,old ice,no,0.0,AD 1650,
Tunga,2027-07-31,old ice,old ice,yes,0.0,1300 BC,2
Tunga,2027-08-01,snow,snow,no,12.0,1300 BC,
Tunga,2027-08-02,snow,snow,no,10.7,1300 BC,
Tunga,2027-08-03,snow,old ice,no,0.0,1300 BC,
Tunga,2027-08-04,old ice,old ice,yes,0.0,1300 BC,1
Søkket,2027-07-29,snow,snow,no,141.7,,
Søkket,2027-07-30,snow,snow,no,132.1,,
Søkket,2027-07-31,snow,snow,no,124.1,,
Søkket,2027-08-01,snow,snow,no,147.8,,
Søkket,2027-08-02,snow,snow,no,144.9,,
Søkket,2027-08-03,snow,snow,no,124.5,,
Søkket,2027-08-04,snow,snow,no,115.3,,
Kanten,2027-07-29,old ice,old ice,yes,0.0,AD 900,
Kanten,2027-07-30,old ice,ground,yes,0.0,AD 900,
Kanten,2027-07-31,ground,ground,yes,0.0,AD 900,1
Kanten,2027-08-01,ground,ground,yes,0.0,AD 900,
Kanten,2027-08-02,ground,ground,yes,0.0,AD 900,
Kanten,2027-08-03,ground,ground,yes,0.0,AD 900,
Kanten,2027-08-04,ground,ground,yes,0.0,AD 900,
Fonna,2027-07-29,firn,firn,no,293.5,,
Fonna,2027-07-30,firn,firn,no,285.9,,
Fonna,2027-07-31,firn,firn,no,280.2,,
Fonna,2027-08-01,snow,snow,no,292.1,,
Fonna,2027-08-02,snow,snow,no,290.8,,
Fonna,2027-08-03,snow,firn,no,277.0,,
Fonna,2027-08-04,firn,firn,no,270.2,,
