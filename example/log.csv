date,point,walked,cover_cm
2027-07-10,Midtfonna,no,45
2027-07-29,Nedre tunge,yes,0
2027-07-29,Østkanten,yes,
2027-07-29,Skavlen,no,150
2027-07-29,Søkket,yes,0
