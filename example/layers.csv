point,kind,formed,thickness_cm,density_kg_m3
Nedre tunge,snow,2026-10-12,190,420
Nedre tunge,ice,1650,45,
Nedre tunge,ice,AD 400,70,
Nedre tunge,ice,1300 BC,250,
Østkanten,snow,2026-10-12,150,
Østkanten,ice,AD 850,80,
Østkanten,ice,3400 BP,60,
Midtfonna,snow,2026-10-12,260,
Midtfonna,firn,2024,30,
Midtfonna,ice,2020,15,
Midtfonna,ice,AD 1100,120,
Midtfonna,ice,4000 BC,600,
Skavlen,snow,2026-10-12,480,
Skavlen,firn,2022,150,
Skavlen,ice,AD 1400,900,
Ryggen,snow,2026-10-12,90,
Ryggen,ice,1850,60,
Søkket,snow,2026-10-12,250,
Søkket,ice,2200 BC,400,
