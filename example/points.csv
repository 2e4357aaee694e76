point,slope_deg,aspect_deg,shade,drift
Nedre tunge,14,80,0.05,0.8
Østkanten,22,120,0,0.6
Midtfonna,12,45,0.1,1.1
Skavlen,30,30,0.3,1.8
Ryggen,8,200,0,0.3
Søkket,18,0,0.6,1.3
