sensor,time,celsius
HP-7,2026-01-31T19:00:00Z,20
HP-7,2026-01-31T20:00:00Z,540
HP-7,2026-01-31T21:00:00Z,510.5
HP-7,2026-01-31T22:00:00Z,530
HP-7,2026-01-31T23:00:00Z,300
