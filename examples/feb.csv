sensor,time,celsius
HP-7,2026-02-01T00:00:00Z,40
HP-7,2026-02-01T01:00:00Z,
HP-7,2026-02-01T03:00:00Z,545
HP-7,2026-02-01T04:00:00Z,200
