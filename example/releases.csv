release,released_at
4.8,2026-12-28T09:00:00Z
4.9,2027-01-05T09:00:00Z
4.10,2027-01-06T09:00:00Z
