member,from,to
1001,2020-01-01,2022-12-31
1005,2026-06-01,
