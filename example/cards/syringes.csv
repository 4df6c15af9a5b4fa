date,entry,quantity,expiry,order
2026-10-01,counted,500,2026-11,
2026-10-20,issued,90,,
2026-11-18,issued,110,,
2026-11-25,donated,400,2028-03-15,
2026-12-15,issued,100,,
2026-12-16,discarded,100,2026-11,
