date,entry,quantity,expiry,order
2026-10-01,counted,1400,2029-01,
2026-10-14,issued,300,,
2026-11-12,issued,350,,
2026-12-09,issued,300,,
2026-12-30,issued,150,,
