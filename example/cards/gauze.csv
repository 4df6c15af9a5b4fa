date,entry,quantity,expiry,order
2026-10-01,counted,120,2028-06,
2026-10-10,issued,60,,
2026-11-09,issued,60,,
