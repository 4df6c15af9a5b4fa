date,entry,quantity,expiry,order
2026-10-01,counted,3,never,
