date,entry,quantity,expiry,order
2025-10-01,counted,3,never,
