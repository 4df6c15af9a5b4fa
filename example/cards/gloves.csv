date,entry,quantity,expiry,order
2025-10-01,counted,350,never,
2025-10-20,issued,300,,
2025-12-01,donated,500,never,
