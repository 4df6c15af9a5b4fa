date,entry,quantity,expiry,order
2025-10-01,counted,60,2027-06,
2025-10-01,counted,25,2025-09,
2025-10-10,issued,30,,
2025-10-30,issued,30,,
