entry,days,from,to
delivery,30,,
closed,,2026-12-15,2027-03-31
