entry,days,from,to
delivery,30,,
closed,,2025-12-15,2026-03-31
