#!/usr/bin/env python3
# Runs the built program's plan on real files, for 500 items and a road.csv of 100,000 rows.
import datetime
import os
import pathlib
import subprocess

today = datetime.date.today()


def after(days):
    return today + datetime.timedelta(days=days)


names = [f"item-{number:03}" for number in reversed(range(500))]
pathlib.Path("items.csv").write_text("item,pack_size,monthly_use\n" + "".join(f"{name},10,300\n" for name in names))
os.mkdir("cards")
for name in names:
    pathlib.Path(f"cards/{name}.csv").write_text(f"date,entry,quantity,expiry,order\n{today},counted,50,never,\n")

# The rows overlap, and close the road for 1,000 days, from ten days after the order arrives.
starts = (40 + row * 7 % 901 for row in range(100_000))
closures = "".join(f"closed,,{after(start)},{after(start + 99)}\n" for start in starts)
pathlib.Path("road.csv").write_text("entry,days,from,to\ndelivery,30,,\n" + closures)

printed = subprocess.check_output([os.environ["PROGRAM"], "plan", str(today)], text=True)
assert printed.splitlines() == [
    f"An order placed on {today} arrives on {after(30)} and has to last through {after(1119)}.",
    *(f"  {name}  1090  x 10" for name in names),
    f"Order and sync by {after(9)} to beat the road closing on {after(40)}.",
    *(f"{name} will be short from {after(5)} to {after(29)}: borrow 250." for name in names),
], printed[:500]
assert not os.path.exists("saved")
