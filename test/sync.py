#!/usr/bin/env python3
# Runs the built program against the stand-in depot over a real socket, for a clinic far larger than
# any real one: 500 items, each with five years of daily entries, none of them reported yet.
import datetime
import os
import pathlib
import subprocess
import sys

sys.dont_write_bytecode = True
sys.path.insert(0, str(pathlib.Path(__file__).resolve().parent.parent / "example"))
import depot

ITEMS, DAYS = 500, 5 * 365
port = int(os.environ["PORT"])
settings = {**os.environ, "DEPOT_URL": f"http://127.0.0.1:{port}", "DEPOT_TOKEN": depot.TOKEN}


def run(command, exit_code=0):
    done = subprocess.run([os.environ["PROGRAM"], command], env=settings, capture_output=True, text=True)
    assert done.returncode == exit_code, done
    return done.stdout


# Ten units are used each day, from a gift that comes every 100 days. The last is used up today.
today = datetime.date.today()
start = today - datetime.timedelta(days=DAYS)
rows = ["date,entry,quantity,expiry,order"]
for day in range(DAYS + 1):
    date = start + datetime.timedelta(days=day)
    if day % 100 == 0:
        rows.append(f"{date},donated,{10 * min(100, DAYS + 1 - day)},{date.year + 2}-01,")
    rows.append(f"{date},issued,10,,")

names = [f"item-{number}" for number in range(ITEMS)]
pathlib.Path("items.csv").write_text("item,pack_size\n" + "".join(f"{name},80\n" for name in names))
os.mkdir("cards")
for name in names:
    pathlib.Path(f"cards/{name}.csv").write_text("\r\n".join(rows))

# Nothing is listening yet.
assert "Queued an order" in run("order")
run("sync", exit_code=3)

server = depot.Depot(port, first_month=str(start)[:7])
assert "Placed order 1, in place of the unsent order of" in run("sync")

reports = list(server.held["reports"].values())
months = [report["month"] for report in reports]
assert months == sorted(months) and len(months) >= (today.year - start.year) * 12 + today.month - start.month
for earlier, later in zip(reports, reports[1:]):
    for name in names:
        assert later["items"][name]["opening"] == earlier["items"][name]["closing"]
        assert later["items"][name]["corrected"] == 0

# Three months is 900 units, or 12 packs. The depot approves 8, and only the other 4 are asked for again.
run("sync")
run("order")
run("sync")
requested = [{line["requested"] for line in order["items"].values()} for order in server.held["orders"].values()]
assert requested == [{12}, {4}], requested

# Every item gets a code, and later another. Each time, only what was last turned down is asked for:
# 1 pack of the 4, and then nothing.
def give_codes(prefix):
    codes = [f"{prefix}{number:04}" for number in range(ITEMS)]
    lines = "".join(f"{name},80,{code}\n" for name, code in zip(names, codes))
    pathlib.Path("items.csv").write_text("item,pack_size,depot_code\n" + lines)
    return codes


codes = give_codes("MS")
printed = run("sync") + run("order") + run("sync")
assert "Placed order 3" in printed and "MS" not in printed
assert [(code, line["requested"]) for code, line in server.held["orders"]["3"]["items"].items()] == [(code, 1) for code in codes]

give_codes("ZM")
run("sync")
assert run("order") == "Nothing needs ordering.\n"

# Each item gets the code that the one before it was sent under, and nothing changes.
before = run("sync")
lines = "".join(f"{name},80,{codes[at - 1]}\n" for at, name in enumerate(names))
pathlib.Path("items.csv").write_text("item,pack_size,depot_code\n" + lines)
assert run("sync") == before

# Without the saved codes, order 3's lines are no item's until also_called has them.
give_codes("ZM")
os.remove("saved/codes.json")
assert run("status").count("which is no item's") == ITEMS
run("order", exit_code=1)
lines = "".join(f"{name},80,{code}\n" for name, code in zip(names, codes))
pathlib.Path("items.csv").write_text("item,pack_size,also_called\n" + lines)
assert run("order") == "Nothing needs ordering.\n"
