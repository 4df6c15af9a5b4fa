#!/usr/bin/env python3
# Syncs the built program, $PROGRAM, over slow and silent lines on real sockets. It takes about six
# minutes, so the gate leaves it out. Run it as `stet build && PROGRAM=$PWD/tmp/main slow/line.py`.
import concurrent.futures
import datetime
import gzip
import json
import os
import pathlib
import socketserver
import subprocess
import sys
import tempfile
import time

sys.dont_write_bytecode = True
sys.path.insert(0, str(pathlib.Path(__file__).resolve().parent.parent / "example"))
import depot

BYTES_A_SECOND = 3500
today = datetime.date.today()
names = [f"item-{number}" for number in range(150)]


class SlowLine(depot.Handler):
    def reply(self, status, value):
        body = json.dumps(value).encode()
        self.send_response(status)
        if self.server.line == "gzip" and "gzip" in self.headers["Accept-Encoding"]:
            body = gzip.compress(body)
            self.send_header("Content-Encoding", "gzip")
        self.send_header("Content-Length", str(len(body)))
        self.end_headers()
        for at in range(0, len(body), BYTES_A_SECOND):
            self.wfile.write(body[at:at + BYTES_A_SECOND])
            if self.server.line == "silent":
                return self.rfile.read()  # until the clinic hangs up
            time.sleep(1)


class SlowDepot(socketserver.ThreadingMixIn, depot.Depot):
    daemon_threads = True


# Returns the exit code, the orders that the depot ends with, and the seconds taken.
def sync_over(line):
    server = SlowDepot(0, first_month=str(today.replace(day=1) - datetime.timedelta(days=1))[:7])
    server.RequestHandlerClass, server.line = SlowLine, line
    for number in range(1, 49):
        date = today - datetime.timedelta(days=31 * (49 - number))
        items = {name: {"pack_size": 1, "requested": 1, "shipped": 0} for name in names}
        server.held["orders"][str(number)] = {"number": number, "date": str(date), "items": items}

    with tempfile.TemporaryDirectory() as folder:
        clinic = pathlib.Path(folder)
        (clinic / "items.csv").write_text("item,pack_size,monthly_use\n" + "".join(f"{name},100,300\n" for name in names))
        (clinic / "cards").mkdir()
        for name in names:
            (clinic / f"cards/{name}.csv").write_text(f"date,entry,quantity,expiry,order\n{today},counted,0,never,\n")
        settings = {**os.environ, "DEPOT_URL": f"http://127.0.0.1:{server.server_port}", "DEPOT_TOKEN": depot.TOKEN}
        began = time.monotonic()
        done = subprocess.run([os.environ["PROGRAM"], "sync"], cwd=clinic, env=settings, capture_output=True, timeout=600)
        return done.returncode, len(server.held["orders"]), time.monotonic() - began


with concurrent.futures.ThreadPoolExecutor() as pool:
    plain, zipped, silent = pool.map(sync_over, ["plain", "gzip", "silent"])
assert plain[:2] == (0, 49) and plain[2] > 140, plain
assert zipped[:2] == (0, 49) and zipped[2] < 60, zipped
assert silent[:2] == (3, 48) and 360 <= silent[2] < 380, silent
