"""A stand-in for the depot, as DEPOT.md describes it, which keeps everything in memory.

It answers an order by the next time that it's asked: it approves two thirds of each line, rounded
up, and ships that. Run it as `python3 depot.py PORT`. It's then waiting for the last two
months' reports, and stops by itself after an hour.
"""
import datetime
import http.server
import json
import sys
import threading
import time

TOKEN = "demo"


class Depot(http.server.HTTPServer):
    def __init__(self, port, first_month):
        super().__init__(("127.0.0.1", port), Handler)
        self.first_month = first_month
        self.held = {"reports": {}, "orders": {}}
        threading.Thread(target=self.serve_forever, daemon=True).start()

    def account(self):
        today = datetime.date.today()
        reports, orders = self.held["reports"], list(self.held["orders"].values())
        for order in orders:
            order.setdefault("due", str(today + datetime.timedelta(days=14)))
            for line in order["items"].values():
                line["approved"] = line["shipped"] = (line["requested"] * 2 + 2) // 3
        return {
            "today": str(today),
            "first_month": self.first_month,
            "last_report": reports[max(reports)] if reports else None,
            "orders": orders,
        }


class Handler(http.server.BaseHTTPRequestHandler):
    def answer(self):
        body = self.rfile.read(int(self.headers.get("Content-Length", 0)))
        if self.headers["Authorization"] != f"Bearer {TOKEN}":
            return self.reply(401, "unknown clinic")
        match [self.command, *self.path.split("/")[1:]]:
            case ["GET", "account"]:
                self.reply(200, self.server.account())
            case ["PUT", "reports" | "orders" as kind, name]:
                self.reply(200, self.server.held[kind].setdefault(name, json.loads(body)))
            case _:
                self.reply(404, "not found")

    do_GET = do_PUT = answer

    def reply(self, status, value):
        body = json.dumps(value).encode()
        self.send_response(status)
        self.send_header("Content-Length", str(len(body)))
        self.end_headers()
        self.wfile.write(body)

    def log_message(self, *_):
        pass


if __name__ == "__main__":
    two_months_ago = datetime.date.today().replace(day=1) - datetime.timedelta(days=40)
    Depot(int(sys.argv[1]), first_month=str(two_months_ago)[:7])
    time.sleep(3600)
