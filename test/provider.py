# A provider that keeps the zone example.com in memory, for the scripts here and for trying the tool:
#
#     python3 test/provider.py 8053
import datetime
import http.server
import json
import sys
import threading

TOKEN = "demo-token"


class Provider(http.server.ThreadingHTTPServer):
    def __init__(self, port):
        super().__init__(("127.0.0.1", port), Handler)
        self.lock = threading.Lock()
        self.version = 1
        self.records = {}
        self.writes = 0
        self.clock_ahead = datetime.timedelta()
        self.drops_replies = False

    def receipt(self):
        now = datetime.datetime.now(datetime.timezone.utc) + self.clock_ahead
        return {"version": self.version, "time": now.isoformat()}

    def change(self, change):
        self.writes += 1
        if change["version"] != self.version:
            return 409, {}
        for record in change["delete"]:
            del self.records[record["name"], record["type"]]
        for record in change["put"]:
            self.records[record["name"], record["type"]] = record
        self.version += 1
        return 200, self.receipt()


class Handler(http.server.BaseHTTPRequestHandler):
    protocol_version = "HTTP/1.1"
    disable_nagle_algorithm = True

    def do_GET(self):
        if self.admit("/zones/example.com"):
            with self.server.lock:
                listing = {**self.server.receipt(), "records": list(self.server.records.values())}
            self.reply(200, listing)

    def do_POST(self):
        body = self.rfile.read(int(self.headers["Content-Length"]))
        if self.admit("/zones/example.com/changes"):
            with self.server.lock:
                status, answer = self.server.change(json.loads(body))
            if self.server.drops_replies:
                self.close_connection = True
            else:
                self.reply(status, answer)

    def admit(self, path):
        if self.headers["Authorization"] != f"Bearer {TOKEN}":
            self.reply(401, {})
        elif self.path != path:
            self.reply(404, {})
        else:
            return True
        return False

    def reply(self, status, value):
        body = json.dumps(value).encode()
        self.send_response(status)
        self.send_header("Content-Type", "application/json")
        self.send_header("Content-Length", str(len(body)))
        self.end_headers()
        self.wfile.write(body)

    def log_message(self, *_):
        pass


if __name__ == "__main__":
    Provider(int(sys.argv[1])).serve_forever()
