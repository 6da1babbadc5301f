"""A stand-in for a radio controller, for the demo and the tests.

    python3 demo/controller.py PORT [RADIO...]

serves the radios of demo/site.json for ten minutes. The radios that are named fail to return.
"""
import http.server
import json
import sys
import threading
import time


class Controller(http.server.HTTPServer):
    """A restarting radio is listed in the state `look`, on its new number if that `shows_early`."""

    def __init__(self, port, numbers, restart_seconds, broken=(), look="restarting", shows_early=False):
        super().__init__(("127.0.0.1", port), Handler)
        self.radios = {
            name: {"number": number, "state": "live", "revision": 0}
            for name, number in numbers.items()
        }
        self.restart_seconds = restart_seconds
        self.broken = set(broken)
        self.look, self.shows_early = look, shows_early
        self.restarts = {}  # For each radio that's restarting, its new number and when it's due.
        self.changes = []
        self.overlaps = []  # The radios that were restarted while another was on its way back.
        threading.Thread(target=self.serve_forever, daemon=True).start()

    def finish_restarts(self):
        for name, (number, due) in list(self.restarts.items()):
            if time.monotonic() < due:
                continue
            if name in self.broken:
                self.radios[name].update(state="down")
            else:
                self.radios[name].update(state="live", number=number, pending_number=None)
                del self.restarts[name]

    def change(self, radio, number, revision):
        if revision != self.radios[radio]["revision"]:
            return 409
        if self.restarts.keys() - self.broken:
            self.overlaps.append(radio)
        self.radios[radio].update(state=self.look, revision=revision + 1)
        if self.look == "live":
            self.radios[radio].update(pending_number=number)
        if self.shows_early:
            self.radios[radio].update(number=number)
        self.restarts[radio] = (number, time.monotonic() + self.restart_seconds)
        self.changes.append((radio, number))
        return 202


class Handler(http.server.BaseHTTPRequestHandler):
    def do_GET(self):
        self.server.finish_restarts()
        self.reply(200 if self.path == "/radios" else 404, {"radios": self.server.radios})

    def do_POST(self):
        request = json.loads(self.rfile.read(int(self.headers["Content-Length"])))
        self.reply(self.server.change(**request) if self.path == "/changes" else 404, {})

    def reply(self, status, value):
        body = json.dumps(value).encode()
        self.send_response(status)
        self.send_header("Content-Length", str(len(body)))
        self.end_headers()
        self.wfile.write(body)

    def log_message(self, *_):
        pass


DEMO_NUMBERS = {"press-1": 1, "press-2": 2, "paint-1": 3, "paint-2": 4, "store": 5}

if __name__ == "__main__":
    Controller(int(sys.argv[1]), DEMO_NUMBERS, restart_seconds=1, broken=sys.argv[2:])
    time.sleep(600)
