#!/usr/bin/env python3
# Runs the built program, $PROGRAM, against two suppliers on real sockets: a stop, a kill, a cut log
# and a large file. To try another size, pass the number of repairs.
import collections
import csv
import http.server
import json
import os
import pathlib
import signal
import subprocess
import sys
import threading
import time

statuses = {}  # by reference
bought = collections.Counter()  # by part
stuck = set()  # references that stay pending until the test decides
lock = threading.Lock()


class Supplier(http.server.BaseHTTPRequestHandler):
    protocol_version = "HTTP/1.1"
    disable_nagle_algorithm = True

    def do_GET(self):
        self.report(self.path.split("/")[2])

    def do_POST(self):
        body = self.rfile.read(int(self.headers.get("Content-Length", 0)))
        with lock:
            if self.path == "/orders":
                order = json.loads(body)
                reference, part = order["reference"], order["part"]
                bought[part] += 1
                statuses[reference] = "unavailable" if "gone" in part else "confirmed"
                if "stuck" in part:
                    statuses[reference] = "pending"
                    stuck.add(reference)
            else:
                reference = self.path.split("/")[2]
                if statuses.get(reference) in ("pending", "confirmed"):
                    statuses[reference] = "canceled"
        self.report(reference)

    def report(self, reference):
        status = statuses.get(reference, "no_such_order")
        body = json.dumps({"reference": reference, "status": status}).encode()
        self.send_response(404 if status == "no_such_order" else 200)
        self.send_header("Content-Length", str(len(body)))
        self.end_headers()
        self.wfile.write(body)

    def log_message(self, *_):
        pass


class Server(http.server.ThreadingHTTPServer):
    request_queue_size = 64


environment = dict(os.environ)
for offset, name in enumerate("AB"):
    server = Server(("127.0.0.1", int(os.environ["PORT"]) + offset), Supplier)
    threading.Thread(target=server.serve_forever, daemon=True).start()
    environment[f"SUPPLIER_{name}_URL"] = f"http://127.0.0.1:{server.server_port}"
    environment[f"SUPPLIER_{name}_TOKEN"] = "placeholder-token"


def start(rows):
    with open("repairs.csv", "w") as file:
        file.write("repair,part,quantity,supplier\n" + "\n".join(rows))
    return start_on("repairs.csv")


def start_on(path):
    command = [os.environ["PROGRAM"], path, "records"]
    return subprocess.Popen(command, env=environment, stdout=subprocess.PIPE, text=True)


def finish(process, exit_code):
    output, _ = process.communicate()
    assert process.returncode == exit_code, (process.returncode, output[-2000:])
    return output


def wait_for(condition):
    deadline = time.monotonic() + 30
    while not condition():
        assert time.monotonic() < deadline, "it didn't happen in time"
        time.sleep(0.01)


def follow_ups():
    with open("records/follow-up.csv", newline="") as file:
        return [row["part"] for row in csv.DictReader(file)]


os.mkdir("records")

# A stop lists the open order, and a kill loses nothing.
rows = ["R1,stuck belt,1,a"]
process = start(rows)
wait_for(lambda: bought["stuck belt"])
process.send_signal(signal.SIGTERM)
finish(process, -signal.SIGTERM)
assert follow_ups() == ["stuck belt"]

rows.append("R2,stuck pump,1,b")
process = start(rows)
wait_for(lambda: bought["stuck pump"])
process.kill()
finish(process, -signal.SIGKILL)

# A stop that comes while it's waiting for its file still lists what the killed run left open.
os.mkfifo("pipe")
process = start_on("pipe")
with open("pipe", "w"):
    process.send_signal(signal.SIGTERM)
    finish(process, -signal.SIGTERM)
assert follow_ups() == ["stuck belt", "stuck pump"]

statuses.update({reference: "confirmed" for reference in stuck})
assert finish(start(rows), 0).count(": ready") == 2
assert follow_ups() == []

# Nor does the loss of the log's end, after a kill. The log is whichever of its files names the part.
process = start(["R3,stuck fan,1,a"])
wait_for(lambda: bought["stuck fan"])
process.kill()
finish(process, -signal.SIGKILL)
for path in pathlib.Path("records").glob("orders.[01]"):
    log = path.read_bytes()
    if b"stuck fan" in log:
        end_of_listing = log.index(b"\n\n", log.index(b"stuck fan"))
        path.write_bytes(log[: end_of_listing + 10])

statuses.update({reference: "confirmed" for reference in stuck})
assert finish(start(["R3,stuck fan,1,a"]), 0).count(": ready") == 1
assert bought["stuck fan"] == 1

# A large file, in which every tenth repair has a part that's unavailable.
count = int(sys.argv[1]) if len(sys.argv) > 1 else 500
rows = []
for i in range(count):
    last_part = "gone" if i % 10 == 0 else "hose"
    rows += [f"L{i},belt {i},1,a", f"L{i},pump {i},2,b", f"L{i},{last_part} {i},1,a"]
ready = count - len(range(0, count, 10))
for _ in range(2):
    assert finish(start(rows), 1).count(": ready") == ready
    assert list(statuses.values()).count("confirmed") == 3 + 3 * ready
    assert follow_ups() == []

assert set(bought.values()) == {1}
