#!/usr/bin/env python3
# Pipes half a million events for 20,000 parts through the built worker, and checks its orders.
import collections
import datetime
import glob
import json
import os
import random
import subprocess
import threading

PARTS, SUPPLIERS, EVENTS = 20_000, 50, 500_000
program = os.environ["PROGRAM"]
rng = random.Random(1)
today = datetime.date.today()

sources = {
    f"p{n}": {
        "supplier": f"s{n % SUPPLIERS}",
        "pack": rng.choice([1, 12, 100]),
        "minimum": rng.choice([0, 50]),
        "pack_price": 2.5,
        "lead_days": rng.randrange(30),
    }
    for n in range(PARTS)
}
os.makedirs("works/inbox")
with open("works/catalog.json", "w") as file:
    suppliers = {f"s{n}": {"free_shipping": 5000} for n in range(SUPPLIERS)}
    parts = {name: {"sources": [source]} for name, source in sources.items()}
    json.dump({"suppliers": suppliers, "parts": parts}, file)

# One part gets a tenth of the events, so that it has tens of thousands of jobs.
wanted, lines = collections.Counter(), []
for n in range(EVENTS):
    part = "p0" if n % 10 == 0 else f"p{rng.randrange(PARTS)}"
    event = {"id": f"e{n}", "type": "withdrawal", "part": part, "quantity": rng.randrange(1, 40)}
    if n % 2 == 0:
        date = today + datetime.timedelta(rng.randrange(365))
        event.update(type="demand", job=f"j{n}", date=str(date))
    wanted[part] += event["quantity"]
    lines.append(json.dumps(event) + "\n")
with open("events.jsonl", "w") as file:
    file.writelines(lines)

command = [program, "run", "works", "--stdin"]
worker = subprocess.Popen(command, stdin=open("events.jsonl"), stdout=subprocess.PIPE, text=True)
deadline = threading.Timer(300, worker.kill)
deadline.start()
for line in worker.stdout:
    if line.endswith(f"up to e{EVENTS - 1}\n"):
        worker.terminate()
deadline.cancel()
assert worker.wait() == 0


def output_of(*arguments):
    return subprocess.run([program, *arguments], check=True, capture_output=True, text=True).stdout


assert "On order" in output_of("status", "works")
assert "on the shelf" in output_of("project", "works", "p0")

# Sending everything again changes nothing, and after a year no basket is left.
os.rename("events.jsonl", "works/inbox/again.jsonl")
later = str(today + datetime.timedelta(366))
assert f"0 new, {EVENTS} repeated, 0 rejected" in output_of("once", "works", "--today", later)

ordered = collections.Counter()
for path in glob.glob("works/outbox/*.json"):
    for line in json.load(open(path))["lines"]:
        source = sources[line["part"]]
        assert line["quantity"] % source["pack"] == 0 and line["quantity"] >= source["minimum"]
        ordered[line["part"]] += line["quantity"]

for part, source in sources.items():
    assert 0 <= ordered[part] - wanted[part] < source["pack"] + source["minimum"], part
