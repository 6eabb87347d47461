#!/usr/bin/env python3
# Runs the built worker on 20,000 parts, each with steady use and a year's cover.
import glob
import json
import os
import subprocess

PARTS, SUPPLIERS, COVER_DAYS = 20_000, 50, 365

parts, events, wanted = {}, [], []
for n in range(PARTS):
    name, use, lead_days, on_hand = f"p{n}", 100 + n, n % 30, n % 1000
    source = {"supplier": f"s{n % SUPPLIERS}", "pack_price": 2.5, "lead_days": lead_days}
    parts[name] = {"monthly_use": use, "sources": [source]}
    events.append({"type": "recount", "part": name, "quantity": on_hand})

    # Only the first job is within the horizon.
    for date in ["2027-09-01", "2029-01-01"]:
        events.append({"type": "demand", "part": name, "job": date, "quantity": 7, "date": date})
    wanted.append((name, (lead_days + COVER_DAYS) * use // 30 + 7 - on_hand))

os.makedirs("works/inbox")
with open("works/catalog.json", "w") as file:
    suppliers = {f"s{n}": {"free_shipping": 5000} for n in range(SUPPLIERS)}
    json.dump({"cover_days": COVER_DAYS, "suppliers": suppliers, "parts": parts}, file)
with open("works/inbox/events.jsonl", "w") as file:
    file.writelines(json.dumps({"id": f"e{n}", **event}) + "\n" for n, event in enumerate(events))


def output_of(*arguments):
    command = [os.environ["PROGRAM"], *arguments, "--today", "2027-03-01"]
    return subprocess.run(command, check=True, capture_output=True, text=True, timeout=30).stdout


assert output_of("once", "works").count("(free_shipping)") == SUPPLIERS
assert output_of("once", "works") == ""
assert "Basket" not in output_of("status", "works")
assert "monthly use 100, horizon 2028-02-29" in output_of("project", "works", "p0")

lines = [line for path in glob.glob("works/outbox/*.json") for line in json.load(open(path))["lines"]]
assert sorted((line["part"], line["quantity"]) for line in lines) == sorted(wanted)
