#!/usr/bin/env python3
# Runs the built worker for a week on 20,000 parts, whose 700 suppliers have one order day each.
import glob
import json
import os
import subprocess

PARTS, SUPPLIERS = 20_000, 700
WEEKDAYS = ["mon", "tue", "wed", "thu", "fri", "sat", "sun"]
DATES = [f"2027-03-0{n}" for n in range(1, 8)]  # from Monday to Sunday

suppliers = {
    f"s{n}": {"free_shipping": 100, "order_days": [WEEKDAYS[n % 7]]} for n in range(SUPPLIERS)
}
parts, events, wanted = {}, [], []
for n in range(PARTS):
    name, quantity = f"p{n}", 10 + n % 50
    source = {"supplier": f"s{n % SUPPLIERS}", "pack_price": 2.5, "lead_days": n % 30}
    parts[name] = {"sources": [source]}
    events.append({"id": name, "part": name, "quantity": quantity})
    wanted.append((name, quantity, DATES[n % 7]))

os.makedirs("works/inbox")
with open("works/catalog.json", "w") as file:
    json.dump({"suppliers": suppliers, "parts": parts}, file)
with open("works/inbox/events.jsonl", "w") as file:
    job = {"type": "demand", "job": "J1", "date": "2027-06-01"}
    file.writelines(json.dumps({**job, **event}) + "\n" for event in events)


def output_of(command, date):
    arguments = [os.environ["PROGRAM"], command, "works", "--today", date]
    return subprocess.run(arguments, check=True, capture_output=True, text=True, timeout=30).stdout


for at, date in enumerate(DATES):
    assert output_of("once", date).count("(free_shipping)") == SUPPLIERS // 7
    status = output_of("status", date)
    assert "ready to leave" not in status
    for later in DATES[at + 1 :]:
        assert status.count(f"leaves by {later}") == SUPPLIERS // 7

orders = [json.load(open(path)) for path in glob.glob("works/outbox/*.json")]
sent = [(line["part"], line["quantity"], each["date"]) for each in orders for line in each["lines"]]
assert sorted(sent) == sorted(wanted)
