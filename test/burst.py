#!/usr/bin/env python3
# Moves 10,000 files into a real inbox, in the order of their names, while the built worker runs.
# Each part gets a recount of 0 and then a withdrawal of 5, so any that are swapped leave it at 0.
import json
import os
import subprocess
import threading
import time

PARTS = 5_000
program = os.environ["PROGRAM"]


def output_of(*arguments):
    command = [program, *arguments]
    return subprocess.run(command, check=True, capture_output=True, text=True, timeout=300).stdout


def sender_for(top):
    os.makedirs(f"{top}/inbox")
    os.makedirs(f"{top}/unsent")
    with open(f"{top}/catalog.json", "w") as file:
        json.dump({"suppliers": {}, "parts": {}}, file)
    for n in range(2 * PARTS):
        kind, quantity = [("recount", 0), ("withdrawal", 5)][n % 2]
        with open(f"{top}/unsent/{n:05}.jsonl", "w") as file:
            json.dump({"id": f"e{n}", "type": kind, "part": f"p{n // 2}", "quantity": quantity}, file)

    def send():
        for name in sorted(os.listdir(f"{top}/unsent")):
            os.rename(f"{top}/unsent/{name}", f"{top}/inbox/{name}")

    return threading.Thread(target=send)


def wait_until(is_done):
    deadline = time.monotonic() + 300
    while not is_done():
        assert time.monotonic() < deadline
        time.sleep(0.001)


def send_half(top, sender):
    sender.start()
    wait_until(lambda: not os.path.exists(f"{top}/unsent/{PARTS:05}.jsonl"))


def check_shelves(top):
    right = output_of("status", top).count("no source: 5 ")
    assert right == PARTS, f"{top}: {PARTS - right} withdrawals were lost"


sender = sender_for("once")
output_of("once", "once")
send_half("once", sender)
output_of("once", "once")
sender.join()
output_of("once", "once")
check_shelves("once")

# A blank line on standard input starts a round in the middle of the burst.
sender = sender_for("run")
command = [program, "run", "run", "--stdin"]
worker = subprocess.Popen(command, stdin=subprocess.PIPE, stdout=subprocess.DEVNULL, bufsize=0)
try:
    wait_until(lambda: os.path.exists("run/state/working"))
    send_half("run", sender)
    worker.stdin.write(b"\n")
    wait_until(lambda: os.path.exists(f"run/done/{2 * PARTS - 1:05}.jsonl") or worker.poll())
finally:
    worker.terminate()
assert worker.wait() == 0
check_shelves("run")
