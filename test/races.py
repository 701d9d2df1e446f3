#!/usr/bin/env python3
"""Races real processes for each change's last approval, and kills some of them as they run."""
import json
import os
import random
import subprocess
import time
from pathlib import Path

CHANGES = 100
POLICY = {
    "job": "Race School",
    "practice": True,
    "trades": ["general"],
    "people": [{"name": "ann", "uid": 1}, {"name": "bob", "uid": 2}],
    "roles": [
        {"name": "manager", "held_by": ["ann", "bob"], "cares_about": ["cost"], "needed": ["always"]}
    ],
}


def start(command):
    return subprocess.Popen(
        [os.environ["PROGRAM"], "job", *command.split()],
        stdout=subprocess.PIPE, stderr=subprocess.STDOUT, text=True,
    )


def run(command):
    process = start(command)
    output = process.communicate()[0]
    assert process.returncode == 0, output
    return output


def start_race(change):
    commands = [
        ("revision", f"--as ann revise {change} --cost 2"),
        ("approval", f"--as ann approve {change} manager --revision 1"),
        ("approval", f"--as bob approve {change} manager --revision 1"),
    ]
    random.shuffle(commands)
    return [(kind, start(command)) for kind, command in commands]


def check_race(change, racers, killed):
    """Returns whether the change was issued."""
    results = [(kind, process, process.communicate()[0]) for kind, process in racers]
    status = run(f"status {change}")
    is_issued = status.startswith("CHANGE ORDER")
    assert ("cost   1.00" if is_issued else "cost   2.00") in status, status
    assert sum(process.returncode == 0 for _, process in racers) <= 1

    for kind, process, output in results:
        if process.returncode == 0:
            assert output == status and (kind == "approval") == is_issued, output
        elif process is not killed:
            lost = "changed the cost" if kind == "approval" and not is_issued else "too late"
            assert lost in output, output
    return is_issued


Path("policy.json").write_text(json.dumps(POLICY))
run("init policy.json")
issued = set()
for first in range(0, CHANGES, 2):
    # Two changes at a time, so that they also race for a number.
    pair = [f"change-{first}", f"change-{first + 1}"]
    for change in pair:
        run(f"--as ann propose {change} --title T --scope S --trade general --cost 1 --days 0")

    races = [start_race(change) for change in pair]
    time.sleep(random.random() / 200)
    _, killed = random.choice(races[0] + races[1])
    killed.kill()
    issued |= {change for change, racers in zip(pair, races) if check_race(change, racers, killed)}

orders = [json.loads(path.read_text())["order"] for path in Path("job/orders").glob("*.json")]
assert sorted(order["number"] for order in orders) == list(range(1, len(issued) + 1))
assert {order["change"] for order in orders} == issued
print(f"approvals won {len(issued)} of {CHANGES} races")

# Many changes race for a contingency that covers only some of them.
POLICY["contract"] = {"sum": 0, "contingency": len(issued) + 7, "completion": "2027-08-13"}
Path("policy.json").write_text(json.dumps(POLICY))
run("policy policy.json")
rivals = [f"rival-{number}" for number in range(20)]
for change in rivals:
    run(f"--as ann propose {change} --title T --scope S --trade general --cost 1 --days 0")

racers = [start(f"--as ann approve {change} manager --revision 1") for change in rivals]
outputs = [process.communicate()[0] for process in racers]
assert sum("contingency by 1.00" in output for output in outputs) == 13, outputs
left = [output.split("contingency left")[1].split()[0] for output in outputs if "ORDER" in output]
assert sorted(left) == [f"{dollars}.00" for dollars in range(7)], left
log = run("log")
assert log.endswith("Contingency left: 0.00\n") and "in doubt" not in log, log
