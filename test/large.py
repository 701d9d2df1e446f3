#!/usr/bin/env python3
"""Times each command on a job with 1,000 orders, whose sums are too large for 64 bits."""
import json
import os
import subprocess
import time
from pathlib import Path

ORDERS = 1000
MOST = 2**63 - 1
ANN = {"name": "ann", "uid": 1}
AT = "2027-01-04T09:00:00Z"
POLICY = {
    "job": "Large School",
    "practice": True,
    "trades": ["general"],
    "people": [ANN, {"name": "eli", "uid": 2}],
    "roles": [
        {"name": "manager", "held_by": ["ann"], "cares_about": ["days"], "needed": ["always"]},
        # The credits below never need this, but each is judged by all those before it.
        {
            "name": "board", "held_by": ["eli"], "cares_about": ["cost"],
            "needed": [{"total_at_least": 0}],
        },
    ],
}


def money(cents):
    return f"{'-' if cents < 0 else ''}{abs(cents) // 100:,}.{abs(cents) % 100:02}"


def run(command, exit_code=0):
    started = time.monotonic()
    done = subprocess.run(
        [os.environ["PROGRAM"], "job", *command.split()],
        stdout=subprocess.PIPE, stderr=subprocess.STDOUT, text=True,
    )
    seconds = time.monotonic() - started
    print(f"{seconds:.3f} s  {command}")
    assert done.returncode == exit_code, done.stdout
    assert seconds < 1, command
    return done.stdout


def write_order(number, dollars):
    """Writes an issued change's files, which is much quicker than running its commands."""
    change = f"change-{number}"
    terms = {"title": "T", "scope": "S", "trade": "general", "cost": dollars, "days": MOST}
    values = [{"days": MOST}]

    def entry(position, action, order=None):
        return json.dumps({
            "is_practice": True, "change": change, "position": position,
            "entry": {"by": ANN, "at": AT, "action": action}, "order": order,
        })

    Path(f"job/changes/{change}").mkdir()
    Path(f"job/changes/{change}/0001.json").write_text(entry(1, {"revised": terms}))
    Path(f"job/orders/{number:04}-{change}.json").write_text(entry(
        2,
        {"approved": ["manager", values]},
        {
            "number": number, "job": POLICY["job"], "is_practice": True, "change": change,
            "revision": 1, "terms": terms,
            "approvals": [{"role": "manager", "by": ANN, "at": AT, "values": values}],
        },
    ))


def shows(output, label, value):
    return f"{label} {value}" in [" ".join(line.split()) for line in output.splitlines()]


Path("policy.json").write_text(json.dumps(POLICY))
run("init policy.json")
for number in range(1, ORDERS + 1):
    write_order(number, -(MOST // 100))
os.sync()

total = -ORDERS * (MOST // 100) * 100
POLICY["contract"] = {"sum": 5, "contingency": 1, "completion": "2027-08-13"}
Path("policy.json").write_text(json.dumps(POLICY))
run("policy policy.json")

run("--as ann propose last --title T --scope S --trade general --cost 1 --days 0")
run(f"--as ann revise last --cost {money(MOST).replace(',', '')}")
run("--as ann undo last --revision 2")
run("--as ann undo last --revision 3")
run("--as ann withdraw last manager", exit_code=1)
assert shows(run("status last"), "earlier orders", money(total))

order = run("--as ann approve last manager --revision 4")
assert shows(order, "new sum", money(500 + total + MOST)), order
assert shows(order, "completion", "out of range"), order
assert run("status last") == order
assert "Note" not in run("history last")
assert "in doubt" not in run("list")

log = run("log")
assert "in doubt" not in log and log.count("\n") == ORDERS + 5
assert log.splitlines()[ORDERS].endswith(f" {money(total)}")
assert shows(log, "Contingency left:", money(100 - total - MOST))

# Only the last change names the id, so init has to read all the other orders before it refuses.
job_id = Path("job/id").read_text()
Path("job/id").unlink()
assert "job/id" in run("init policy.json", exit_code=3)
Path("job/id").write_text(job_id)
assert run("log") == log
