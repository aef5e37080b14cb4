#!/usr/bin/env python3
# Runs the built program on records far larger than a shop's: a long chain, a wide mixture, batches
# that are split and mixed again and again, a delivery of many trays, and some very long records.
# Each is run with weights off, and then on. Most are also run for just one tray.
import json
import os
import time

from harness import run, serving

size = int(os.environ.get("SIZE", "5000"))
day = "2026-12-14"
records = {}


# The batch uses `each` of a source every time that it lists it.
def add_batch(id, sources=(), kg=1000, each=1000):
    activity = "mixing" if sources else "slaughter"
    used = [dict(batch=source, kg=each) for source in sources]
    records[f"/batches/{id}"] = dict(
        id=id, activity=activity, site="A", date=day, sources=sources, kg=kg, used=used
    )
    return id


def add_delivery(code, batches):
    trays = [dict(label=f"T{n}", product="Mince", batch=id, kg=10) for n, id in enumerate(batches)]
    records[f"/deliveries/{code}"] = dict(code=code, date=day, trays=trays)


approvals = [
    {"reference": "1", "activity": activity, "from": day, "until": day}
    for activity in ["slaughter", "mixing"]
]
methods = [{"method": "unstunned", "from": day}]
records["/sites/A"] = dict(
    id="A", name="A", certifier="P", approvals=approvals, suspensions=[], methods=methods
)

chain = add_batch("start")
for n in range(size):
    chain = add_batch(f"chain{n}", [chain])
add_delivery("chain", [chain])

carcasses = [add_batch(f"carcass{n}") for n in range(size)]
add_delivery("wide", [add_batch("wide", carcasses)])
add_delivery("trays", carcasses)
add_delivery("gap", [add_batch("gap", carcasses + ["lost"])])

# There are 2 ** 200 ways back from the last pair to the slaughter.
pair = ["start"]
for n in range(200):
    pair = [add_batch(f"{side}{n}", pair, kg=500, each=500 / len(pair)) for side in ["left", "right"]]
add_delivery("remixed", pair[:1])

# A long record is fetched once, and mustn't cost its whole length each time that it's referred to.
long_list = add_batch("long-list", ["start"] * (40 * size), kg=size / 25, each=0.001)
add_delivery("repeats", [add_batch("repeats", [long_list] * (40 * size), kg=10, each=0.001)])

# One lamb vouches for every tray, so one question lists them all, and affects them all.
add_delivery("one-lamb", [add_batch("lamb", kg=20)] * size)

# Access is refused for all the batches behind one tray.
refused = [f"refused{n}" for n in range(size)]
add_delivery("refused", ["start", add_batch("mostly-refused", refused)])

replies = {path: json.dumps(record).encode() for path, record in records.items()}
replies.update({f"/batches/{id}": 403 for id in refused})


def check(line, exit_code, verified, steps, unshown=0, **options):
    with open("policy.json", "w") as policy:
        json.dump(dict(certifier="P", accepted_methods=["unstunned"], **options), policy)

    server.asked.clear()
    start = time.monotonic()
    done = run(server.url, server.url, *line.split(), policy=None, time_limit=120)
    print(f"{line} {options}: {time.monotonic() - start:.1f} s")
    found = (done.returncode, done.stdout.count("\nVERIFIED: "), done.stdout.count("\n  Batch "))
    assert found == (exit_code, verified, steps), (line, found, done.stderr)
    assert done.stderr.count("Check SUPPLIER_TOKEN.\n") == unshown, line
    assert len(server.asked) == len(set(server.asked)) > 0, line
    return done.stdout


with serving(replies, keeps_open=True) as server:
    for case in [
        ("chain", 0, 1, size + 1),
        ("wide", 0, 1, size + 1),
        ("trays", 0, size, size),
        ("gap", 1, 0, size + 2),
        ("remixed", 0, 1, 400),
        ("repeats", 0, 1, 3),
    ]:
        check(*case)
        check(*case, weight_tolerance_percent=0)

    check("one-lamb", 0, size, size)
    output = check("one-lamb", 1, 0, size, weight_tolerance_percent=0)
    assert output.count(" took 10 kg") == size

    for options in [{}, {"weight_tolerance_percent": 0}]:
        check("--tray T0 chain wide", 0, 2, 2 * (size + 1), **options)
        check("--tray T0 remixed", 0, 1, 400, **options)
        check("--tray T0 repeats", 0, 1, 3, **options)
        check("--tray T7 trays", 0, 1, 1, **options)
        assert len(server.asked) == (size + 2 if options else 3), len(server.asked)

    output = check("--tray T7 one-lamb", 1, 0, 1, weight_tolerance_percent=0)
    assert output.count(" took 10 kg") == size

    check("--tray T0 refused", 3, 0, 1, unshown=size, weight_tolerance_percent=0)
    check("--tray T1 refused", 3, 0, size + 1, weight_tolerance_percent=0)
