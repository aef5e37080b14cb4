#!/usr/bin/env python3
# Runs the built program on the records in demo/, over real sockets, as README.md does.
import functools
import http.server
import os

from harness import demo, expect_output, listening, run


def run_demo(*arguments, folder=""):
    url, policy = f"{server.url}{folder}", f"{demo}{folder}/policy.json"
    return run(f"{url}/supplier", f"{url}/register", *arguments, policy=policy)


files = functools.partial(http.server.SimpleHTTPRequestHandler, directory=demo)
with listening(files, int(os.environ["PORT"])) as server:
    expect_output(run_demo("D-101", "D-102"), 1, "demo.out")
    assert run_demo("D-101").returncode == 0

    expect_output(run_demo("--tray", "T2", "D-101", "D-102"), 1, "tray.out")

    expect_output(run_demo("D-101", "D-103", folder="/weighed"), 1, "weighed.out")
    assert run_demo("D-101", folder="/weighed").returncode == 0

# The server has now stopped.
done = run_demo("D-101")
assert done.returncode == 3, done
assert "\nUNVERIFIED: " in done.stdout and "Questions" not in done.stdout, done
