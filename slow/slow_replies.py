#!/usr/bin/env python3
# Runs the built program against slow servers that take one request at a time. It takes about a
# minute and a half:
#
#     stet build && PROGRAM=tmp/main slow/slow_replies.py
import concurrent.futures
import pathlib
import sys

sys.path.insert(0, str(pathlib.Path(__file__).resolve().parent.parent / "test"))
from harness import expect_verified

cases = [
    dict(delay=delay, keeps_open=keeps_open, queue=queue)
    for delay in [1.5, 3]
    for keeps_open in [False, True]
    for queue in [128, 5, 1]
]

with concurrent.futures.ThreadPoolExecutor(len(cases)) as pool:
    runs = [pool.submit(expect_verified, 24, 180, one_thread=True, **case) for case in cases]

failures = [run.exception() for run in runs if run.exception()]
assert not failures, failures
