#!/usr/bin/env python3
# Runs the built program against servers that take one request at a time. slow/ has slower ones.
from harness import demo_records, expect_output, expect_verified, run, serving

expect_verified(24, time_limit=10, one_thread=True, keeps_open=True, delay=0.05)

# It may be the supplier, the register or both.
records = demo_records()
with serving(records, one_thread=True, keeps_open=True) as small, serving(records) as large:
    for supplier, register in [(small, large), (large, small), (small, small)]:
        done = run(supplier.url, register.url, "D-101", "D-102", time_limit=10)
        expect_output(done, 1, "demo.out")

# A server that can take several still gets several at once, on connections that are used again.
expect_verified(24, time_limit=10, delay=1)
connections = expect_verified(400, time_limit=10, keeps_open=True, delay=0.01)
assert connections <= 8, connections
