#!/usr/bin/env python3
# Runs the built program against servers that take one request at a time. slow/ has slower ones.
from small_servers import demo, demo_records, expect_verified, run, serving

expect_verified(24, time_limit=10, one_thread=True, keeps_open=True, delay=0.05)

# It may be the supplier, the register or both.
expected = (1, (demo.parent / "test/demo.out").read_text().strip())
records = demo_records()
with serving(records, one_thread=True, keeps_open=True) as small, serving(records) as large:
    for supplier, register in [(small, large), (large, small), (small, small)]:
        found = run(supplier, register, "D-101", "D-102", time_limit=10)
        assert found == expected, found

# A server that can take several still gets several at once, on connections that are used again.
expect_verified(24, time_limit=10, delay=1)
connections = expect_verified(400, time_limit=10, keeps_open=True, delay=0.01)
assert connections <= 8, connections
