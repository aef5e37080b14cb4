#!/usr/bin/env python3
# Runs the built program on the records in demo/, over real sockets, as README.md does.
import functools
import http.server
import os
import pathlib
import subprocess
import threading

project = pathlib.Path(__file__).resolve().parent.parent
handler = functools.partial(http.server.SimpleHTTPRequestHandler, directory=project / "demo")
server = http.server.ThreadingHTTPServer(("127.0.0.1", int(os.environ["PORT"])), handler)
threading.Thread(target=server.serve_forever, daemon=True).start()

url = f"http://127.0.0.1:{server.server_port}"


def run(*arguments, folder=""):
    servers = {"SUPPLIER_URL": f"{url}{folder}/supplier", "REGISTER_URL": f"{url}{folder}/register"}
    settings = {**os.environ, **servers}
    command = [os.environ["PROGRAM"], "--policy", project / f"demo{folder}/policy.json", *arguments]
    done = subprocess.run(command, env=settings, capture_output=True, text=True, timeout=60)
    # The line that has today's date is left out.
    lines = [line for line in done.stdout.splitlines() if not line.startswith("Checked: ")]
    return done.returncode, "\n".join(lines).strip()


expected = (project / "test/demo.out").read_text().strip()
code, output = run("D-101", "D-102")
assert (code, output) == (1, expected), (code, output)
assert run("D-101")[0] == 0

expected = (project / "test/tray.out").read_text().strip()
code, output = run("--tray", "T2", "D-101", "D-102")
assert (code, output) == (1, expected), (code, output)

expected = (project / "test/weighed.out").read_text().strip()
code, output = run("D-101", "D-103", folder="/weighed")
assert (code, output) == (1, expected), (code, output)
assert run("D-101", folder="/weighed")[0] == 0

server.shutdown()
server.server_close()
code, output = run("D-101")
assert code == 3 and "\nUNVERIFIED: " in output and "Questions" not in output, (code, output)
