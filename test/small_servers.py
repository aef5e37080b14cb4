# Servers like a small firm's, on real sockets, for the scripts that run the built program on them.
import contextlib
import http.server
import json
import os
import pathlib
import subprocess
import threading
import time

demo = pathlib.Path(__file__).resolve().parent.parent / "demo"


def demo_records():
    files = demo.glob("*/*/*")
    return {f"/{file.parent.name}/{file.name}": file.read_bytes() for file in files if file.is_file()}


# D-101 has this many trays, each straight from its own copy of S-10.
def carcass_records(trays):
    records = demo_records()
    ids = [f"S-10-{n}" for n in range(trays)]
    for id in ids:
        records[f"/batches/{id}"] = records["/batches/S-10"].replace(b"S-10", id.encode())
    listed = [dict(label=f"T{n}", product="Lamb", batch=id) for n, id in enumerate(ids)]
    delivery = dict(code="D-101", date="2026-12-18", trays=listed)
    records["/deliveries/D-101"] = json.dumps(delivery).encode()
    return records


@contextlib.contextmanager
def serving(records, one_thread=False, keeps_open=False, delay=0, queue=128):
    class Handler(http.server.BaseHTTPRequestHandler):
        protocol_version = "HTTP/1.1" if keeps_open else "HTTP/1.0"
        disable_nagle_algorithm = True

        def setup(self):
            super().setup()
            self.server.callers.append(self.client_address)

        def do_GET(self):
            time.sleep(delay)
            body = records.get(self.path, b"")
            self.send_response(200 if body else 404)
            self.send_header("Content-Length", str(len(body)))
            self.end_headers()
            self.wfile.write(body)
            self.close_connection = not keeps_open

        def log_message(self, *_):
            pass

    class Server(http.server.HTTPServer if one_thread else http.server.ThreadingHTTPServer):
        request_queue_size = queue
        callers = []

    with Server(("127.0.0.1", 0), Handler) as server:
        threading.Thread(target=server.serve_forever, daemon=True).start()
        try:
            yield server
        finally:
            server.shutdown()


def run(supplier, register, *codes, time_limit):
    settings = {
        **os.environ,
        "SUPPLIER_URL": f"http://127.0.0.1:{supplier.server_port}",
        "REGISTER_URL": f"http://127.0.0.1:{register.server_port}",
    }
    command = [os.environ["PROGRAM"], "--policy", demo / "policy.json", *codes]
    done = subprocess.run(command, env=settings, capture_output=True, text=True, timeout=time_limit)
    # The line that has today's date is left out.
    lines = [line for line in done.stdout.splitlines() if not line.startswith("Checked: ")]
    return done.returncode, "\n".join(lines).strip()


# Returns how many connections the supplier had.
def expect_verified(trays, time_limit, **habits):
    records = carcass_records(trays)
    with serving(records, **habits) as supplier, serving(records) as register:
        code, output = run(supplier, register, "D-101", time_limit=time_limit)
    found = (code, output.count("\nVERIFIED: "))
    assert found == (0, trays), (habits, found)
    return len(supplier.callers)
