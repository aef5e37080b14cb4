# What the scripts share: servers on real sockets, and running the built program against them.
import contextlib
import http.server
import json
import os
import pathlib
import subprocess
import threading
import time

project = pathlib.Path(__file__).resolve().parent.parent
demo = project / "demo"


def demo_records():
    files = demo.glob("*/*/*")
    return {f"/{file.parent.name}/{file.name}": file.read_bytes() for file in files if file.is_file()}


# D-101 has this many trays, each straight from its own copy of S-10.
def carcass_records(trays):
    records = demo_records()
    ids = [f"S-10-{n}" for n in range(trays)]
    for id in ids:
        records[f"/batches/{id}"] = records["/batches/S-10"].replace(b"S-10", id.encode())
    listed = [dict(label=f"T{n}", product="Lamb", batch=id) for n, id in enumerate(ids)]
    delivery = dict(code="D-101", date="2026-12-18", trays=listed)
    records["/deliveries/D-101"] = json.dumps(delivery).encode()
    return records


class QuietHandler(http.server.BaseHTTPRequestHandler):
    def log_message(self, *_):
        pass


# Yields the server, which has its address in `url`. `tls` is an SSLContext, for HTTPS.
@contextlib.contextmanager
def listening(handler, port=0, one_thread=False, queue=128, tls=None):
    class Server(http.server.HTTPServer if one_thread else http.server.ThreadingHTTPServer):
        request_queue_size = queue

    with Server(("127.0.0.1", port), handler) as server:
        if tls:
            server.socket = tls.wrap_socket(server.socket, server_side=True)
        server.url = f"{'https' if tls else 'http'}://127.0.0.1:{server.server_port}"
        threading.Thread(target=server.serve_forever, daemon=True).start()
        try:
            yield server
        finally:
            server.shutdown()


# For each path, `records` has a body, or else a status to fail with. The server lists its
# connections in `callers`, and the paths that it's asked for in `asked`.
@contextlib.contextmanager
def serving(records, keeps_open=False, delay=0, **options):
    class Handler(QuietHandler):
        protocol_version = "HTTP/1.1" if keeps_open else "HTTP/1.0"
        disable_nagle_algorithm = True

        def setup(self):
            super().setup()
            self.server.callers.append(self.client_address)

        def do_GET(self):
            self.server.asked.append(self.path)
            time.sleep(delay)
            reply = records.get(self.path, 404)
            status, body = (reply, b"") if isinstance(reply, int) else (200, reply)
            self.send_response(status)
            self.send_header("Content-Length", str(len(body)))
            self.end_headers()
            self.wfile.write(body)
            self.close_connection = not keeps_open

    with listening(Handler, **options) as server:
        server.callers, server.asked = [], []
        yield server


# `supplier` and `register` are addresses, and `settings` are any other environment variables. If
# `policy` is None, the program looks for its own.
def run(supplier, register, *arguments, policy=demo / "policy.json", time_limit=60, **settings):
    env = {**os.environ, "SUPPLIER_URL": supplier, "REGISTER_URL": register, **settings}
    command = [os.environ["PROGRAM"], *(["--policy", policy] if policy else []), *arguments]
    return subprocess.run(command, env=env, capture_output=True, text=True, timeout=time_limit)


# Compares a run with a file in test/, which leaves out the line that has today's date.
def expect_output(done, exit_code, file):
    lines = [line for line in done.stdout.splitlines() if not line.startswith("Checked: ")]
    found = (done.returncode, "\n".join(lines).strip())
    assert found == (exit_code, (project / "test" / file).read_text().strip()), found


# Returns how many connections the supplier had.
def expect_verified(trays, time_limit, **habits):
    records = carcass_records(trays)
    with serving(records, **habits) as supplier, serving(records) as register:
        done = run(supplier.url, register.url, "D-101", time_limit=time_limit)
    found = (done.returncode, done.stdout.count("\nVERIFIED: "))
    assert found == (0, trays), (habits, found)
    return len(supplier.callers)
