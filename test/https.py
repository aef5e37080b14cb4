#!/usr/bin/env python3
# Runs the built program against the records in demo/ over HTTPS, with a certificate made for the run.
import http.server
import os
import pathlib
import ssl
import subprocess
import threading

demo = pathlib.Path(__file__).resolve().parent.parent / "demo"
subprocess.run(
    "openssl req -x509 -newkey ec -pkeyopt ec_paramgen_curve:P-256 -nodes -days 1"
    " -subj /CN=root -keyout root.key -out root.pem"
    " && openssl req -x509 -newkey ec -pkeyopt ec_paramgen_curve:P-256 -nodes -days 1"
    " -subj /CN=server -keyout server.key -out server.pem -CA root.pem -CAkey root.key"
    " -addext basicConstraints=CA:false -addext subjectAltName=IP:127.0.0.1",
    shell=True,
    check=True,
    capture_output=True,
)


def with_length(body):
    return b"Content-Length: %d\r\n\r\n%s" % (len(body), body)


def in_chunks(body):
    return b"Transfer-Encoding: chunked\r\n\r\n%x\r\n%s\r\n0\r\n\r\n" % (len(body), body)


# Python closes the connection without TLS's close_notify, as many small servers do.
def until_closed(body):
    return b"\r\n" + body


class Handler(http.server.BaseHTTPRequestHandler):
    def do_GET(self):
        body = (demo / self.path[1:]).read_bytes()
        reply = b"HTTP/1.1 200 OK\r\nConnection: close\r\n" + self.server.frame(body)
        if self.path.split("/")[2] == self.server.cut_off:
            reply = reply[: reply.rindex(b"}")]
        self.wfile.write(reply)

    def log_message(self, *_):
        pass


server = http.server.ThreadingHTTPServer(("127.0.0.1", int(os.environ["PORT"])), Handler)
context = ssl.SSLContext(ssl.PROTOCOL_TLS_SERVER)
context.load_cert_chain("server.pem", "server.key")
server.socket = context.wrap_socket(server.socket, server_side=True)
threading.Thread(target=server.serve_forever, daemon=True).start()

url = f"https://127.0.0.1:{server.server_port}"
untrusting = {**os.environ, "SUPPLIER_URL": f"{url}/supplier", "REGISTER_URL": f"{url}/register"}
trusting = {**untrusting, "SSL_CERT_FILE": os.path.abspath("root.pem")}


def expect_exit(code, frame, cut_off=None, settings=trusting):
    server.frame, server.cut_off = frame, cut_off
    command = [os.environ["PROGRAM"], "--policy", demo / "policy.json", "D-101"]
    done = subprocess.run(command, env=settings, capture_output=True, text=True, timeout=60)
    found = (done.returncode, "\nVERIFIED: " in done.stdout, "Questions" in done.stdout)
    assert found == (code, code == 0, False), (frame.__name__, cut_off, done.stdout, done.stderr)


expect_exit(3, with_length, settings=untrusting)

# In each of the ways that HTTP/1.1 can end a body, a whole record counts and part of one doesn't.
for frame in [with_length, in_chunks, until_closed]:
    for kind in ["deliveries", "batches", "sites"]:
        expect_exit(3, frame, cut_off=kind)
    expect_exit(0, frame)
