#!/usr/bin/env python3
# Runs the built program against the records in demo/ over HTTPS, with a certificate made for the run.
import os
import ssl
import subprocess

from harness import QuietHandler, demo, listening, run

subprocess.run(
    "openssl req -x509 -newkey ec -pkeyopt ec_paramgen_curve:P-256 -nodes -days 1"
    " -subj /CN=root -keyout root.key -out root.pem"
    " && openssl req -x509 -newkey ec -pkeyopt ec_paramgen_curve:P-256 -nodes -days 1"
    " -subj /CN=server -keyout server.key -out server.pem -CA root.pem -CAkey root.key"
    " -addext basicConstraints=CA:false -addext subjectAltName=IP:127.0.0.1",
    shell=True,
    check=True,
    capture_output=True,
)


def with_length(body):
    return b"Content-Length: %d\r\n\r\n%s" % (len(body), body)


def in_chunks(body):
    return b"Transfer-Encoding: chunked\r\n\r\n%x\r\n%s\r\n0\r\n\r\n" % (len(body), body)


# Python closes the connection without TLS's close_notify, as many small servers do.
def until_closed(body):
    return b"\r\n" + body


class Handler(QuietHandler):
    def do_GET(self):
        body = (demo / self.path[1:]).read_bytes()
        reply = b"HTTP/1.1 200 OK\r\nConnection: close\r\n" + self.server.frame(body)
        if self.path.split("/")[2] == self.server.cut_off:
            reply = reply[: reply.rindex(b"}")]
        self.wfile.write(reply)


def expect_exit(code, frame, cut_off=None, is_trusted=True):
    server.frame, server.cut_off = frame, cut_off
    settings = {"SSL_CERT_FILE": os.path.abspath("root.pem")} if is_trusted else {}
    done = run(f"{server.url}/supplier", f"{server.url}/register", "D-101", **settings)
    found = (done.returncode, "\nVERIFIED: " in done.stdout, "Questions" in done.stdout)
    assert found == (code, code == 0, False), (frame.__name__, cut_off, done.stdout, done.stderr)


context = ssl.SSLContext(ssl.PROTOCOL_TLS_SERVER)
context.load_cert_chain("server.pem", "server.key")
with listening(Handler, tls=context) as server:
    expect_exit(3, with_length, is_trusted=False)

    # In each of the ways that HTTP/1.1 can end a body, a whole record counts and part of one doesn't.
    for frame in [with_length, in_chunks, until_closed]:
        for kind in ["deliveries", "batches", "sites"]:
            expect_exit(3, frame, cut_off=kind)
        expect_exit(0, frame)
