"""Starts the built server for a script, and calls its exports."""
import contextlib
import http.client
import json
import os
import signal
import subprocess
import tempfile
import time

PORT = int(os.environ["PORT"])
LOGIN = {"email": "admin@example.com", "password": "a-password-for-tests"}


def wait_until(condition, what):
    deadline = time.monotonic() + 60
    while not (result := condition()):
        assert time.monotonic() < deadline, f"gave up waiting for {what}"
        time.sleep(0.03)
    return result


def connect():
    return contextlib.closing(http.client.HTTPConnection("127.0.0.1", PORT, timeout=30))


class Client:
    """Calls the server's exports, as the admin."""

    def __init__(self):
        self.cookies = []
        self.call("account/sign_in", **LOGIN)

    def call(self, export, refusal=None, **arguments):
        """The call has to succeed, or if `refusal` is given, to be refused with those words."""
        headers = {"content-type": "application/json", "cookie": "; ".join(self.cookies)}
        with connect() as connection:
            connection.request("POST", f"/_calls/{export}", json.dumps(arguments), headers)
            reply = connection.getresponse()
            body = reply.read()
        if refusal:
            assert 400 <= reply.status < 500 and refusal in body.decode(), (export, body[:300])
        else:
            assert reply.status in (200, 204), (export, reply.status, body[:300])
        if cookies := reply.headers.get_all("set-cookie"):
            self.cookies = [cookie.split(";")[0] for cookie in cookies]
        return json.loads(body or "null")


def is_listening():
    with connect() as connection, contextlib.suppress(ConnectionRefusedError):
        connection.connect()
        return True


@contextlib.contextmanager
def running(command, **options):
    process = subprocess.Popen(command, stderr=subprocess.DEVNULL, start_new_session=True, **options)
    try:
        yield process
    finally:
        os.killpg(process.pid, signal.SIGKILL)
        process.wait()


@contextlib.contextmanager
def new_server():
    """Runs the server with no data, and gives its admin's Client."""
    with tempfile.TemporaryDirectory() as folder:
        settings = dict(DATA=folder, ADMIN_EMAIL=LOGIN["email"], ADMIN_PASSWORD=LOGIN["password"])
        with running([os.environ["PROGRAM"]], env={**os.environ, **settings}):
            wait_until(is_listening, "the server")
            yield Client()
