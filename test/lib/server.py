"""Starts the built program for a script, and sends it requests."""
import contextlib
import json
import os
import subprocess
import time
import urllib.error
import urllib.request

ADMIN_TOKEN = "the-admin-token-for-scripts"


class Client:
    def __init__(self, port, token, account_id=1):
        self.port, self.token, self.id = port, token, account_id

    def send(self, method, path, body=None):
        """Returns the reply's status and its JSON."""
        request = urllib.request.Request(
            f"http://127.0.0.1:{self.port}{path}",
            method=method,
            data=None if body is None else json.dumps(body, ensure_ascii=False).encode(),
            headers={"authorization": f"Bearer {self.token}", "content-type": "application/json"},
        )
        try:
            reply = urllib.request.urlopen(request, timeout=60)
        except urllib.error.HTTPError as refusal:
            reply = refusal
        with reply:
            return reply.status, json.loads(reply.read() or "null")

    def ok(self, method, path, body=None):
        status, reply = self.send(method, path, body)
        assert status < 300, (method, path, status, reply)
        return reply


@contextlib.contextmanager
def running(port):
    settings = dict(os.environ, PORT=str(port), ADMIN_TOKEN=ADMIN_TOKEN)
    with open(f"server-{port}.log", "w") as log:
        server = subprocess.Popen([os.environ["PROGRAM"]], env=settings, stderr=log)
    try:
        deadline = time.monotonic() + 60
        while True:
            try:
                urllib.request.urlopen(f"http://127.0.0.1:{port}/healthz").close()
                break
            except OSError:
                assert server.poll() is None and time.monotonic() < deadline, "it didn't start"
                time.sleep(0.1)
        yield
    except BaseException:
        with open(f"server-{port}.log") as log:
            print("".join([line for line in log if "audit:" not in line][-20:]))
        raise
    finally:
        server.terminate()
        server.wait()


def add_coordinator(port):
    admin = Client(port, ADMIN_TOKEN)
    account_id = admin.ok("POST", "/accounts", {"name": "Cora", "role": "coordinator"})["id"]
    return Client(port, admin.ok("POST", f"/accounts/{account_id}/token")["token"], account_id)
