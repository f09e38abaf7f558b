"""Starts the built program, and calls it, for the scripts in this folder."""
import contextlib
import json
import os
import secrets
import subprocess
import time
import urllib.error
import urllib.request

ADMIN = secrets.token_hex(16)


class Server:
    def __init__(self, port):
        self.url = f"http://127.0.0.1:{port}"

    def call(self, token, method, path, body=None):
        """Returns the status and the JSON of the reply."""
        request = urllib.request.Request(
            self.url + path,
            method=method,
            data=None if body is None else json.dumps(body).encode(),
            headers={"authorization": f"Bearer {token}", "content-type": "application/json"},
        )
        try:
            reply = urllib.request.urlopen(request, timeout=120)
        except urllib.error.HTTPError as refusal:
            reply = refusal
        with reply:
            return reply.status, json.loads(reply.read() or "null")

    def ok(self, token, method, path, body=None):
        status, reply = self.call(token, method, path, body)
        assert status < 300, (method, path, status, reply)
        return reply

    def open_site(self):
        """Opens site 1, and returns the tokens of accounts 2, 3 and 4."""
        jobs, tokens = ["engineer", "hauler", "surveyor"], []
        for job in jobs:
            account = self.ok(ADMIN, "POST", "/accounts", {"name": job, "role": "member"})["id"]
            tokens.append(self.ok(ADMIN, "POST", f"/accounts/{account}/token")["token"])
        self.ok(ADMIN, "POST", "/sites", {"name": "Bypass", "engineer_id": 2})
        for account in [3, 4]:
            self.ok(tokens[0], "PUT", f"/sites/1/members/{account}", {"job": jobs[account - 2]})
        return tokens


@contextlib.contextmanager
def running(copy=0):
    port = int(os.environ["PORT"]) + copy
    settings = {**os.environ, "PORT": str(port), "ADMIN_TOKEN": ADMIN}
    process = subprocess.Popen([os.environ["PROGRAM"]], env=settings)
    try:
        server = Server(port)
        deadline = time.monotonic() + 60
        while True:
            try:
                urllib.request.urlopen(server.url + "/healthz", timeout=5).close()
                break
            except OSError:
                assert process.poll() is None and time.monotonic() < deadline, "it didn't start"
                time.sleep(0.1)
        yield server
    finally:
        process.terminate()
        process.wait()
