"""What the scripts here share: starting the built server, signing in and calling it.

This isn't a script itself. The scripts get PROGRAM, PORT and DATABASE_URL from `stet test`.
"""
import http.client
import json
import os
import subprocess
import sys
import time

ADMIN = {"name": "admin", "password": "a long password"}


def start_server(**settings):
    """Returns the server's process once it answers."""
    env = dict(os.environ, ADMIN_NAME=ADMIN["name"], ADMIN_PASSWORD=ADMIN["password"], **settings)
    with open("server.log", "a") as log:
        server = subprocess.Popen([os.environ["PROGRAM"]], env=env, stdout=log, stderr=log)
    for _ in range(600):
        try:
            Client().call("GET", "/healthz")
            return server
        except (OSError, AssertionError):
            time.sleep(0.1)
    server.kill()
    sys.exit("the server didn't start")


def sign_in():
    """Returns a token for the admin."""
    return Client().call("POST", "/login", ADMIN)["token"]


class Client:
    def __init__(self, token=None):
        self.connection = http.client.HTTPConnection("127.0.0.1", int(os.environ["PORT"]))
        self.headers = {"content-type": "application/json"}
        if token:
            self.headers["authorization"] = f"Bearer {token}"

    def call(self, method, path, body=None, status=200):
        """Returns the reply's JSON, if it has any. The reply has to have this status."""
        sent = None if body is None else json.dumps(body).encode()
        self.connection.request(method, path, sent, self.headers)
        reply = self.connection.getresponse()
        text = reply.read()
        assert reply.status == status, (method, path, str(body)[:70], reply.status, text)
        return json.loads(text) if text.startswith(b"{") else None

    def ask(self, path, **body):
        """Sends a question or a search, and prints how long it took."""
        began = time.monotonic()
        answer = self.call("POST", path, body)
        print(f"{time.monotonic() - began:6.2f} s  {path} {str(body)[:70]}", flush=True)

        # The server might drop an idle connection while a large answer is being checked. The next
        # call opens another.
        self.connection.close()
        return answer
