"""Runs the built server for the scripts in test/ and slow/, and calls it as the page does."""
import contextlib
import http.client
import json
import os
import subprocess
import time
import uuid

PASSWORD = "a long enough password"


class Client:
    def __init__(self):
        self.cookie = ""

    def call(self, name, status=200, /, **arguments):
        connection = http.client.HTTPConnection("127.0.0.1", int(os.environ["PORT"]), timeout=60)
        headers = {
            "content-type": "application/json",
            "origin": os.environ["URL"].rstrip("/"),
            "idempotency-key": str(uuid.uuid4()),
            "cookie": self.cookie,
        }
        connection.request("POST", f"/_calls/{name}", json.dumps(arguments), headers)
        reply = connection.getresponse()
        body = reply.read()
        assert reply.status == status, (name, reply.status, body)
        if cookies := reply.headers.get_all("set-cookie"):
            self.cookie = "; ".join(cookie.split(";")[0] for cookie in cookies)
        return json.loads(body)


def sign_in(email):
    client = Client()
    for _ in range(300):
        try:
            client.call("account/sign_in", email=email, password=PASSWORD)
            return client
        except ConnectionRefusedError:
            time.sleep(0.1)
    raise SystemExit("the server didn't start")


@contextlib.contextmanager
def running_server(email, log=None):
    """Gives a client for the owner who has that address, who is added if they're new.

    The server logs each request, to the open file `log` if there is one.
    """
    settings = {"ADMIN_EMAIL": email, "ADMIN_PASSWORD": PASSWORD, "DATA": "data"}
    server = subprocess.Popen([os.environ["PROGRAM"]], env=os.environ | settings, stdout=log, stderr=log)
    try:
        yield sign_in(email)
    finally:
        server.terminate()
        server.wait()
