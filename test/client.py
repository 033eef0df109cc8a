"""How the scripts start the built server and call it. PROGRAM is its path, and PORT its port."""
import contextlib
import http.client
import json
import os
import pathlib
import subprocess
import sys
import time

PASSWORD = "a long password"
LOG = pathlib.Path("log")


@contextlib.contextmanager
def running_server(data="data"):
    """Starts the server on that data folder, and kills it when the block ends."""
    with LOG.open("a") as log:
        server = subprocess.Popen([os.environ["PROGRAM"]], stdout=subprocess.PIPE, stderr=log, env={**os.environ, "DATA": data})
    try:
        assert server.stdout.readline(), "the server didn't start"
        yield server
    except Exception:
        print("The server's log ends:", *LOG.read_text().splitlines()[-10:], sep="\n", file=sys.stderr)
        raise
    finally:
        server.kill()
        server.wait()


def connect():
    return contextlib.closing(http.client.HTTPConnection("127.0.0.1", int(os.environ["PORT"]), timeout=60))


def compact(body):
    return json.dumps(body, separators=(",", ":"))


def send(token, method, path, body=None, connection=None):
    """Returns the reply's status and text. Pass a connection to save opening one for each request."""
    if connection is None:
        with connect() as connection:
            return send(token, method, path, body, connection)

    headers = {"content-type": "application/json"}
    if token:
        headers["authorization"] = f"Bearer {token}"
    began = time.monotonic()
    connection.request(method, path, None if body is None else compact(body), headers)
    reply = connection.getresponse()
    content = reply.read()
    if len(content) > 100_000:
        print(f"{path}: {len(content)} bytes in {time.monotonic() - began:.2f} s")
    return reply.status, content.decode()


def call(token, method, path, body=None, status=200, connection=None):
    """Returns the reply's JSON, if it has any, and fails unless it has that status."""
    found, text = send(token, method, path, body, connection)
    assert found == status, (method, path, found, text[:300])
    return json.loads(text) if text else None


def join(name):
    return call(None, "POST", "/join", {"name": name, "password": PASSWORD})["token"]


def log_in(name):
    return call(None, "POST", "/login", {"name": name, "password": PASSWORD})["token"]


def publish(designer, draft):
    """Stores a pattern, and returns its path."""
    return "/patterns/" + call(designer, "POST", "/patterns", draft, 201)["id"]


def verdicts(master):
    return [size["verdict"] for size in master["sizes"]]
