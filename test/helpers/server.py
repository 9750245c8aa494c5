"""Starts the built server with no data, and calls it as the page would."""
import contextlib
import http.client
import json
import os
import re
import socket
import subprocess
import tempfile
import time
import uuid
from pathlib import Path


class Refused(Exception):
    pass


def wait_for(find):
    for _ in range(300):
        if found := find():
            return found
        time.sleep(0.1)
    raise TimeoutError


def refusal_of(send):
    try:
        send()
    except Refused as refusal:
        return str(refusal)
    return "It was accepted."


class Person:
    def __init__(self, name, port, log):
        self.port, self.cookie, self.email = port, "", f"{name}@example.com"
        account = {"name": name, "email": self.email, "password": "a-long-password"}
        start = len(log.read_text())
        self.call("account/join", **account)
        code = wait_for(lambda: re.search(r"(?<![\w-])\w{4}-\w{4}-\w{4}(?![\w-])", log.read_text()[start:]))
        self.call("account/join", **account, code=code[0])

    def call(self, export, /, **arguments):
        connection = http.client.HTTPConnection("127.0.0.1", self.port, timeout=60)
        connection.request("POST", f"/_calls/{export}", json.dumps(arguments), {
            "content-type": "application/json",
            "cookie": self.cookie,
            "idempotency-key": str(uuid.uuid4()),
            "origin": f"http://127.0.0.1:{self.port}",
        })
        reply = connection.getresponse()
        body = reply.read().decode()
        connection.close()
        if reply.status != 200:
            raise Refused(f"{export}: {reply.status} {body}")
        self.cookie = reply.getheader("set-cookie", self.cookie).split(";")[0]
        return json.loads(body)


def start_partnership(ana, bruno):
    profile = {"name": "Boa Vista", "place": "MG", "hectares": 40, "grower": "Ana", "mill": "Rio Claro"}
    farm = ana.call("partnerships/start", side="grower", profile=profile)
    ana.call("team/invite", id=farm, side="mill", email=bruno.email)
    bruno.call("team/accept", id=farm, side="mill")
    return farm


def is_listening(port):
    with socket.socket() as probe:
        return probe.connect_ex(("127.0.0.1", port)) == 0


@contextlib.contextmanager
def two_people_on_a_new_server():
    with socket.create_server(("127.0.0.1", 0)) as spare:
        port = spare.getsockname()[1]
    with tempfile.TemporaryDirectory() as folder:
        log = Path(folder, "log")
        settings = {"PORT": str(port), "DATA": f"{folder}/data", "SMTP": "log"}
        server = subprocess.Popen([os.environ["PROGRAM"]], env=settings, stdout=log.open("w"),
                                  stderr=subprocess.STDOUT)
        try:
            wait_for(lambda: is_listening(port))
            yield Person("ana", port, log), Person("bruno", port, log)
        finally:
            server.kill()
            server.wait()
