"""Admits 200 people to the real server, has 100 neighbors take breaks and then leave, and kills it."""
import concurrent.futures
import contextlib
import http.client
import json
import pathlib
import re
import socket
import subprocess
import sys
import tempfile
import time
import uuid

SIZE = 200
PASSWORD = "a-long-password"


def wait_for(find):
    deadline = time.monotonic() + 30
    while time.monotonic() < deadline:
        if found := find():
            return found
        time.sleep(0.005)
    raise TimeoutError("the server didn't get there in 30 seconds")


class Server:
    def __init__(self, program, folder):
        self.program, self.folder, self.log = program, folder, folder / "log"
        with socket.create_server(("127.0.0.1", 0)) as unused:
            self.port = unused.getsockname()[1]

    @contextlib.contextmanager
    def running(self):
        settings = {
            "PORT": str(self.port),
            "DATA": str(self.folder / "data"),
            "ADMIN_EMAIL": "admin@example.com",
            "ADMIN_PASSWORD": PASSWORD,
            "SMTP": "log",
        }
        with self.log.open("a") as log:
            process = subprocess.Popen([self.program], env=settings, stdout=log, stderr=log)
        try:
            wait_for(self.is_listening)
            yield
        finally:
            process.kill()
            process.wait()

    def is_listening(self):
        with socket.socket() as probe:
            return probe.connect_ex(("127.0.0.1", self.port)) == 0


class Person:
    def __init__(self, server):
        self.port, self.cookie = server.port, ""

    def call(self, route, **arguments):
        headers = {
            "content-type": "application/json",
            "origin": f"http://127.0.0.1:{self.port}",
            "idempotency-key": str(uuid.uuid4()),
            "cookie": self.cookie,
        }
        connection = http.client.HTTPConnection("127.0.0.1", self.port, timeout=30)
        with contextlib.closing(connection):
            connection.request("POST", f"/_calls/{route}", json.dumps(arguments), headers)
            reply = connection.getresponse()
            body = reply.read()
        assert reply.status == 200, (route, reply.status, body)
        self.cookie = reply.getheader("set-cookie", self.cookie).split(";")[0]
        return json.loads(body)


def ask_for_place(server, admin, name):
    person, email = Person(server), f"{name}@example.com"
    logged = server.log.stat().st_size
    admin.call("people/invite", name=name, email=email, role="member")
    link = wait_for(lambda: re.search(rb"/reset#([\w.-]+)\W", server.log.read_bytes()[logged:]))
    person.call("reset/set_password", code=link[1].decode(), password=PASSWORD)
    person.call("account/sign_in", email=email, password=PASSWORD)
    person.call("waiting/ask", greeting="")
    return person


def links(admin):
    return [(member.get("watcher"), member["name"]) for member in admin.call("circle/members")]


def ring_of(names):
    return [(names[i - 1], name) for i, name in enumerate(names)]


def together(callers, route, **arguments):
    with concurrent.futures.ThreadPoolExecutor(20) as pool:
        list(pool.map(lambda caller: caller.call(route, **arguments), callers))


def check(server):
    admin = Person(server)
    with server.running():
        admin.call("account/sign_in", email="admin@example.com", password=PASSWORD)
        people = {f"p{i}": ask_for_place(server, admin, f"p{i}") for i in range(SIZE)}
        for newcomer in admin.call("waiting/list"):
            admin.call("waiting/admit", id=newcomer["id"])

        order = [name for _, name in links(admin)]
        assert sorted(order) == sorted(people)
        leavers, stayers = order[: SIZE // 2], order[SIZE // 2 :]
        going = [people[name] for name in leavers]
        together(going, "breaks/start", back_on=admin.call("breaks/choices")[-1])

    with server.running():
        assert links(admin) == [(None, name) for name in leavers] + ring_of(stayers)
        together(going[::2], "breaks/come_back")
        assert [link for link in links(admin) if link[0]] == ring_of(leavers[::2] + stayers)
        together(going, "circle/leave")

    with server.running():
        assert links(admin) == ring_of(stayers)


with tempfile.TemporaryDirectory() as temporary:
    check(Server(sys.argv[1], pathlib.Path(temporary)))
