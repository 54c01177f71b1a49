"""What the scripts share: starting the built server, running checks, and a client.

After `stet build`, run a script by hand as below. Without a check's name, it runs them all.

    PROGRAM=tmp/main PORT=7070 test/largest.py a_full_store
"""
import contextlib
import decimal
import json
import os
import re
import socket
import subprocess
import sys
import time

PORT = int(os.environ["PORT"])

NOT_JSON, NOT_A_REQUEST, CANCELED = -32700, -32600, -32800
FULL, SHUTTING_DOWN, UNAVAILABLE, TOO_COMPLEX = 3, 4, 5, 6


def line(**members):
    """Returns a message as it's sent, without its newline."""
    return json.dumps({"jsonrpc": "2.0", **members}, ensure_ascii=False).encode()


def call_line(id, method, /, **params):
    return line(id=id, method=method, params=params)


def exact(number):
    assert re.fullmatch(r"-?\d+\.\d*[1-9]", number), number
    return decimal.Decimal(number)


@contextlib.contextmanager
def server():
    command = [os.environ["PROGRAM"], "--listen", f"127.0.0.1:{PORT}"]
    process = subprocess.Popen(command, stdout=subprocess.PIPE)
    try:
        assert process.stdout.readline().startswith(b"listening on")
        yield process
        process.terminate()
        assert process.wait(20) == 0
    finally:
        process.kill()


def seconds_for(check):
    start = time.monotonic()
    check()
    return time.monotonic() - start


def run(*checks, share_server=False):
    """Runs and times the checks, or those that the command line names. Each gets a fresh server unless they share."""
    by_name = {check.__name__: check for check in checks}
    chosen = [by_name[name] for name in sys.argv[1:]] or checks
    for group in [chosen] if share_server else [[check] for check in chosen]:
        with server():
            for check in group:
                print(f"{check.__name__}: {seconds_for(check):.1f} s", flush=True)


class Client:
    """Answers the server's requests from `library`, each after `pause` seconds."""

    def __init__(self, library=None, pause=0):
        self.socket = socket.create_connection(("127.0.0.1", PORT), timeout=120)
        self.lines = self.socket.makefile("rb")
        self.library = library or {}
        self.pause = pause
        self.asked = []  # the names that it has supplied
        self.withdrawn = []  # the ids of the requests that it has been told to drop

    def send(self, **members):
        self.socket.sendall(line(**members) + b"\n")

    def start(self, id, method, /, **params):
        self.send(id=id, method=method, params=params)

    def answer(self, request, source):
        self.send(id=request["id"], result={"definition": source})

    def receive(self):
        return json.loads(self.lines.readline(), parse_float=exact)

    def next_reply(self):
        """Reads a line, answers it if it's a request, and reads the next, until one is a reply."""
        while method := (message := self.receive()).get("method"):
            if method == "get_definition":
                if self.pause:
                    time.sleep(self.pause)
                name = message["params"]["name"]
                self.asked.append(name)
                self.answer(message, self.library[name])
            else:
                self.withdrawn.append(message["params"]["id"])
        return message

    def results(self, count):
        """Returns that many results by their ids. There may be no error, and no withdrawal."""
        results = {}
        for _ in range(count):
            reply = self.next_reply()
            assert "result" in reply and reply["id"] not in results, reply
            results[reply["id"]] = reply["result"]
        assert not self.withdrawn, self.withdrawn
        return results

    def call(self, method, **params):
        self.start("call", method, **params)
        reply = self.next_reply()
        assert reply["id"] == "call", reply
        return reply

    def define(self, **definitions):
        for name, source in definitions.items():
            assert self.call("define", name=name, definition=source).get("result") == {}

    def forget(self, *names):
        for name in names:
            assert self.call("forget", name=name).get("result") == {}


def compared(**definitions):
    """Compares `ours` with `theirs`, and leaves the store as it was."""
    client = Client()
    client.define(**definitions)
    reply = client.call("compare", ours="ours", theirs="theirs")
    client.forget(*definitions)
    return reply.get("result") or reply["error"]["code"]
