"""What the scripts share: starting the built server, and a client for it."""
import contextlib
import decimal
import json
import os
import re
import socket
import subprocess
import time

PORT = int(os.environ["PORT"])


def exact(number):
    assert re.fullmatch(r"-?\d+\.\d*[1-9]", number), number
    return decimal.Decimal(number)


@contextlib.contextmanager
def server():
    command = [os.environ["PROGRAM"], "--listen", f"127.0.0.1:{PORT}"]
    process = subprocess.Popen(command, stdout=subprocess.PIPE)
    try:
        assert process.stdout.readline().startswith(b"listening on")
        yield process
        process.terminate()
        assert process.wait(20) == 0
    finally:
        process.kill()


class Client:
    """Answers the server's requests from `library`, and lists the names in `asked`."""

    def __init__(self, library=None):
        self.socket = socket.create_connection(("127.0.0.1", PORT), timeout=120)
        self.lines = self.socket.makefile("rb")
        self.library = library or {}
        self.asked = []

    def send(self, **members):
        self.socket.sendall(json.dumps({"jsonrpc": "2.0", **members}, ensure_ascii=False).encode() + b"\n")

    def start(self, id, method, /, **params):
        self.send(id=id, method=method, params=params)

    def receive(self):
        return json.loads(self.lines.readline(), parse_float=exact)

    def next_reply(self):
        while (message := self.receive()).get("method"):
            if message["method"] == "get_definition":
                name = message["params"]["name"]
                self.asked.append(name)
                self.send(id=message["id"], result={"definition": self.library[name]})
        return message

    def results(self, count, definition_of, pause=0):
        """Reads a line, answers it if it's a request, and reads the next, until it has that many results."""
        results = {}
        while len(results) < count:
            message = self.receive()
            if message.get("method") == "get_definition":
                time.sleep(pause)
                self.send(id=message["id"], result={"definition": definition_of(message["params"]["name"])})
            else:
                assert "result" in message and message["id"] not in results, message
                results[message["id"]] = message["result"]
        return results

    def call(self, method, **params):
        self.start("call", method, **params)
        reply = self.next_reply()
        assert reply["id"] == "call", reply
        return reply

    def define(self, **definitions):
        for name, source in definitions.items():
            assert self.call("define", name=name, definition=source).get("result") == {}


def compared(**definitions):
    """Compares `ours` with `theirs`, and leaves the store as it was."""
    client = Client()
    client.define(**definitions)
    reply = client.call("compare", ours="ours", theirs="theirs")
    for name in definitions:
        client.call("forget", name=name)
    return reply.get("result") or reply["error"]["code"]
