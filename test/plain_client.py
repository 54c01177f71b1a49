#!/usr/bin/env python3
"""Tests a client that's one loop on one connection, and so never reads while it's writing."""
import select
import threading

from harness import Client, call_line, line, run
from partners import large_parts, many_parts


def many_calls_before_reading():
    client = Client()
    for id in range(150_000):
        client.start(id, "define", name=f"partner{id}/order@1", definition="{id: int, count: int(1..999), note?: text(..80)}")
    for id in range(150_000):
        assert client.receive() == {"jsonrpc": "2.0", "id": id, "result": {}}


def write_until_held_up(client, lines):
    """Writes the lines again and again. Returns how many times, and what's left of the last."""
    for count in range(1, (400 << 20) // len(lines)):
        rest = lines
        while rest:
            if not select.select([], [client.socket], [], 5)[1]:
                return count, rest
            rest = rest[client.socket.send(rest):]
    raise AssertionError("the server took it all")


def calls_beyond_the_limit():
    """The server stops reading at the limit, serves others meanwhile, and loses no reply."""
    client, id = Client(), "x" * 250
    call = call_line(id, "forget", name="a") + b"\n"
    reply = b'{"jsonrpc":"2.0","id":"%s","result":{}}\n' % id.encode()
    count, rest = write_until_held_up(client, call * 100)
    assert count * 100 * len(reply) > 64 << 20
    assert Client({"a": "int"}).call("compare", ours="a", theirs="a")["result"]["compatible"]

    threading.Thread(target=client.socket.sendall, args=[rest]).start()
    for _ in range(count * 100):
        assert client.lines.readline() == reply


def comparisons_that_are_canceled_unread():
    """The errors for those count toward the limit too."""
    id = "x" * 250
    compare = call_line(id, "compare", ours="a" * 128, theirs="b" * 128)
    cancel = line(method="cancel", params={"id": id})
    write_until_held_up(Client(), (compare + b"\n" + cancel + b"\n") * 100)


run(many_parts, large_parts, many_calls_before_reading, calls_beyond_the_limit, comparisons_that_are_canceled_unread)
