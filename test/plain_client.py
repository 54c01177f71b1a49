#!/usr/bin/env python3
"""Tests a client that's one loop on one connection, and so never reads while it's writing."""
import json
import select
import threading
import time

from harness import Client, server


def partner(name, parts):
    return "{%s}" % ", ".join(f"f{i}?: {name}.part{i}" for i in range(parts))


def compare_partners(client, count):
    for id in range(count):
        client.start(id, "compare", ours="ours", theirs=f"partner{id}")


def much_to_supply(parts, fields):
    part = "{%s}" % ", ".join(f"field_{i}?: text(..80)" for i in range(fields))
    client = Client()
    client.define(ours="{...}")
    compare_partners(client, 1000)
    results = client.results(1000, lambda name: part if "." in name else partner(name, parts))
    assert all(results[id]["compatible"] for id in range(1000))


def many_parts():
    much_to_supply(parts=30, fields=60)


def large_parts():
    much_to_supply(parts=10, fields=200)


def many_calls_before_reading():
    client = Client()
    for id in range(150_000):
        client.start(id, "define", name=f"partner{id}/order@1", definition="{id: int, count: int(1..999), note?: text(..80)}")
    for id in range(150_000):
        assert client.receive() == {"jsonrpc": "2.0", "id": id, "result": {}}


def write_until_held_up(client, lines):
    """Writes the lines again and again. Returns how many times, and what's left of the last."""
    for count in range(1, (400 << 20) // len(lines)):
        rest = lines
        while rest:
            if not select.select([], [client.socket], [], 5)[1]:
                return count, rest
            rest = rest[client.socket.send(rest):]
    raise AssertionError("the server took it all")


def calls_beyond_the_limit():
    """The server stops reading at the limit, serves others meanwhile, and loses no reply."""
    client, id = Client(), "x" * 250
    call = json.dumps({"jsonrpc": "2.0", "id": id, "method": "forget", "params": {"name": "a"}}).encode() + b"\n"
    reply = b'{"jsonrpc":"2.0","id":"%s","result":{}}\n' % id.encode()
    count, rest = write_until_held_up(client, call * 100)
    assert count * 100 * len(reply) > 64 << 20
    assert Client({"a": "int"}).call("compare", ours="a", theirs="a")["result"]["compatible"]

    threading.Thread(target=client.socket.sendall, args=[rest]).start()
    for _ in range(count * 100):
        assert client.lines.readline() == reply


def comparisons_that_are_canceled_unread():
    """The errors for those count toward the limit too."""
    lines = [
        {"jsonrpc": "2.0", "id": "x" * 250, "method": "compare", "params": {"ours": "a" * 128, "theirs": "b" * 128}},
        {"jsonrpc": "2.0", "method": "cancel", "params": {"id": "x" * 250}},
    ]
    write_until_held_up(Client(), "".join(json.dumps(line) + "\n" for line in lines * 100).encode())


def run(*checks):
    """Runs each on a fresh server, and returns how many seconds they took."""
    times = []
    for check in checks:
        with server():
            start = time.monotonic()
            check()
            times.append(time.monotonic() - start)
            print(f"{check.__name__}: {times[-1]:.1f} s", flush=True)
    return times


if __name__ == "__main__":
    run(many_parts, large_parts, many_calls_before_reading, calls_beyond_the_limit, comparisons_that_are_canceled_unread)
