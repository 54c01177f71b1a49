#!/usr/bin/env python3
"""Tests a client that's one loop on one connection, and so never reads while it's writing."""
import time

from harness import Client, server


def partner(name, parts):
    return "{%s}" % ", ".join(f"f{i}?: {name}.part{i}" for i in range(parts))


def compare_partners(client, count):
    for id in range(count):
        client.start(id, "compare", ours="ours", theirs=f"partner{id}")


def much_to_supply(parts, fields):
    part = "{%s}" % ", ".join(f"field_{i}?: text(..80)" for i in range(fields))
    client = Client()
    client.define(ours="{...}")
    compare_partners(client, 1000)
    results = client.results(1000, lambda name: part if "." in name else partner(name, parts))
    assert all(results[id]["compatible"] for id in range(1000))


def many_parts():
    much_to_supply(parts=30, fields=60)


def large_parts():
    much_to_supply(parts=10, fields=200)


def many_calls_before_reading():
    client = Client()
    for id in range(150_000):
        client.start(id, "define", name=f"partner{id}/order@1", definition="{id: int, count: int(1..999), note?: text(..80)}")
    for id in range(150_000):
        assert client.receive() == {"jsonrpc": "2.0", "id": id, "result": {}}


def run(*checks):
    for check in checks:
        with server():
            start = time.monotonic()
            check()
            print(f"{check.__name__}: {time.monotonic() - start:.1f} s", flush=True)


if __name__ == "__main__":
    run(many_parts, large_parts, many_calls_before_reading)
