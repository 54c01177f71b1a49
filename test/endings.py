#!/usr/bin/env python3
"""Tests clients that close their sending side, as in `nc < calls`."""
import json
import socket

from harness import Client, server


def line(id, method, **params):
    return json.dumps({"jsonrpc": "2.0", "id": id, "method": method, "params": params}).encode()


def replies_to(calls):
    client = Client()
    client.socket.sendall(calls)
    client.socket.shutdown(socket.SHUT_WR)
    return [json.loads(reply) for reply in client.lines]


def a_last_line_with_no_newline():
    calls = line(1, "define", name="flag", definition="bool") + b"\n" + line(2, "compare", ours="flag", theirs="flag")
    assert [reply["id"] for reply in replies_to(calls) if "result" in reply] == [1, 2]


with server():
    a_last_line_with_no_newline()
