#!/usr/bin/env python3
"""Answers requests steadily for 100 seconds of real time. After `stet build`, run it as:

    PROGRAM=tmp/main PORT=7070 PYTHONPATH=test slow/steady.py
"""
import time

from harness import Client, server

with server():
    client = Client()
    client.define(ours="int")
    ids = {f"partner{id}": id for id in range(1000)}
    for name, id in ids.items():
        client.start(id, "compare", ours="ours", theirs=name)
    requests = [client.receive() for _ in ids]
    assert {request["params"]["name"] for request in requests} == set(ids)

    for request in requests:
        time.sleep(0.1)
        client.answer(request, "int")
        reply = client.receive()
        assert reply.get("id") == ids[request["params"]["name"]] and reply["result"]["compatible"], reply
