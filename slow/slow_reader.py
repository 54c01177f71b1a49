#!/usr/bin/env python3
"""Tests a client that stays behind with its reading for minutes of real time. After `stet build`, run it as:

    PROGRAM=tmp/main PORT=7070 PYTHONPATH=test slow/slow_reader.py
"""
from harness import Client
from plain_client import compare_partners, partner, run


def many_requests():
    client = Client()
    client.define(ours="{...}", **{f"partner{id}": partner(f"partner{id}", 30) for id in range(1000)})
    compare_partners(client, 1000)
    results = client.results(1000, lambda _: "int", pause=0.005)
    assert all(results[id]["compatible"] for id in range(1000))


run(many_requests)
