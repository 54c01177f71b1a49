#!/usr/bin/env python3
"""Tests a client that stays behind with its reading for minutes of real time. After `stet build`, run it as:

    PROGRAM=tmp/main PORT=7070 PYTHONPATH=test slow/slow_reader.py
"""
import time

from harness import Client, run, seconds_for
from partners import compare_partners, large_parts, many_parts, partners_with_parts


# The gate runs these two beside other scripts, so it doesn't time them.
def many_parts_in_ten_seconds():
    assert seconds_for(many_parts) < 10


def large_parts_in_ten_seconds():
    assert seconds_for(large_parts) < 10


def many_requests():
    partners, their_parts = partners_with_parts(1000, 30, "int")
    client = Client(their_parts, pause=0.005)
    client.define(ours="{...}", **partners)
    compare_partners(client, 1000)
    results = client.results(1000)
    assert all(results[id]["compatible"] for id in range(1000))


def large_results(count, pause):
    client = Client({f"partner{id}": "{id: int, note: text(..65535)}" for id in range(count)}, pause)
    client.define(ours="{id: int, note: text}")
    compare_partners(client, count)
    for result in client.results(count).values():
        [found] = result["they_read_ours"]["incompatibilities"]
        assert found["at"] == "$.note" and len(found["example"]["note"]) == 65_536
        assert result["we_read_theirs"] == {"readable": True}


def ten_answers_a_second():
    large_results(1000, pause=0.1)


def one_answer_a_second():
    large_results(100, pause=1)


def unread_for_75_seconds():
    """Of three clients, only the one that neither sends nor reads is disconnected."""
    calling, sipping, silent, other = (Client() for _ in range(4))
    other.define(any="text", short="text(..65535)")
    for client in [calling, sipping, silent]:
        for id in range(300):
            client.start(id, "compare", ours="any", theirs="short")

    sipped = []
    for second in range(5, 80, 5):
        time.sleep(5)
        sipped.append(sipping.receive())
        if second % 20 == 0:
            calling.start(1000 + second, "define", name="flag", definition="bool")
        if second == 30:
            start = time.monotonic()
            assert other.call("compare", ours="any", theirs="any")["result"]["compatible"]
            assert time.monotonic() - start < 1

    ids = lambda replies: sorted(reply["id"] for reply in replies if "result" in reply)
    assert ids(calling.receive() for _ in range(303)) == [*range(300), 1020, 1040, 1060]
    assert ids(sipped + [sipping.receive() for _ in range(300 - len(sipped))]) == list(range(300))
    try:
        silent.lines.read()
    except ConnectionResetError:
        return
    raise AssertionError("the silent client wasn't reset")


run(
    many_parts_in_ten_seconds,
    large_parts_in_ten_seconds,
    many_requests,
    ten_answers_a_second,
    one_answer_a_second,
    unread_for_75_seconds,
)
