#!/usr/bin/env python3
"""Runs the largest and most awkward inputs that the limits allow through the built server.

Each check defines all that it uses, and one that fills the store empties it again. They share a
server only so that a quota which isn't given back shows up.
"""
import socket
import string
import time

from harness import CANCELED, FULL, NOT_A_REQUEST, TOO_COMPLEX, UNAVAILABLE, Client, compared, run

FILLER = "{%s}" % ",".join(f"f{i}:int" for i in range(90_000))
FILLERS = [f"filler{i}" for i in range(70)]


def cycle(name, length):
    return {f"{name}{i}": "{next?: %s%d}" % (name, (i + 1) % length) for i in range(length)}


def longest_chains():
    library = cycle("chain", 7000) | cycle("other", 7000) | {"other6999": "{}"}
    client = Client(library)
    result = client.call("compare", ours="chain0", theirs="other0")["result"]
    assert result["they_read_ours"]["incompatibilities"] == [{"reason": 'the reader doesn\'t know the field "next"'}]
    assert result["we_read_theirs"] == {"readable": True} and len(client.asked) == 14000

    client.library = cycle("more", 9000)
    assert client.call("compare", ours="chain0", theirs="more0")["error"]["code"] == TOO_COMPLEX


def widest_records():
    fields = lambda type: "{%s}" % ",".join(f"f{i}?:{type}" for i in range(70_000))
    client = Client()
    client.define(wide=fields("int"), wider=fields("[int]"))
    verdict = client.call("compare", ours="wide", theirs="wider")["result"]["they_read_ours"]
    assert verdict["truncated"] and len(verdict["incompatibilities"]) == 100


def longest_and_deepest_examples():
    client = Client({f"deep{i}": f"<x: deep{i + 1}>" for i in range(500)} | {"deep500": "<end>"})
    client.define(long="[int]", short="[int](..524286)", flag="bool")
    example = lambda ours, theirs: client.call("compare", ours=ours, theirs=theirs)["result"][
        "they_read_ours"]["incompatibilities"][0]["example"]
    assert example("long", "short") == [0] * 524287
    assert str(example("deep0", "flag")).count("{") == 500


def doubling_definitions():
    client = Client({f"twice{i}": "{a: twice%d, b: twice%d}" % (i + 1, i + 1) for i in range(400)} | {"twice400": "int"})
    client.define(flag="bool")
    verdict = client.call("compare", ours="twice0", theirs="flag")["result"]["they_read_ours"]
    assert verdict["incompatibilities"] == [{"at": "$", "reason": "the reader expects true or false"}]


def cycles_with_too_many_pairs():
    client = Client(cycle("p", 3001) | cycle("q", 3011) | cycle("r", 701) | cycle("s", 709))
    client.define(flag="bool")
    assert client.call("compare", ours="r0", theirs="s0")["result"]["compatible"]
    assert client.call("compare", ours="p0", theirs="q0")["error"]["code"] == TOO_COMPLEX

    # Another client isn't kept waiting behind a pile of these, and they can be canceled.
    for id in range(500):
        client.start(id, "compare", ours="p0", theirs="q0")
    time.sleep(0.2)
    assert Client().call("compare", ours="flag", theirs="flag")["result"]["compatible"]
    for id in range(500):
        client.send(method="cancel", params={"id": id})
    codes = [client.next_reply()["error"]["code"] for _ in range(500)]
    assert set(codes) <= {CANCELED, TOO_COMPLEX} and codes.count(CANCELED) > 250


def large_tagged_choices():
    labels = [f"c{i:04}" for i in range(10_000)]
    choice = lambda count: "<%s>" % "|".join(labels[:count])
    tagged = lambda tag, record: "<%s> by %s" % ("|".join(f"{c}:{record.replace('$', c)}" for c in labels), tag)

    ours = tagged("type", "{n: int(0..9)}")
    result = compared(ours=ours, theirs=ours.replace("9)}>", "8)}>"))
    [found] = result["they_read_ours"]["incompatibilities"]
    assert found["example"] == {"type": "c9999", "n": 9} and "truncated" not in result["they_read_ours"]
    assert result["we_read_theirs"] == {"readable": True}

    for ours, theirs, expected in [
        (tagged("type", "{}"), "{type: label}", [True, True]),
        (tagged("type", "{kind: <$>}"), tagged("kind", "{type: <$>}"), [True, True]),
        (tagged("type", "{kind: label}"), tagged("kind", "{type: label}"), [True, True]),
        (tagged("type", "{kind: label, $: int}"), tagged("kind", "{type: text, ...}"), [True, False]),
        (tagged("type", "{kind: text, $?: int}"), tagged("kind", "{type: text, $?: int, ...}"), [False, False]),
        (tagged("type", "{$: currency}"), tagged("type", "{$: text}"), [True, False]),
    ]:
        result = compared(ours=ours, theirs=theirs, label=choice(10_000), currency=choice(200))
        assert [result[side]["readable"] for side in ["they_read_ours", "we_read_theirs"]] == expected


def most_tagged_cases():
    cases = "|".join(string.ascii_letters + string.digits + "_-")
    dense = "{%s}" % ",".join(f"{i}:<{cases}>by t" for i in range(7500))
    assert compared(ours="{a: a, b: b}", theirs="{a: c, b: d}", **dict.fromkeys("abcd", dense)) == TOO_COMPLEX


def longest_chain_of_nulls():
    chain = {f"n{i}": f"n{i + 1} or null" for i in range(15_000)} | {"n15000": "decimal(18)"}
    result = compared(ours="{*: [n0]}", theirs="{*: [n7](..500000)}", **chain)
    assert result["they_read_ours"]["incompatibilities"][0]["example"] == {"": [0] * 500_001}
    assert result["we_read_theirs"] == {"readable": True}


def most_comparisons_waiting():
    clients = [Client() for _ in range(5)]
    clients[0].define(flag="bool")
    for client in clients:
        for id in range(2001):
            client.start(id, "compare", ours="shared", theirs="flag")
        if client is clients[0]:
            first, second = client.receive(), client.receive()
            request, refusal = (first, second) if "method" in first else (second, first)
        else:
            refusal = client.receive()
        assert refusal["id"] == 2000 and refusal["error"]["code"] == FULL

    clients[0].answer(request, "bool")
    for client in clients:
        assert sorted(client.receive()["id"] for _ in range(2000)) == list(range(2000))


def most_requests_open():
    client, other = Client(), Client()
    client.define(flag="bool")
    for id in range(2000):
        client.start(id, "define", name=f"fan{id}", definition="{%s}" % ",".join(f"f{i}: fan{id}.{i}" for i in range(64)))
        client.start(id, "compare", ours=f"fan{id}", theirs="flag")
    names = {message["params"]["name"] for _ in range(2000 * 65) if "method" in (message := client.receive())}
    assert len(names) == 2000 * 64

    other.start(1, "compare", ours="fan7.7", theirs="flag")
    client.lines.close()
    client.socket.close()
    other.library = {"fan7.7": "bool"}
    assert other.next_reply()["result"]["compatible"]


def comparisons_that_wait_for_many_names():
    def codes(client, count):
        replies = (message for message in iter(client.receive, None) if "method" not in message)
        return [next(replies)["error"]["code"] for _ in range(count)]

    def start(count, names):
        client = Client()
        client.define(flag="bool", **{f"hub{names}": "{%s}" % ",".join(f"{i}:m{i}" for i in range(names))})
        for id in range(count):
            client.start(id, "compare", ours=f"hub{names}", theirs="flag")
        return client

    # The quota of 4 million has room for 250 of these, whose names are never supplied.
    client = start(300, names=15_990)
    assert codes(client, 50) == [FULL] * 50
    for id in range(300):
        client.send(method="cancel", params={"id": id})
    assert codes(client, 250) == [CANCELED] * 250

    # So many definitions could never fit in one comparison.
    assert codes(start(10, names=70_000), 10) == [TOO_COMPLEX] * 10


def results_that_are_read_late():
    client = Client()
    client.define(flag="bool", any_text="text", long_text="text(..1000000)")
    for id in range(200):
        client.start(id, "compare", ours="any_text", theirs="long_text")
    time.sleep(1)
    assert Client().call("compare", ours="flag", theirs="flag")["result"]["compatible"]
    assert sorted(client.receive()["id"] for _ in range(200)) == list(range(200))


def a_client_that_has_finished_sending():
    client = Client()
    client.define(flag="bool", **cycle("r", 701), **cycle("s", 709))
    client.start(1, "compare", ours="r0", theirs="s0")
    client.start(2, "compare", ours="flag", theirs="unheard-of")
    client.socket.shutdown(socket.SHUT_WR)
    messages = [client.receive() for _ in range(3)]
    assert [message["method"] for message in messages if "method" in message] == ["get_definition"]
    replies = {message["id"]: message for message in messages if "method" not in message}
    assert replies[1]["result"]["compatible"] and replies[2]["error"]["code"] == UNAVAILABLE
    assert client.lines.readline() == b""


def a_line_that_is_too_long():
    client = Client()
    client.start(1, "define", name="huge", definition=" " * (1 << 20) + "int")
    assert client.receive()["error"]["code"] == NOT_A_REQUEST


def fill_store(client):
    """Defines FILLERS until there's no room for another. That leaves out the last of them."""
    replies = [client.call("define", name=name, definition=FILLER) for name in FILLERS]
    assert "result" in replies[50] and replies[-1]["error"]["code"] == FULL


def a_full_store():
    client = Client({FILLERS[-1]: FILLER})
    client.define(flag="bool")
    fill_store(client)

    # An answer that doesn't fit fails the comparison, and doesn't leave it waiting.
    assert client.call("compare", ours=FILLERS[-1], theirs="flag")["error"]["code"] == UNAVAILABLE
    client.forget(FILLERS[0])
    client.define(**{FILLERS[-1]: FILLER})
    client.forget(*FILLERS)


def a_store_that_is_forgotten_during_a_comparison():
    client, waiter = Client(), Client()
    fill_store(client)
    waiter.start(1, "compare", ours="awaited", theirs="awaited")
    request = waiter.receive()
    client.forget(*FILLERS)
    padded = {f"padded{i}": "int" + " " * 1_000_000 for i in range(20)}
    client.define(**padded)
    replies = [client.call("forget", name=name) for name in padded]
    assert replies[-1]["error"]["code"] == FULL

    # Once that comparison has ended there's room again, even while a later one waits.
    waiter.answer(request, "int")
    assert waiter.receive()["result"]["compatible"]
    waiter.start(2, "compare", ours="still-awaited", theirs="still-awaited")
    request = waiter.receive()
    deadline = time.monotonic() + 30
    while "error" in client.call("forget", name="padded19"):
        assert time.monotonic() < deadline
        time.sleep(0.1)

    waiter.answer(request, "int")
    assert waiter.receive()["result"]["compatible"]
    client.forget(*padded)


run(
    longest_chains,
    widest_records,
    longest_and_deepest_examples,
    doubling_definitions,
    cycles_with_too_many_pairs,
    large_tagged_choices,
    most_tagged_cases,
    longest_chain_of_nulls,
    most_comparisons_waiting,
    most_requests_open,
    comparisons_that_wait_for_many_names,
    results_that_are_read_late,
    a_client_that_has_finished_sending,
    a_line_that_is_too_long,
    a_full_store,
    a_store_that_is_forgotten_during_a_comparison,
    share_server=True,
)
