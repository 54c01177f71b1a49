#!/usr/bin/env python3
"""Judges what the server sends by a second reading of README.md, which shares no code with it.

Each partner has a random version of our definitions. Every example has to be ours to send and
theirs to reject, or the other way round, and random messages must never contradict "readable".
"""
import random

from harness import Client, server

NAMES, PARTNERS = 3, 1000
LABELS = ["a", "b", "c"]
rng = random.Random(1)


def any_range(lowest):
    low = rng.choice([lowest, 0, 0, 1, 2])
    return low, low + rng.choice([0, 1, 3, 200])


def any_type(depth):
    kinds = ["bool", "int", "text", "name"] + ["list", "record", "record", "choice"] * depth
    kind = rng.choice(kinds)
    labels = rng.sample(LABELS, rng.randint(1, 3))
    if kind == "list":
        return kind, any_type(depth - 1), any_range(0)
    if kind == "record":
        return kind, {k: (rng.random() < 0.4, any_type(depth - 1)) for k in labels}, rng.random() < 0.3
    if kind == "choice":
        return kind, {k: rng.choice([None, any_type(depth - 1)]) for k in labels}, None
    detail = {"bool": None, "int": any_range(-50), "text": any_range(0), "name": rng.randrange(NAMES)}
    return kind, detail[kind], None


def changed(type):
    kind, inner, extra = type
    if rng.random() < 0.06:
        return any_type(1)
    if kind == "list":
        return kind, changed(inner), any_range(0) if rng.random() < 0.1 else extra
    if kind == "record":
        fields = {k: (needed != (rng.random() < 0.1), changed(t)) for k, (needed, t) in inner.items()}
        return kind, {k: field for k, field in fields.items() if rng.random() > 0.05}, extra
    if kind == "choice":
        return kind, {k: t and changed(t) for k, t in inner.items()}, None
    return type


def source(type, side):
    kind, inner, extra = type
    if kind == "list":
        return "[%s](%d..%d)" % (source(inner, side), *extra)
    if kind == "record":
        fields = [f"{k}{'' if needed else '?'}: {source(t, side)}" for k, (needed, t) in inner.items()]
        return "{%s}" % ", ".join(fields + ["..."] * extra)
    if kind == "choice":
        return "<%s>" % " | ".join(f"{k}: {source(t, side)}" if t else k for k, t in inner.items())
    if kind == "name":
        return f"{side}@{inner}"
    return kind + ("(%d..%d)" % inner if inner else "")


def allows(types, expected, value, is_reader, aliases=0):
    kind, inner, extra = expected
    fits = lambda part, of: allows(types, of, part, is_reader)
    if kind == "name":
        return aliases <= NAMES and allows(types, types[inner], value, is_reader, aliases + 1)
    if kind == "bool":
        return type(value) is bool
    if kind == "int":
        return type(value) is int and inner[0] <= value <= inner[1]
    if kind == "text":
        return type(value) is str and inner[0] <= len(value) <= inner[1]
    if kind == "list":
        return type(value) is list and extra[0] <= len(value) <= extra[1] and all(fits(v, inner) for v in value)
    if kind == "choice" and type(value) is str:
        return value in inner and inner[value] is None
    if type(value) is not dict:
        return False
    if kind == "choice":
        return len(value) == 1 and all(inner.get(k) and fits(v, inner[k]) for k, v in value.items())
    has_required = all(k in value for k, (needed, _) in inner.items() if needed)
    return has_required and all(fits(v, inner[k][1]) if k in inner else extra and is_reader for k, v in value.items())


def sample(types, type, depth=8):
    """Returns a message of that type, or raises OverflowError if this try went too deep."""
    kind, inner, extra = type
    if depth == 0:
        raise OverflowError
    part = lambda of: sample(types, of, depth - 1)
    if kind == "name":
        return part(types[inner])
    if kind == "list":
        return [part(inner) for _ in range(rng.randint(extra[0], min(extra[1], 4)))]
    if kind == "record":
        return {k: part(t) for k, (needed, t) in inner.items() if needed or rng.random() < 0.5}
    if kind == "choice":
        label, payload = rng.choice(list(inner.items()))
        return {label: part(payload)} if payload else label
    return kind == "bool" or (rng.choice(inner) if kind == "int" else "a" * rng.choice(inner))


def judge(verdict, sender, reader):
    assert verdict["readable"] == ("incompatibilities" not in verdict), verdict
    for each in verdict.get("incompatibilities", []):
        assert allows(sender, sender[0], each["example"], False), (each, sender)
        assert not allows(reader, reader[0], each["example"], True), (each, reader)
    for _ in range(30 * verdict["readable"]):
        try:
            message = sample(sender, sender[0])
        except OverflowError:
            continue
        assert "sends_nothing" not in verdict and allows(reader, reader[0], message, True), (message, reader)
    return verdict["readable"]


versions = {}
for partner in range(PARTNERS):
    if partner % 10 == 0:
        versions[f"ours{partner // 10}"] = ours = [any_type(3) for _ in range(NAMES)]
    versions[f"partner{partner}"] = [changed(type) for type in ours]

with server():
    client = Client({
        f"{side}@{index}": source(type, side) for side, types in versions.items() for index, type in enumerate(types)
    })
    for partner in range(PARTNERS):
        client.start(partner, "compare", ours=f"ours{partner // 10}@0", theirs=f"partner{partner}@0")

    replies = [client.next_reply() for _ in range(PARTNERS)]
    assert sorted(reply["id"] for reply in replies) == list(range(PARTNERS))
    assert len(client.asked) == len(set(client.asked))

readable = []
for reply in replies:
    ours, theirs = versions[f"ours{reply['id'] // 10}"], versions[f"partner{reply['id']}"]
    result = reply["result"]
    readable += [judge(result["they_read_ours"], ours, theirs), judge(result["we_read_theirs"], theirs, ours)]
    assert result["compatible"] == all(readable[-2:])

assert min(readable.count(True), readable.count(False)) > PARTNERS // 4, readable.count(True)
