#!/usr/bin/env python3
"""Judges what the server sends by a second reading of README.md, which shares no code with it.

Each partner has a random version of our definitions. Every example has to be ours to send and
theirs to reject, or the other way round, and random messages must never contradict "readable".
Writing both sides in other forms must never change a verdict, and spelling their labels in other
ways must change nothing at all. Each `at` has to lead to a value that the reader rejects there.
"""
import json
import random
import re
from decimal import Decimal

from harness import Client, run

NAMES, PARTNERS = 3, 2000
BARE = re.compile(r"[\w-]{1,64}", re.ASCII)
rng, speller = random.Random(), random.Random()  # Each check seeds them.


def any_range(lowest):
    low = rng.choice([lowest, 0, 0, 1, 2])
    return low, low + rng.choice([0, 1, 3, 200])


def any_type(labels, depth):
    kinds = ["bool", "int", "text", "name", "null", "decimal"]
    kinds += ["list", "record", "record", "choice", "or null", "map", "tagged"] * depth
    kind = rng.choice(kinds)
    chosen = rng.sample(labels, rng.randint(1, 3))
    if kind == "list":
        return kind, any_type(labels, depth - 1), any_range(0)
    if kind in ("or null", "map"):
        return kind, any_type(labels, depth - 1), None
    if kind == "record":
        return any_record(labels, chosen, depth)
    if kind == "tagged":
        tag = rng.choice(labels)
        others = [k for k in labels if k != tag]
        return kind, {k: any_record(labels, rng.sample(others, rng.randint(0, 2)), depth) for k in chosen}, tag
    if kind == "decimal":
        places = rng.choice([1, 2, 18])
        return kind, tuple(Decimal(end).scaleb(-places) for end in any_range(-50)), places
    if kind == "choice":
        return kind, {k: rng.choice([None, any_type(labels, depth - 1)]) for k in chosen}, None
    detail = {"bool": None, "int": any_range(-50), "text": any_range(0), "name": rng.randrange(NAMES)}
    return kind, detail.get(kind), None


def any_record(labels, declared, depth):
    words = lambda: ("choice", dict.fromkeys(rng.sample(labels, rng.randint(1, 3))), None)
    fields = {k: (rng.random() < 0.4, words() if rng.random() < 0.3 else any_type(labels, depth - 1)) for k in declared}
    return "record", fields, rng.random() < 0.3


def changed(labels, type):
    kind, inner, extra = type
    if rng.random() < 0.06:
        return any_type(labels, 1)
    if kind == "list":
        return kind, changed(labels, inner), any_range(0) if rng.random() < 0.1 else extra
    if kind == "record":
        fields = {k: (needed != (rng.random() < 0.1), changed(labels, t)) for k, (needed, t) in inner.items()}
        return kind, {k: field for k, field in fields.items() if rng.random() > 0.05}, extra
    if kind == "choice":
        return kind, {k: t and changed(labels, t) for k, t in inner.items()}, None
    if kind in ("or null", "map"):
        return kind, changed(labels, inner), None
    if kind == "tagged":
        cases = {k: t for k, case in inner.items() if (t := changed(labels, case))[0] == "record" and extra not in t[1]}
        return kind, cases or inner, extra
    return type


def reworded(type):
    """Returns a type that sends and accepts the same messages, in other forms where it can."""
    kind, inner, extra = type
    if kind in ("list", "or null", "map"):
        return kind, reworded(inner), extra
    if kind == "int" and inner[0] == inner[1]:
        return "decimal", tuple(map(Decimal, inner)), 18
    if kind == "choice":
        (label, payload), *others = inner.items()
        if payload and not others:
            return reworded(("record", {label: (True, payload)}, False))
        return kind, {k: t and reworded(t) for k, t in inner.items()}, None
    if kind == "tagged" and len(inner) == 1:
        [(label, (_, fields, is_open))] = inner.items()
        return reworded(("record", fields | {extra: (True, ("choice", {label: None}, None))}, is_open))
    if kind == "record":
        fields = {k: (needed, reworded(t)) for k, (needed, t) in inner.items()}
        for tag, (needed, (form, cases, _)) in fields.items():
            if needed and form == "choice" and not any(cases.values()) and rng.random() < 0.7:
                rest = {k: field for k, field in fields.items() if k != tag}
                return "tagged", dict.fromkeys(cases, (kind, rest, extra)), tag
        return kind, fields, extra
    return type


def spelled(label):
    escaped = '"%s"' % re.sub("....", r"\\u\g<0>", label.encode("utf-16-be").hex().upper())
    bare = [label] if BARE.fullmatch(label) else []
    return speller.choice([json.dumps(label), json.dumps(label, ensure_ascii=False), escaped] + bare * 3)


def source(type, side):
    kind, inner, extra = type
    if kind == "list":
        return "[%s](%d..%d)" % (source(inner, side), *extra)
    if kind == "record":
        fields = [f"{spelled(k)}{'' if needed else '?'}: {source(t, side)}" for k, (needed, t) in inner.items()]
        return "{%s}" % ", ".join(fields + ["..."] * extra)
    if kind == "choice":
        return "<%s>" % " | ".join(spelled(k) + (f": {source(t, side)}" if t else "") for k, t in inner.items())
    if kind == "tagged":
        return source(("choice", inner, None), side) + f" by {spelled(extra)}"
    if kind == "map":
        return "{*: %s}" % source(inner, side)
    if kind == "or null":
        return "null" if (written := source(inner, side)) == "null" else f"{written} or null"
    if kind == "decimal":
        return f"decimal({extra}, {inner[0]:f}..{inner[1]:f})"
    if kind == "name":
        return f"{side}@{inner}"
    return kind + ("(%d..%d)" % inner if inner else "")


def allows(types, expected, value, is_reader, aliases=0):
    kind, inner, extra = expected
    fits = lambda part, of: allows(types, of, part, is_reader)
    if kind == "name":
        return aliases <= NAMES and allows(types, types[inner], value, is_reader, aliases + 1)
    if kind in ("null", "or null"):
        return value is None or kind == "or null" and allows(types, inner, value, is_reader, aliases)
    if kind == "decimal":
        return type(value) in (int, Decimal) and inner[0] <= value <= inner[1] and value * 10**extra % 1 == 0
    if kind == "bool":
        return type(value) is bool
    if kind == "int":
        return type(value) is int and inner[0] <= value <= inner[1]
    if kind == "text":
        return type(value) is str and inner[0] <= len(value) <= inner[1]
    if kind == "list":
        return type(value) is list and extra[0] <= len(value) <= extra[1] and all(fits(v, inner) for v in value)
    if kind == "choice" and type(value) is str:
        return value in inner and inner[value] is None
    if type(value) is not dict:
        return False
    if kind == "choice":
        return len(value) == 1 and all(inner.get(k) and fits(v, inner[k]) for k, v in value.items())
    if kind == "map":
        return all(fits(v, inner) for v in value.values())
    if kind == "tagged":
        rest = {k: v for k, v in value.items() if k != extra}
        return any(value.get(extra) == k and fits(rest, case) for k, case in inner.items())
    has_required = all(k in value for k, (needed, _) in inner.items() if needed)
    return has_required and all(fits(v, inner[k][1]) if k in inner else extra and is_reader for k, v in value.items())


def sample(labels, types, type, depth=8):
    """Returns a message of that type, or raises OverflowError if this try went too deep."""
    kind, inner, extra = type
    if depth == 0:
        raise OverflowError
    part = lambda of: sample(labels, types, of, depth - 1)
    if kind == "name":
        return part(types[inner])
    if kind == "list":
        return [part(inner) for _ in range(rng.randint(extra[0], min(extra[1], 4)))]
    if kind == "record":
        return {k: part(t) for k, (needed, t) in inner.items() if needed or rng.random() < 0.5}
    if kind == "choice":
        label, payload = rng.choice(list(inner.items()))
        return {label: part(payload)} if payload else label
    if kind == "tagged":
        label, case = rng.choice(list(inner.items()))
        return {extra: label} | part(case)
    if kind == "map":
        return {k: part(inner) for k in labels + ["", "a key"] if rng.random() < 0.3}
    if kind in ("null", "or null"):
        return part(inner) if inner and rng.random() < 0.7 else None
    if kind == "decimal":
        number = min(inner[1], rng.choice(inner) + Decimal(rng.randrange(2)).scaleb(-extra))
        return number if number % 1 else int(number)
    return kind == "bool" or (rng.choice(inner) if kind == "int" else "a" * rng.choice(inner))


def steps_of(at):
    """Yields the keys and indexes of a position, each of which has just one right form."""
    assert at[0] == "$", at
    rest = at[1:]
    while rest:
        if rest[0] == ".":
            step = BARE.match(rest, 1)[0]
            rest = rest[1 + len(step):]
        else:
            step, end = json.JSONDecoder().raw_decode(rest, 1)
            assert rest[0] + rest[end] == "[]" and (step == 0 or not BARE.fullmatch(step)), at
            rest = rest[end + 1:]
        yield step


def followed(types, value, at):
    """Returns the reader's type at that position of a message, and the value that's there."""
    expected = types[0]
    for step in steps_of(at):
        while expected[0] in ("name", "or null"):
            expected = types[expected[1]] if expected[0] == "name" else expected[1]
        kind, inner, extra = expected
        if kind == "tagged":
            expected = ("choice", dict.fromkeys(inner), None) if step == extra else inner[value[extra]][1][step][1]
        else:
            expected = inner[step][1] if kind == "record" else inner[step] if kind == "choice" else inner
        value = value[step]
    return expected, value


def judge(labels, verdict, sender, reader):
    assert verdict["readable"] == ("incompatibilities" not in verdict), verdict
    for each in verdict.get("incompatibilities", []):
        assert allows(sender, sender[0], each["example"], False), (each, sender)
        assert not allows(reader, reader[0], each["example"], True), (each, reader)
        assert not allows(reader, *followed(reader, each["example"], each["at"]), True), (each, reader)
    for _ in range(30 * verdict["readable"]):
        try:
            message = sample(labels, sender, sender[0])
        except OverflowError:
            continue
        assert "sends_nothing" not in verdict and allows(reader, reader[0], message, True), (message, reader)
    return verdict["readable"]


def judge_random_versions(labels, seed):
    rng.seed(seed)
    speller.seed(seed + 1)
    versions = {}
    for partner in range(PARTNERS):
        if partner % 10 == 0:
            versions[f"ours{partner // 10}"] = ours = [any_type(labels, 3) for _ in range(NAMES)]
        versions[f"partner{partner}"] = [changed(labels, type) for type in ours]
    versions |= {f"reworded/{side}": list(map(reworded, types)) for side, types in versions.items()}
    versions |= {f"respelled/{side}": types for side, types in versions.items()}

    client = Client({
        f"{side}@{index}": source(type, side) for side, types in versions.items() for index, type in enumerate(types)
    })
    for partner in range(PARTNERS):
        client.start(partner, "compare", ours=f"ours{partner // 10}@0", theirs=f"partner{partner}@0")

    replies = [client.next_reply() for _ in range(PARTNERS)]
    assert sorted(reply["id"] for reply in replies) == list(range(PARTNERS))

    for reply in replies:
        ours, theirs = f"ours{reply['id'] // 10}@0", f"partner{reply['id']}@0"
        assert client.call("compare", ours=theirs, theirs=f"reworded/{theirs}")["result"]["compatible"], theirs
        again = client.call("compare", ours=f"reworded/{ours}", theirs=f"reworded/{theirs}")["result"]
        for direction in ["they_read_ours", "we_read_theirs"]:
            assert again[direction]["readable"] == reply["result"][direction]["readable"], (again, reply)
        again = client.call("compare", ours=f"respelled/{ours}", theirs=f"respelled/{theirs}")["result"]
        assert again == reply["result"], (again, reply)

    assert len(client.asked) == len(set(client.asked))

    readable = []
    for reply in replies:
        ours, theirs = versions[f"ours{reply['id'] // 10}"], versions[f"partner{reply['id']}"]
        result = reply["result"]
        readable += [judge(labels, result["they_read_ours"], ours, theirs), judge(labels, result["we_read_theirs"], theirs, ours)]
        assert result["compatible"] == all(readable[-2:])

    assert min(readable.count(True), readable.count(False)) > PARTNERS // 4, readable.count(True)


def plain_labels():
    judge_random_versions(["a", "b", "c"], seed=1)


def labels_that_examples_would_use():
    judge_random_versions(["", "*", "a"], seed=3)


def labels_that_need_escapes():
    judge_random_versions(['"].#\\', "\0/\n", "é😀"], seed=5)


run(plain_labels, labels_that_examples_would_use, labels_that_need_escapes)
