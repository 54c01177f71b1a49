"""Comparisons of `ours` with many partners, which both plain_client.py and slow/ make."""
from harness import Client


def partners_with_parts(count, parts, part):
    """Returns two libraries: partners whose fields each have a name of their own, and those names."""
    partners, their_parts = {}, {}
    for id in range(count):
        names = [f"partner{id}.part{i}" for i in range(parts)]
        partners[f"partner{id}"] = "{%s}" % ", ".join(f"f{i}?: {name}" for i, name in enumerate(names))
        their_parts |= dict.fromkeys(names, part)
    return partners, their_parts


def compare_partners(client, count):
    for id in range(count):
        client.start(id, "compare", ours="ours", theirs=f"partner{id}")


def much_to_supply(parts, fields):
    part = "{%s}" % ", ".join(f"field_{i}?: text(..80)" for i in range(fields))
    partners, their_parts = partners_with_parts(1000, parts, part)
    client = Client(partners | their_parts)
    client.define(ours="{...}")
    compare_partners(client, 1000)
    results = client.results(1000)
    assert all(results[id]["compatible"] for id in range(1000))


def many_parts():
    much_to_supply(parts=30, fields=60)


def large_parts():
    much_to_supply(parts=10, fields=200)
