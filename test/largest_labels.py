#!/usr/bin/env python3
"""Runs the longest labels, and the most short ones, through the built server."""
import json
import string

from harness import TOO_COMPLEX, Client, compared, run

LETTERS = string.ascii_letters + string.digits + "_-"


def quoted(label):
    return json.dumps(label, ensure_ascii=False)


def longest(number):
    return quoted(str(number).rjust(256, "😀"))


def record(fields):
    return "{%s}" % ",".join(fields)


def choice(cases):
    return "<%s>" % "|".join(cases)


def examples(result):
    return [each["example"] for each in result["they_read_ours"]["incompatibilities"]]


def long_labels_at_every_step():
    tagged = choice(map(longest, range(1000))) + " by " + longest("tag")
    result = compared(ours=record(f"{i}?:{{*:any}}" for i in range(3000)), any="text", theirs="{*: %s}" % tagged)
    assert result["they_read_ours"]["truncated"] and examples(result)[0] == {"0": {}}


def long_tags_in_the_most_cases():
    tagged = choice(a + b for a in LETTERS for b in LETTERS) + "by" + longest("tag")
    dense = record(f"{i}:{tagged}" for i in range(76))
    assert compared(ours="{a: a, b: b}", theirs="{a: c, b: d}", **dict.fromkeys("abcd", dense)) == TOO_COMPLEX


def longest_positions():
    label, client = quoted("\1" * 256), Client()
    for side in "ab":
        client.define(**{f"{side}{i}": record([f"{label}:{side}{i + 1}"]) for i in range(500)})
        client.define(**{f"{side}500": choice(f"{side}{i}" for i in range(100))})

    result = client.call("compare", ours="a0", theirs="b0")["result"]
    for direction in ["they_read_ours", "we_read_theirs"]:
        assert [each["at"] for each in result[direction]["incompatibilities"]] == ["$" + f"[{label}]" * 500] * 100


def every_short_text_taken():
    words = [quoted(chr(code)) for code in range(0x11000) if not 0xD800 <= code < 0xE000]
    texts = record(f"{i}?:text(1..1)" for i in range(50_000))
    assert examples(compared(ours=texts, theirs="{*: %s}" % choice(words)))[0] == {"0": "\U00011000"}
    assert examples(compared(ours="text(1..)", theirs=choice(words))) == ["**"]
    assert examples(compared(ours="{*: n}", n="int", theirs=record(f"{k}?:n" for k in words + ['""']))) == [{"**": 0}]


def escapes_beyond_the_quota():
    parts = dict.fromkeys("abcdef", choice('"%s%d"' % (r"\u0061" * 250, i) for i in range(550)))
    assert sum(map(len, parts.values())) > 4 << 20
    assert compared(ours="{a: a, b: b, c: c}", theirs="{a: d, b: e, c: f}", **parts)["compatible"]


run(
    long_labels_at_every_step,
    long_tags_in_the_most_cases,
    longest_positions,
    every_short_text_taken,
    escapes_beyond_the_quota,
    share_server=True,
)
