#!/usr/bin/env python3
"""Tests clients that close their sending side, as in `nc < calls`."""
import json
import socket

from harness import NOT_A_REQUEST, NOT_JSON, Client, call_line, run


def replies_to(calls):
    client = Client()
    client.socket.sendall(calls)
    client.socket.shutdown(socket.SHUT_WR)
    return [json.loads(reply) for reply in client.lines]


def a_last_line_with_no_newline():
    calls = call_line(1, "define", name="flag", definition="bool") + b"\n" + call_line(2, "compare", ours="flag", theirs="flag")
    assert [reply["id"] for reply in replies_to(calls) if "result" in reply] == [1, 2]


def blank_lines_in_a_file_of_calls():
    defines = [call_line(id, "define", name=f"name{id}", definition="int") for id in range(2)]
    compares = [call_line(id, "compare", ours="name0", theirs="name1") for id in range(2, 52)]
    replies = replies_to(b"\n".join([b"", *defines, b"\t\r", *compares, b"", b"  "]))
    assert all("result" in reply for reply in replies), replies
    assert sorted(reply["id"] for reply in replies) == list(range(52))


def the_longest_blank_line():
    for ending in [b"", b"\n", b"\r\n"]:
        longest = b" " * (1 << 20) + ending
        assert replies_to(longest) == []
        for extra in [b" ", b"  "]:
            assert [reply["error"]["code"] for reply in replies_to(extra + longest)] == [NOT_A_REQUEST]


def input_that_ends_anywhere():
    """Each whole call gets its result, a part of one gets an error, and a blank line gets nothing."""
    Client().define(flag="bool")
    lines = [
        call_line(0, "compare", ours="flag", theirs="flag"),
        call_line(1, "define", name="count", definition="int"),
        call_line(2, "compare", ours="flag", theirs="count"),
    ]
    for ending in [b"\n", b"\r\n", b"\n\n \t\r \r\n"]:
        calls = ending.join(lines) + ending
        for size in range(len(calls) + 1):
            sent = calls[:size].split(b"\n")
            whole = [lines.index(text.strip()) for text in sent if text.strip() in lines]
            is_cut = sent[-1].strip() not in [b"", *lines]
            replies = replies_to(calls[:size])
            assert sorted(reply["id"] for reply in replies if "result" in reply) == whole, (sent, replies)
            errors = [(reply["id"], reply["error"]["code"]) for reply in replies if "error" in reply]
            assert errors == [(None, NOT_JSON)] * is_cut, (sent, replies)


run(
    input_that_ends_anywhere,
    a_last_line_with_no_newline,
    blank_lines_in_a_file_of_calls,
    the_longest_blank_line,
)
