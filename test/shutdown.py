#!/usr/bin/env python3
"""Tests a shutdown before the last result of a client that has closed its sending side."""
import json
import socket
import time

from harness import SHUTTING_DOWN, Client, server

with server() as process:
    asked, finished = Client(), Client()
    asked.define(flag="bool")
    asked.start(1, "compare", ours="missing", theirs="flag")
    asked.receive()
    finished.start(1, "compare", ours="missing", theirs="flag")
    finished.socket.shutdown(socket.SHUT_WR)
    time.sleep(0.5)
    process.terminate()
    assert [json.loads(reply)["error"]["code"] for reply in finished.lines] == [SHUTTING_DOWN]
    process.wait(20)
