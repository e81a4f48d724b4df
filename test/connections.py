#!/usr/bin/env python3
"""What only real sockets show: the longest line, and clients that close or leave."""
import itertools
import json
import socket
import time

from harness import (
    MAX_CANDIDATES, MAX_LINE_SIZE, MAX_OPEN_KINSHIPS, RYE, Client, check, check_on_a_new_server,
    client_with_rye, founder, population, request_line, run_checks, running_server, scored,
    shut_down, ticks_used,
)


@check_on_a_new_server()
def a_half_close_cancels_a_paused_search():
    client = client_with_rye()
    client.send(1, "search", pedigree="rye", candidates=scored(RYE[:3]), below="1", count=1)
    client.socket.shutdown(socket.SHUT_WR)
    assert [json.loads(line)["reply"] for line in client.lines] == ["pair", "paused", "canceled"]


@check_on_a_new_server()
def a_line_may_be_as_long_as_the_limit_and_no_longer():
    client = client_with_rye()
    request = b'{"id":1,"call":"kinship","pedigree":"rye","a":"0","b":"0"}'
    client.socket.sendall(request.ljust(MAX_LINE_SIZE) + b"\n")
    assert client.receive()["kinship"] == "1/2"
    client.socket.sendall(request.ljust(MAX_LINE_SIZE + 1) + b"\n")
    assert client.receive() == {"reply": "closing", "reason": "line_too_long"}


@check_on_a_new_server()
def a_last_line_with_no_line_break_is_not_run():
    client, upload = Client(), request_line(1, "upload", pedigree="cut", plants=[founder("A")])
    client.socket.sendall(upload.rstrip())
    client.socket.shutdown(socket.SHUT_WR)
    assert client.lines.read() == b""
    assert Client().ask("kinship", pedigree="cut", a="A", b="A")["reason"] == "no_such_pedigree"


def goes_idle(server):
    """Whether it stops using the processor within ten seconds."""
    for _ in range(20):
        before = ticks_used(server)
        time.sleep(0.5)
        if ticks_used(server) == before:
            return True
    return False


def start_silent_search(client):
    client.send(1, "search", pedigree="rye", candidates=scored(RYE[-MAX_CANDIDATES:]), below="0")


def start_paused_search(client):
    client.send(2, "search", pedigree="rye", candidates=scored(RYE[:3]), below="1", count=1)
    client.receive_through("paused")


def start_streaming_search(client):
    client.send(3, "search", pedigree="rye", candidates=scored(RYE[-MAX_CANDIDATES:]), below="1")


def start_slow_kinships(client):
    client.upload("wider", population([400] * 50))
    for id in range(MAX_OPEN_KINSHIPS):
        client.send(id, "kinship", pedigree="wider", a="19998", b="19999")


def close_in_two_steps(client):
    client.socket.shutdown(socket.SHUT_WR)
    time.sleep(0.2)
    client.close()


@check
def every_call_stops_however_its_client_leaves():
    calls = [start_silent_search, start_paused_search, start_streaming_search, start_slow_kinships]
    with running_server() as server:
        Client().upload("rye", RYE)
        for start, leave in itertools.product(calls, [Client.close, close_in_two_steps]):
            client = Client()
            start(client)
            leave(client)
            assert goes_idle(server), (start.__name__, leave.__name__)
        shut_down(server)


@check
def a_shutdown_does_not_wait_for_a_half_closed_client():
    with running_server() as server:
        client = client_with_rye()
        start_silent_search(client)
        start_paused_search(client)
        client.socket.shutdown(socket.SHUT_WR)
        client.receive_through("canceled")  # So the server has seen the close.
        server.terminate()
        assert server.wait(2.5) == 0  # The listener would give up on it after 3 s.
        assert client.receive() == {"reply": "closing", "reason": "shutting_down"}


run_checks()
