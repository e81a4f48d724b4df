#!/usr/bin/env python3
"""Runs the built server, for what a simulation can't show: real sockets, real time and the largest
sizes."""
import decimal
import functools
import itertools
import json
import random
import socket
import time
from fractions import Fraction

from harness import (
    MAX_CANDIDATES, MAX_LINE_SIZE, MAX_OPEN_KINSHIPS, MAX_OPEN_SEARCHES, MAX_RUNNING_KINSHIPS,
    Client, clone, cross, founder, population, request_line, running_server, scored,
    selfed, ticks_used,
)

RYE = population([60] * 40 + [MAX_CANDIDATES])


@functools.cache
def rye_kinship(a, b):
    a, b = max(a, b), min(a, b)
    if RYE[a]["origin"] == "founder":
        return Fraction(a == b, 2)
    seed, pollen = int(RYE[a]["seed"]), int(RYE[a]["pollen"])
    if a == b:
        return (1 + rye_kinship(seed, pollen)) / 2
    return (rye_kinship(seed, b) + rye_kinship(pollen, b)) / 2


def a_deep_search_agrees_with_python_and_outlasts_a_half_close():
    client, plants = Client(), RYE[-100:]
    pairs = itertools.combinations([plant["name"] for plant in plants], 2)
    kinships = {(a, b): rye_kinship(int(a), int(b)) for a, b in pairs}
    median = sorted(kinships.values())[len(kinships) // 2]
    client.send(1, "search", pedigree="rye", candidates=scored(plants), below=str(median))
    client.socket.shutdown(socket.SHUT_WR)

    found = client.receive_through("done")[:-1]
    expected = [(a, b, str(kinship)) for (a, b), kinship in kinships.items() if kinship < median]
    assert sorted((pair["a"], pair["b"], pair["kinship"]) for pair in found) == sorted(expected)
    assert client.lines.read() == b""


def a_half_close_cancels_a_paused_search():
    client = Client()
    client.send(1, "search", pedigree="rye", candidates=scored(RYE[:3]), below="1", count=1)
    client.socket.shutdown(socket.SHUT_WR)
    assert [json.loads(line)["reply"] for line in client.lines] == ["pair", "paused", "canceled"]


def a_search_replies_as_if_its_client_had_rounded_the_scores():
    def replies(scores):
        candidates = ",".join(f'{{"score": {s} , "name": "{n}"}}' for n, s in enumerate(scores))
        line = request_line(1, "search", pedigree="rye", candidates=[], below="1/8", count=2_000)
        client = Client()
        client.socket.sendall(line.replace(b"[]", f"[{candidates}]".encode()))
        return client.receive_through("paused")

    def rounded(score):
        return decimal.Decimal(score).quantize(decimal.Decimal("1e-6"), decimal.ROUND_HALF_UP)

    # Many of these tie once they're rounded, and the first nearly fills the line.
    rng = random.Random(1)
    scores = ["0.0001004" + "9" * (MAX_LINE_SIZE - 600_000)]
    scores += [repr(rng.randrange(-600, 600) / 6e6) for _ in range(MAX_CANDIDATES - 1)]
    assert replies(scores) == replies(map(rounded, scores))


def questions_and_a_cancel_pass_the_largest_search():
    for below in ["1", "0"]:  # One sends 50 million pairs, and the other rejects as many.
        client, candidates = Client(), scored(RYE[-MAX_CANDIDATES:])
        client.send(1, "search", pedigree="rye", candidates=candidates, below=below)
        for _ in range(5):
            client.send(2, "kinship", pedigree="rye", a="100", b="101")
            assert all(reply["reply"] == "pair" for reply in client.receive_through("kinship")[:-1])
        client.send(1, "cancel")
        assert all(reply["reply"] == "pair" for reply in client.receive_through("canceled")[:-1])


def a_quick_question_passes_as_many_slow_ones_as_may_be_open():
    client, slow = Client(), range(1, MAX_OPEN_KINSHIPS)
    client.upload("slow", population([130] * 30))
    for id in slow:
        client.send(id, "kinship", pedigree="slow", a="3898", b="3899")
    client.send(0, "kinship", pedigree="slow", a="0", b="1")
    passed = client.cancel_after_reply_to(0, slow)
    assert passed > len(slow) - MAX_RUNNING_KINSHIPS, passed


def questions_pass_searches_that_are_still_being_traced():
    # Each search traces 10,000 selfed lines, which is nearly all of the pedigree.
    client, searches = Client(), range(1, MAX_OPEN_SEARCHES + 1)
    plants = population([60, MAX_CANDIDATES])
    plants += [selfed(n, n - MAX_CANDIDATES) for n in range(len(plants), 190_060)]
    clones = [clone(n, n - 1) for n in range(190_060, 192_060)]
    crosses = [cross(n, n - 1, n - 3_000) for n in range(192_060, 192_660)]
    client.upload("lines", plants + clones + crosses)
    search = {"pedigree": "lines", "candidates": scored(plants[-MAX_CANDIDATES:]), "below": "1"}
    requests = b"".join(request_line(id, "search", count=1, **search) for id in searches)

    for plant in ["1", "192059", "192659"]:  # quick, medium, and traced on a helper thread
        client.socket.sendall(requests)
        client.send(0, "kinship", pedigree="lines", a="0", b=plant)
        passed = client.cancel_after_reply_to(0, searches)
        assert passed >= 10, passed  # A busy machine may finish a few traces while the lines are read.


def a_search_of_two_million_inbred_pairs_fits_in_memory():
    client, lines = Client(), 2_000
    plants = population([60, lines])
    plants += [selfed(n, n - lines) for n in range(len(plants), len(plants) + 6 * lines)]
    client.upload("inbred", plants)
    reply = client.ask("search", pedigree="inbred", candidates=scored(plants[-lines:]), below="0")
    assert reply["reply"] == "done", reply


def a_line_may_be_as_long_as_the_limit_and_no_longer():
    client, request = Client(), b'{"id":1,"call":"kinship","pedigree":"rye","a":"0","b":"0"}'
    client.socket.sendall(request.ljust(MAX_LINE_SIZE) + b"\n")
    assert client.receive()["kinship"] == "1/2"
    client.socket.sendall(request.ljust(MAX_LINE_SIZE + 1) + b"\n")
    assert client.receive() == {"reply": "closing", "reason": "line_too_long"}


def a_last_line_with_no_line_break_is_not_run():
    client, upload = Client(), request_line(1, "upload", pedigree="cut", plants=[founder("A")])
    client.socket.sendall(upload.rstrip())
    client.socket.shutdown(socket.SHUT_WR)
    assert client.lines.read() == b""
    assert Client().ask("kinship", pedigree="cut", a="A", b="A")["reason"] == "no_such_pedigree"


def goes_idle(server):
    """Whether it stops using the processor within ten seconds."""
    for _ in range(20):
        before = ticks_used(server)
        time.sleep(0.5)
        if ticks_used(server) == before:
            return True
    return False


def start_silent_search(client):
    client.send(1, "search", pedigree="rye", candidates=scored(RYE[-MAX_CANDIDATES:]), below="0")


def start_paused_search(client):
    client.send(2, "search", pedigree="rye", candidates=scored(RYE[:3]), below="1", count=1)
    client.receive_through("paused")


def start_streaming_search(client):
    client.send(3, "search", pedigree="rye", candidates=scored(RYE[-MAX_CANDIDATES:]), below="1")


def start_slow_kinships(client):
    client.upload("wider", population([400] * 50))
    for id in range(MAX_OPEN_KINSHIPS):
        client.send(id, "kinship", pedigree="wider", a="19998", b="19999")


def close_in_two_steps(client):
    client.socket.shutdown(socket.SHUT_WR)
    time.sleep(0.2)
    client.close()


def every_call_stops_however_its_client_leaves(server):
    calls = [start_silent_search, start_paused_search, start_streaming_search, start_slow_kinships]
    for start, leave in itertools.product(calls, [Client.close, close_in_two_steps]):
        client = Client()
        start(client)
        leave(client)
        assert goes_idle(server), (start.__name__, leave.__name__)


def a_shutdown_does_not_wait_for_a_half_closed_client(server):
    client = Client()
    start_silent_search(client)
    start_paused_search(client)
    client.socket.shutdown(socket.SHUT_WR)
    client.receive_through("canceled")  # So the server has seen the close.
    server.terminate()
    assert server.wait(2.5) == 0  # The listener would give up on it after 3 s.
    assert client.receive() == {"reply": "closing", "reason": "shutting_down"}


# The server is killed after this upload, so the rest also shows that it was kept.
with running_server():
    Client().upload("rye", RYE)

with running_server() as server:
    a_deep_search_agrees_with_python_and_outlasts_a_half_close()
    a_half_close_cancels_a_paused_search()
    a_search_replies_as_if_its_client_had_rounded_the_scores()
    questions_and_a_cancel_pass_the_largest_search()
    a_quick_question_passes_as_many_slow_ones_as_may_be_open()
    questions_pass_searches_that_are_still_being_traced()
    a_search_of_two_million_inbred_pairs_fits_in_memory()
    a_line_may_be_as_long_as_the_limit_and_no_longer()
    a_last_line_with_no_line_break_is_not_run()
    server.terminate()
    assert server.wait(30) == 0

with running_server() as server:
    every_call_stops_however_its_client_leaves(server)
    a_shutdown_does_not_wait_for_a_half_closed_client(server)
