#!/usr/bin/env python3
"""Checks the pairs that the built server gives for deep pedigrees and the most candidates."""
import decimal
import functools
import itertools
import random
import socket
from fractions import Fraction

from harness import (
    MAX_CANDIDATES, MAX_LINE_SIZE, RYE, Client, check, check_on_a_new_server, population,
    request_line, run_checks, running_server, scored, selfed,
)


@functools.cache
def rye_kinship(a, b):
    a, b = max(a, b), min(a, b)
    if RYE[a]["origin"] == "founder":
        return Fraction(a == b, 2)
    seed, pollen = int(RYE[a]["seed"]), int(RYE[a]["pollen"])
    if a == b:
        return (1 + rye_kinship(seed, pollen)) / 2
    return (rye_kinship(seed, b) + rye_kinship(pollen, b)) / 2


@check
def a_deep_search_agrees_with_python_after_a_kill_and_outlasts_a_half_close():
    plants = RYE[-100:]
    pairs = itertools.combinations([plant["name"] for plant in plants], 2)
    kinships = {(a, b): rye_kinship(int(a), int(b)) for a, b in pairs}
    median = sorted(kinships.values())[len(kinships) // 2]
    with running_server():
        Client().upload("rye", RYE)

    with running_server():
        client = Client()
        client.send(1, "search", pedigree="rye", candidates=scored(plants), below=str(median))
        client.socket.shutdown(socket.SHUT_WR)
        found = client.receive_through("done")[:-1]
        assert client.lines.read() == b""

    expected = [(a, b, str(kinship)) for (a, b), kinship in kinships.items() if kinship < median]
    assert sorted((pair["a"], pair["b"], pair["kinship"]) for pair in found) == sorted(expected)


@check_on_a_new_server()
def a_search_replies_as_if_its_client_had_rounded_the_scores():
    def replies(scores):
        candidates = ",".join(f'{{"score": {s} , "name": "{n}"}}' for n, s in enumerate(scores))
        line = request_line(1, "search", pedigree="rye", candidates=[], below="1/8", count=2_000)
        client = Client()
        client.socket.sendall(line.replace(b"[]", f"[{candidates}]".encode()))
        return client.receive_through("paused")

    def rounded(score):
        return decimal.Decimal(score).quantize(decimal.Decimal("1e-6"), decimal.ROUND_HALF_UP)

    # Many of these tie once they're rounded, and the first nearly fills the line.
    rng = random.Random(1)
    scores = ["0.0001004" + "9" * (MAX_LINE_SIZE - 600_000)]
    scores += [repr(rng.randrange(-600, 600) / 6e6) for _ in range(MAX_CANDIDATES - 1)]
    Client().upload("rye", RYE)
    assert replies(scores) == replies(map(rounded, scores))


@check_on_a_new_server()
def a_search_of_two_million_inbred_pairs_fits_in_memory():
    client, lines = Client(), 2_000
    plants = population([60, lines])
    plants += [selfed(n, n - lines) for n in range(len(plants), len(plants) + 6 * lines)]
    client.upload("inbred", plants)
    reply = client.ask("search", pedigree="inbred", candidates=scored(plants[-lines:]), below="0")
    assert reply["reply"] == "done", reply


run_checks()
