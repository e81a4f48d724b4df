#!/usr/bin/env python3
"""Asks the built server about one pair while it has its largest searches, or its most slow
questions."""
from harness import (
    MAX_CANDIDATES, MAX_OPEN_KINSHIPS, MAX_OPEN_SEARCHES, MAX_RUNNING_KINSHIPS, RYE, Client,
    check_on_a_new_server, clone, cross, population, request_line, run_checks, scored, selfed,
)


@check_on_a_new_server()
def questions_and_a_cancel_pass_the_largest_search():
    Client().upload("rye", RYE)
    for below in ["1", "0"]:  # One sends 50 million pairs, and the other rejects as many.
        client, candidates = Client(), scored(RYE[-MAX_CANDIDATES:])
        client.send(1, "search", pedigree="rye", candidates=candidates, below=below)
        for _ in range(5):
            client.send(2, "kinship", pedigree="rye", a="100", b="101")
            assert all(reply["reply"] == "pair" for reply in client.receive_through("kinship")[:-1])
        client.send(1, "cancel")
        assert all(reply["reply"] == "pair" for reply in client.receive_through("canceled")[:-1])


@check_on_a_new_server()
def a_quick_question_passes_as_many_slow_ones_as_may_be_open():
    client, slow = Client(), range(1, MAX_OPEN_KINSHIPS)
    client.upload("slow", population([130] * 30))
    for id in slow:
        client.send(id, "kinship", pedigree="slow", a="3898", b="3899")
    client.send(0, "kinship", pedigree="slow", a="0", b="1")
    passed = client.cancel_after_reply_to(0, slow)
    assert passed > len(slow) - MAX_RUNNING_KINSHIPS, passed


@check_on_a_new_server()
def questions_pass_searches_that_are_still_being_traced():
    # Each search traces 10,000 selfed lines, which is nearly all of the pedigree.
    client, searches = Client(), range(1, MAX_OPEN_SEARCHES + 1)
    plants = population([60, MAX_CANDIDATES])
    plants += [selfed(n, n - MAX_CANDIDATES) for n in range(len(plants), 190_060)]
    clones = [clone(n, n - 1) for n in range(190_060, 192_060)]
    crosses = [cross(n, n - 1, n - 3_000) for n in range(192_060, 192_660)]
    client.upload("lines", plants + clones + crosses)
    search = {"pedigree": "lines", "candidates": scored(plants[-MAX_CANDIDATES:]), "below": "1"}
    requests = b"".join(request_line(id, "search", count=1, **search) for id in searches)

    for plant in ["1", "192059", "192659"]:  # quick, medium, and traced on a helper thread
        client.socket.sendall(requests)
        client.send(0, "kinship", pedigree="lines", a="0", b=plant)
        passed = client.cancel_after_reply_to(0, searches)
        assert passed >= 10, passed  # A busy machine may finish a few traces while the lines are read.


run_checks()
