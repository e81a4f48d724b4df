#!/usr/bin/env python3
"""Uploads, corrects and removes plants at the largest sizes."""
from fractions import Fraction

from harness import (
    MAX_PLANTS_IN_CHANGE, MAX_PLANTS_IN_PEDIGREE, Client, check, check_on_a_new_server, clone,
    cross, founder, population, run_checks, running_server, selfed, shut_down,
)


@check
def the_largest_pedigree_is_answered_and_corrected_and_outlasts_a_shutdown():
    # One line of descent, in which every thousandth plant is selfed and the rest are clones.
    last = str(MAX_PLANTS_IN_PEDIGREE - 1)
    line = [founder(0)] + [
        clone(n, n - 1) if n % 1000 else selfed(n, n - 1) for n in range(1, MAX_PLANTS_IN_PEDIGREE)
    ]

    with running_server() as server:
        client = Client()
        client.upload("line", line)
        answer = client.ask("kinship", pedigree="line", a=last, b=last)
        assert Fraction(answer["kinship"]) == 1 - Fraction(1, 2**200)
        cycle = client.ask("correct", pedigree="line", plants=[cross(0, last, last)])
        assert (cycle["reason"], len(cycle["plants"])) == ("own_ancestor", MAX_PLANTS_IN_PEDIGREE)
        one_more = client.ask("upload", pedigree="line", plants=[founder("x")])
        assert one_more["reason"] == "pedigree_full"
        shut_down(server)

    with running_server():
        assert Client().ask("kinship", pedigree="line", a=last, b=last) == answer


@check
def a_removal_makes_room_in_a_full_pedigree_and_outlasts_a_kill():
    with running_server():
        client, one_more = Client(), dict(pedigree="full", plants=[founder("x")])
        client.upload("full", population([MAX_PLANTS_IN_PEDIGREE]))
        assert client.ask("upload", **one_more)["reason"] == "pedigree_full"

        names = [str(20 * n) for n in range(MAX_PLANTS_IN_CHANGE)]
        reply = client.ask_within_ten_seconds("remove", pedigree="full", plants=names)
        assert reply == {"reply": "saved", "id": 0, "revision": 21}
        client.upload("full", [founder(f"New {n}") for n in range(MAX_PLANTS_IN_CHANGE)])
        assert client.ask("upload", **one_more)["reason"] == "pedigree_full"

    with running_server():
        client = Client()
        assert client.ask("kinship", pedigree="full", a="19", b="20")["plants"] == ["20"]
        assert client.ask("kinship", pedigree="full", a="19", b="21")["revision"] == 22


@check_on_a_new_server()
def the_largest_removal_is_checked_against_the_largest_pedigree():
    client, names = Client(), [str(n).zfill(100) for n in range(MAX_PLANTS_IN_PEDIGREE)]
    plants = list(map(founder, names[:2])) + list(map(cross, names[2:], names[1:], names))
    client.upload("long", plants)

    all_but_the_last = names[-MAX_PLANTS_IN_CHANGE - 1 : -1]
    reply = client.ask_within_ten_seconds("remove", pedigree="long", plants=all_but_the_last)
    assert (reply["reason"], reply["plants"]) == ("still_needed", names[-2:])
    youngest = names[-MAX_PLANTS_IN_CHANGE:]
    reply = client.ask_within_ten_seconds("remove", pedigree="long", plants=youngest)
    assert reply["revision"] == 21


run_checks()
