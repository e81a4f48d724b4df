#!/usr/bin/env python3
"""Removes plants on the built server: at the largest sizes, and from under calls that take real
time."""
import time

from harness import (
    MAX_PLANTS_IN_CHANGE, MAX_PLANTS_IN_PEDIGREE, Client, cross, founder, population,
    running_server, scored,
)


def remove_within_ten_seconds(pedigree, names):
    started = time.monotonic()
    reply = Client().ask("remove", pedigree=pedigree, plants=names)
    assert time.monotonic() - started < 10
    return reply


def a_removal_makes_room_in_a_full_pedigree():
    client, one_more = Client(), dict(pedigree="full", plants=[founder("x")])
    client.upload("full", population([MAX_PLANTS_IN_PEDIGREE]))
    assert client.ask("upload", **one_more)["reason"] == "pedigree_full"

    reply = remove_within_ten_seconds("full", [str(20 * n) for n in range(MAX_PLANTS_IN_CHANGE)])
    assert reply == {"reply": "saved", "id": 0, "revision": 21}
    client.upload("full", [founder(f"New {n}") for n in range(MAX_PLANTS_IN_CHANGE)])
    assert client.ask("upload", **one_more)["reason"] == "pedigree_full"


def that_removal_was_kept():
    client = Client()
    assert client.ask("kinship", pedigree="full", a="19", b="20")["plants"] == ["20"]
    assert client.ask("kinship", pedigree="full", a="19", b="21")["revision"] == 22


def the_largest_removal_is_checked_against_the_largest_pedigree():
    names = [str(n).zfill(100) for n in range(MAX_PLANTS_IN_PEDIGREE)]
    plants = list(map(founder, names[:2])) + list(map(cross, names[2:], names[1:], names))
    Client().upload("long", plants)

    reply = remove_within_ten_seconds("long", names[-MAX_PLANTS_IN_CHANGE - 1 : -1])
    assert (reply["reason"], reply["plants"]) == ("still_needed", names[-2:])
    assert remove_within_ten_seconds("long", names[-MAX_PLANTS_IN_CHANGE:])["revision"] == 21


def a_removal_restarts_the_slow_kinship_and_the_plan_that_have_its_plants():
    client, plants = Client(), population([300] * 30)
    client.upload("wide", plants + [founder("X")])
    plan = dict(candidates=scored(plants[-20:-2]), below="0", crosses=1, uses=1)
    client.send(1, "plan", pedigree="wide", barred=[["X", "0"]], **plan)
    client.send(2, "kinship", pedigree="wide", a="8998", b="8999")
    client.send(3, "kinship", pedigree="wide", a="8996", b="8997")

    # This is only just slow, so by its end the others are running as slow ones.
    assert client.ask("kinship", pedigree="wide", a="3598", b="3599")["id"] == 0
    assert Client().ask("remove", pedigree="wide", plants=["8999", "X"])["revision"] == 2

    replies = sorted((client.receive() for _ in range(5)), key=lambda reply: reply["id"])
    assert replies[:4] == [
        {"reply": "restarted", "id": 1},
        {"reply": "refused", "id": 1, "reason": "no_such_plant", "plants": ["X"]},
        {"reply": "restarted", "id": 2},
        {"reply": "refused", "id": 2, "reason": "no_such_plant", "plants": ["8999"]},
    ], replies
    assert (replies[4]["reply"], replies[4]["revision"]) == ("kinship", 2)


with running_server():  # It's killed at the end of this block.
    a_removal_makes_room_in_a_full_pedigree()

with running_server():
    that_removal_was_kept()
    the_largest_removal_is_checked_against_the_largest_pedigree()
    a_removal_restarts_the_slow_kinship_and_the_plan_that_have_its_plants()
