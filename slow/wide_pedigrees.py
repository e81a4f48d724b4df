#!/usr/bin/env python3
"""Searches and plans of wide pedigrees at the default memory, which take minutes in all."""
import contextlib
import pathlib
import sys
import time

sys.path.append(str(pathlib.Path(__file__).parent.parent / "test"))
from harness import (
    Client, check_on_a_new_server, population, renamed, run_checks, scored, scored_at_random,
)


def search(pedigree, candidates, below="1/8", **fields):
    with contextlib.closing(Client()) as client:
        return client.ask_for_all(
            "search", pedigree=pedigree, candidates=candidates, below=below, **fields
        )


def planned(pedigree, plants, crosses):
    return dict(pedigree=pedigree, candidates=scored(plants), below="1/8", crosses=crosses, uses=2)


@check_on_a_new_server()
def fifteen_generations_of_two_thousand_are_searched_and_planned():
    plants = population([2000] * 15)
    Client().upload("fifteen", plants)
    pairs, end = search("fifteen", scored(plants[-50:]), count=30)
    assert (len(pairs), end["reply"]) == (30, "paused"), end
    last = pairs[-1]
    assert (last["a"], last["b"], last["kinship"]) == ("29954", "29956", "1051909/536870912")

    plan = Client().ask("plan", **planned("fifteen", plants[-2000:], 30))
    assert (plan.get("missing"), plan.get("group_kinship")) == (0, "479696057/24159191040"), plan


@check_on_a_new_server()
def four_unrelated_populations_are_searched():
    populations = [renamed(population([1000] * 20), prefix) for prefix in "ABCD"]
    Client().upload("four", sum(populations, []))
    pairs, end = search("four", scored([plant for plants in populations for plant in plants[-2:]]))
    assert end["reply"] == "done", end
    assert sorted(pair["kinship"] for pair in pairs) == ["0/1"] * 24 + ["2275956135/274877906944"] * 4


@check_on_a_new_server()
def twelve_generations_of_two_thousand_take_under_a_minute():
    client, plants = Client(), population([2000] * 12)
    client.upload("twelve", plants)
    calls = [
        ("search", dict(pedigree="twelve", candidates=scored(plants[-200:]), below="1/8"), "done"),
        ("plan", planned("twelve", plants[-2000:], 1000), "plan"),
    ]

    ends = []
    for call, fields, end in calls:
        started = time.monotonic()
        client.send(1, call, **fields)
        time.sleep(1)
        client.send(2, "kinship", pedigree="twelve", a="0", b="1")
        assert all(reply["reply"] == "pair" for reply in client.receive_through("kinship")[:-1])
        while (reply := client.receive())["reply"] != end:
            assert reply["reply"] == "pair" and time.monotonic() - started < 60, reply
        assert time.monotonic() - started < 60
        ends.append(reply)

    assert ends[0]["pairs"] == 19_857
    assert (ends[1]["missing"], ends[1]["group_kinship"]) == (0, "5440292447/1677721600000")


@check_on_a_new_server()
def thirty_generations_of_three_hundred_take_under_five_minutes():
    client, plants = Client(), population([300] * 30)
    client.upload("thirty", plants)
    started = time.monotonic()
    client.send(1, "search", pedigree="thirty", candidates=scored_at_random(plants), below="1/1000")
    while (reply := client.receive())["reply"] == "pair":
        assert time.monotonic() - started < 300
    assert (reply["reply"], reply.get("pairs")) == ("done", 2_828_322), reply
    assert time.monotonic() - started < 300


run_checks()
