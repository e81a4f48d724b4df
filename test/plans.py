#!/usr/bin/env python3
"""Asks the built server for plans that take real time."""
import concurrent.futures
import itertools
import random
from fractions import Fraction

from harness import (
    MAX_CANDIDATES, Client, check_on_a_new_server, clone, cross, founder, population, run_checks,
    scored, selfed,
)

WIDE = population([300] * 40)
SLOW_PAIR = [plant["name"] for plant in WIDE[-2:]]
BESIDE = [founder(name) for name in "ABCDX"] + [cross("E", "A", "B"), cross("V", "C", "D")]
SIBLINGS = [cross(n, "A", "B") for n in range(MAX_CANDIDATES)]


def slow_plan(pedigree, **fields):
    """Its first cross takes seconds, unless both of SLOW_PAIR are made founders."""
    Client().upload(pedigree, WIDE + BESIDE)
    candidates = scored(WIDE[-2:] + BESIDE[:2])
    return dict(pedigree=pedigree, candidates=candidates, below="1", crosses=2, uses=1, **fields)


def expect_silent_turns(client, pedigree):
    """One search outlasts the plan's trace, and the plan has turns among the other's. The pedigree
    has to have WIDE's plants."""
    for plants in [WIDE[-1:], WIDE[:300]]:
        reply = client.ask("search", pedigree=pedigree, candidates=scored(plants), below="0")
        assert reply["reply"] == "done", reply


def last_reply(client):
    while (reply := client.receive())["reply"] == "restarted":
        pass
    return {**reply, "id": 0}


@check_on_a_new_server()
def a_plan_restarts_for_the_plants_that_it_names_and_their_ancestors_and_no_others():
    changes = [
        ("correct", selfed("E", "A"), False),
        ("correct", selfed("C", "D"), True),
        ("upload", cross("New", "A", "X"), False),
        ("correct", clone("X", "A"), True),
        ("correct", founder("B"), False),
        ("correct", selfed("A", "D"), True),
    ]

    # The second is on its way to a `cannot_fix`, until X becomes a clone of a candidate.
    barring = slow_plan("barring", barred=[["X", "B"], ["V", "B"]])
    fixing = slow_plan("fixing", fixed=[SLOW_PAIR, ["X", "B"]], barred=[["V", "B"]])
    for plan, missing in [(barring, 1), (fixing, 0)]:
        client, owner, pedigree = Client(), Client(), plan["pedigree"]
        client.send(1, "plan", **plan)
        expect_silent_turns(client, pedigree)
        for call, plant, restarts in changes:
            assert owner.ask(call, pedigree=pedigree, plants=[plant])["reply"] == "saved"
            if restarts:
                assert client.receive() == {"reply": "restarted", "id": 1}, plant
            expect_silent_turns(client, pedigree)

        owner.ask("correct", pedigree=pedigree, plants=[founder(name) for name in SLOW_PAIR])
        reply = last_reply(client)
        assert reply == owner.ask("plan", **plan) and reply["missing"] == missing, reply


@check_on_a_new_server()
def plans_that_race_with_corrections_from_several_tools_end_up_as_a_new_one_would():
    plan, clients = slow_plan("raced", barred=[["X", "D"]]), [Client() for _ in range(3)]
    for client in clients:
        client.send(1, "plan", **plan)

    def correct(plant):
        return Client().ask("correct", pedigree="raced", plants=[plant])["revision"]

    # The plans can't end until both of SLOW_PAIR are corrected, which is done last.
    with concurrent.futures.ThreadPoolExecutor() as tools:
        assert sorted(tools.map(correct, [clone("X", "A"), clone("D", "B")])) == [3, 4]
        assert sorted(tools.map(correct, map(founder, SLOW_PAIR))) == [5, 6]

    expected = Client().ask("plan", **plan)
    assert (expected["missing"], expected["revision"]) == (1, 6), expected
    assert [last_reply(client) for client in clients] == [expected] * 3


def summary(plan):
    crosses = [(int(pair["a"]), int(pair["b"]), pair["kinship"]) for pair in plan["crosses"]]
    return crosses, plan["missing"], plan["group_kinship"]


@check_on_a_new_server()
def the_most_crosses_are_chosen_from_the_most_candidates():
    Client().upload("founders", population([MAX_CANDIDATES]))
    candidates = [{"name": str(n), "score": MAX_CANDIDATES - n} for n in range(MAX_CANDIDATES)]
    plan = Client().ask_within_ten_seconds(
        "plan", pedigree="founders", candidates=candidates, below="1/8", crosses=1_000, uses=1
    )
    assert summary(plan) == ([(n, n + 1, "0/1") for n in range(0, 2_000, 2)], 0, "1/4000")


@check_on_a_new_server()
def a_full_family_ends_a_plan_soon():
    Client().upload("siblings", BESIDE + SIBLINGS)
    candidates = [{"name": plant["name"], "score": 1} for plant in SIBLINGS]
    for family_uses in [4, 5]:  # With 5, each plant still has a place, but no pair has two.
        plan = Client().ask_within_ten_seconds(
            "plan", pedigree="siblings", candidates=candidates, below="1/2", crosses=30, uses=1,
            family_uses=family_uses,
        )
        assert summary(plan) == ([(0, 1, "1/4"), (2, 3, "1/4")], 28, "5/16")


@check_on_a_new_server()
def the_largest_request_is_answered():
    def name(number):
        return str(number).zfill(100)

    plants, rng = population([60] * 40 + [MAX_CANDIDATES]), random.Random(1)
    plants = [{k: v if k == "origin" else name(v) for k, v in plant.items()} for plant in plants]
    Client().upload("long", plants)
    candidates = [{**candidate, "uses": 1} for candidate in scored(plants[-MAX_CANDIDATES:])]
    names = [candidate["name"] for candidate in candidates]
    barred = [names[n : n + 2] for n in range(0, 200, 2)]
    barred += [rng.sample(names[200:-2_000], 2) for _ in range(9_900)]
    fixed = [names[n : n + 2] for n in range(8_000, 10_000, 2)]

    for promised, rest in [(fixed, []), (fixed[2:], [[names[0], names[2]], [names[1], names[3]]])]:
        reply = Client().ask(
            "plan", pedigree="long", candidates=candidates, below="1", crosses=1_000, uses=1_000,
            family_uses=2_000, fixed=promised, barred=barred,
        )
        assert [[pair["a"], pair["b"]] for pair in reply["crosses"]] == promised + rest


@check_on_a_new_server()
def a_deep_group_kinship_is_the_mean_of_what_questions_give():
    client, plants = Client(), population([20] * 60)
    client.upload("deep", plants)
    plan = client.ask(
        "plan", pedigree="deep", candidates=scored(plants[-50:]), below="1", crosses=7, uses=2
    )
    places = [pair[side] for pair in plan["crosses"] for side in "ab"]
    kinships = [
        Fraction(client.ask("kinship", pedigree="deep", a=a, b=b)["kinship"])
        for a, b in itertools.product(places, places)
    ]
    assert plan["group_kinship"] == str(sum(kinships) / 14**2)


@check_on_a_new_server()
def questions_and_a_cancel_pass_a_plan_that_tries_every_pair():
    client, candidates = Client(), scored(SIBLINGS)
    clones = [clone("C0", "A")] + [clone(f"C{n + 1}", f"C{n}") for n in range(5_000)]
    client.upload("siblings", BESIDE + SIBLINGS + clones)
    client.upload("wide", WIDE)
    plan = dict(pedigree="siblings", candidates=candidates, below="1/4", crosses=1, uses=1)
    client.send(1, "plan", **plan)
    expect_silent_turns(client, "wide")
    for plant in ["A", "C5000"]:  # quick, and medium
        assert client.ask("kinship", pedigree="siblings", a=plant, b="B")["kinship"] == "0/1"
    client.send(1, "cancel")
    assert client.receive() == {"reply": "canceled", "id": 1}


run_checks()
