#!/usr/bin/env python3
"""Asks the built server for plans that take real time."""
import concurrent.futures

from harness import Client, clone, cross, founder, population, running_server, scored, selfed

WIDE = population([300] * 40)
SLOW_PAIR = [plant["name"] for plant in WIDE[-2:]]
BESIDE = [founder(name) for name in "ABCDX"] + [cross("E", "A", "B"), cross("V", "C", "D")]


def slow_plan(pedigree, **fields):
    """Its first cross takes seconds, unless both of SLOW_PAIR are made founders."""
    Client().upload(pedigree, WIDE + BESIDE)
    candidates = scored(WIDE[-2:] + BESIDE[:2])
    return dict(pedigree=pedigree, candidates=candidates, below="1", crosses=2, uses=1, **fields)


def expect_silent_turns(client, pedigree):
    """One search outlasts the plan's trace, and the plan has turns among the other's."""
    for plants in [WIDE[-1:], WIDE[:300]]:
        reply = client.ask("search", pedigree=pedigree, candidates=scored(plants), below="0")
        assert reply["reply"] == "done", reply


def last_reply(client):
    while (reply := client.receive())["reply"] == "restarted":
        pass
    return {**reply, "id": 0}


def a_plan_restarts_for_the_plants_that_it_names_and_their_ancestors_and_no_others():
    changes = [
        ("correct", selfed("E", "A"), False),
        ("correct", selfed("C", "D"), True),
        ("upload", cross("New", "A", "X"), False),
        ("correct", clone("X", "A"), True),
        ("correct", founder("B"), False),
        ("correct", selfed("A", "D"), True),
    ]

    # The second is on its way to a `cannot_fix`, until X becomes a clone of a candidate.
    barring = slow_plan("barring", barred=[["X", "B"], ["V", "B"]])
    fixing = slow_plan("fixing", fixed=[SLOW_PAIR, ["X", "B"]], barred=[["V", "B"]])
    for plan, missing in [(barring, 1), (fixing, 0)]:
        client, owner, pedigree = Client(), Client(), plan["pedigree"]
        client.send(1, "plan", **plan)
        expect_silent_turns(client, pedigree)
        for call, plant, restarts in changes:
            assert owner.ask(call, pedigree=pedigree, plants=[plant])["reply"] == "saved"
            if restarts:
                assert client.receive() == {"reply": "restarted", "id": 1}, plant
            expect_silent_turns(client, pedigree)

        owner.ask("correct", pedigree=pedigree, plants=[founder(name) for name in SLOW_PAIR])
        reply = last_reply(client)
        assert reply == owner.ask("plan", **plan) and reply["missing"] == missing, reply


def plans_that_race_with_corrections_from_several_tools_end_up_as_a_new_one_would():
    plan, clients = slow_plan("raced", barred=[["X", "D"]]), [Client() for _ in range(3)]
    for client in clients:
        client.send(1, "plan", **plan)

    def correct(plant):
        return Client().ask("correct", pedigree="raced", plants=[plant])["revision"]

    # The plans can't end until both of SLOW_PAIR are corrected, which is done last.
    with concurrent.futures.ThreadPoolExecutor() as tools:
        assert sorted(tools.map(correct, [clone("X", "A"), clone("D", "B")])) == [3, 4]
        assert sorted(tools.map(correct, map(founder, SLOW_PAIR))) == [5, 6]

    expected = Client().ask("plan", **plan)
    assert (expected["missing"], expected["revision"]) == (1, 6), expected
    assert [last_reply(client) for client in clients] == [expected] * 3


with running_server():
    a_plan_restarts_for_the_plants_that_it_names_and_their_ancestors_and_no_others()
    plans_that_race_with_corrections_from_several_tools_end_up_as_a_new_one_would()
