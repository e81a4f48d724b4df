#!/usr/bin/env python3
"""Gives the built server's searches and plans little memory. slow/wide_pedigrees.py has the
full sizes."""
import itertools
import random

from harness import (
    Client, check, check_with_seeds, population, renamed, run_checks, running_server, scored,
    scored_at_random, selfed, ticks_used,
)

PLENTY = 4096


@check
def a_wide_search_and_plan_finish_in_64_mib():
    with running_server(call_memory=64):
        client, plants = Client(), population([500] * 13)
        client.upload("wide", plants)
        asked = dict(pedigree="wide", below="1/8")

        pairs, end = Client().ask_for_all("search", candidates=scored(plants[-50:]), count=30, **asked)
        assert (len(pairs), end["reply"]) == (30, "paused"), end
        assert [pairs[-1][field] for field in ["a", "b", "kinship"]] == ["6450", "6461", "148389/8388608"]

        plan = client.ask("plan", candidates=scored(plants[-500:]), crosses=30, uses=2, **asked)
        assert (plan.get("missing"), plan.get("group_kinship")) == (0, "42226049/1509949440"), plan


def drawn_populations(rng):
    """Wide or deep, one or several, and perhaps ending in selfed lines. Deep ones have kinships of
    over 64 bits."""
    plants, last = [], []
    for prefix in "ABCD"[: rng.choice([1, 2, 4])]:
        width, depth = rng.choice([(400, 12), (200, 14), (100, 25), (40, 60)])
        plants += renamed(population([width] * depth), prefix)
        for _ in range(rng.choice([0, 3])):
            plants += [selfed(plant["name"] + "s", plant["name"]) for plant in plants[-width:]]
        last += plants[-width:]
    return plants, rng.sample(last, 5) + rng.sample(plants, 1)


def least_memory_for(questions):
    for mebibytes in itertools.count(1):
        with running_server(call_memory=mebibytes):
            while questions and Client().ask("kinship", **questions[-1])["reply"] == "kinship":
                questions.pop()
        if not questions:
            return mebibytes


@check_with_seeds(8)
def a_call_whose_kinships_each_fit_gives_what_it_would_with_plenty(seed):
    pedigree, (plants, chosen) = f"fitting {seed}", drawn_populations(random.Random(seed))
    asked = dict(pedigree=pedigree, candidates=scored(chosen), below="1")

    def replies():
        client = Client()
        return client.ask_for_all("search", **asked), client.ask("plan", crosses=4, uses=2, **asked)

    with running_server(call_memory=PLENTY):
        Client().upload(pedigree, plants)
        expected = (_, end), plan = replies()
        assert (end["reply"], plan["reply"]) == ("done", "plan")

    pairs = itertools.combinations_with_replacement([plant["name"] for plant in chosen], 2)
    for_one_kinship = least_memory_for([dict(pedigree=pedigree, a=a, b=b) for a, b in pairs])
    for_records = len(plants) * 300 >> 20
    with running_server(call_memory=for_one_kinship + for_records + 1):
        found = replies()
        assert found == expected, (seed, found[0][1], found[1])


@check_with_seeds(3)
def any_search_of_2250_plants_in_30_generations_is_as_fast_in_64_mib(seed):
    """That's a sixteenth of the pairs that 9,000 plants have, and of the default memory."""
    rng, pedigree = random.Random(seed), f"timed {seed}"
    depth = rng.randint(8, 30)
    plants = population([2250 // depth] * depth)
    candidates = scored_at_random(plants[rng.randrange(500) :])

    with running_server(call_memory=PLENTY) as server:
        Client().upload(pedigree, plants)
        asked = dict(pedigree=pedigree, candidates=candidates, below="1/1000")
        expected, ticks = Client().ask_for_all("search", **asked), ticks_used(server)

    with running_server(call_memory=64) as server:
        client, allowed = Client(), ticks_used(server) + 3 * ticks
        client.send(0, "search", **asked)
        for at, reply in enumerate(expected[0] + [expected[1]]):
            assert client.receive() == reply
            assert at % 100 or ticks_used(server) <= allowed, (seed, at, len(expected[0]))
        assert ticks_used(server) <= allowed, seed


run_checks()
