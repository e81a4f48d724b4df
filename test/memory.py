#!/usr/bin/env python3
"""Gives the built server's searches and plans little memory. slow/wide.py has the full sizes."""
from harness import Client, population, running_server, scored


def a_wide_search_and_plan_finish_in_64_mib():
    with running_server(call_memory=64):
        client, plants = Client(), population([500] * 13)
        client.upload("wide", plants)
        asked = dict(pedigree="wide", below="1/8")

        pairs, end = Client().ask_for_all("search", candidates=scored(plants[-50:]), count=30, **asked)
        assert (len(pairs), end["reply"]) == (30, "paused"), end
        assert [pairs[-1][field] for field in ["a", "b", "kinship"]] == ["6450", "6461", "148389/8388608"]

        plan = client.ask("plan", candidates=scored(plants[-500:]), crosses=30, uses=2, **asked)
        assert (plan.get("missing"), plan.get("group_kinship")) == (0, "42226049/1509949440"), plan


a_wide_search_and_plan_finish_in_64_mib()
