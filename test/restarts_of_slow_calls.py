#!/usr/bin/env python3
"""Corrects and removes plants from under calls that take real time."""
from harness import Client, check_on_a_new_server, founder, population, run_checks, scored

WIDE = population([300] * 30)


def outlast_medium_tries(client):
    """Asks a question that's only just slow, so that those before it are running as slow ones. The
    pedigree "wide" has to have WIDE's plants."""
    assert client.ask("kinship", pedigree="wide", a="3598", b="3599")["id"] == 0


@check_on_a_new_server()
def a_correction_restarts_a_slow_kinship():
    client = Client()
    client.upload("wide", WIDE)
    client.send(1, "kinship", pedigree="wide", a="8998", b="8999")
    outlast_medium_tries(client)
    client.send(2, "correct", pedigree="wide", plants=[founder(8999)])
    replies = client.receive_through("kinship")
    assert sorted(reply["reply"] for reply in replies) == ["kinship", "restarted", "saved"]
    assert (replies[-1]["kinship"], replies[-1]["revision"]) == ("0/1", 2)


@check_on_a_new_server()
def a_restart_is_prompt_and_spares_an_unaffected_kinship():
    # Call 3 is about half the work, so it would end first if call 1 only noticed at its own end.
    client = Client()
    client.upload("wide", WIDE)
    client.send(1, "kinship", pedigree="wide", a="8996", b="8997")
    client.send(3, "kinship", pedigree="wide", a="5998", b="5999")
    outlast_medium_tries(client)
    client.send(2, "correct", pedigree="wide", plants=[founder(8997)])
    replies = [(reply["id"], reply["reply"]) for reply in (client.receive() for _ in range(4))]
    assert sorted(replies) == [(1, "kinship"), (1, "restarted"), (2, "saved"), (3, "kinship")]
    assert abs(replies.index((1, "restarted")) - replies.index((2, "saved"))) == 1, replies


@check_on_a_new_server()
def a_removal_restarts_the_slow_kinship_and_the_plan_that_have_its_plants():
    client = Client()
    client.upload("wide", WIDE + [founder("X")])
    plan = dict(candidates=scored(WIDE[-20:-2]), below="0", crosses=1, uses=1)
    client.send(1, "plan", pedigree="wide", barred=[["X", "0"]], **plan)
    client.send(2, "kinship", pedigree="wide", a="8998", b="8999")
    client.send(3, "kinship", pedigree="wide", a="8996", b="8997")
    outlast_medium_tries(client)
    assert Client().ask("remove", pedigree="wide", plants=["8999", "X"])["revision"] == 2

    replies = sorted((client.receive() for _ in range(5)), key=lambda reply: reply["id"])
    assert replies[:4] == [
        {"reply": "restarted", "id": 1},
        {"reply": "refused", "id": 1, "reason": "no_such_plant", "plants": ["X"]},
        {"reply": "restarted", "id": 2},
        {"reply": "refused", "id": 2, "reason": "no_such_plant", "plants": ["8999"]},
    ], replies
    assert (replies[4]["reply"], replies[4]["revision"]) == ("kinship", 2)


run_checks()
