#!/usr/bin/env python3
"""Gives the built server the longest list that it allows, and has four callers work it at once."""
from concurrent.futures import ThreadPoolExecutor

from built_server import invited, running, signed_in
from full_campaign import PROSPECTS, open_full_campaign

CALLS_EACH = 51


def make_calls(caller, campaign):
    for _ in range(CALLS_EACH):
        prospect = caller("desk/take_next", id=campaign)
        caller("call_log/log", id=campaign, prospect_id=prospect, calls_seen=0, outcome="yes", note="")


def check():
    lead = signed_in("admin")
    campaign = open_full_campaign(lead)
    callers = [invited(lead, number) for number in range(1, 5)]
    with ThreadPoolExecutor() as pool:
        list(pool.map(lambda caller: make_calls(caller, campaign), callers))

    listed = lead("prospects/list", id=campaign)
    assert len(listed) == PROSPECTS
    assert sum(prospect["progress"] == "running" for prospect in listed) == 4 * CALLS_EACH
    results = lead("results/of_campaign", id=campaign)
    assert [results["sides"][version]["counted"]["total"] for version in "ab"] == [0, 0]
    totals = [sorted(it["sides"][version]["running"]["total"] for version in "ab") for it in results["callers"]]
    assert totals == [[25, 26]] * 4


with running():
    check()
