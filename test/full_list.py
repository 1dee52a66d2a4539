#!/usr/bin/env python3
"""Gives the built server the longest list that it allows, and has four callers work it at once."""
from concurrent.futures import ThreadPoolExecutor

from built_server import invited, refusal, running, signed_in

PROSPECTS = 5000
CALLS_EACH = 51


def longest_contact(number):
    wide = "\U00020bb7"  # This takes four bytes.
    return {"name": wide * 100, "phone": f"{number:040}", "company": wide * 100, "note": wide * 500}


def make_calls(caller, campaign):
    for _ in range(CALLS_EACH):
        prospect = caller("desk/take_next", id=campaign)
        caller("call_log/log", id=campaign, prospect_id=prospect, calls_seen=0, outcome="yes", note="")


def check_list_is_full(lead, campaign):
    """The limit counts those who are already listed, but not a duplicate that's skipped."""
    assert lead("prospects/add", id=campaign, contacts=[longest_contact(0)])["count"] == 0
    assert "up to 5,000 prospects" in refusal(lead, "prospects/add", id=campaign, contacts=[longest_contact(PROSPECTS)])


def check():
    lead = signed_in("admin")
    pitch = {"title": "Hello", "script": "Hello there."}
    terms = {"a": pitch, "b": pitch, "waiting_days": 365}
    campaign = lead("campaigns/create", written={"name": "Full list", "terms": terms})
    contacts = [longest_contact(number) for number in range(PROSPECTS)]
    assert lead("prospects/add", id=campaign, contacts=contacts)["count"] == PROSPECTS
    check_list_is_full(lead, campaign)
    lead("campaigns/open", id=campaign, seen=terms)

    callers = [invited(lead, number) for number in range(1, 5)]
    with ThreadPoolExecutor() as pool:
        list(pool.map(lambda caller: make_calls(caller, campaign), callers))

    listed = lead("prospects/list", id=campaign)
    assert len(listed) == PROSPECTS
    assert sum(prospect["progress"] == "running" for prospect in listed) == 4 * CALLS_EACH
    results = lead("results/of_campaign", id=campaign)
    assert [results["sides"][version]["counted"]["total"] for version in "ab"] == [0, 0]
    totals = [sorted(it["sides"][version]["running"]["total"] for version in "ab") for it in results["callers"]]
    assert totals == [[25, 26]] * 4


with running():
    check()
