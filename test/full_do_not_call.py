#!/usr/bin/env python3
"""Fills the built server's do-not-call list, which holds back all but 10 of the longest campaign."""
import time

from built_server import invited, refusal, running, signed_in
from full_campaign import PROSPECTS, WIDE, open_full_campaign

LISTED, LEFT = 20_000, 10


def longest_phone(number):
    return f"{WIDE * 33}{number:07}"


def call_everyone(caller, campaign):
    """Returns their call sheets."""
    sheets, start = [], time.monotonic()
    for left in range(LEFT, 0, -1):
        assert caller("campaigns/summary", id=campaign)["untaken"] == left
        prospect = caller("desk/take_next", id=campaign)
        sheets.append(caller("call_log/sheet", id=campaign, prospect_id=prospect))
        caller("call_log/log", id=campaign, prospect_id=prospect, calls_seen=0, outcome="no", note="")

    # That leaves room for a busy machine, but not for a scan of the list for each prospect.
    assert time.monotonic() - start < 20
    assert "nobody left" in refusal(caller, "desk/take_next", id=campaign)
    return sheets


def check():
    lead = signed_in("admin")
    listed = [longest_phone(LEFT + number) for number in range(LISTED)]
    one_more = ["555 0100"]
    assert "past 20,000" in refusal(lead, "do_not_call/paste", phones=listed + one_more)
    assert lead("do_not_call/list") == []
    assert lead("do_not_call/paste", phones=listed + listed) == LISTED

    campaign, caller = open_full_campaign(lead, held_back=PROSPECTS - LEFT), invited(lead, 1)
    sheets = call_everyone(caller, campaign)
    assert sorted(int(it["contact"]["phone"]) for it in sheets) == list(range(LEFT))
    assert sorted(it["version"] for it in sheets) == ["a"] * 5 + ["b"] * 5

    assert "past 20,000" in refusal(lead, "do_not_call/paste", phones=one_more)
    assert lead("do_not_call/paste", phones=listed[:1]) == 0
    request = {"calls_seen": 1, "outcome": "no", "note": "", "asked_not_to_call": True}
    caller("call_log/log", id=campaign, prospect_id=sheets[0]["id"], **request)
    entries = lead("do_not_call/list")
    assert [it["phone"] for it in entries] == [sheets[0]["contact"]["phone"]] + listed[::-1]
    assert lead("do_not_call/paste", phones=listed[:1]) == 0

    # Lifted entries don't count toward the limit, so it takes two lifts to make room for one.
    for entry in entries[:2]:
        assert "past 20,000" in refusal(lead, "do_not_call/paste", phones=one_more)
        lead("do_not_call/lift", id=entry["id"], reason=WIDE * 200)
    assert lead("do_not_call/paste", phones=one_more) == 1


with running():
    check()
