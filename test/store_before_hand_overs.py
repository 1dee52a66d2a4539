#!/usr/bin/env python3
"""Starts the built server on a store from the last release that had no hand-overs.

That release saved store_before_hand_overs.tar.gz. In its open campaign, caller1 has logged undecided
for one prospect on version A and a yes for one on B. Two more are left, one is held back, and caller2
has none. slow/full_hand_over.py does the same with 5,000.
"""
from built_server import signed_in
from old_stores import figures, running_on_store


def check():
    lead, caller = signed_in("admin"), signed_in("caller1")
    [summary] = lead("campaigns/list")
    campaign = summary["id"]
    assert (summary["untaken"], summary["held_back"]) == (2, 1)
    sides = lead("results/of_campaign", id=campaign)["sides"]
    assert figures(sides) == [{"total": 1, "undecided": 1}, {"total": 1, "yes": 1}]

    def sheets():
        dealt = [it for it in lead("prospects/list", id=campaign) if it["caller"]]
        return [lead("call_log/sheet", id=campaign, prospect_id=it["id"]) for it in dealt]

    assert [(it["taken_by"], it["hand_overs"]) for it in sheets()] == [("caller1", [])] * 2

    # These two will be running even when the saved ones no longer are.
    for _ in range(2):
        prospect = caller("desk/take_next", id=campaign)
        caller("call_log/log", id=campaign, prospect_id=prospect, calls_seen=0, outcome="no", note="")

    ids, before = {it["name"]: it["id"] for it in lead("people/list")}, sheets()
    count = sum(not it["has_ended"] for it in before)
    lead("hand_overs/hand_over", id=campaign, from_id=ids["caller1"], to_id=ids["caller2"], count_seen=count)
    for was, sheet in zip(before, sheets(), strict=True):
        moved = {"caller": "caller2", "script": "It's caller2.", "hand_overs": sheet["hand_overs"][:1]}
        assert sheet == (was if was["has_ended"] else {**was, **moved})


with running_on_store(__file__):
    check()
