#!/usr/bin/env python3
"""Starts the built server on a store from the last release that let a caller owe several results.

That release saved store_with_two_owed.tar.gz. After a hand-over, caller2 has two prospects with no
result, who are Ayşe Yıldız and AYŞE YILDIZ on one number. Two more are left, and caller3 has none.
"""
from built_server import refusal, signed_in
from old_stores import figures, running_on_store


def check():
    lead, bo = signed_in("admin"), signed_in("caller2")
    [summary] = lead("campaigns/list")
    campaign = summary["id"]
    assert (summary["untaken"], summary["held_back"]) == (2, 0)
    listed = lead("prospects/list", id=campaign)
    assert [(it["contact"]["name"], it["caller"], it.get("version")) for it in listed] == [
        ("Ayşe Yıldız", "caller2", "b"),
        ("AYŞE YILDIZ", "caller2", "a"),
        ("Raj Rao", "", None),
        ("Zoë Hart", "", None),
    ]
    results = lead("results/of_campaign", id=campaign)
    [row] = results["callers"]
    assert figures(results["sides"]) == figures(row["sides"]) == [{"total": 1, "not_called": 1}] * 2
    assert (row["name"], row["unreached_a"], row["unreached_b"]) == ("caller2", 1, 1)
    assert lead("prospects/add", id=campaign, contacts=[{"name": "ayşe yildiz", "phone": "555 0100"}])["count"] == 0

    # They were given the longest waiting period, which ends on 2028-01-08. From then on, only
    # src/state.tests has a caller who was saved with two running.
    if summary["running"] < 2:
        print("The saved prospects' time has ended, so the hand-over wasn't tried.")
        return

    ids = {it["name"]: it["id"] for it in lead("people/list")}
    to_cy = {"id": campaign, "from_id": ids["caller2"], "to_id": ids["caller3"], "count_seen": 2}
    assert "Log a result" in refusal(bo, "desk/take_next", id=campaign)
    assert "Results have to be logged first" in refusal(lead, "hand_overs/hand_over", **to_cy)
    assert lead("prospects/list", id=campaign) == listed

    # He can't be handed even someone who has a result, since he'd still be left with two.
    ann = signed_in("caller1")
    ann("call_log/log", id=campaign, prospect_id=ann("desk/take_next", id=campaign), calls_seen=0, outcome="no", note="")
    to_bo = {"id": campaign, "from_id": ids["caller1"], "to_id": ids["caller2"], "count_seen": 1}
    assert "Results have to be logged first" in refusal(lead, "hand_overs/hand_over", **to_bo)

    bo("call_log/log", id=campaign, prospect_id=listed[0]["id"], calls_seen=0, outcome="not_reached", note="")
    assert "Log a result" in refusal(bo, "desk/take_next", id=campaign)
    lead("hand_overs/hand_over", **to_cy)
    assert [it["caller"] for it in lead("prospects/list", id=campaign)[:2]] == ["caller3"] * 2


with running_on_store(__file__):
    check()
