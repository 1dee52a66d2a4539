#!/usr/bin/env python3
"""Starts the built server on a store from the last release that had no do-not-call list.

That release saved store_before_do_not_call.tar.gz. In its open campaign, caller1 has logged a no
for Jane Smith on version A and a yes for Raj Rao on B. Bo Ng and Ann Li aren't taken.
"""
from built_server import refusal, signed_in
from old_stores import figures, running_on_store


def check():
    lead, caller = signed_in("admin"), signed_in("caller1")
    [summary] = lead("campaigns/list")
    campaign, as_saved = summary["id"], [{"total": 1, "no": 1}, {"total": 1, "yes": 1}]
    assert lead("do_not_call/list") == [] and figures(lead("results/of_campaign", id=campaign)["sides"]) == as_saved
    assert (summary["untaken"], summary["held_back"], summary["running"] + summary["ended"]) == (2, 0, 2)
    prospects = lead("prospects/list", id=campaign)
    assert not any(it["is_do_not_call"] or it["progress"] == "held_back" for it in prospects)
    jane, _, _, ann_li = prospects
    [call] = caller("call_log/sheet", id=campaign, prospect_id=jane["id"])["history"]
    assert (call["note"], call["asked_not_to_call"]) == ("Never ring again", False)

    assert lead("do_not_call/paste", phones=["07700 900123"]) == 1
    assert [it["progress"] for it in lead("prospects/list", id=campaign)[2:]] == ["held_back", "untaken"]
    assert figures(lead("results/of_campaign", id=campaign)["sides"]) == as_saved
    assert caller("desk/take_next", id=campaign) == ann_li["id"]
    caller("call_log/log", id=campaign, prospect_id=ann_li["id"], calls_seen=0, outcome="no", note="")
    assert "nobody left" in refusal(caller, "desk/take_next", id=campaign)


with running_on_store(__file__):
    check()
