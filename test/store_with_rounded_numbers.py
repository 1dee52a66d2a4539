#!/usr/bin/env python3
"""Starts the built server on a store from the last release that accepted rounded numbers.

That release saved store_with_rounded_numbers.tar.gz. It has an open campaign with two prospects on
4.47701E+11, and caller1 has taken one of them.
"""
from built_server import signed_in
from old_stores import running_on_store


def check():
    lead, caller = signed_in("admin"), signed_in("caller1")
    campaign = lead("campaigns/list")[0]["id"]
    untaken, dealt = lead("prospects/list", id=campaign)
    assert [(it["contact"]["name"], it["contact"]["phone"], it["progress"] == "untaken") for it in (untaken, dealt)] == [
        ("Dr. Jane Smith", "4.47701E+11", True),
        ("Raj Rao", "4.47701E+11", False),
    ]

    caller("call_log/log", id=campaign, prospect_id=dealt["id"], calls_seen=0, outcome="yes", note="")
    sheet = caller("call_log/sheet", id=campaign, prospect_id=dealt["id"])
    assert [call["outcome"] for call in sheet["history"]] == ["yes"]
    assert (sheet["contact"], sheet["version"]) == (dealt["contact"], dealt["version"])
    assert caller("desk/take_next", id=campaign) == untaken["id"]
    assert lead("prospects/add", id=campaign, contacts=[{"name": "Bo Ng", "phone": "07700 900123"}])["count"] == 1

    # A request isn't refused for its number's form, and marks the other prospect on that number too.
    request = {"calls_seen": 1, "outcome": "no", "note": "", "asked_not_to_call": True}
    caller("call_log/log", id=campaign, prospect_id=dealt["id"], **request)
    assert [entry["phone"] for entry in lead("do_not_call/list")] == ["4.47701E+11"]
    assert [it["is_do_not_call"] for it in lead("prospects/list", id=campaign)] == [True, True, False]


with running_on_store(__file__):
    check()
