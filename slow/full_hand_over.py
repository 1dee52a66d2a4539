#!/usr/bin/env python3
"""Has one caller take and log all of a campaign's 5,000, restarts the server, and hands them over.

Taking them is over a minute's work, so the gate doesn't run this. After `stet build`, run

    slow/full_hand_over.py tmp/main [EARLIER_BUILD]

With a second program, it's that one which saves the 5,000.
"""
import os, socket, sys, tempfile, time
from pathlib import Path

program, earlier = (str(Path(path).resolve()) for path in (sys.argv[1], sys.argv[-1]))
with socket.create_server(("127.0.0.1", 0)) as unused:
    port = unused.getsockname()[1]
os.environ.update(PORT=str(port), URL=f"http://127.0.0.1:{port}", DATA="data")
sys.path.insert(0, str(Path(__file__).resolve().parent.parent / "test"))

from built_server import invited, running, signed_in
from full_campaign import PROSPECTS, open_full_campaign


def short_contact(number):
    return {"name": f"Prospect {number}", "phone": f"555 {number:04}"}


def call_everyone():
    lead = signed_in("admin")
    campaign = open_full_campaign(lead, short_contact)
    caller, _ = invited(lead, 1), invited(lead, 2)
    for number in range(PROSPECTS):
        prospect = caller("desk/take_next", id=campaign)
        outcome = ["yes", "no", "undecided", "not_reached"][number % 4]
        caller("call_log/log", id=campaign, prospect_id=prospect, calls_seen=0, outcome=outcome, note="")
    return campaign, lead("results/of_campaign", id=campaign)


def histories(lead, campaign):
    """Returns who took each prospect, and the callers that they've been handed to."""
    listed = lead("prospects/list", id=campaign)
    sheets = [lead("call_log/sheet", id=campaign, prospect_id=it["id"]) for it in listed]
    return [(it["taken_by"], [handed["to"] for handed in it["hand_overs"]]) for it in sheets]


def hand_over(campaign, as_saved):
    lead = signed_in("admin")
    assert lead("results/of_campaign", id=campaign) == as_saved
    assert histories(lead, campaign) == [("caller1", [])] * PROSPECTS

    ids, start = {it["name"]: it["id"] for it in lead("people/list")}, time.monotonic()
    lead("hand_overs/hand_over", id=campaign, from_id=ids["caller1"], to_id=ids["caller2"], count_seen=PROSPECTS)
    print(f"The hand-over took {time.monotonic() - start:.2f} s.")


def check_moved(campaign, as_saved):
    lead = signed_in("admin")
    results = lead("results/of_campaign", id=campaign)
    [row] = results["callers"]
    assert results == {**as_saved, "callers": [{**as_saved["callers"][0], "id": row["id"], "name": "caller2"}]}
    assert [row["sides"][version]["running"]["total"] for version in "ab"] == [2500, 2500]
    assert histories(lead, campaign) == [("caller1", ["caller2"])] * PROSPECTS
    desks = [signed_in(name)("desk/mine", id=campaign)["prospects"] for name in ["caller1", "caller2"]]
    assert [len(desk) for desk in desks] == [0, PROSPECTS]


with tempfile.TemporaryDirectory() as folder:
    os.chdir(folder)
    os.environ["PROGRAM"] = earlier
    with running():
        saved = call_everyone()
    os.environ["PROGRAM"] = program
    with running():
        hand_over(*saved)
    with running():
        check_moved(*saved)
