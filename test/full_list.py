#!/usr/bin/env python3
"""Gives the built server the longest list that it allows, and has four callers work it at once."""
import json, os, re, subprocess, time, uuid
from concurrent.futures import ThreadPoolExecutor
from pathlib import Path
from urllib import error, request

URL = os.environ["URL"].rstrip("/")
PASSWORD = "a-long-test-password"
PROSPECTS = 5000
CALLS_EACH = 51


def client():
    """Returns a function that calls the server, with cookies of its own."""
    opener = request.build_opener(request.ProxyHandler({}), request.HTTPCookieProcessor())

    def call(export, **arguments):
        headers = {
            "content-type": "application/json",
            "origin": URL,
            "idempotency-key": str(uuid.uuid4()),
        }
        body = json.dumps(arguments, ensure_ascii=False).encode()
        with opener.open(request.Request(f"{URL}/_calls/{export}", body, headers), timeout=60) as reply:
            return json.loads(reply.read() or "null")

    return call


def wait_for_log(pattern, count):
    """Returns the latest match, once the server has logged this many."""
    for _ in range(600):
        found = re.findall(pattern, Path("server.log").read_text())
        if len(found) >= count:
            return found[-1]
        time.sleep(0.1)
    raise TimeoutError(f"the server didn't log {pattern}")


def signed_in(name):
    call = client()
    call("account/sign_in", email=f"{name}@example.com", password=PASSWORD)
    return call


def invited(lead, number):
    name = f"caller{number}"
    lead("people/invite", name=name, email=f"{name}@example.com", role="caller")
    code = wait_for_log(r"/reset#([\w.-]+)", number)
    client()("reset/set_password", code=code, password=PASSWORD)
    return signed_in(name)


def longest_contact(number):
    wide = "\U00020bb7"  # This takes four bytes.
    return {"name": wide * 100, "phone": f"{number:040}", "company": wide * 100, "note": wide * 500}


def make_calls(caller, campaign):
    for _ in range(CALLS_EACH):
        prospect = caller("desk/take_next", id=campaign)
        caller("call_log/log", id=campaign, prospect_id=prospect, calls_seen=0, outcome="yes", note="")


def check_list_is_full(lead, campaign):
    """The limit counts those who are already listed, but not a duplicate that's skipped."""
    assert lead("prospects/add", id=campaign, contacts=[longest_contact(0)]) == 0
    try:
        lead("prospects/add", id=campaign, contacts=[longest_contact(PROSPECTS)])
    except error.HTTPError as refusal:
        assert "up to 5,000 prospects" in refusal.read().decode()
    else:
        raise AssertionError("a full list took one more")


def check():
    wait_for_log("listening", 1)
    lead = signed_in("admin")
    pitch = {"title": "Hello", "script": "Hello there."}
    terms = {"a": pitch, "b": pitch, "waiting_days": 365}
    campaign = lead("campaigns/create", written={"name": "Full list", "terms": terms})
    contacts = [longest_contact(number) for number in range(PROSPECTS)]
    assert lead("prospects/add", id=campaign, contacts=contacts) == PROSPECTS
    check_list_is_full(lead, campaign)
    lead("campaigns/open", id=campaign, seen=terms)

    callers = [invited(lead, number) for number in range(1, 5)]
    with ThreadPoolExecutor() as pool:
        list(pool.map(lambda caller: make_calls(caller, campaign), callers))

    listed = lead("prospects/list", id=campaign)
    assert len(listed) == PROSPECTS
    assert sum(prospect["progress"] == "running" for prospect in listed) == 4 * CALLS_EACH
    results = lead("results/of_campaign", id=campaign)
    assert [results["sides"][version]["counted"]["total"] for version in "ab"] == [0, 0]
    totals = [sorted(it["sides"][version]["running"]["total"] for version in "ab") for it in results["callers"]]
    assert totals == [[25, 26]] * 4


settings = {**os.environ, "ADMIN_EMAIL": "admin@example.com", "ADMIN_PASSWORD": PASSWORD, "SMTP": "log"}
with open("server.log", "w") as log:
    server = subprocess.Popen([os.environ["PROGRAM"]], env=settings, stdout=log, stderr=log)
    try:
        check()
    finally:
        server.kill()
        server.wait()
