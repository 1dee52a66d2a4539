"""For the scripts that give the built server a campaign with as many prospects as it allows."""
from built_server import refusal

PROSPECTS = 5_000
WIDE = "\U00020bb7"  # This takes four bytes.


def longest_contact(number):
    return {"name": WIDE * 100, "phone": f"{number:040}", "company": WIDE * 100, "note": WIDE * 500}


def open_full_campaign(lead, contact=longest_contact, held_back=0):
    """Returns its id. `contact` makes each prospect from their number."""
    pitch = {"title": "Hello", "script": "Hello there."}
    terms = {"a": pitch, "b": pitch, "waiting_days": 365}
    campaign = lead("campaigns/create", written={"name": "Full list", "terms": terms})
    contacts = [contact(number) for number in range(PROSPECTS)]
    assert lead("prospects/add", id=campaign, contacts=contacts) == {"count": PROSPECTS, "held_back": held_back}

    # The limit counts those who are already listed, but not a duplicate that's skipped.
    assert lead("prospects/add", id=campaign, contacts=[contact(0)])["count"] == 0
    assert "up to 5,000 prospects" in refusal(lead, "prospects/add", id=campaign, contacts=[contact(PROSPECTS)])

    lead("campaigns/open", id=campaign, seen=terms)
    return campaign
