// Follows the example in README.md, so that it goes on running as it's shown.
import test_tabs { css, open_tab }
import server/scenarios { checkpoint, wait }
import ./account { mailed_code, sign_in_by_form, signed_in }
import ./main { play }

const rows = """
  Name,Phone,Company
  Al Ray,415 555 0100,Harbor Dental
  Bo Lin,415 555 0101,Lin Bakery
  Cy Orr,415 555 0102,Orr Motors
  """

test "the example in README.md runs as it's shown" with scenarios, test_tabs {
  set_time_limit(120s)
  play(() => {
    admin = signed_in("admin")
    lead = admin.open_tab("/")
    lead.click("New campaign")
    lead.type("Campaign name", "Spring")
    lead.type("Days to say yes", "1")
    lead.type("Title for A", "Savings")
    lead.type("What callers say in A", "Hi [first name], could [company] pay less?")
    lead.type("Title for B", "Question")
    lead.type("What callers say in B", "Hi [first name], what slows [company] down?")
    lead.click("Create campaign")
    lead.click("Add prospects")
    lead.type("Paste your rows", rows)
    lead.click("Add 3 prospects")
    lead.click("Open to callers")
    lead.click("Open it")

    since = checkpoint()
    lead.click("People")
    lead.type("Their name", "Ann")
    lead.type("Their email", "ann@example.com")
    lead.click("Invite")
    ann = open_tab("/reset#{mailed_code("ann", since)}", browser: "private")
    ann.type("Password", "another long password")
    ann.click("Set password")
    ann.click("Sign in with it")
    sign_in_by_form(ann, "ann", "another long password")

    ann.click("Spring")
    ann.click("Take a prospect")
    (dealt, other) = if ann.is_visible("Version A: Savings") { ("a", "b") } else { ("b", "a") }
    ann.click("Said yes")
    ann.click("Log call")
    ann.close()

    lead.click("Campaigns")
    lead.click("Spring")
    expect lead.texts(css(".score p")) == ["0 of 0 said yes", "0 of 0 said yes"]
    expect lead.has_text(css(".running"), "1 prospect, with 1 early yes")
    expect lead.texts(css("tbody td:first-child")) == ["Ann"]
    address = lead.address()
    lead.close()

    wait(24h)
    later = admin.open_tab(address)
    expect later.texts(css(".version-{dealt} .score p")) == ["1 of 1 said yes", "100.0%"]
    expect later.texts(css(".version-{other} .score p")) == ["0 of 0 said yes"]
    expect later.has_text(css(".running"), "Nobody.") and later.is_visible("Too few to tell")
  })
}
