import calls { Edit, Seen }
import server/access_test { Customer }
import server/scenarios { TestClient, anonymous }
import server/two_worlds
import ./account { joined, signed_in }
import ./call_log
import ./campaigns { Setup, spring }
import ./desk { open_campaign, opened, taken_by }
import ./do_not_call { pasted }
import ./hand_overs { hand_over_as }
import ./main { play }
import ./people { id_of, invited }
import ./prospects { numbered }
import ./records { Pitch, PitchTitle, Script, Terms }

// This fails if a caller can see or change what's another's, or use what's only for leads. It finds
// each export by itself, so list here whatever the app is meant to share.
test "each route keeps users apart" with scenarios {
  set_time_limit(5m)
  access_test.run(play, set_up_users, [
    :shared("/_calls/account/join"),
    :shared("/_calls/reset/*"),
    // Every caller may see that a campaign is open, and take from it.
    :shared_reply("/_calls/campaigns/list"),
    :shared_input("/_calls/campaigns/summary /_calls/desk/*", "id"),
  ])
}

// The test above lets a `:shared` route send anything. Each of the next seven plays a scene twice,
// changing only a secret, and fails if any route then sends an outsider something different.
test "only a lead can tell what a caller's email address is" with scenarios {
  set_time_limit(5m)
  two_worlds.run(play, worlds => {
    (admin, (bo, _)) = (signed_in("admin"), invited("bo"))
    _ = worlds.secretly_either(
      owner: admin,
      outsiders: [bo, anonymous()],
      () => admin.post_call(Server.people.invite("Ann", "ann@example.com", :caller)),
      () => admin.post_call(Server.people.invite("Ann", "amy@example.com", :caller)),
    )
  })
}

// The tests can't make this request up by themselves, since its arguments have to agree.
fn try_hand_over(caller: TestClient, id: Str, from_name: Str, to_name: Str) {
  admin = signed_in("admin")
  expect hand_over_as(caller, id, id_of(admin, from_name), id_of(admin, to_name), 1) is not none
}

test "a caller can't tell who is still on the list" with scenarios {
  set_time_limit(5m)
  two_worlds.run(play, worlds => {
    ((lee, id), bo) = (opened(1), joined("bo"))
    _ = taken_by(bo, id)
    _ = worlds.secretly_either(
      owner: lee,
      outsiders: [bo, anonymous()],
      () => lee.post_call(Server.prospects.add(id, [
        Contact { name: "Keen Kim", phone: "555 0111" },
      ])),
      () => lee.post_call(Server.prospects.add(id, [
        Contact { name: "Cold Cal", phone: "555 0222" },
      ])),
    )
    try_hand_over(bo, id, "bo", "lee")
  })
}

test "a caller who hasn't taken anyone can't tell what the pitches say" with scenarios {
  set_time_limit(5m)
  two_worlds.run(play, worlds => {
    ((lee, id), bo) = (opened(1), joined("bo"))
    _ = worlds.secretly_either(
      owner: lee,
      outsiders: [bo, anonymous()],
      () => lee.post_call(Server.campaigns.update(id, Edit.of(spring, pitching("Cheap")))),
      () => lee.post_call(Server.campaigns.update(id, Edit.of(spring, pitching("Quick")))),
    )
    try_hand_over(bo, id, "bo", "lee")
  })
}

fn pitching(word: PitchTitle) -> Setup {
  pitch = Pitch {
    title: word,
    script: Script.of("We're {word}.") else panic("that's short enough"),
  }

  Setup { ..spring, terms: Terms { ..spring.terms, a: pitch, b: pitch } }
}

test "a caller can't tell what another's prospect said" with scenarios {
  set_time_limit(5m)
  two_worlds.run(play, worlds => {
    ((_, id), ann, bo) = (opened(2), joined("ann"), joined("bo"))
    (anns, _) = (taken_by(ann, id).id, taken_by(bo, id))
    _ = worlds.secretly(
      owner: ann,
      outsiders: [bo, anonymous()],
      () => ann.post_call(Server.call_log.log(id, anns, Seen.of(0), :yes, "Wants a demo")),
    )
    try_hand_over(bo, id, "ann", "bo")
  })
}

test "a former caller can't tell what a prospect said after they moved" with scenarios {
  set_time_limit(5m)
  two_worlds.run(play, worlds => {
    ((lee, id), (ann, ann_id), (bo, bo_id)) = (opened(1), invited("ann"), invited("bo"))
    moved = taken_by(ann, id).id
    expect hand_over_as(lee, id, ann_id, bo_id, 1) is none
    _ = worlds.secretly(
      owner: bo,
      outsiders: [ann, anonymous()],
      () => bo.post_call(Server.call_log.log(id, moved, Seen.of(0), :yes, "Wants a demo")),
    )
    try_hand_over(ann, id, "bo", "ann")
  })
}

test "a caller can't tell that a number is listed, unless it's a prospect's" with scenarios {
  set_time_limit(5m)
  two_worlds.run(play, worlds => {
    ((lee, id), bo) = (opened(2), joined("bo"))
    _ = taken_by(bo, id)
    _ = worlds.secretly(
      owner: lee,
      outsiders: [bo, anonymous()],
      () => lee.post_call(Server.do_not_call.paste(["555 0111"])),
    )
    try_hand_over(bo, id, "bo", "lee")
  })
}

test "a caller whose prospect is marked can't tell who listed the number, or why" with scenarios {
  set_time_limit(5m)
  two_worlds.run(play, worlds => {
    ((lee, id), ann, bo) = (opened(1), joined("ann"), joined("bo"))
    (anns, _) = (taken_by(ann, id).id, taken_by(bo, open_campaign(lee, numbered(1))))
    _ = worlds.secretly_either(
      owner: lee,
      outsiders: [bo, anonymous()],
      () => ann.post_call(Server.call_log.log(id, anns, Seen.of(0), :no, "Never again", true)),
      () => lee.post_call(Server.do_not_call.paste(["+1 415 555 0001"])),
    )
    try_hand_over(bo, id, "ann", "bo")
  })
}

// List what a lower role may use after `except`, so that a route that's added later is refused too.
const only_for_admins = """
  /_calls/people/* except /_calls/people/list /_calls/people/invite /_calls/people/withdraw
  /_calls/people/set_disabled
  """

// This is called for each of two users, on one server. If the test can't make an export work, it
// prints a line to add here, and a release waits for that.
fn set_up_users(name: Str) -> Customer {
  (user, signed_out, admin) = (joined(name), joined("old-{name}"), signed_in("admin"))
  expect signed_out.post("/_calls/sign_out", "").status() == 204
  ((clerk, _), (leaver, leaver_id)) =
    (invited("clerk-{name}", :lead), invited("left-{name}", :lead))
  give_prospect(admin, user, name)
  delete_a_draft(admin)
  _ = pasted(admin, ["555 0188"])
  Customer {
    people: [user],
    staff: [copy admin, copy clerk],  // They may see every user's data.
    staff_only: [
      "/_calls/do_not_call/*",
      "/_calls/hand_overs/*",
      "/_calls/people/*",
      "/_calls/prospects/*",
      "/_calls/results/*",
      "/_calls/campaigns/* except /_calls/campaigns/list /_calls/campaigns/summary",
    ],
    refused: [(signed_out, "/_calls/account/my_name"), (clerk, only_for_admins)],
    leavers: [(leaver, admin.new_call(Server.people.set_disabled(leaver_id, true)))],
  }
}

// Opens a campaign, and has the caller take its only prospect, who has the caller's name in theirs.
fn give_prospect(lead: TestClient, caller: TestClient, name: Str) {
  id = open_campaign(lead, [Contact { name: "Friend of {name}", phone: "555 0199" }])
  _ = taken_by(caller, id)
  _ = lead.send(Server.prospects.add(id, numbered(5)))
}

// The test can't find this request by itself, since a campaign that has a deal can't be deleted.
fn delete_a_draft(lead: TestClient) {
  summary = lead.send(Server.campaigns.summary(lead.send(Server.campaigns.create(spring))))
  lead.send(Server.campaigns.delete(Seen.of(summary)))
}
