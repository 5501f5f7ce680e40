import server/access_test { Customer }
import server/scenarios { anonymous }
import server/two_worlds
import ./account { joined, signed_in }
import ./main { play }
import ./people { Access, invited }

// This fails if a participant can see or change what's another reinsurer's, or if anyone can use
// what's above their role. It finds each export by itself.
test "each route keeps users apart" with scenarios {
  set_time_limit(5m)
  access_test.run(play, set_up_users, [
    :shared("/_calls/account/join"),
    :shared("/_calls/reset/*"),
  ])
}

// This plays a scene twice, changing only a secret, and fails if any route then sends an outsider
// something different.
test "only a lead can tell what a member's email address is" with scenarios {
  set_time_limit(5m)
  two_worlds.run(play, worlds => {
    (lead, (bo, _)) = (signed_in("lead"), invited("bo"))
    _ = worlds.secretly_either(
      owner: lead,
      outsiders: [bo, anonymous()],
      () => lead.post_call(Server.people.invite("Ann", "ann@example.com", Access {})),
      () => lead.post_call(Server.people.invite("Ann", "amy@example.com", Access {})),
    )
  })
}

// What an analyst may use comes after `except`, so that a route that's added later is refused too.
const only_for_leads = """
  /_calls/layer_terms/* /_calls/people/* /_calls/programs/* /_calls/reinsurers/*
  except /_calls/programs/get /_calls/reinsurers/list
  """

// This is called for each of two users, on one server. If the test can't make an export work, it
// prints a line to add here, and a release waits for that.
fn set_up_users(name: Str) -> Customer {
  (user, signed_out, lead) = (joined(name), joined("old-{name}"), signed_in("lead"))
  expect signed_out.post("/_calls/sign_out", "").status() == 204
  ((analyst, _), (leaver, leaver_id)) =
    (invited("analyst-{name}", :analyst), invited("left-{name}", :lead))
  Customer {
    people: [user],
    staff: [copy lead, copy analyst],  // They may see every user's data.
    staff_only: [
      "/_calls/estimates/*", "/_calls/history/*", "/_calls/layer_terms/*", "/_calls/people/*",
      "/_calls/programs/*", "/_calls/reinsurers/*",
    ],
    refused: [(signed_out, "/_calls/account/me"), (analyst, only_for_leads)],
    leavers: [(leaver, lead.new_call(Server.people.set_disabled(leaver_id, true)))],
  }
}
