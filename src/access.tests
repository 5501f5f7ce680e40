import calls { Edit, Seen }
import server/access_test { Customer }
import server/scenarios { Reply, TestClient, anonymous }
import server/two_worlds
import ../share/layer_form { LayerForm }
import ../share/layers { Share }
import ../share/program { Details, gulf_wind }
import ./main { play }
import ./people { Access, invited, listed }
import ./samples {
  Sample, millions, priced_year, revision_to, sample_year, set_up, typed_layer, typed_storm,
}
import ./reinsurers
import ./programs
import ./layer_terms
import ./statements
import ./estimates
import ./history

// This fails if a participant can see or change what's another reinsurer's, or if anyone can use
// what's above their role. It finds each export by itself.
test "each route keeps users apart" with scenarios {
  set_time_limit(5m)
  access_test.run(play, set_up_reinsurer, [
    :shared("/_calls/account/join"), :shared("/_calls/reset/*"),
  ])
}

// What an analyst may use comes after `except`, so that a route that's added later is refused too.
const only_for_leads = """
  /_calls/layer_terms/* /_calls/people/* /_calls/programs/* /_calls/reinsurers/*
  except /_calls/programs/get /_calls/reinsurers/list /_calls/reinsurers/holdings
  """

// This is called for each of two reinsurers, on one server. Each gets a program with one storm,
// and its renewal.
fn set_up_reinsurer(name: Str) -> Customer {
  own = set_up(Details { ..gulf_wind(), insurer: "{name} Mutual" }, ["{name} Re"])
  (lead, reinsurer_id) = (own.lead, own.reinsurer_ids[0])
  own.add_layer(typed_layer("{name} layer", 10, 30, 30, own.shares([50])))
  own.enter("{name} storm", "2026-08-01", 25)
  own.revise("{name} storm", 28)
  _ = own.copy_to(Details { ..gulf_wind("2027-06-01"), insurer: "{name} Mutual" })

  ((user, _), (signed_out, _)) = (invited(name, works_for: reinsurer_id), invited("old-{name}"))
  _ = own.statement(reinsurer_id, reader: user)
  _ = own.notices(reinsurer_id, reader: user, count: 9)
  expect signed_out.post("/_calls/sign_out", "").status() == 204
  ((analyst, _), (leaver, leaver_id)) =
    (invited("analyst-{name}", :analyst), invited("left-{name}", :lead))
  give_and_take_access(lead, name, reinsurer_id)
  Customer {
    people: [user],
    staff: [copy lead, copy analyst],  // They may see every reinsurer's data.
    staff_only: [
      "/_calls/estimates/*", "/_calls/history/*", "/_calls/layer_terms/*", "/_calls/people/*",
      "/_calls/programs/*", "/_calls/reinsurers/*",
    ],
    refused: [(signed_out, "/_calls/account/me"), (analyst, only_for_leads)],
    leavers: [(leaver, lead.new_call(Server.people.set_disabled(leaver_id, true)))],
  }
}

// The test can't make up these calls, which need someone who hasn't accepted their invitation.
fn give_and_take_access(lead: TestClient, name: Str, reinsurer_id: Str) {
  lead.send(Server.people.invite("new-{name}", "new-{name}@example.com", Access {}))
  id = listed(lead, "new-{name}").id
  for access in [Access { role: :lead }, Access { role: :analyst }, Access { reinsurer_id }] {
    _ = lead.send(Server.people.set_access(id, Edit.of(listed(lead, "new-{name}").access, access)))
  }

  lead.send(Server.people.withdraw(id))
}

// ## Secrets
// Each of these plays a scene twice, changing only a secret, and fails if any route then sends an
// outsider something different.

test "only a lead can tell what someone's email address is" with scenarios {
  set_time_limit(5m)
  two_worlds.run(play, worlds => {
    (sample, (bo, _)) = (sample_year(), invited("bo"))
    _ = worlds.secretly_either(
      owner: sample.lead,
      outsiders: [bo, anonymous()],
      () => sample.lead.post_call(Server.people.invite("Ann", "ann@example.com", Access {})),
      () => sample.lead.post_call(Server.people.invite("Ann", "amy@example.com", Access {})),
    )
    pry(sample, bo)
  })
}

test "a participant can't tell what another's share of the same layer is" with scenarios {
  set_time_limit(5m)
  two_worlds.run(play, worlds => {
    sample = sample_year()
    (pat, _) = invited("pat", works_for: sample.alder())
    _ = worlds.secretly(owner: sample.lead, outsiders: [pat], () => {
      sample.post_layer_change(0, layer => { layer.shares[1].percent = 33.3333 })
    })

    sample.revise("Ada", 28)
    pry(sample, pat)
  })
}

test "a participant can't tell what happens in a layer that it has no share in" with scenarios {
  set_time_limit(5m)
  two_worlds.run(play, worlds => {
    sample = sample_year()
    (pat, _) = invited("pat", works_for: sample.alder())
    _ = worlds.secretly(owner: sample.lead, outsiders: [pat], () => {
      sample.enter("Too small to reach it", "2026-07-01", 8)
      sample.revise("Bo", 70)
      sample.post_layer_change(1, layer => { layer.annual_limit = millions(20) })
    })

    pry(sample, pat)
  })
}

test "a participant can't tell who else takes part in its layer, or how many do" with scenarios {
  set_time_limit(5m)
  two_worlds.run(play, worlds => {
    sample = sample_year()
    (pat, _) = invited("pat", works_for: sample.alder())
    _ = worlds.secretly(owner: sample.lead, outsiders: [pat], () => {
      newcomers = ["Cedar Re", "Dune Re"].map(name => Share {
        reinsurer_id: sample.lead.send(Server.reinsurers.add(name)),
        percent: 20,
      })

      // Boreal leaves, and Alder's share is no longer listed first.
      sample.post_layer_change(0, layer => { layer.shares = newcomers + [layer.shares[0]] })
    })

    sample.revise("Ada", 28)
    pry(sample, pat)
  })
}

test "a participant can't tell what an analyst noted, even about a change that it's told of"
    with scenarios {
  set_time_limit(5m)
  two_worlds.run(play, worlds => {
    sample = sample_year()
    (pat, _) = invited("pat", works_for: sample.alder())
    _ = worlds.secretly_either(
      owner: sample.lead,
      outsiders: [pat],
      () => enter_and_revise(sample, note: "Boreal disputes this figure"),
      () => enter_and_revise(sample, note: ""),
    )

    told = sample.notices(sample.alder(), reader: pat, count: 2)
    expect told.map(it => it.headline) == ["Ada was revised", "Di was entered"]
    pry(sample, pat)
  })
}

test "a participant can't tell the premium or the charges of a layer that it has no share in"
    with scenarios {
  set_time_limit(5m)
  two_worlds.run(play, worlds => {
    sample = priced_year()
    (pat, _) = invited("pat", works_for: sample.castellan())
    _ = worlds.secretly(owner: sample.lead, outsiders: [pat], () => {
      sample.post_layer_change(0, layer => {
        layer.premium = millions(7)
        layer.rates = [150, 50]
        layer.is_pro_rata = true
      })
    })

    sample.enter("Cy", "2025-07-01", 45)
    _ = sample.statement(sample.castellan(), reader: pat)
    _ = sample.notices(sample.castellan(), reader: pat)
    pry(sample, pat)
  })
}

test "a notice of a change to its layer tells a participant nothing of the others' shares"
    with scenarios {
  set_time_limit(5m)
  two_worlds.run(play, worlds => {
    sample = sample_year()
    (pat, _) = invited("pat", works_for: sample.alder())
    _ = worlds.secretly_either(
      owner: sample.lead,
      outsiders: [pat],
      () => sample.post_layer_change(0, layer => { layer.annual_limit = millions(20) }),
      () => sample.post_layer_change(0, layer => {
        layer.annual_limit = millions(20)
        _ = layer.shares.remove(1)
      }),
    )

    expect latest_headline(sample, pat) == "Lower was changed"
    pry(sample, pat)
  })
}

test "a participant can't tell what a layer became as it left, or had been when it joined"
    with scenarios {
  set_time_limit(5m)
  two_worlds.run(play, worlds => {
    sample = sample_year()
    (pat, _) = invited("pat", works_for: sample.alder())
    lower = LayerForm(sample.program().layers[0])
    _ = worlds.secretly_either(
      owner: sample.lead,
      outsiders: [pat],
      () => sample.post_layer_change(0, layer => { _ = layer.shares.remove(0) }),
      () => sample.post_layer_change(0, layer => {
        layer = LayerForm { ..typed_layer("Boreal's own", 5, 35, 70), premium: millions(3) }
      }),
    )

    expect latest_headline(sample, pat) == "Lower was changed"
    sample.change_layer(0, layer => { layer = LayerForm { ..lower, name: "Working" } })
    expect latest_headline(sample, pat) == "Working was changed"
    pry(sample, pat)
  })
}

fn latest_headline(sample: Sample, participant: TestClient) -> Text {
  sample.notices(sample.alder(), reader: participant, count: 1)[0].headline
}

fn enter_and_revise(sample: Sample, note: Str) -> Reply {
  _ = sample.lead.send(Server.estimates.enter(sample.id, typed_storm("Di", "2026-07-01", 12), note))
  seen = sample.storm("Ada")
  sample.lead.post_call(Server.estimates.revise(sample.id, seen.id, revision_to(seen, 28), note))
}

// two_worlds can't make up these calls, whose arguments have to agree with each other.
fn pry(sample: Sample, outsider: TestClient) {
  _ = outsider.post_call(Server.statements.get(sample.alder(), sample.id))
  _ = outsider.post_call(Server.statements.updates(sample.alder(), sample.id, 99))
  _ = outsider.post_call(Server.history.latest(sample.id, none, 99))
  _ = outsider.post_call(Server.programs.delete(Seen.of(sample.program())))
  seen = sample.storm("Cy")
  _ = outsider.post_call(Server.estimates.revise(sample.id, seen.id, revision_to(seen, 1)))
  _ = outsider.post_call(Server.estimates.set_withdrawn(sample.id, Seen.of(seen), true))
  layer = copy sample.program().layers[0]
  change = Edit.of(LayerForm(layer), typed_layer("Mine", 0, 5, 5))
  _ = outsider.post_call(Server.layer_terms.update(sample.id, layer.id, change))
}
