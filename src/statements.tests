import calls { Edit }
import server/scenarios { anonymous }
import ../share/program { Details, gulf_wind }
import ./home
import ./main { play }
import ./people { Access, invited }
import ./programs
import ./samples { sample_year }

test "a participant can read their own statement, and nothing else about the program"
    with scenarios {
  play(() => {
    sample = sample_year()
    (pat, _) = invited("pat", works_for: sample.alder())
    own = sample.statement(sample.alder(), reader: pat)
    expect own.owed() == 18_000_000 and own.stakes.map(it => it.name) == ["Lower"]

    expect sample.statement(sample.boreal(), reader: pat) fails e and e.kind is :not_found
    expect sample.notices(sample.boreal(), reader: pat) fails e and e.kind is :not_found
    expect pat.send(Server.programs.get(sample.id)) fails e and e.kind is :forbidden
    expect sample.statement(sample.alder(), reader: anonymous()) fails e and e.kind is :signed_out
  })
}

test "a program that a reinsurer has no share in looks like one that doesn't exist" with scenarios {
  play(() => {
    sample = sample_year()
    (pat, _) = invited("pat", works_for: sample.alder())
    other = sample.lead.send(Server.programs.create(gulf_wind("2027-06-01"), none))
    for id in [other, "no such id"] {
      expect pat.send(Server.statements.get(sample.alder(), id)) fails e
        and e.message == "There's no such statement."
    }

    expect pat.send(Server.home.get()) is :participant(own) and own.statements.size == 1
  })
}

test "one program's storms use up none of another's cover" with scenarios {
  play(() => {
    first = sample_year()
    details = Details { ..gulf_wind(), name: "Flood" }
    second = first.copy_to(details)
    second.enter("Ada", "2026-07-01", 20)
    for (sample, owed) in [(first, 18_000_000), (second, 6_000_000)] {
      expect sample.statement(sample.alder()).owed() == owed
    }
  })
}

test "a participant who moves to another reinsurer loses the old one's statements" with scenarios {
  play(() => {
    sample = sample_year()
    (pat, id) = invited("pat", works_for: sample.alder())
    move =
      Edit.of(Access { reinsurer_id: sample.alder() }, Access { reinsurer_id: sample.boreal() })
    _ = sample.lead.send(Server.people.set_access(id, move))
    expect sample.statement(sample.alder(), reader: pat) fails e and e.kind is :not_found
    expect sample.statement(sample.boreal(), reader: pat).owed() == 59_000_000
  })
}

test "a reinsurer that's taken off a program still sees that it now owes nothing, and why"
    with scenarios {
  play(() => {
    sample = sample_year()
    (pat, _) = invited("pat", works_for: sample.alder())
    sample.change_layer(0, layer => { _ = layer.shares.remove(0) })
    expect sample.statement(sample.alder(), reader: pat).stakes.is_empty()
    latest = sample.notices(sample.alder(), reader: pat, count: 1)
    expect latest.map(it => it.headline) == ["Lower was changed"]
    expect latest[0].layer == some(:left("Lower", 60))
    expect latest[0].shifts.map(it => (it.before, it.after, it.is_knock_on))
      == [(9_000_000, 0, false), (9_000_000, 0, false)]
  })
}
