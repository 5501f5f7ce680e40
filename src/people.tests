import test_tabs { css }
import server/scenarios { TestClient, anonymous, checkpoint }
import ./account { mailed_code, signed_in }
import ./main { play }
import ./people
import ./reinsurers
import ./reset
import ./roles { Role }

// Returns someone whom the lead has invited, and their account's id.
pub fn invited(
  name: Str,
  role: Role = :participant,
  works_for: Text? = none,
) -> (TestClient, Text) {
  lead = signed_in("lead")
  accept(send_invitation(lead, name, Access { role, reinsurer_id: works_for }))
  (signed_in(name), listed(lead, name).id)
}

// Returns the code in their link.
pub fn send_invitation(sender: TestClient, name: Str, access: Access = Access {}) -> Text {
  since = checkpoint()
  sender.send(Server.people.invite(name, "{name}@example.com", access))
  mailed_code(name, since)
}

pub fn accept(code: Str) {
  anonymous().send(Server.reset.set_password(code, "a-password"))
}

pub fn listed(lead: TestClient, name: Str) -> Person {
  everyone = lead.send(Server.people.list())
  everyone.first_where(it => it.email == "{name}@example.com") else panic("not listed")
}

test "a lead invites a participant, makes them an analyst, and disables them"
    with scenarios, test_tabs {
  play(() => {
    lead = signed_in("lead")
    alder = lead.send(Server.reinsurers.add("Alder Re"))
    (office, since) = (lead.open_tab("/people"), checkpoint())
    office.click("Invite someone")
    office.type("Their name", "ann")
    office.type("Their email", "ann@example.com")
    office.type("Their reinsurer", alder)
    office.click("Invite")
    expect office.texts(css("tbody tr:first-child td"))[1..4]
      == ["Participant", "Alder Re", "Invited"]
    anonymous().send(Server.reset.set_password(mailed_code("ann", since), "a-password"))

    ann = signed_in("ann")
    expect ann.send(Server.reinsurers.list()) fails e and e.kind is :forbidden
    office.click("Change ann@example.com")
    office.click("Change access")
    office.type("Their role", "analyst")
    office.click("Save")
    expect ann.send(Server.reinsurers.list()).size == 1
    expect listed(lead, "ann").access == Access { role: :analyst }

    office.click("Change ann@example.com")
    office.click("Disable")
    expect ann.send(Server.reinsurers.list()) fails e and e.kind is :signed_out
  })
}

test "an analyst can't invite anyone, give a role or disable an account" with scenarios {
  play(() => {
    ((ann, _), _) = (invited("ann", :analyst), invited("bo"))
    inviting = Server.people.invite("cy", "cy@example.com", Access { role: :analyst })
    expect ann.send(inviting) fails e and e.kind is :forbidden
    for person in signed_in("lead").send(Server.people.list()) {
      promotion = Edit.of(person.access, Access { role: :lead })
      expect ann.send(Server.people.set_access(person.id, promotion)) fails e
        and e.kind is :forbidden
      expect ann.send(Server.people.set_disabled(person.id, true)) fails e and e.kind is :forbidden
    }
  })
}

test "a lead can demote or disable another, even the first, but not themselves" with scenarios {
  play(() => {
    ((ann, ann_id), first) = (invited("ann", :lead), signed_in("lead"))
    demotion = Edit.of(Access { role: :lead }, Access { role: :analyst })
    _ = ann.send(Server.people.set_access(listed(ann, "lead").id, demotion))
    expect first.send(Server.people.list()) fails e and e.kind is :forbidden
    ann.send(Server.people.set_disabled(listed(ann, "lead").id, true))
    expect first.send(Server.people.list()) fails e and e.kind is :signed_out
    expect ann.send(Server.people.set_access(ann_id, demotion)) fails e and e.kind is :forbidden
    expect ann.send(Server.people.set_disabled(ann_id, true)) fails e and e.kind is :forbidden
  })
}

test "inviting someone who has already joined doesn't change their access" with scenarios {
  play(() => {
    (_, lead) = (invited("ann", :analyst), signed_in("lead"))
    expect lead.send(Server.people.invite("Anne", "ann@example.com", Access {
      role: :lead,
    })) fails _

    expect listed(lead, "ann").access == Access { role: :analyst }
  })
}

test "a participant can't move themselves to another reinsurer" with scenarios {
  play(() => {
    boreal = signed_in("lead").send(Server.reinsurers.add("Boreal Re"))
    (pat, id) = invited("pat")
    move = Edit.of(Access {}, Access { reinsurer_id: boreal })
    expect pat.send(Server.people.set_access(id, move)) fails e and e.kind is :forbidden
  })
}
