// What becomes of an invitation when its sender stops being a lead.
import calls { Edit }
import tasks
import server/scenarios { TestClient, anonymous, checkpoint, move_clock, wait }
import ./account { signed_in }
import ./main { play, restart }
import ./people { Access, accept, invited, listed, send_invitation }
import ./reset
import ./roles { Role }

test "a disabled lead can't get back in by an invitation to a spare address" with scenarios {
  play(() => {
    ((lee, lee_id), (kim, _)) = (invited("lee", :lead), invited("kim", :lead))
    spare = send_invitation(lee, "spare", Access { role: :lead })
    accept(send_invitation(lee, "ann", Access { role: :analyst }))
    kim.send(Server.people.set_disabled(lee_id, true))
    expect accept(spare) fails e and e.code == "bad-link"

    // By now, the last mail is too old to hold up another.
    wait(15m)
    since = checkpoint()
    anonymous().send(Server.reset.send_link("spare@example.com"))
    wait(1m)
    expect since.outgoing_calls("MAIL spare@example.com").is_empty()
    expect kim.send(Server.people.list()).map(it => it.name).sorted()
      == ["Lead analyst", "ann", "kim", "lee"]
    expect signed_in("ann").send(Server.account.me()).role == :analyst

    kim.send(Server.people.set_disabled(lee_id, false))
    expect accept(spare) fails e and e.code == "bad-link"
    accept(send_invitation(kim, "spare"))
    expect signed_in("spare").send(Server.account.me()).role == :participant
  })
}

test "a demoted lead's invitations end, unless another lead has sent them again" with scenarios {
  play(() => {
    ((lee, lee_id), (kim, _)) = (invited("lee", :lead), invited("kim", :lead))
    (pat, _) = (send_invitation(lee, "pat"), send_invitation(lee, "sam"))
    sam = send_invitation(kim, "sam")
    demotion = Edit.of(Access { role: :lead }, Access { role: :analyst })
    _ = kim.send(Server.people.set_access(lee_id, demotion))
    expect accept(pat) fails e and e.code == "bad-link"
    expect accept(sam) succeeds
  })
}

test "a leaver's invitation ends even if it has expired, or its account is disabled"
    with scenarios {
  has_expired = each(true, false)
  play(() => {
    ((lee, lee_id), lead) = (invited("lee", :lead), signed_in("lead"))
    _ = send_invitation(lee, "spare", Access { role: :lead })
    if has_expired {
      move_clock(scenarios.day * 8)
    } else {
      lee.send(Server.people.set_disabled(listed(lee, "spare").id, true))
    }

    lead.send(Server.people.set_disabled(lee_id, true))
    expect lead.send(Server.people.list()).map(it => it.name).sorted() == ["Lead analyst", "lee"]
  })
}

test "an invitation that's sent just as its sender leaves doesn't outlast them" with scenarios {
  set_time_limit(3m)
  is_disabled = each(true, false)
  play(() => {
    (first_lead, (lee, lee_id)) = (signed_in("lead"), invited("lee", :lead))
    demotion = Edit.of(Access { role: :lead }, Access { role: :analyst })
    replies = simulate(only: [], () => tasks.map_index(2, i => if i == 0 {
      lee.post_call(Server.people.invite("Spare", "spare@example.com", Access { role: :lead }))
    } else if is_disabled {
      first_lead.post_call(Server.people.set_disabled(lee_id, true))
    } else {
      first_lead.post_call(Server.people.set_access(lee_id, demotion))
    }))

    expect replies[0].status() is 200 | 401 | 403 and replies[1].status() == 200
    expect first_lead.send(Server.people.list()).map(it => it.name).sorted()
      == ["Lead analyst", "lee"]
  })
}

// ## Against a plain model
// Generated invitations and changes of lead are run through the real server.

type Sender = lee | max
type Guest = pat | sam

type Step =
  | invite(Sender, Guest, Role)
  | accept(Guest)
  | withdraw(Guest)
  | set_role(Sender, Role)
  | set_disabled(Sender, Bool)
  | restart

type Steps = List<Step> where it.size <= 10

data Link { guest: Guest, sender: Sender, code: Text, works: Bool = true }

// `links` has every link that was ever mailed.
data Model {
  links: List<Link> = [],
  joined: Set<Guest> = Set(),
  demoted: Set<Sender> = Set(),
  disabled: Set<Sender> = Set(),
}

fn Model.end_links(edit self, ends: fn(Link) -> Bool) {
  for edit link in @links {
    if ends(link) { link.works = false }
  }
}

fn Model.is_invited(self, guest: Guest) -> Bool { @links.any(it => it.guest == guest and it.works) }

fn take_step(first_lead: TestClient, edit model: Model, step: Step) {
  match step {
    :invite(sender, guest, role) => {
      if model.demoted.has(sender) or model.disabled.has(sender) or model.joined.has(guest) {
        return
      }

      code = send_invitation(signed_in(sender.name), guest.name, Access { role })
      model.end_links(it => it.guest == guest)
      model.links.push(Link { guest, sender, code })
    }
    :accept(guest) => try_links(edit model, guest)
    :withdraw(guest) => if model.is_invited(guest) {
      first_lead.send(Server.people.withdraw(listed(first_lead, guest.name).id))
      model.end_links(it => it.guest == guest)
    }
    :set_role(sender, role) => {
      person = listed(first_lead, sender.name)
      _ = first_lead.send(Server.people.set_access(person.id, Edit.of(person.access, Access {
        role,
      })))

      if role is :lead {
        _ = model.demoted.swap_remove(sender)
      } else {
        _ = model.demoted.add(sender)
        model.end_links(it => it.sender == sender)
      }
    }
    :set_disabled(sender, is_disabled) => {
      first_lead.send(Server.people.set_disabled(listed(first_lead, sender.name).id, is_disabled))
      if is_disabled {
        _ = model.disabled.add(sender)
        model.end_links(it => it.sender == sender)
      } else {
        _ = model.disabled.swap_remove(sender)
      }
    }
    :restart => restart()
  }
}

fn try_links(edit model: Model, guest: Guest) {
  if model.joined.has(guest) { return }
  for link in model.links.filter(it => it.guest == guest) {
    if link.works {
      accept(link.code)
      _ = model.joined.add(guest)
    } else {
      expect accept(link.code) fails e and e.code == "bad-link"
    }
  }

  model.end_links(it => it.guest == guest)
}

test "a link works just while it's the latest, and its sender has stayed a lead" (steps: Steps)
    with scenarios {
  set_time_limit(3m)
  play(() => {
    (first_lead, _, _) = (signed_in("lead"), invited("lee", :lead), invited("max", :lead))
    var model = Model {}
    for step in [Step.invite(:lee, :pat, :lead), :invite(:max, :sam, :analyst)] + steps {
      take_step(first_lead, edit model, step)
      everyone = first_lead.send(Server.people.list())
      for guest in Guest.all {
        person = everyone.first_where(it => it.email == "{guest.name}@example.com")
        expect (person?.is_invited == true) == model.is_invited(guest)
        expect (person?.is_invited == false) == model.joined.has(guest)
      }
    }

    for guest in Guest.all { try_links(edit model, guest) }
  })
}
