import tasks
import server/scenarios
import ../share/program { gulf_wind }
import ../share/year { day }
import ./main { play, restart }
import ./people { invited }
import ./samples { harbor_program, revision_to, sample_program, sample_year, typed_storm }

test "a revision that's based on an outdated estimate is refused" with scenarios {
  play(() => {
    (sample, (ann, _)) = (sample_year(), invited("ann", :analyst))
    seen = sample.storm("Ada")
    sample.revise("Ada", 28)
    expect ann.send(Server.estimates.revise(sample.id, seen.id, revision_to(seen, 12))) fails e
      and e.message
        == "Nothing was saved, because Ada has changed since you saw it. It's now estimated at 28,000,000."
    expect ann.send(Server.estimates.set_withdrawn(sample.id, Seen.of(seen), true)) fails e
      and e.code == "changed_elsewhere"
    expect sample.storm("Ada").loss == 28_000_000 and not sample.storm("Ada").is_withdrawn
  })
}

test "an estimate is outdated even if the storm has been changed back" with scenarios {
  play(() => {
    sample = sample_year()
    seen = sample.storm("Ada")
    sample.revise("Ada", 28)
    sample.revise("Ada", 25)
    expect sample.lead.send(
      Server.estimates.revise(sample.id, seen.id, revision_to(seen, 12))
    ) fails e and e.code == "changed_elsewhere"

    forged = Edit.of(Revision(sample.storm("Ada")), Revision(Storm { ..seen, loss: 1 }))
    expect sample.lead.send(Server.estimates.revise(sample.id, seen.id, forged)) fails e
      and e.message.contains("has changed since you saw it")
  })
}

test "a storm isn't withdrawn or restored from a screen that's out of date, even if it looks the same"
    with scenarios {
  play(() => {
    sample = sample_year()
    for is_withdrawn in [true, false] {
      seen = sample.storm("Ada")
      sample.set_withdrawn("Ada", is_withdrawn)
      sample.set_withdrawn("Ada", not is_withdrawn)
      expect sample.lead.send(
        Server.estimates.set_withdrawn(sample.id, Seen.of(seen), is_withdrawn)
      ) fails e and e.code == "changed_elsewhere"
      expect sample.storm("Ada") == Storm { ..seen, revision: seen.revision + 2 }
      sample.set_withdrawn("Ada", is_withdrawn)
    }
  })
}

test "of a revision and a withdrawal that are sent at once, just one is saved" with scenarios {
  play(() => {
    (sample, (ann, _)) = (sample_year(), invited("ann", :analyst))
    seen = sample.storm("Ada")
    reviser = each(0, 1)
    replies = tasks.map_index(2, i => if i == reviser {
      ann.post_call(Server.estimates.revise(sample.id, seen.id, revision_to(seen, 28)))
    } else {
      sample.lead.post_call(Server.estimates.set_withdrawn(sample.id, Seen.of(seen), true))
    })

    expect replies.count(reply => reply.status() == 200) == 1
    expect sample.storm("Ada")
      == if replies[reviser].status() == 200 {
        Storm { ..seen, loss: 28_000_000, revision: 2 }
      } else {
        Storm { ..seen, is_withdrawn: true, revision: 2 }
      }
  })
}

test "of three analysts who revise one estimate at once, just one succeeds" with scenarios {
  play(() => {
    sample = sample_year()
    analysts = ["ann", "bo", "cy"].map(name => invited(name, :analyst).0)
    seen = sample.storm("Ada")
    replies = tasks.map_index(analysts.size, i => {
      analysts[i].post_call(Server.estimates.revise(sample.id, seen.id, revision_to(seen, i)))
    })

    winner = replies.find_where(reply => reply.status() == 200) else panic("all were refused")
    expect replies.count(reply => reply.status() == 200) == 1
    expect sample.storm("Ada") == Storm { ..seen, loss: winner * 1_000_000, revision: 2 }
  })
}

test "a storm that two analysts enter at once is only counted once" with scenarios {
  play(() => {
    (sample, names_typed) = (sample_program(), ["Hurricane Ada", "hurricane  ada "])
    analysts = ["ann", "bo"].map(name => invited(name, :analyst).0)
    replies = tasks.map_index(analysts.size, i => {
      analysts[i].post_call(
        Server.estimates.enter(sample.id, typed_storm(names_typed[i], "2026-08-01", 25))
      )
    })

    expect replies.count(reply => reply.contains("already been entered")) == 1
    expect sample.program().storms.size == 1
  })
}

test "a storm isn't counted again for a missing space, or a pasted mark that can't be seen"
    with scenarios {
  play(() => {
    sample = sample_program()
    sample.enter("TD 9", "2026-08-01", 25)
    for name in ["TD9", "\u{200e}TD 9", "ＴＤ ９"] {
      expect sample.enter(name, "2026-08-01", 25) fails e
        and e.message.contains("already been entered")
    }
  })
}

test "entering a withdrawn storm's name says to restore it" with scenarios {
  play(() => {
    sample = harbor_program()
    sample.enter("Ada", "2025-08-01", 20_000)
    sample.set_withdrawn("Ada", true)
    expect sample.enter("ada", "2025-08-01", 20_000) fails e
      and e.message == "That storm was withdrawn. Restore it instead."
    sample.set_withdrawn("Ada", false)
    expect sample.enter("ada", "2025-08-01", 20_000) fails e
      and e.message == "That storm has already been entered. Revise it instead."
  })
}

// An earlier release may have saved doubles. Restoring one beside another would count it twice.
test "a name that's taken is to be revised if a storm of that name counts, and else restored" (
  drawn: List<(Bool, Bool)>,
  is_new: Bool,
) {
  others = List.filled_by(drawn.size, i => {
    (is_alike, is_withdrawn) = drawn[i]
    name = if is_alike { "TD 9" } else { "Bo" }
    Storm { ..year.storm(name, "2026-08-01", 25), id: "{i}", is_withdrawn }
  })

  own = year.storm("Ada", "2026-08-01", 25)
  program = Program {
    id: "gulf",
    details: gulf_wind(),
    storms: if is_new { others } else { others + [own] },
  }

  now = time.parse("2027-03-01T00:00:00Z") else panic("that's a time")
  typed = Storm { ..own, name: "td9" }
  if drawn.has((true, false)) {
    expect check_fits(program, typed, now) fails e and e.message.ends_with("Revise it instead.")
  } else if drawn.has((true, true)) {
    expect check_fits(program, typed, now) fails e and e.message.ends_with("Restore it instead.")
  } else {
    expect check_fits(program, typed, now) succeeds
  }
}

test "a storm that's already saved beside its double can be revised, but no other can take its name" {
  saved = ["TD 9", "TD9", "Ada"].map(name => year.storm(name, "2026-08-01", 25))
  program = Program { id: "gulf", details: gulf_wind(), storms: saved }
  now = time.parse("2027-03-01T00:00:00Z") else panic("that's a time")
  check_fits(program, Storm { ..saved[0], loss: 28 }, now)
  expect check_fits(program, Storm { ..saved[2], name: "TD 9" }, now) fails e
    and e.message.contains("already been entered")
}

test "storms of one day stay in the order that they were entered, through a restart and a revision"
    with scenarios {
  play(() => {
    sample = sample_program()
    sample.enter("Zed", "2026-08-01", 30)
    restart()
    sample.enter("Ada", "2026-08-01", 30)
    sample.revise("Zed", 29)
    own = sample.statement(sample.alder())
    expect own.events.map(it => it.name) == ["Zed", "Ada"]
    expect own.stakes[0].dues.map(it => it.owed) == [11_400_000, 6_600_000]
  })
}

test "a revision is saved once, even if it's sent again after a restart" with scenarios {
  play(() => {
    sample = sample_year()
    (seen, same_call) = (sample.storm("Ada"), sample.lead.with_header("idempotency-key", "k1"))
    _ = same_call.send(Server.estimates.revise(sample.id, seen.id, revision_to(seen, 28)))
    restart()
    _ = same_call.send(Server.estimates.revise(sample.id, seen.id, revision_to(seen, 28)))
    expect sample.storm("Ada") == Storm { ..seen, loss: 28_000_000, revision: 2 }
  })
}

test "a revision, its history and its notices are saved together, whatever fails" with scenarios {
  set_time_limit(3m)
  play(() => {
    sample = sample_year()
    (seen, same_call) = (sample.storm("Ada"), sample.lead.with_header("idempotency-key", "k1"))
    revising = Server.estimates.revise(sample.id, seen.id, revision_to(seen, 28))
    _ = simulate(() => same_call.post_call(revising))
    _ = same_call.send(revising)
    expect sample.storm("Ada") == Storm { ..seen, loss: 28_000_000, revision: 2 }
    expect sample.history().size == 4
    expect sample.notices(sample.alder()).size == 4
  })
}

// A scene starts on 2027-03-01.
test "a storm's date has to be in the program's year, and can't be in the future" with scenarios {
  play(() => {
    sample = sample_year()
    seen = sample.storm("Ada")
    for (date, reason) in [
      ("2026-05-31", "outside"), ("2027-06-01", "outside"), ("2027-03-02", "hasn't come"),
    ] {
      expect sample.lead.send(Server.estimates.enter(sample.id, typed_storm("Di", date, 5))) fails e
        and e.message.contains(reason)
      moved = Edit.of(Revision(seen), Revision(Storm { ..seen, date: day(date) }))
      expect sample.lead.send(Server.estimates.revise(sample.id, seen.id, moved)) fails e
        and e.message.contains(reason)
    }

    sample.enter("First day", "2026-06-01", 5)
    sample.enter("Today", "2027-03-01", 5)
  })
}

test "a revision has to change something, in a storm that isn't withdrawn" with scenarios {
  play(() => {
    sample = sample_year()
    expect sample.revise("Ada", 25) fails e
      and e.message == "That's the same as the current estimate."
    sample.set_withdrawn("Ada", true)
    expect sample.revise("Ada", 28) fails e and e.message.contains("Restore it first.")
    sample.set_withdrawn("Ada", false)
    sample.revise("Ada", 28)
  })
}

test "a participant can't enter, revise or withdraw a storm" with scenarios {
  play(() => {
    (sample, (pat, _)) = (sample_year(), invited("pat"))
    seen = sample.storm("Ada")
    expect pat.send(Server.estimates.enter(sample.id, typed_storm("Di", "2026-08-01", 5))) fails e
      and e.message == "Only an analyst can enter or revise a storm."
    expect pat.send(Server.estimates.revise(sample.id, seen.id, revision_to(seen, 0))) fails e
      and e.kind is :forbidden
    expect pat.send(Server.estimates.set_withdrawn(sample.id, Seen.of(seen), true)) fails e
      and e.kind is :forbidden
  })
}
