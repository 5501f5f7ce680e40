import server/scenarios
import ./main { play }
import ./samples { millions, sample_program }

test "each change is recorded once there's a storm, and stays as it was" with scenarios {
  play(() => {
    sample = sample_program()
    expect sample.lead.send(Server.history.latest(sample.id, none, 9)).newest.is_empty()
    sample.enter("Ada", "2026-08-01", 25)
    first = sample.lead.send(Server.history.latest(sample.id, none, 9)).newest
    expect first[0].author == "Lead analyst"
    expect first[0].movements.map(it => it.after) == [9_000_000, 4_500_000, 11_500_000]

    sample.change_layer(0, layer => { layer.bottom = millions(20) })
    sample.set_withdrawn("Ada", true)
    all = sample.lead.send(Server.history.latest(sample.id, none, 3))
    expect all.newest.size == 3 and all.newest[2] == first[0] and not all.has_more
    expect all.newest[1].movements.map(it => it.after) == [3_000_000, 1_500_000, 20_500_000]
    expect sample.lead.send(Server.history.latest(sample.id, none, 2)).has_more
  })
}
