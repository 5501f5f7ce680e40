// A name that can't be seen is refused wherever one is entered.
import server/scenarios
import ./main { play }
import ./reinsurers
import ./samples { harbor_program, typed_layer }
import ./layer_terms

const unseen = "\u{200b}"
const refusal = "Enter a name of up to 80 characters."

test "a storm, a layer or a reinsurer can't be named a zero-width space" with scenarios {
  play(() => {
    sample = harbor_program()
    before = sample.program()
    expect sample.enter(unseen, "2025-08-01", 20_000) fails e and e.message == refusal
    expect sample.lead.send(Server.layer_terms.add(sample.id, typed_layer(unseen, 1, 2, 1))) fails e
      and e.message == refusal
    expect sample.lead.send(Server.reinsurers.add(unseen)) fails e and e.message == refusal
    expect sample.program() == before and sample.lead.send(Server.reinsurers.list()).size == 1
  })
}
