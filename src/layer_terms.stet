// Adding, changing and removing a program's layers.
import calls { Edit, Seen }
import server/backend { Tx, User }
import ../share/causes { LayerChange }
import ../share/layer_form { LayerForm }
import ../share/layers { Layer, Share }
import ../share/names
import ../share/program { Program }
import ../share/reinstatement { Reinstatement }
import ./access
import ./history
import ./recorded { is_replaced }
import ./state { State }
import ./stored

export mutation add(user: User, edit db: State, edit tx: Tx, program_id: Text, typed: LayerForm) {
  claim if succeeds {
    any layer: Layer {
      is_as_typed(layer, typed) and is_replaced(old db, db, program_id, none, layer)
    }
  }

  access.permit(tx.role, :change_terms)
  program = access.desk(user).program(db, program_id)
  names.check_not_blank(typed.name)
  layer = checked(db, tx.new_id(), typed)
  save(edit db, edit tx, program, LayerChange { before: none, after: layer })
}

export mutation update(
  user: User,
  edit db: State,
  edit tx: Tx,
  program_id: Text,
  id: Text,
  change: Edit<LayerForm>,
) -> LayerForm {
  claim if succeeds {
    stored.terms(old db, program_id) is some(was)
      and was.layers.first_where(it => it.id == id) is some(saved)
      and change.over(LayerForm(saved)) returns sent
      and if is_as_typed(saved, sent) {
        identical(db, old db)
      } else {
        any layer: Layer {
          layer.id == id
            and is_as_typed(layer, sent)
            and is_replaced(old db, db, program_id, id, layer)
        }
      }
  }

  access.permit(tx.role, :change_terms)
  program = access.desk(user).program(db, program_id)
  saved = layer_in(program, id)
  typed = change.over(LayerForm(saved))
  names.check_not_blank(typed.name, saved: saved.name)
  layer = checked(db, id, typed)
  if layer != saved {
    save(edit db, edit tx, program, LayerChange { before: saved, after: layer })
  }

  typed
}

export mutation remove(
  user: User,
  edit db: State,
  edit tx: Tx,
  program_id: Text,
  seen: Seen<Layer>,
) {
  claim if succeeds { is_replaced(old db, db, program_id, seen.value.id, none) }

  access.permit(tx.role, :change_terms)
  program = access.desk(user).program(db, program_id)
  layer = layer_in(program, seen.value.id)
  seen.check_unchanged(layer)
  save(edit db, edit tx, program, LayerChange { before: layer, after: none })
}

fn save(edit db: State, edit tx: Tx, program: Program, change: LayerChange) {
  proved require stored.is_saved(db, program)
  proved require if change.before is some(layer) { program.layers.has(layer) }
  claim identical(db, State {
    ..old db,
    programs: db.programs,
    history: db.history,
    notices: db.notices,
  })

  claim db.programs.differs_only_at(old db.programs, program.id)
  claim if succeeds {
    is_replaced(old db, db, program.id, change.before?.id, change.after)
  }

  claim recorded.only_grows(old db, db, program.id, tx.user_id, tx.now)
  claim if succeeds and db.storms.count_in(:under(program.id)) > 0 {
    recorded.is_true(old db, db, program.id, :layer(change))
  } else {
    identical(db.history, old db.history)
  }

  var stack = program.layers.filter(layer => layer.id != change.before?.id)
  if change.after is some(layer) {
    check_fits(program, layer)
    stack.push(layer)
  }

  changed = Program { ..program, layers: stack.sorted_by(layer => layer.bottom) }
  db.put_terms(changed)
  history.record(edit db, edit tx, program, changed, :layer(change))
  prove stored.is_saved(db, changed)
}

spec fn is_as_typed(layer: Layer, typed: LayerForm) -> Bool {
  (layer.name, layer.bottom, layer.top) == (typed.name, typed.bottom.amount, typed.top.amount)
    and layer.annual_limit == typed.annual_limit.amount
    and layer.shares == typed.shares
    and layer.reinstatement.premium == typed.premium?.amount
    and layer.reinstatement.rates == typed.rates
    and layer.reinstatement.is_pro_rata == typed.is_pro_rata
}

fn layer_in(program: Program, id: Str) -> Layer {
  program.layers.first_where(layer => layer.id == id)
    else fail calls.not_found("That layer has been removed.")
}

// Makes a layer of what was typed, or says what's wrong with it.
fn checked(db: State, id: Str, typed: LayerForm) -> Layer {
  (bottom, top, annual_limit) = (typed.bottom.amount, typed.top.amount, typed.annual_limit.amount)
  if top <= bottom {
    fail calls.invalid("A layer has to end above where it starts.", field: "top")
  }

  if annual_limit == 0 {
    fail calls.invalid("Enter a limit above 0.", field: "annual_limit")
  }

  reinstatement = Reinstatement {
    premium: typed.premium?.amount,
    rates: typed.rates,
    is_pro_rata: typed.is_pro_rata,
  }

  if not reinstatement.fits(top - bottom) {
    fail calls.invalid("Buying cover back can't cost more than the cover.", field: "premium")
  }

  check_shares(db, typed.shares)
  Layer { id, name: typed.name, bottom, top, annual_limit, shares: typed.shares, reinstatement }
}

fn check_shares(db: State, shares: [Share]) {
  if not shares.all(share => db.reinsurers.has(share.reinsurer_id)) {
    fail calls.invalid("There's no such reinsurer.")
  }

  if not layers.are_distinct(shares) { fail calls.invalid("List each reinsurer only once.") }
  if not layers.fit_in_a_layer(shares) {
    fail calls.invalid("The shares add up to more than 100%.")
  }
}

fn check_fits(program: Program, layer: Layer) {
  for other in program.layers {
    if other.id == layer.id { continue }
    if names.are_alike(other.name, layer.name) {
      fail calls.invalid("Another layer has that name.", field: "name")
    }

    if other.bottom < layer.top and layer.bottom < other.top {
      band = "{other.bottom.with_commas()} to {other.top.with_commas()}"
      fail calls.invalid("That overlaps {other.name}, which runs from {band}.")
    }
  }
}
