// What saving an estimate would do, worked out as it's typed.
import ../../share/movements
import ../../share/program { Program }
import ../../share/storms { Storm }
import ../../src/reinsurers { Reinsurer }
import ./movements_table { MovementsTable }

// `storm` is none until the form makes sense.
pub view Preview(program: Program, storm: Storm?, reinsurers: List<Reinsurer>) {
  live currency = program.details.currency
  live moved = storm.map(it => movements.between(program, program.with_storm(it))) else []

  <div class="stack preview">
    if @moved.is_empty() {
      <p class="empty">
        "As you type, this shows who would bear the difference, for this storm and the ones after it."
      </p>
    } else {
      <hgroup>
        <h3>"If you save this"</h3>
        <p role="status">{movements_table.summary(@moved, storm?.id, @currency)}</p>
      </hgroup>
      <MovementsTable
        label="If you save this"
        moved={@moved}
        storm_id={storm?.id}
        reinsurers={reinsurers}
        currency={@currency}
      />
    }
  </div>
}
