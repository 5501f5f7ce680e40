// The dialogs in which a lead invites someone, and changes what they may see.
import editing { Draft }
import widgets/toasts
import ../../src/people { Access, Person }
import ../../src/reinsurers { Reinsurer }
import ../../src/roles { Role }
import ./format
import ./layout { Field, FormButtons, FormDialog }

pub view InviteDialog(reinsurers: List<Reinsurer>, on.close) {
  var draft = Draft<Access>.blank()

  <FormDialog aria-label="Invite someone" on.close={on.close()}>
    <h2>"Invite someone"</h2>
    <form
      edits={edit @draft}
      key={1}
      on.submit={
        await Server.people.invite(form)
        form.reset()
        toasts.show("The invitation is on its way.", kind: :success)
        on.close()
      }
    >
      <Field label="Their name" name="name" required autocomplete="off" autofocus/>
      <Field label="Their email" name="email" type="email" required autocomplete="off"/>
      <AccessFields access={edit @draft} reinsurers={reinsurers}/>
      <FormButtons label="Invite" on.cancel={on.close()}/>
    </form>
  </FormDialog>
}

pub view AccessDialog(person: Person, reinsurers: List<Reinsurer>, on.close) {
  var draft = Draft.of(person.access)

  <FormDialog aria-label="Change access" on.close={on.close()}>
    <h2>"Change {person.name}'s access"</h2>
    <form
      edits={edit @draft}
      key={person.id}
      on.submit={
        await Server.people.set_access(person.id, form)
        on.close()
      }
    >
      <AccessFields access={edit @draft} reinsurers={reinsurers}/>
      <FormButtons label="Save" on.cancel={on.close()}/>
    </form>
  </FormDialog>
}

view AccessFields(edit access: Draft<Access>, reinsurers: List<Reinsurer>) {
  live role = @access.role.value() else Role.participant

  <div class="hinted">
    <label>
      "Their role"
      <select value={edit @access.role}>
        for choice in Role.all {
          <option value={choice.name}>{format.role(choice)}</option>
        }
      </select>
    </label>
    <small class="muted">{describe(@role)}</small>
  </div>
  if @role is :participant {
    <label>
      "Their reinsurer"
      <select value={edit @access.reinsurer_id}>
        <option value="">"None yet, so they see nothing"</option>
        for reinsurer in reinsurers { <option value={reinsurer.id}>{reinsurer.name}</option> }
      </select>
    </label>
  }
}

table describe(role: Role) -> Str {
  :participant => "Reads one reinsurer's statements, and changes nothing."
  :analyst     => "Sees every reinsurer's shares, and enters and revises storms."
  :lead        => "Also sets the layers, and can change anyone's access, including yours."
}
