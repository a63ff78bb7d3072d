// The forms that invite someone, and change their name, department or role.
import editing { Draft }
import widgets/dialog { Dialog }
import widgets/toasts
import ../../src/departments { Department }
import ../../src/people { Details, Person }
import ../../src/roles { Role }
import ./layout { Field }
import ./loosening_alert { LooseningAlert }
import ./words

pub view InviteDialog(choices: List<Department>, on.close) {
  var draft = Draft<Details>.blank()

  <Dialog aria-label="Invitation" on.close={on.close()}>
    <form
      edits={edit @draft}
      key={1}
      on.submit={
        await Server.people.invite(form)
        toasts.show("Their invitation is on its way.", kind: :success)
        form.reset()
        on.close()
      }
    >
      <h2>"Invite someone"</h2>
      <Field label="Their email" name="email" type="email" required autocomplete="off"/>
      <DetailFields details={edit @draft} choices={choices} is_me={false}/>
      <footer>
        <button type="button" on.click={on.close()}>"Cancel"</button>
        <button class="primary">"Invite"</button>
      </footer>
    </form>
  </Dialog>
}

pub view EditDialog(person: Person, choices: List<Department>, on.close) {
  var draft = Draft.of(person.details)
  live is_leaving =
    person.details.department_id is some(was) and @draft.department_id.value() != was

  <Dialog aria-label="Edit {person.email}" on.close={on.close()}>
    <form
      edits={edit @draft}
      key={person.id}
      on.submit={
        await Server.people.update(person.id, form)
        on.close()
      }
    >
      <h2>{person.email}</h2>
      <DetailFields details={edit @draft} choices={choices} is_me={person.is_me}/>
      if person.is_me and @is_leaving { <LooseningAlert/> }
      <footer>
        <button type="button" on.click={on.close()}>"Cancel"</button>
        <button class="primary">"Save"</button>
      </footer>
    </form>
  </Dialog>
}

view DetailFields(edit details: Draft<Details>, choices: List<Department>, is_me: Bool) {
  <Field label="Their name" value={edit @details.name} required autocomplete="off"/>
  <label>
    "Their department"
    <select value={edit @details.department_id}>
      <option value="">"No department"</option>
      for department in choices { <option value={department.id}>{department.name}</option> }
    </select>
  </label>
  if choices.is_empty() {
    <p class="muted">"Add departments in " <a href="/settings">"Settings"</a> "."</p>
  }
  <label>
    "Their role"
    <select value={edit @details.role} disabled={is_me}>
      for role in Role.all { <option value={role}>{words.role(role)}</option> }
    </select>
  </label>
  if @details.role.value() is some(:director) and not is_me {
    <p class="muted">"A finance director can demote or disable any other, including you."</p>
  }
}
