// What a finance director sets up.
import editing { Draft }
import widgets/toasts
import ../../share/money { currency }
import ../../src/departments { Department }
import ../../src/policy { Terms }
import ./layout { Field }
import ./loosening_alert { LooseningAlert }
import ./shell { Shell }

view SettingsScreen() at "/settings" in Shell {
  live saved = await Server.policy.current()
  live listed = await Server.departments.list()

  <title>"Settings"</title>
  <h1>"Settings"</h1>
  <div class="columns">
    <PolicyForm saved={@saved}/>
    <Departments listed={@listed}/>
  </div>
}

view PolicyForm(saved: Terms) {
  var draft = Draft.of(saved)
  live is_loosening = (@draft.limit.value() is some(limit) and limit > saved.limit)
    or (@draft.period_days.value() is some(days) and days < saved.period_days)

  <form
    class="card"
    edits={edit @draft}
    key={1}
    on.submit={
      await Server.policy.update(form)
      toasts.show("The limit has been saved.", kind: :success)
    }
  >
    <hgroup>
      <h2>"The buyer's limit"</h2>
      <p>
        "The most that one department may have approved with one supplier during the period, before its requests come to you."
      </p>
    </hgroup>
    <Field label="Limit in {currency}" inputmode="decimal" value={edit @draft.limit} required/>
    <Field
      label="Rolling period in days"
      inputmode="numeric"
      value={edit @draft.period_days}
      required
    />
    <p class="muted">"A change applies to waiting requests at once. Past decisions stand."</p>
    if @is_loosening { <LooseningAlert/> }
    <footer><button class="primary">"Save limit"</button></footer>
  </form>
}

view Departments(listed: List<Department>) {
  <div class="card stack">
    <hgroup>
      <h2>"Departments"</h2>
      <p>"Each has its own total with each supplier."</p>
    </hgroup>
    if listed.is_empty() {
      <p class="empty">"Add a department, so that people can be put in it and start asking."</p>
    } else {
      <ul class="list">
        for department in listed { <DepartmentRow department={department}/> }
      </ul>
    }
    <form
      class="row inline-form"
      on.submit={
        _ = await Server.departments.add(form)
        form.reset()
      }
    >
      <div>
        <input name="name" aria-label="New department" placeholder="New department" required/>
      </div>
      <button>"Add department"</button>
    </form>
  </div>
}

view DepartmentRow(department: Department) {
  var is_renaming = false

  <li tabindex="-1">
    if @is_renaming {
      <RenameForm department={department} on.close={@is_renaming = false}/>
    } else {
      <p>{department.name}</p>
      <button
        class="ghost small"
        aria-label="Rename {department.name}"
        on.click={@is_renaming = true}
      >
        "Rename"
      </button>
    }
  </li>
}

view RenameForm(department: Department, on.close) {
  var draft = Draft.of(department.name)

  <form
    class="row inline-form"
    edits={edit @draft}
    key={department.id}
    on.submit={
      await Server.departments.rename(department.id, form)
      on.close()
    }
  >
    <div><input aria-label="Department's name" value={edit @draft} required autofocus/></div>
    <button>"Save"</button>
    <button type="button" class="ghost" on.click={on.close()}>"Cancel"</button>
  </form>
}
