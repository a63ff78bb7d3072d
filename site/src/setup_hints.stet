// Tells a finance director what has to be set up before people can use the desk.
import icons { Icon }
import ../../src/departments
import ../../src/people

pub view SetupHints() {
  live all_departments = Server.departments.list()
  live accounts = Server.people.list()

  if @all_departments is some(listed) and listed.is_empty() {
    <Hint
      text="Start by choosing the limit and adding your departments."
      link="Open Settings"
      to="/settings"
    />
  } else if @accounts is some(everyone) {
    current = everyone.filter(person => not person.is_disabled)
    newcomers =
      current.count(person => person.details.role is :employee and person.department is none)
    if not current.any(person => person.details.role is :buyer and not person.is_invited) {
      <Hint
        text="There's no buyer, so only you can decide small requests."
        link="Choose a buyer"
        to="/people"
      />
    }
    if newcomers > 0 {
      <Hint
        text="{newcomers.with_noun("person needs", "people need")} a department before they can ask."
        link="Open People"
        to="/people"
      />
    }
  }
}

view Hint(text: Str, link: Str, to: Href) {
  <div class="alert">
    <Icon name={icons.info}/>
    <p>{text}</p>
    <a class="button small end" href={to}>{link}</a>
  </div>
}
