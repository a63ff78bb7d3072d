// The form that asks for a purchase.
import text_search
import widgets/combobox { Combobox }
import widgets/toasts
import ../../share/money { currency }
import ../../src/asking
import ./layout { Field }

pub view AskForm(department: Str) {
  var supplier = ""

  <form
    class="card ask"
    on.submit={
      _ = await Server.asking.ask(form)
      form.reset()
      @supplier = ""
      toasts.show("Your request has been sent.", kind: :success)
    }
  >
    <h2>"Ask for a purchase " <span class="muted">"for {department}"</span></h2>
    <SupplierField typed={edit @supplier}/>
    <Field
      label="Amount in {currency}"
      name="amount"
      inputmode="decimal"
      placeholder="0.00"
      autocomplete="off"
      required
    />
    <Field
      label="Reason"
      name="reason"
      placeholder="What it is, and why it's needed"
      autocomplete="off"
      required
    />
    <button class="primary">"Send request"</button>
  </form>
}

const max_suggestions = 8

view SupplierField(edit typed: Text) {
  live known = Server.asking.suggestions()
  live matches = (@known else []).filter(name => text_search.contains(name, @typed))

  <div>
    <label>
      "Supplier"
      <Combobox
        name="supplier"
        required
        text={@typed}
        options={@matches[..min(@matches.size, max_suggestions)]}
        no_options=""
        on.input={@typed = value}
        on.pick={@typed = value}
      >
        view row(name) { {name} }
      </Combobox>
    </label>
  </div>
}
