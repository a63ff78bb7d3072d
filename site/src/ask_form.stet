// The form that asks for a purchase.
import widgets/toasts
import ../../share/money { currency }
import ../../src/asking
import ./layout { Field }

pub view AskForm(department: Str) {
  <form
    class="card ask"
    on.submit={
      _ = await Server.asking.ask(form)
      form.reset()
      toasts.show("Your request has been sent.", kind: :success)
    }
  >
    <h2>"Ask for a purchase " <span class="muted">"for {department}"</span></h2>
    <Field label="Supplier" name="supplier" required/>
    <Field
      label="Amount in {currency}"
      name="amount"
      inputmode="decimal"
      placeholder="0.00"
      autocomplete="off"
      required
    />
    <Field
      label="Reason"
      name="reason"
      placeholder="What it is, and why it's needed"
      autocomplete="off"
      required
    />
    <button class="primary">"Send request"</button>
  </form>
}
