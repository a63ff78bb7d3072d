// Where everyone asks for a purchase, and follows their own requests.
import locale
import ../../share/money { currency }
import ../../src/asking
import ./layout { Field, Layout }

view MyRequestsScreen() at "/" in Layout {
  live requests = await Server.asking.mine()

  <title>"My requests"</title>
  <header>
    <h1>"My requests"</h1>
    <button on.click={Server.sign_out("/")}>"Sign out"</button>
  </header>
  <form
    on.submit={
      _ = await Server.asking.ask(form)
      form.reset()
    }
  >
    <Field label="Supplier" name="supplier" required/>
    <Field label="Amount" name="amount" inputmode="decimal" required/>
    <Field label="Reason" name="reason" required/>
    <button class="primary">"Send request"</button>
  </form>
  <ul class="list">
    for request in @requests {
      <li>"{request.supplier}, {locale.money(request.amount, currency)}: {request.reason}"</li>
    }
  </ul>
}
