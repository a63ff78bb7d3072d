// Where everyone asks for a purchase, and follows their own requests.
import ../../src/asking
import ./layout { Field }
import ./shell { Shell }
import ./words

view MyRequestsScreen() at "/" in Shell {
  live requests = await Server.asking.mine()

  <title>"My requests"</title>
  <h1>"My requests"</h1>
  <form
    on.submit={
      _ = await Server.asking.ask(form)
      form.reset()
    }
  >
    <Field label="Supplier" name="supplier" required/>
    <Field label="Amount" name="amount" inputmode="decimal" required/>
    <Field label="Reason" name="reason" required/>
    <button class="primary">"Send request"</button>
  </form>
  <ul class="list">
    for request in @requests {
      <li>"{request.supplier}, {words.amount(request.amount)}: {request.reason}"</li>
    }
  </ul>
}
