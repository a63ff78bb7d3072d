// The mail that tells an asker of a decision, and reminds approvers of their queue. A letter is
// saved in the change that causes it, and sent afterward, so a restart doesn't lose it.
import json { Json }
import smtp
import server/jobs
import server/mail
import server/saved_state { Tx }
import ../share/money { currency }
import ./account_mail
import ./backlog
import ./privacy
import ./queue
import ./request { Request }
import ./roles
import ./state { State, database }

// `screen` is the one that the letter links to.
data Letter { user_id: Text, subject: Text, text: Text, screen: Text }

Letter is Json { is_saved = true }

data Outbox {}

Outbox is jobs.Queue {
  name = "letters"
  Value = Letter
}

pub fn tell_asker(edit tx: Tx, request: Request) {
  Outbox {}.add(edit tx, request.asker_id, letter_about(request))
}

fn letter_about(request: Request) -> Letter {
  claim result.user_id == request.asker_id

  Request { asker_id, supplier, amount, status, .. } = request
  news = "Your request for {amount} {currency} from {supplier} was {status.stage().name}."
  Letter {
    user_id: asker_id,
    subject: "Your purchase request was {status.stage().name}",
    text: "{news}\n\n{status.explanation()}".trim(),
    screen: "mine",
  }
}

// A letter says no more than the asker's own screen does.
pub proof fn letter_tells_nothing(own: Request, twin: Request) {
  require privacy.look_the_same(own, twin)
  claim letter_about(own) == letter_about(twin)
}

// Whose turn it is changes as totals do, even when nobody has done anything. So approvers get a
// count each day, and not a letter for each request.
pub fn remind_daily() {
  jobs.every(database, "remind approvers", 24h, remind_approvers)
}

fn remind_approvers(edit db: State, edit tx: Tx) {
  waiting = backlog.weigh_all(db, tx.now)
  buyer_ids = queue.buyers_among(tx.members)
  for member in tx.members.list().items {
    if not roles.is_approver(member.role) { continue }
    var requests = 0, invoices = 0
    for it in waiting {
      if queue.whose_turn(member.id, member.role, it, buyer_ids) is not :yours { continue }
      if it.overrun is none { requests += 1 } else { invoices += 1 }
    }

    subject = reminder_of(requests, invoices) else continue
    Outbox {}.add(edit tx, member.id, Letter {
      user_id: member.id,
      subject,
      text: "{subject}.",
      screen: "queue",
    })
  }
}

fn reminder_of(requests: Int, invoices: Int) -> Text? {
  asked = requests.with_noun("purchase request", "purchase requests")
  billed = invoices.with_noun("invoice", "invoices")
  what = match (requests, invoices) {
    (0, 0) => return none
    (_, 0) => asked
    (0, _) => billed
    else => "{asked} and {billed}"
  }

  "{what} {if requests + invoices == 1 { "is" } else { "are" }} waiting for you"
}

// Sends letters until the server stops.
pub fn send_all() { Outbox {}.run_calls(database, :one_peer, send) }

// The desk works without mail, so a letter is dropped if the server isn't set up to send it.
fn send(job: jobs.Job<Letter>) {
  letter = job.value
  (mailer, site_url) = account_mail.read_settings() catch _ { return }
  member = database.members().get(letter.user_id) else return
  if member.disabled or member.invited { return }

  address = smtp.Address.parse_international(member.name) else return
  link: Href = "{site_url}/{letter.screen}"
  message = smtp.Mail {
    sender: smtp.Mailbox { name: "Purchasing desk", address: mailer.sender },
    to: [smtp.Mailbox { name: "", address }],
    subject: letter.subject,
    text: "{letter.text}\n\n{link}\n",
  }

  jobs.require_sent(mail.try_send_smtp(mailer.relay, job.idempotency_key, message))
}
