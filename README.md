# Small Purchases That Add Up

This is a purchasing desk for an office. An employee asks for a purchase, giving a supplier, an amount and a reason. The buyer decides the small requests, and the finance director decides those over a limit. So that several small orders can't slip under that limit, the desk adds each request to what its department has recently had approved with the same supplier. That sum is the *rolling total*. A new desk has a limit of $1,000 over 30 days.

## Trying it
Start an empty desk, which needs Node 22.15 or later. It saves in data/, and prints its mail instead of sending it.

    ADMIN_EMAIL=admin@example.com ADMIN_PASSWORD=a-long-password stet run

1. Open http://127.0.0.1:8080, and sign in with that address and password. You are the finance director, and the desk says "Start by choosing the limit and adding your departments."
2. Choose **Open Settings**, type Design under Departments, and choose **Add department**.
3. Under **People**, choose **Invite someone**, and invite Bea, at bea@example.com, as a Buyer in Design. Then invite Ann, at ann@example.com, as an Employee in Design. The terminal prints a mail for each, with lines like these and a link of its own:

       mail: not sent, to "bea@example.com": "You're invited"
       mail:   "http://127.0.0.1:8080/reset#ae27ae9beb64fa78b3466e21146b51dn"

4. Open each link in turn, set a password, and choose **Sign in with it**, which signs you out.
5. Sign in as Ann. Ask for 600 from Acme for Paper, and then for 500 from Acme for Toner. Both are listed as "Waiting".
6. Sign out from the menu under Ann's name, and sign in as Bea. Both requests are under "Waiting for you". Open Paper, which is "$400.00 under the limit of $1,000.00", and choose **Approve**.
7. Toner moves under "With the finance director", and its row says "Makes $1,100.00 · $100.00 over the limit". Its screen tells Bea, "This takes the total over the limit, so a finance director has to decide it."
8. Sign in as the director, and open Toner. It lists Paper at $600.00, "This request" at $500.00, and a "Rolling total" of $1,100.00. Choose **Approve over the limit**.

Ann now sees both as "Approved", and is mailed each decision. She never sees the total, or who decided.

## What else it does
Buyers and directors are the *approvers*. They have a queue with a daily reminder, a screen of every total, and a ledger to search and download, and they leave notes for each other on a request. Directors also set the limit and the period, and give people their departments and roles. Someone who joins without an invitation waits to be given a department.

Three more things can call for a director:

- **Lookalikes** are suppliers whose names may be one name misspelled. Approvers are warned of them, and can merge them. A request needs a director if it's over the limit together with its lookalikes' totals.
- **An overrun** is an invoice that would raise an approved request's cost. It's held to the same limit, and once it's accepted, its *excess* joins the total.
- **Loosening the rules** is raising the limit, shortening the period, or taking yourself out of a department. A director who does that, even in setting up a new desk, needs another director for their own requests for 30 days.

NOTES.md has the exact rules.

## What's proved
Two gaps run through all of the proofs:

- **Comparing names is only tested.** The proofs take it as given which spellings are one supplier or one invoice number, which suppliers are lookalikes, and which names and numbers are refused for hidden characters. A second name that gets no warning has a limit of its own, and no proof would notice.
- **The words on a screen are only tested.** A proof about a screen covers the requests, notes and sums that the server sends it. It doesn't cover the names, reasons and dates beside those, or how the page draws them.

Every change that the server can make keeps these rules, which are among those in src/rules.stet:

- A buyer never decides a request or an overrun that would take its total over the limit, alone or with its lookalikes, or whose asker has loosened the rules in the last 30 days. Nothing that a buyer does lowers a total.
- Only an approver decides a request, writes a note on it or handles its invoices, and never on their own request. A decision is made once, and is saved with what it was weighed against. Only a director takes one back.
- People ask in their own name and for their own department, at most 100 times in 24 hours.
- No request, note or invoice is deleted, and nothing in one changes but its status.
- Only a director changes the limit, the period, the departments or who is in them, or separates merged suppliers.

These are proved too:

- A total has just the period's approved requests and accepted excesses, each once.
- Asking, deciding and recording an invoice go through whenever the rules allow them, so long as a decider has seen the current total and limit.
- The screen of a request or an overrun is sent just the lines that make up each total on it. Their notes come once, and none come from the reader's own requests. Totals, and the list behind the queue, have the same totals that a decision is held to.
- An employee's requests, suggested suppliers and account, the replies when they ask or withdraw, and the letter about a decision show nothing of colleagues' requests, notes, invoices, the limit or who decided, apart from their own status. The approvers' calls refuse them. That covers just the calls in src/privacy.stet, and not how long a reply takes, or which suppliers the approvers choose to suggest.

The proofs rely on Stet's store to make changes one at a time, and on its sign-in to say who is calling and in what role. They say nothing of a call that panics or that Stet turns away, or of what an earlier release saved.

## What's only tested
- Accounts, roles, mail, whose turn it is, the queue's rows, what the ledger finds and its download are tested. So is that a query gets a reply, that any other change goes through, and that a request's approved amount and excesses add up to its cost.
- Tests check that no route at all gives away a colleague's purchase, a decider, a note or an invoice to an asker.
- A plain model (src/model.tests) checks the desk on generated steps by people of every role, and on calls that race each other. Other tests try stale screens, lost replies, crashes, and a desk that an earlier release saved.
- test/busy_desk.mjs loads the approvers' queries with 2,000 approvals, 25,000 waiting requests, and thousands of overruns and notes.

## What a director is trusted with
Nobody else has to agree to any of these:

- Deciding anyone else's request or overrun, of any size, and loosening the rules for everyone else. So two directors can clear the way for each other, and one can have a colleague ask for them.
- Leaving a higher limit in place. After 30 days it applies to their own requests too.
- Canceling a colleague's approval, voiding an invoice on it, or separating merged suppliers, though each can lower the total that their own request joins.
- Letting people in, and giving them departments and roles, which includes making the buyer a director. The desk knows accounts and not people, so a director who lets in anyone's second account, even their own, lets that person approve their own requests.

## Limits
- Askers may type any name, and one that gets no warning has its own limit until an approver merges it. "UPS (UK)" gets none against "UPS", and nor may a web address, or lookalike letters that aren't Cyrillic or Greek.
- A rare accent, such as U+1DC4, can make a new supplier with no warning.
- A wrong warning, as for "Acme" and "Acne", can send a request to the director. It can't be dismissed. "GE" and "GEO" get one too, since "GE O" could be a typo of "GE Co".
- The merge dialog lists fifty names at most, so start from the shorter name's row.
- The queue compares each supplier that a department is waiting for with each that it has had approved in the period. With 25,000 and 2,000 different ones in one department, that takes about two seconds.
- A search of the ledger reads every note. With 10,000 of the greatest length, it takes about a tenth of a second.
- The search doesn't look at a merged supplier's other names, or at other countries' forms of an amount.
- The cap is for each account, and doesn't clear a queue that was flooded before it.
- The desk only knows the invoices that approvers record, as they type them. It doesn't notice one number on two requests.
- Another kind of dash, or a wide letter, makes a new invoice number.
- An overrun that needs a director, on the only director's request, waits for a deputy, even if it's a typo.
- Disabling a director doesn't end their invitations. Withdraw those under People.
- Two people can have one name.
- A reason, or a person's or department's name, can have a character that reverses text, such as U+202E. It reaches the screens and the download.
- Each decision lists all the requests and excesses that counted. So 2,000 purchases or overruns by one department from one supplier in a period take about 100 MB, and twice as many take four times that.
- If a new release takes two names for one supplier, a director's separation of them is undone at the next start. A name would otherwise be apart from its own earlier requests.

## Reading the code
Start with src/request.stet, src/rolling.stet and src/rules.stet.

- src/access.stet says who may see what, src/deciding.stet approves and refuses, and src/bill.stet works out what a request costs.
- src/review.stet gathers what the screen of a request or an overrun shows. src/pairs.stet adds up every total at once, for Totals and the queue.
- src/keys.stet says which spellings are the same, and src/likeness.stet guesses which suppliers are lookalikes.
- src/ledger.stet filters and sorts the ledger, and src/search.stet matches its words.
- The screens are in site/src/, and the currency and its sign are set in share/money.stet.

These are the commands for working on it:

    stet run --watch                                          # follows your edits, on port 8081
    stet prove --thorough && stet test --thorough --scripts   # before a change lands
    stet accept                                               # after a saved type changes

Tables are Stet's data_table, and the dialogs, menus, toasts and supplier pickers are its widgets. The queue, a receipt and a request's invoices don't use data_table, since they're short lists in a fixed order, with nothing to sort or filter. The queue has no tabs, so that an approver sees all of it at once.

## Putting it online
Stet's pages are experimental, and `stet doc KNOWN.pages` lists their known bugs.

For a hosting service, run `stet release --verify --target x86_64-linux-gnu` and then `stet deploy docker`, which adds a Dockerfile and out/backup. Ship everything in out/, and give it these settings. `stet doc DEPLOY BACKUPS` has the rest.
- HOST=0.0.0.0 serves other machines, and PORT is 8080 by default. HOSTS lists the names that people call it by, separated by commas, such as notes.example.com or a router's nas.lan or nas.fritz.box. The server refuses any other, apart from an address or a local name such as localhost.
- STET_BEHIND_PROXY=https says that a proxy in front of it handles TLS. With no proxy, as on a local network, set it to `none`. Passwords and cookies then travel unencrypted.
- DATA is the folder that it saves in, which has to be on a disk that lasts. After the first start, set DATA_THERE=1, so that it won't start empty if that disk is missing. Back it up with `out/backup --from FOLDER --to NEW_FOLDER`, and never with cp. Going back to a release that doesn't record loosenings or invoices takes a backup from before the upgrade.
- ADMIN_EMAIL and ADMIN_PASSWORD add a finance director. Use an address that's yours, since its mail can reset the password. If no director can sign in, a new address adds another.
- SMTP is the mail relay's HOST:PORT, and SMTP_LOGIN is user:password@HOST if it needs a login. MAIL_FROM is the sender's address, and SITE_URL is where a mail's links lead.
