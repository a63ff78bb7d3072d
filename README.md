# Small Purchases That Add Up

A purchasing desk for an office. Employees ask for purchases, and the desk adds each one to what their department has recently had approved with the same supplier. The buyer decides those that keep that total within the limit, and the rest go to the finance director. So do those that are over it together with the suppliers whose names look like theirs. An invoice that would raise a request's cost is an *overrun*. It's held to the same limit, and once it's accepted, its *excess* joins the total.

- **Askers** have one form, and the status of each of their requests. They're mailed each decision.
- **Approvers** have a queue and a daily reminder of it. Each request shows the earlier approvals and excesses that make up its total, the other approvers' notes, and a warning if its supplier looks like another one misspelled. They record invoices on an approved request's screen. They also have every current total, and a ledger to search and download. The queue shows each request's latest note, and the ledger's search looks in all of them, apart from those on the reader's own requests.
- **Finance directors** also void invoices, set the limit and the period, and give people their departments and roles. Any director can demote or disable another. One who raises the limit, shortens the period or takes themselves out of a department has *loosened the rules*, and their own requests need another director for 30 days. That goes for setting up a new desk too.

NOTES.md has the rules.

## Starting it
    ADMIN_EMAIL=you@example.com ADMIN_PASSWORD=a-long-password stet run --watch

Open http://127.0.0.1:8081, and sign in with those as the first finance director. Add departments under Settings, and then invite a buyer and some employees under People, where you can also put in your own name. People can join by themselves too, and wait to be given a department. `stet run` prints the mail that it would send, and needs Node 22.15 or later. The currency is set in share/money.stet.

    stet prove --thorough && stet test --thorough --scripts   # before a change lands
    stet accept                                               # after a saved type changes

## What's proved
**Every change that the server can make** keeps these rules, which are also checked before it's saved (src/rules.stet):

- After a buyer's approval, the department's total with that supplier is within the limit. That total is the sum of just its approved requests and accepted excesses during the period, each once. So waiting, refused, withdrawn and canceled requests never count, and nor do waiting, rejected and voided invoices.
- A buyer never refuses a request that would take the total over the limit.
- A buyer never approves or refuses a request that's over the limit together with its department's totals with the suppliers that it's warned of. Which names get a warning is only tested.
- A buyer never approves or refuses a request of someone who has loosened the rules in the last 30 days. Each loosening is recorded against whoever made it, and nothing else changes that record.
- Only a buyer or a director approves or refuses a request, and never their own. The decision is saved with their name, the time, the limit, the period, and the requests and excesses that counted.
- People ask in their own name, for their own department. A request is never deleted, and only its status changes.
- Nobody makes more than 100 requests in 24 hours, whatever became of them.
- A request is filed under the supplier that it names. Which spellings are one supplier, and which are refused for having hidden characters, is only tested.
- A request is settled once, and only its asker withdraws it. After that, all that can happen is that a director who didn't ask for it cancels its approval.
- A new request, a withdrawal and a cancellation each have the time that the server's clock gave.
- Only a director changes the limit, the period, the departments or who is in them, or separates merged suppliers.
- A note is signed and dated by an approver who didn't make the request, and is never changed or removed.
- Only an approver records, decides or voids an invoice, and never on their own request. It's signed and dated each time, and is never edited or deleted.
- An invoice is recorded on an approved request, and counts toward that request's department and supplier. Its number isn't that of another accepted or waiting one there. Which spellings are one number is only tested.
- Its excess is what it would add to the request's cost. It waits if it has any, and is otherwise accepted at once. While it waits, the request's other invoices don't change, and none is added.
- A buyer never accepts or rejects an overrun that's over the limit, alone or with its lookalikes, when it's weighed as the total, its excess, and its request's approved amount and excesses that have left the period. Nor one whose asker has loosened the rules in the last 30 days.
- An overrun is decided once, and the decision is saved with what it was weighed against. After that, all that can happen is that a director voids a request's latest accepted invoice.
- An approval isn't canceled while it has an accepted or waiting invoice.

**Nothing that a buyer does lowers a total.** That's proved of every change too, but isn't checked as it's saved. That a request's approved amount and its accepted excesses always add up to its cost is only tested.

**Anyone who has a department can ask,** unless the supplier's name is refused or they've reached that cap, and then nothing is saved. Otherwise the supplier, the amount and the reason are saved as they were sent (src/asking.stet).

**What approvers can do and are sent** (src/deciding.stet, src/overruns.stet, src/invoices.stet, src/backlog.stet, src/review.stet and src/totals.stet):

- A decision on a waiting request or overrun is accepted whenever the approver may make it, and has seen its current total and limit.
- An invoice is recorded whenever the rules above allow it and its number can be seen, with the number and the amount that were sent. That a director can void one whenever they should be able to is only tested.
- The queue and the reminder are made from a list of just the waiting requests and overruns, each with the total that its decision would be held to, and just the other reasons that it needs a director. Its screen gets the same reasons. Giving each to the right approver is only tested, and so is naming its lookalikes.
- A waiting request or overrun comes with all the requests and excesses that count toward its total, each once, and no others. A decided one comes with those that were saved with the decision. Either way, they and its own figure add up to the total that's shown.
- If its lookalikes add to a sum that's over the limit, it also comes with just the requests and excesses that count for them. Those and its own total add up to that sum.
- The screen of a request or an invoice has no notes on the reader's own request, even where that only counts toward someone else's. Every other request on it comes with all of its notes, and no others.
- The Totals screen gets one row for each department and supplier that has anything waiting or counting. Its approved sum is the total that the limit is held to, and its waiting sum is that of just its waiting requests and excesses.

Those last four are about the replies that are sent. That an approver gets a reply, and not an error, is only tested.

**Notes on rows** (src/notes.stet, src/queue.stet and src/ledger.stet):

- A row of the queue or the ledger counts just its own request's notes, and any note that it shows is one of those. On the reader's own request it has neither, and the search is given none of its notes. Which note is shown, its author's name and how it's shortened are only tested.
- A search's matches have each request at most once. Whatever the notes say, they include every request that the status, department and supplier filters allow, and that has all the words in its asker, department, supplier, reason or amount. How a word is matched is only tested. So are finding a request by its notes or invoices, the filter for approvals with no invoice, and cutting the matches into pages.

**Employees learn only their own status** (src/privacy.stet):

- Their list, their suggested suppliers and their account don't depend on colleagues' requests, the notes, the invoices, the limit, the period or who decided. Nor do the replies when they ask or withdraw, including refusals, or the wording of a decision's letter.
- Each of the approvers' queries and mutations refuses them, in the same words whatever has been saved.

Those cover just the calls that are listed in that file, and not signing in or the director's calls. They don't cover how long a reply takes, or which suppliers get suggested.

The proofs rely on Stet's store making changes one at a time, and on its sign-in to say who is calling and in what role. They say nothing of a call that panics, or that Stet turns away, as when the disk is full. The rules don't look back at what an earlier release saved. The compiler also checks that only the functions listed in src/main.stet can open a saved request, note or invoice, and that no list works out its totals one at a time.

## What's only tested
- That no route at all tells an asker of a colleague's purchase, who decided theirs, or a note or an invoice on it. Tests compare all that they're sent with the secret and without it. That they're mailed nothing about an invoice is tested too.
- That everything else that should be allowed is, and what the queue and the ledger list. A plain model (src/model.tests) checks generated steps, in which people of every role ask, decide, withdraw, cancel, add notes, record, decide and void invoices, merge and separate suppliers, change the limit and the period, and get other roles and departments, as time passes. After each step, a request or an overrun that anyone may decide has to be someone's turn, and no overrun that a buyer accepts may leave a request's cost over the limit.
- That of several requests that race for the last place under the cap, one gets it.
- That a director is warned before loosening the rules.
- That a waiting request says when its asker's account is disabled.
- That two directors can't remove each other at the same moment.
- That the approvers' queries and a buyer's approval answer with 2,000 approvals in the period and 25,000 requests waiting, and then with an overrun on each approval and 200 on one of them. That the queue, a search and its download then answer with 6,000 notes of the greatest length, half of them on one request (test/busy_desk.mjs).
- An approval at the same moment as another, a director's, a lookalike's, a merge, a lower limit, its asker's higher one, a withdrawal, a refusal or the buyer's demotion. An overrun's acceptance at the same moment as an approval or a lookalike's, and an invoice's recording at the same moment as another's, a voiding or a cancellation. Each race runs about 200 times, with generated timing (src/races.tests and src/lookalikes.tests).
- Screens that are out of date, lost replies, crashes and restarts.
- Which spellings are one supplier, on generated names, and that a supplier keeps its totals when a release changes that.
- Which suppliers get a warning, and which are suggested to askers, after generated merges.
- How the screens draw what they're sent, including the three figures at the top of Totals, as well as a request's list of invoices, the ledger, the download, sending mail, and accounts and roles.

## What a director is trusted with
Nobody else has to agree to any of these:

- Deciding anyone else's request or overrun, of any size, and loosening the rules for everyone else. So two directors can clear the way for each other, and one can have a colleague ask for them.
- Leaving a higher limit in place. After 30 days it applies to their own requests too.
- Canceling a colleague's approval, voiding an invoice on it, or separating merged suppliers, though each can lower the total that their own request joins.
- Letting people in, and giving them departments and roles, which includes making the buyer a director. The desk knows accounts and not people, so a director who lets in anyone's second account, even their own, lets that person approve their own requests.

## Limits
- Askers may type any name, and one that gets no warning has its own limit until an approver merges it. "UPS (UK)" gets none against "UPS", and nor may a web address, or lookalike letters that aren't Cyrillic or Greek.
- A wrong warning, as for "Acme" and "Acne", can send a request to the director. It can't be dismissed.
- The queue compares each supplier that a department is waiting for with each that it has had approved in the period. With 25,000 and 2,000 different ones in one department, that takes about two seconds.
- A search of the ledger reads every note. With 10,000 of the greatest length, it takes about a tenth of a second.
- The cap is for each account, and doesn't clear a queue that was flooded before it.
- The desk only knows the invoices that approvers record, as they type them. It doesn't notice one number on two requests.
- Each decision lists all the requests and excesses that counted. So 2,000 purchases or overruns by one department from one supplier in a period take about 100 MB, and twice as many take four times that.
- If a new release takes two names for one supplier, a director's separation of them is undone at the next start. A name would otherwise be apart from its own earlier requests.

## Reading the code
Start with src/request.stet, src/rolling.stet and src/rules.stet. src/access.stet says who may see what, src/deciding.stet approves and refuses, src/bill.stet works out what a request costs, and the screens are in site/src/.

Tables are Stet's data_table, and the dialogs, menus, toasts and supplier pickers are its widgets. The queue, a receipt and a request's invoices don't use data_table, since they're short lists in a fixed order, with nothing to sort or filter. The queue has no tabs, so that an approver sees all of it at once.

## Putting it online
Stet's pages are experimental, and `stet doc KNOWN.pages` lists their known bugs.

For a hosting service, run `stet release --verify --target x86_64-linux-gnu` and then `stet deploy docker`, which adds a Dockerfile and out/backup. Ship everything in out/, and give it these settings. `stet doc DEPLOY BACKUPS` has the rest.
- HOST=0.0.0.0 serves other machines, and PORT is 8080 by default. HOSTS lists the names that people call it by, separated by commas, such as notes.example.com or a router's nas.lan or nas.fritz.box. The server refuses any other, apart from an address or a local name such as localhost.
- STET_BEHIND_PROXY=https says that a proxy in front of it handles TLS. With no proxy, as on a local network, set it to `none`. Passwords and cookies then travel unencrypted.
- DATA is the folder that it saves in, which has to be on a disk that lasts. After the first start, set DATA_THERE=1, so that it won't start empty if that disk is missing. Back it up with `out/backup --from FOLDER --to NEW_FOLDER`, and never with cp. Going back to a release that doesn't record loosenings or invoices takes a backup from before the upgrade.
- ADMIN_EMAIL and ADMIN_PASSWORD add a finance director. Use an address that's yours, since its mail can reset the password. If no director can sign in, a new address adds another.
- SMTP is the mail relay's HOST:PORT, and SMTP_LOGIN is user:password@HOST if it needs a login. MAIL_FROM is the sender's address, and SITE_URL is where a mail's links lead.
