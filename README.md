# Small Purchases That Add Up

A purchasing desk for an office. Employees ask for purchases, and the desk adds each one to what their department has recently had approved with the same supplier. The buyer decides those that keep that total within the limit, and the rest go to the finance director. So do those that are over it together with the suppliers whose names look like theirs. An invoice that would raise a request's cost is an *overrun*. It's held to the same limit, and once it's accepted, its *excess* joins the total.

- **Askers** have one form, and the status of each of their requests. They're mailed each decision.
- **Approvers** have a queue and a daily reminder of it. Each request shows the earlier approvals and excesses that make up its total, the other approvers' notes, and a warning if its supplier looks like another one misspelled. They record invoices on an approved request's screen. They also have every current total, and a ledger to search and download. The queue shows each request's latest note, and the ledger's search looks in all of them, apart from those on the reader's own requests.
- **Finance directors** also void invoices, set the limit and the period, and give people their departments and roles. Any director can demote or disable another. One who raises the limit, shortens the period or takes themselves out of a department has *loosened the rules*, and their own requests need another director for 30 days. That goes for setting up a new desk too.

NOTES.md has the rules.

## Starting it
    ADMIN_EMAIL=you@example.com ADMIN_PASSWORD=a-long-password stet run --watch

Open http://127.0.0.1:8081, and sign in with those as the first finance director. Add departments under Settings, and then invite a buyer and some employees under People, where you can also put in your own name. People can join by themselves too, and wait to be given a department. `stet run` prints the mail that it would send, and needs Node 22.15 or later. The currency and its sign are set in share/money.stet.

    stet prove --thorough && stet test --thorough --scripts   # before a change lands
    stet accept                                               # after a saved type changes

## What's proved
A *total* is the sum of one department's approved requests and accepted excesses with one supplier during the period, each once. Waiting, refused, withdrawn and canceled requests never count, and nor do waiting, rejected and voided invoices. A supplier's *lookalikes* are the others that an approver is warned of.

Two gaps run through all of this section:

- **Comparing names is only tested.** The proofs take it as given which spellings are one supplier or one invoice number, which suppliers are lookalikes, and which names and numbers are refused for hidden characters. A second name that gets no warning has a limit of its own, and no proof would notice.
- **The words on a screen are only tested.** A proof about a screen covers the requests, notes and sums that the server sends it. It doesn't cover the names, reasons and dates beside those, or how the page draws them.

**Every change that the server can make** keeps these rules (src/rules.stet). All but the last under "The limit" are also checked before a change is saved.

The limit:

- A buyer never approves or refuses a request that would take its total over the limit, alone or together with its department's totals with the lookalikes.
- The same goes for accepting or rejecting an overrun. What it adds is its excess, plus any of its request's approved amount and excesses that have left the period.
- A buyer never decides a request or an overrun whose asker has loosened the rules in the last 30 days. Each loosening is recorded against whoever made it, and nothing else changes that record.
- Only a director changes the limit, the period, the departments or who is in them, or separates merged suppliers. That only a director changes people's roles is only tested.
- Nothing that a buyer does lowers a total.

Requests and notes:

- People ask in their own name and for their own department, at most 100 times in 24 hours.
- A request is filed under the supplier that it names. It's never deleted, and only its status changes.
- Only a buyer or a director approves or refuses a request, and never their own. The decision is saved with who made it, the limit, the period, and the requests and excesses that counted.
- A request is approved, refused or withdrawn once, and only its asker withdraws it. After that, all that can happen is that a director who didn't ask for it cancels its approval.
- A request and each change of its status are dated by the server's clock.
- A note is signed and dated by an approver who didn't make the request, and is never changed or removed.

Invoices:

- Only an approver records, decides or voids an invoice, and never on their own request. Each of those is signed and dated, and the invoice is never edited or deleted.
- An invoice is recorded on an approved request, and counts toward that request's department and supplier. Its number isn't invisible, has nothing that reverses text, and isn't that of another accepted or waiting invoice on that request.
- Its excess is what it would add to the request's cost. It waits if it has any, and is otherwise accepted at once. That a request's approved amount and accepted excesses always add up to its cost is only tested.
- While an overrun waits, its request's other invoices don't change, and none is added.
- An overrun is decided once, and the decision is saved with what it was weighed against. After that, all that can happen is that a director voids a request's latest accepted invoice.
- An approval isn't canceled while it has an accepted or waiting invoice.

**These always go through** (src/asking.stet, src/deciding.stet, src/overruns.stet and src/invoices.stet):

- Anyone who has a department can ask, and the supplier, the amount and the reason are saved as they were sent. If the supplier's name is refused or they've reached the cap, nothing is saved.
- An approver can decide a waiting request or overrun whenever the rules above allow it, and they've seen its current total and limit.
- An approver can record an invoice whenever the rules above allow it. The number and the amount are saved as they were sent.

That anything else goes through, such as a voiding or a note, is only tested.

**What approvers are sent** (src/review.stet, src/totals.stet and src/backlog.stet). That they get a reply, and not an error, is only tested.

- The screen of a waiting request or overrun lists all the requests and excesses in its total, each once, and no others. A decided one lists those that were saved with the decision. Either way, they and what it adds make the total that's shown.
- While it waits, it comes with just the reasons that it needs a director. If the lookalikes add to a sum that's over the limit, it also lists just what counts for them, and that and its own total make the sum.
- Each request on those screens comes with all of its notes and no others, once, however many lines it has. The reader's own requests come with none, even where they only count toward someone else's.
- Totals has one row for each department and supplier with anything waiting or counting. Its approved sum is the total that's held to the limit, and its waiting sum is that of just its waiting requests and excesses.
- The list behind the queue and the reminder has just the waiting requests and overruns, each with the total that it would be held to and any other reasons that it needs a director. Turning that list into the queue's rows and the reminder's counts is only tested, and so is whose turn each is.

**Notes on rows, and the search** (src/notes.stet, src/queue.stet and src/ledger.stet):

- A row of the queue or the ledger has the number of notes on the request that it's given, and any note that it shows is one of those. On the reader's own request it has neither. That each row is given the right request, as an overrun's has to be, is only tested. So are which note is shown, and how it's shortened.
- A search finds no request twice. Notes never hide a request that it would find by the asker, department, supplier, reason or amount, unless the filter for approvals with no invoice is on. That case is only tested.

The rest of the search is only tested: what a word or a filter matches, that other requests are left out, finding by notes or invoices, the pages and the download. So is that a search gives away nothing of the notes on the reader's own requests.

**Employees learn only their own status** (src/privacy.stet):

- Apart from that status, their list of requests, their suggested suppliers and their account show nothing of colleagues' requests, the notes, the invoices, the limit, the period or who decided. Nor do the replies when they ask or withdraw, including refusals, or the letter about a decision.
- Each call that's meant for approvers refuses them, in the same words whatever has been saved.

Those cover just the calls that are listed in that file, and not signing in or the director's calls. They don't cover how long a reply takes, or which suppliers the approvers choose to suggest.

The proofs rely on Stet's store making changes one at a time, and on its sign-in to say who is calling and in what role. They say nothing of a call that panics, or that Stet turns away, as when the disk is full or a reply needs too much memory. The rules don't look back at what an earlier release saved. The compiler also checks that a saved request, note or invoice is only opened, or a single total worked out, through the functions that are listed in src/main.stet.

## What's only tested
- That no route at all tells an asker of a colleague's purchase, who decided theirs, or a note or an invoice on it. Tests compare all that they're sent with the secret and without it. That they're mailed nothing about an invoice is tested too.
- That everything else that should be allowed is, and what the queue and the ledger list. A plain model (src/model.tests) checks generated steps, in which people of every role ask, decide, withdraw, cancel, add notes, record, decide and void invoices, merge and separate suppliers, change the limit and the period, and get other roles and departments, as time passes. After each step, a request or an overrun that anyone may decide has to be someone's turn, and no overrun that a buyer accepts may leave a request's cost over the limit.
- That of several requests that race for the last place under the cap, one gets it.
- That a director is warned before loosening the rules.
- That a waiting request says when its asker's account is disabled.
- That two directors can't remove each other at the same moment.
- That the approvers' queries and a buyer's approval answer with 2,000 approvals in the period and 25,000 requests waiting, and then with an overrun on each approval and 200 on one of them. That the queue, a search and its download then answer with 6,000 notes of the greatest length, half of them on one request. That the screens which list those 200 overruns open with 3,000 more notes on their request (test/busy_desk.mjs).
- That a screen draws each note once, and fetches under 3 MB with 200 excesses and 500 long notes on one request.
- An approval at the same moment as another, a director's, a lookalike's, a merge, a lower limit, its asker's higher one, a withdrawal, a refusal or the buyer's demotion. An overrun's acceptance at the same moment as an approval or a lookalike's, and an invoice's recording at the same moment as another's, a voiding or a cancellation. Each race runs about 200 times, with generated timing (src/races.tests and src/lookalikes.tests).
- Screens that are out of date, lost replies, crashes and restarts.
- Which spellings are one supplier, on generated names, and that a supplier keeps its totals when a release changes that.
- Which suppliers get a warning, and which are suggested to askers, after generated merges. That a typo or lookalike letters in "the", "and" or each legal form get one.
- Which spellings are one invoice number or one department, with every letter's change of case, and that no form takes an invisible name or number.
- That a desk which an earlier release saved opens with the same totals, though it holds what's now refused (src/upgrade.tests).
- That the ledger finds a request by any part of its amount, as its row shows it.
- How the screens draw what they're sent, including the three figures at the top of Totals, as well as a request's list of invoices, the ledger, the download, sending mail, and accounts and roles.

## What a director is trusted with
Nobody else has to agree to any of these:

- Deciding anyone else's request or overrun, of any size, and loosening the rules for everyone else. So two directors can clear the way for each other, and one can have a colleague ask for them.
- Leaving a higher limit in place. After 30 days it applies to their own requests too.
- Canceling a colleague's approval, voiding an invoice on it, or separating merged suppliers, though each can lower the total that their own request joins.
- Letting people in, and giving them departments and roles, which includes making the buyer a director. The desk knows accounts and not people, so a director who lets in anyone's second account, even their own, lets that person approve their own requests.

## Limits
- Askers may type any name, and one that gets no warning has its own limit until an approver merges it. "UPS (UK)" gets none against "UPS", and nor may a web address, or lookalike letters that aren't Cyrillic or Greek.
- A rare accent, such as U+1DC4, can make a new supplier with no warning.
- A wrong warning, as for "Acme" and "Acne", can send a request to the director. It can't be dismissed. "GE" and "GEO" get one too, since "GE O" could be a typo of "GE Co".
- The merge dialog lists fifty names at most, so start from the shorter name's row.
- The queue compares each supplier that a department is waiting for with each that it has had approved in the period. With 25,000 and 2,000 different ones in one department, that takes about two seconds.
- A search of the ledger reads every note. With 10,000 of the greatest length, it takes about a tenth of a second.
- The search doesn't look at a merged supplier's other names, or at other countries' forms of an amount.
- The cap is for each account, and doesn't clear a queue that was flooded before it.
- The desk only knows the invoices that approvers record, as they type them. It doesn't notice one number on two requests.
- Another kind of dash, or a wide letter, makes a new invoice number.
- An overrun that needs a director, on the only director's request, waits for a deputy, even if it's a typo.
- Disabling a director doesn't end their invitations. Withdraw those under People.
- Two people can have one name.
- Each decision lists all the requests and excesses that counted. So 2,000 purchases or overruns by one department from one supplier in a period take about 100 MB, and twice as many take four times that.
- If a new release takes two names for one supplier, a director's separation of them is undone at the next start. A name would otherwise be apart from its own earlier requests.

## Reading the code
Start with src/request.stet, src/rolling.stet and src/rules.stet. src/access.stet says who may see what, src/deciding.stet approves and refuses, src/bill.stet works out what a request costs, and the screens are in site/src/.

Tables are Stet's data_table, and the dialogs, menus, toasts and supplier pickers are its widgets. The queue, a receipt and a request's invoices don't use data_table, since they're short lists in a fixed order, with nothing to sort or filter. The queue has no tabs, so that an approver sees all of it at once.

## Putting it online
Stet's pages are experimental, and `stet doc KNOWN.pages` lists their known bugs.

For a hosting service, run `stet release --verify --target x86_64-linux-gnu` and then `stet deploy docker`, which adds a Dockerfile and out/backup. Ship everything in out/, and give it these settings. `stet doc DEPLOY BACKUPS` has the rest.
- HOST=0.0.0.0 serves other machines, and PORT is 8080 by default. HOSTS lists the names that people call it by, separated by commas, such as notes.example.com or a router's nas.lan or nas.fritz.box. The server refuses any other, apart from an address or a local name such as localhost.
- STET_BEHIND_PROXY=https says that a proxy in front of it handles TLS. With no proxy, as on a local network, set it to `none`. Passwords and cookies then travel unencrypted.
- DATA is the folder that it saves in, which has to be on a disk that lasts. After the first start, set DATA_THERE=1, so that it won't start empty if that disk is missing. Back it up with `out/backup --from FOLDER --to NEW_FOLDER`, and never with cp. Going back to a release that doesn't record loosenings or invoices takes a backup from before the upgrade.
- ADMIN_EMAIL and ADMIN_PASSWORD add a finance director. Use an address that's yours, since its mail can reset the password. If no director can sign in, a new address adds another.
- SMTP is the mail relay's HOST:PORT, and SMTP_LOGIN is user:password@HOST if it needs a login. MAIL_FROM is the sender's address, and SITE_URL is where a mail's links lead.
