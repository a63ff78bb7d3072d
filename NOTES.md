# Notes

## Open questions
None.

## Rules that always hold
Who may see and do what:

- **Someone who has only joined** sees nothing and can't ask until they're given a department.
- **An employee** sees only their own requests, each with its status, its date and any message that
  was written for them. They aren't told who has a request or who decided it, which would give away
  colleagues' spending. They see no totals, notes or invoices, and are mailed nothing about invoices.
- **A buyer** also sees every request, the totals, the notes and the invoices. They record invoices,
  and decide the requests and overruns that don't need a director.
- **A finance director** also decides those that need one. Only a director cancels an approval, voids
  an invoice, separates merged suppliers, sets the limit and the period, adds departments, and gives
  people their department and role.
- Nobody decides a request of their own, cancels its approval, or records, decides or voids an invoice
  on it.
- Nobody reads or writes the notes on a request of their own. Its rows show them no note and no count,
  and their searches and downloads don't look in its notes.

Requests:

- People ask only in their own name, and for their own department.
- Nobody, in any role, makes more than 100 requests in 24 hours, whatever became of them. A request
  stops counting when it's exactly 24 hours old. One too many is refused, the form keeps what was
  typed, and nothing is saved, not even its supplier.
- A request is filed under the supplier that was typed. It's never edited or deleted, so what was
  approved is what was asked for.
- A request is decided once. Only its asker can withdraw it, and only while it waits.
- A request, its notes and each change of its status are dated when they're made.
- If anyone who can sign in may decide a waiting request or overrun, it's listed as someone's turn.

The rolling total:

- It's just the amounts that one department has had approved with one supplier during the period, and
  the excesses that it has had accepted, each once. Waiting, refused, withdrawn and canceled requests
  never count, and nor do waiting, rejected and voided invoices.
- A request counts for a whole period from its approval, since that's when the money is committed, and
  an excess from its acceptance. A director's approval counts like any other, and doesn't start the
  total again.
- Nothing that a buyer does lowers a total.
- The requests and excesses that are shown with a total are just those that make it up, each on its
  own line, and the Totals screen shows the same totals.
- A decision, on a request or an overrun, keeps the limit, the period and the amounts that it was
  weighed against, whatever happens later.

A request or an overrun *needs a director* in three cases. No buyer can then decide it, even at the
same moment as another approval or invoice. It's the director's turn in the queue and the reminder,
and its queue row and its screen say why.

- **It takes the rolling total over the limit.** A total that's exactly at the limit is within it.
- **It's over the limit together with its lookalikes,** which are the suppliers that it's warned of.
  That sum adds its department's total with each of them once, and leaves out their own lookalikes.
  The totals themselves stay apart until a merge. While it waits, a sum that's over the limit is
  shown, with the lookalikes' approvals and excesses in a list of their own. A decision doesn't keep
  that sum, and a director isn't asked to look again when only that sum changes.
- **Its asker has loosened the rules in the last 30 days,** by raising the limit, shortening the
  period, or taking themselves out of a department. That holds whenever they asked, and even if they
  undo the change or stop being a director. Each loosening starts the 30 days again, and at exactly 30
  days they're over. Joining a department from none doesn't count, and nor does being moved by another
  director. Approvers are told when the 30 days end, but not which change it was. The forms under
  Settings and People warn of them as soon as what's entered would loosen the rules.

Invoices:

- An approver records an invoice on an approved request of any age. None is recorded whose number,
  ignoring case and spaces, an accepted or waiting one on its request has.
- A request's *cost* is its approved amount or the sum of its accepted invoices, whichever is more.
  An invoice that wouldn't raise it is accepted at once. Any other is an *overrun*, which waits to be
  accepted or rejected, and what it would add to the cost is its *excess*.
- An overrun is weighed as the rolling total, plus its excess, plus any of its request's own cost that
  has left the period. With that figure, it's decided as a waiting request of the same asker would be.
  Whoever recorded it may decide it.
- While an overrun waits, no other invoice on its request is recorded or voided.
- Only a request's latest invoice that's still accepted can be voided.
- An invoice is never edited or deleted, and keeps who did what to it, and when.
- An approval isn't canceled while it has an accepted or waiting invoice.

Notes:

- A note is never changed or removed.
- The screen of a request or an overrun fetches and shows each note once. In a total's list, a
  request's notes are under its first line, but an overrun's own request has them only under
  "Approvers' notes".
- A row of the queue or the ledger has the number of notes on its own request, which for an overrun is
  the one that it's on, and shows no other request's. A queue row shows the latest note, and a ledger
  row the latest that has any of the search's words, even if that word is in another field too. The
  note comes with its author, and has one space for each run of spaces or line breaks, and none at its
  ends. If that's over 80 characters, it's cut to 80 and "…", where an emoji or a letter with its
  accents is one character. On a narrow screen the line wraps, so that no more is cut off.
- Notes only ever add to what a search of the ledger finds, and it lists each request once.

Saved desks:

- A desk that an earlier release saved opens with the same requests, invoices and totals, even if it
  has names or numbers that are now refused, or more requests than the cap. Changes from before the
  desk recorded loosenings don't count as one. If a new release takes two saved names for one supplier,
  they're merged when it starts. But a name with no words, such as "&", that was filed apart for a
  U+2800 or a control character, stays apart as a lookalike.

## Other rules
Names and numbers:

- Two spellings are one supplier if they differ only in case, common accents, spaces, punctuation, a
  trademark sign, "the", "and", or a legal form such as Ltd or S. A. at the end. Those words are
  only left out where a space or punctuation sets them apart. So "PetCo" and "Pet Co" are two
  suppliers, with a warning, until an approver merges them.
- An approver is warned of another supplier if any of its names is drawn like any of this one's, as
  with 0 for O, З for 3, or other Cyrillic or Greek letters. From four letters up, they're also warned
  if one begins with the other or is a typo away, and from eight, two typos. Those letters are counted
  without "the", "and" or a legal form.
- At any length, they're warned if two names would be one supplier but for one typo, or letters drawn
  alike, in "the", "and" or a legal form, wherever their spaces are. Sharing such a word doesn't make
  two names alike.
- A department can't be given a name that differs from another's only in case, extra spaces or
  invisible characters.
- An invoice's number has up to 40 characters. Invisible characters are ignored in comparing it.
- In departments' names and invoices' numbers, i, I, ı and İ are one letter. Other accents make a
  difference.
- Names and numbers are kept as they were typed. In comparing them, U+2800 and control characters
  count as spaces.
- A supplier's, department's or person's name, or an invoice's number, is refused if it's invisible. A
  supplier's name or a number is also refused if it has a hidden character that reverses text.

Asking and deciding:

- In the period, a day is 24 hours.
- A request stays with the department that its asker was in when they asked.
- An asker is offered the suppliers that they've used, and those that an approver has suggested.
  A suggested supplier keeps its name when it's merged with one that isn't, and adding a name that's
  been merged makes it the main one.
- Whose turn it is follows the total. A request goes back to the buyer if earlier approvals leave the
  period while it waits. A small one is listed for the director if its asker is a buyer now, or if no
  buyer can sign in.
- A director's own request that needs a director goes to another one. In an office that has only one,
  it waits until a deputy is given that role, or it no longer needs one.
- While its asker's account is disabled, a waiting request's queue row and screen say so.
- An overrun takes its place in the queue from when it was recorded. Totals has its excess under
  Waiting, without the cost that has left the period.
- Rejecting or voiding an invoice takes a reason, which isn't blank and has up to 500 characters. It
  isn't a note, so an approver sees it on their own request, as they do the invoices.
- The daily reminder is mailed at midnight UTC, to each approver who has requests or invoices waiting,
  and says how many of each.

The ledger:

- Each word of a search may be in a different field, invoice number or note. It matches the supplier's
  name as it was typed on that request, and the text of a note but not its author.
- A word matches any part of a request's amount, as "1250.00" or as American English shows it,
  "$1,250.00". It doesn't match the invoiced sum.
- A request is found by any of its invoices' numbers, even a rejected or voided one's.
- A row says "Invoice waiting" while an overrun on its request waits.
