# Notes

## Open questions
None.

## Rules that always hold
Who may see and do what:

- **An employee** asks for purchases, sees their own requests, and withdraws those that are still
  waiting. They see nobody else's requests, and no totals, notes or invoices. Their status is
  waiting, approved, refused, withdrawn or canceled, with the date and any message that was written
  for them. They aren't told who has the request or who decided it, which would give away colleagues'
  spending.
- **A buyer** also sees every request, the totals, the notes and the invoices. They record invoices,
  and decide the requests and overruns that don't need a director.
- **A finance director** also decides those that need one. Only a director voids an invoice, sets the
  limit and the period, adds departments, and gives people their department and role.
- **Someone who has only joined** sees nothing and can't ask until they're given a department.

The rolling total and decisions:

- A buyer never approves a request that takes the rolling total over the limit, even when two are
  approved at the same moment.
- Nor one that's over the limit together with its department's totals with every supplier that it's
  warned of, even when two are approved at the same moment. Those totals stay apart until a merge.
- A buyer never decides a request of someone who has *loosened the rules* in the last 30 days, by
  raising the limit, shortening the period, or taking themselves out of a department. That holds
  whenever they asked, and even if they undo the change or stop being a director.
- Each of those requests *needs a director*. No buyer can approve or refuse it, it's the director's
  turn in the queue and the reminder, and its queue row and its screen say why.
- The rolling total is just the amounts that one department has had approved with one supplier during
  the period, and the excesses that it has had accepted, each once. Waiting, refused, withdrawn and
  canceled requests never count, and nor do waiting, rejected and voided invoices.
- Nothing that a buyer does lowers a total.
- A request counts from its approval, since that's when the money is committed. A director's approval
  counts like any other, and doesn't start the total again.
- The requests and excesses that are shown with a total are just those that make it up, each on its
  own line, and the Totals screen shows the same totals.
- A decision, on a request or an overrun, keeps the limit, the period and the amounts that it was
  weighed against, whatever happens later.
- A request is filed under the supplier that was typed. It, its notes and each change of its status
  are dated when they're made.
- Nobody approves or refuses a request of their own, or reads or writes the notes on one. So for its
  asker, its rows in the queue and the ledger have no note and no count, and no search or download
  looks in its notes.
- Nobody asks in someone else's name, or for a department that isn't theirs.
- Nobody, in any role, makes more than 100 requests in 24 hours, whatever became of them.
- A saved desk that holds names or numbers that are now refused still opens, with the same requests,
  invoices and totals.
- A request is never edited or deleted, so what was approved is what was asked for.
- A request is decided once, and only its asker can withdraw it, while it waits. Only a director who
  didn't ask for it can cancel its approval.
- If anyone who can sign in may decide a waiting request or overrun, it's listed as someone's turn.
- A note is never changed or removed.
- The screen of a request or an overrun fetches and shows each note once.
- A note or a count of notes that's shown on a row belongs to that row's request.
- Notes only ever add to what a search of the ledger finds, and it lists each request once.

Invoices:

- An approver records an invoice on an approved request of any age. None is recorded whose number,
  ignoring case and spaces, an accepted or waiting one on its request has.
- A request's *cost* is its approved amount or the sum of its accepted invoices, whichever is more.
  An invoice that wouldn't raise it is accepted at once. Any other is an *overrun*, which waits to be
  accepted or rejected, and what it would add to the cost is its *excess*.
- While an overrun waits, no other invoice on its request is recorded or voided.
- An overrun is weighed as the rolling total, plus its excess, plus any of its request's own cost that
  has left the period. With that figure, it's decided as a waiting request of the same asker would be.
- So a buyer never accepts or rejects one that's over the limit, alone or with its lookalikes, even at
  the same moment as another invoice or approval. Nor one whose asker has loosened the rules.
- An excess counts for a whole period from its acceptance. The approved amount keeps its own date.
- A director can void only a request's latest invoice that's still accepted, and its excess then stops
  counting. Rejecting or voiding takes a reason.
- An invoice is never edited or deleted, and keeps who did what to it, and when.
- An approval isn't canceled while it has an accepted or waiting invoice.
- Nobody records, decides or voids an invoice on their own request. Whoever recorded it may decide it.
- Employees see nothing of invoices, and are mailed nothing about them.

## Other rules
- A total that's exactly at the limit is within it.
- A director's own request, or an overrun on it, that needs a director goes to another one. In an
  office that has only one, it waits until a deputy is given that role, or it no longer needs one.
- Each loosening starts the 30 days again, and at exactly 30 days they're over. Changes from before
  the desk recorded them don't count. Nor does joining a department from none, or being moved by
  another director. Approvers are told when the 30 days end, but not which change it was. The forms
  under Settings and People warn of the 30 days as soon as what's entered would loosen the rules.
- Two spellings are one supplier if they differ only in case, common accents, spaces, punctuation, a
  trademark sign, "the", "and", or a legal form such as Ltd or S. A. at the end. Those words are
  only left out where a space or punctuation sets them apart. So "PetCo" and "Pet Co" are two
  suppliers, with a warning, until an approver merges them. A rare accent counts as a letter.
- In names and invoices' numbers, U+2800 and control characters count as spaces, though they're kept
  as they were typed.
- A supplier's, department's or person's name, or an invoice's number, is refused if it's invisible. A
  supplier's name or a number is also refused if it has a hidden character that reverses text.
- An approver is warned of another supplier if any of its names is drawn like any of this one's, as
  with 0 for O, З for 3, or other Cyrillic or Greek letters. From four letters up, they're also warned
  if one begins with the other or is a typo away, and from eight, two typos. Those letters are counted
  without "the", "and" or a legal form.
- At any length, they're warned if two names would be one supplier but for one typo, or letters drawn
  alike, in "the", "and" or a legal form. Sharing such a word doesn't make two names alike. Spaces
  don't matter here either, so "UPS" is warned of "UP", as "UP S" would be for its mistyped "SA".
- The sum with a request's lookalikes has each of them once, and leaves out their own lookalikes. It's
  shown while the request waits, if it's over the limit, with the lookalikes' approvals and excesses in
  a list of their own. A director is only asked to look again if the request's own total or the limit
  has changed, and not this sum, and a decision doesn't keep it.
- If a new release takes two saved names for one supplier, they're merged when it starts. But a name
  with no words, such as "&", that was filed apart for a U+2800 or a control character, stays apart as
  a lookalike.
- A department can't be given a name that differs from another's only in case, extra spaces or
  invisible characters.
- In departments' names and invoices' numbers, i, I, ı and İ are one letter. Other accents make a
  difference.
- A request stays with the department that its asker was in when they asked.
- A request stops counting toward the cap of 100 when it's exactly 24 hours old. One too many is
  refused, the form keeps what was typed, and nothing is saved, not even its supplier. A saved desk
  that has more still opens. Invoices don't count toward the cap.
- While its asker's account is disabled, a waiting request's queue row and screen say so. It can
  still be decided.
- A new desk has a limit of $1,000 over 30 days. A day is 24 hours.
- Any approver can merge two suppliers, which then share their totals. The dialog offers up to fifty
  names that match what's typed. Only a director can separate them again.
- An asker is offered the suppliers that they've used, and those that an approver has suggested.
  A suggested supplier keeps its name when it's merged with one that isn't, and adding a name that's
  been merged makes it the main one.
- Whose turn it is follows the total. A request goes back to the buyer if earlier approvals leave the
  period while it waits. A director may decide any request but their own. A small one is listed for
  the director if its asker is a buyer now, or if no buyer can sign in.
- An asker is mailed each decision on a request. At midnight UTC, each approver who has requests or
  invoices waiting is mailed how many of each.
- An invoice's number has up to 40 characters, and is kept as it was typed. Invisible characters are
  ignored in comparing it, as spaces are, but the kind of dash and a letter's width aren't.
- The reason for rejecting or voiding an invoice isn't blank, and has up to 500 characters. It isn't a
  note, so an approver sees it on their own request, as they do the invoices.
- An overrun takes its place in the queue from when it was recorded. Totals has its excess under
  Waiting, without the cost that has left the period.
- A word in the ledger's search matches any part of a request's amount, as "1250.00" or as American
  English shows it, "$1,250.00". It doesn't match the invoiced sum. It matches the supplier's name as
  it was typed on that request.
- The ledger finds a request by any of its invoices' numbers, even a rejected or voided one's.
- In a total's list, a request's notes are under its first line. On an overrun's screen, its own
  request's are only under "Approvers' notes".
- A queue row says how many notes its request has, and shows the latest with its author. An overrun's
  row has those of its request. Notes don't change the order, or whose turn it is.
- On a row, a note has one space for each run of spaces or line breaks, and none at its ends. If that's
  over 80 characters, it's cut to 80 and "…". An emoji or a letter with its accents is one character.
  Where the screen is too narrow for it, the line wraps, so that no more is cut off.
- A ledger row says how many notes its request has, and "Invoice waiting" while an overrun on it waits.
- The ledger's search looks in the text of all of a request's notes, but not at who wrote them. Each
  word may be in a different note or field. The row shows the latest note that has any of the words,
  with its author, even if that word is in another field too. The download has no notes.
