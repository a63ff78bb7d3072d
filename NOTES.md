# Notes

## Open questions
None.

## Rules that always hold
Who may see and do what:

- **An employee** asks for purchases, sees their own requests, and withdraws those that are still
  waiting. They see nobody else's requests, no totals and no notes. Their status is waiting,
  approved, refused, withdrawn or canceled, with the date and any message that was written for them.
  They aren't told who has the request or who decided it, which would give away colleagues' spending.
- **A buyer** also sees every request, the totals and the notes, and approves or refuses requests
  that don't need a director.
- **A finance director** also decides the requests that need one. Only a director sets the
  limit and the period, adds departments, and gives people their department and role.
- **Someone who has only joined** sees nothing and can't ask until they're given a department.

The rolling total and decisions:

- A buyer never approves a request that takes the rolling total over the limit, even when two are
  approved at the same moment.
- Nor one that's over the limit together with its department's totals with every supplier that it's
  warned of, even when two are approved at the same moment. Those totals stay apart until a merge.
- A buyer never decides a request of someone who has *loosened the rules* in the last 30 days, by
  raising the limit, shortening the period, or taking themselves out of a department. That holds
  whenever they asked, and even if they undo the change or stop being a director.
- Each of those requests *needs a director*. No buyer can approve or refuse it, it's the director's
  turn in the queue and the reminder, and its queue row and its screen say why.
- The rolling total is what one department has had approved with one supplier during the period.
  Waiting, refused, withdrawn and canceled requests never count.
- A request counts from its approval, since that's when the money is committed. A director's approval
  counts like any other, and doesn't start the total again.
- The requests that are shown with a total are just those that make it up, and the Totals screen
  shows the same totals.
- A decision keeps the limit, the period and the requests that it was weighed against.
- A request is filed under the supplier that was typed. It, its notes and each change of its status
  are dated when they're made.
- Nobody approves or refuses a request of their own, or reads or writes the notes on one.
- Nobody asks in someone else's name, or for a department that isn't theirs.
- Nobody, in any role, makes more than 100 requests in 24 hours, whatever became of them.
- A request is never edited or deleted, so what was approved is what was asked for.
- A request is decided once, and only its asker can withdraw it, while it waits. Only a director who
  didn't ask for it can cancel its approval.
- If anyone who can sign in may decide a waiting request, it's listed as someone's turn.
- A note is never changed or removed.

## Other rules
- A total that's exactly at the limit is within it.
- A director's own request that needs a director goes to another one. In an office that has only
  one, it waits until a deputy is given that role, or it no longer needs a director.
- Each loosening starts the 30 days again, and at exactly 30 days they're over. Changes from before
  the desk recorded them don't count. Nor does joining a department from none, or being moved by
  another director. Approvers are told when the 30 days end, but not which change it was.
- Two spellings are one supplier if they differ only in case, accents, spaces, punctuation, a
  trademark sign, "the", "and", or a legal form such as Ltd or S. A. at the end. Those words are
  only left out where a space or punctuation sets them apart. So "PetCo" and "Pet Co" are two
  suppliers, with a warning, until an approver merges them.
- A supplier's name is refused if it's invisible, or has a hidden character that reverses text.
- An approver is warned of another supplier if any of its names is drawn like any of this one's, as
  with 0 for O, or with Cyrillic or Greek letters. From four letters up, they're also warned if one
  begins with the other or is a typo away, and from eight, two typos.
- The sum with a request's lookalikes has each of them once, and leaves out their own lookalikes. It's
  shown while the request waits, if it's over the limit. A director is only asked to look again if
  the request's own total or the limit has changed, and not this sum.
- If a new release takes two saved names for one supplier, they're merged when it starts.
- Two departments can't have names that differ only in case or in extra spaces.
- A request stays with the department that its asker was in when they asked.
- A request stops counting toward the cap of 100 when it's exactly 24 hours old. One too many is
  refused, the form keeps what was typed, and nothing is saved, not even its supplier. A saved desk
  that has more still opens.
- While its asker's account is disabled, a waiting request's queue row and screen say so. It can
  still be decided.
- A new desk has a limit of $1,000 over 30 days. A day is 24 hours.
- Any approver can merge two suppliers, which then share their totals. Only a director can separate
  them again.
- An asker is offered the suppliers that they've used, and those that an approver has suggested.
  A suggested supplier keeps its name when it's merged with one that isn't, and adding a name that's
  been merged makes it the main one.
- Whose turn it is follows the total. A request goes back to the buyer if earlier approvals leave the
  period while it waits. A director may decide any request but their own. A small one is listed for
  the director if its asker is a buyer now, or if no buyer can sign in.
- An asker is mailed each decision. At midnight UTC, each approver who has requests waiting is mailed
  how many.
