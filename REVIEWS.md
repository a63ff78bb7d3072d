# Reviews

## 2027-01-08, after notes came to the queue and the ledger
**What I tried.** I called the built server over HTTP, and used its screens in scenes and in Chromium.

- About 45 pairs of suppliers' names, odd amounts, and notes with emoji, accents and line breaks.
- A stranger and an employee at the approvers' calls, 20 approvals at once by two buyers, a call repeated across a restart, and a saved file cut short.
- The limit to the cent for an overrun, voiding and canceling while one waits, the cap, and the notes on one's own request.
- Open screens while an approval left the period, a colleague decided first, a note arrived, a reply was lost or the reader was demoted. A phone's width, and amounts typed in German.
- A mail relay that refused some people, put off others, and was down until after a restart.
- 27,000 requests with the longest reasons, 2,000 of them approved with one supplier, and 30,000 long notes. Each query took under two seconds.

Those held, apart from what follows. Each case below starts on a new desk, with $1,000 over 30 days. Ann is an employee and Bea a buyer.

### Bugs, worst first
**1. Some typos and lookalike letters get no warning, so the buyer approves past the limit.**

- Input: Ann asks for $900 from "The Home Depot", and Bea approves. Ann asks for $900 from "Teh Home Depot".
- Right answer: Bea is warned, and it needs a director, since together they make $1,800. NOTES.md promises a warning for a name of four letters or more that's a typo away, and for any that's drawn alike, "as with 0 for O, or with Cyrillic or Greek letters".
- What it did: there's no warning, and the screen says "No earlier approvals count" and "$100.00 under the limit". Bea's approval is saved. "The Home Depto" is stopped, as it should be.

These pairs got through in the same way. Those with a Cyrillic letter look just like the first name, so a careful buyer can't see the difference.

| Approved first | Then approved with no warning |
|-|-|
| The Home Depot | "Thw Home Depot", and "Тhe Home Depot" with a Cyrillic Т (U+0422) |
| Barnes and Noble | "Barnes adn Noble", and "Barnes аnd Noble" with a Cyrillic а (U+0430) |
| IBM Corporation | "IBM Corporaton" |
| IBM Corp | "IBM C0rp", with a zero |
| CDW Inc | "CDW lnc", with a small L |
| 3M | "ЗM", with a Cyrillic З (U+0417) |

**2. One request with very many overruns and notes stops others' screens from opening.** It takes an unusually busy request.

- Input: $10 is approved with one supplier, and invoiced in full. Bea records and accepts 200 more invoices of $1 on it, and writes 300 notes of 2,000 characters on it. Ann asks for $5 from that supplier, and Bea opens that request.
- Right answer: its screen, with those 0.6 MB of notes shown once. README.md gives 200 overruns on one request, and 3,000 such notes on one, as sizes that work, though it doesn't try them on the same request.
- What it did: `review/one` answered 507, "this needs more than a request's memory limit". With 500 notes I also tried the director, and the last overrun's screen, and got the same. The buttons that decide the $5 request are on the screen that won't open, and notes can't be removed. With 50 notes the reply was 21 MB, and with 250 it was 106 MB.

**3. A supplier's name can be invisible.**

- Input: Ann asks for $900 from a supplier whose whole name is U+2800, the blank Braille cell that people paste to get an empty name.
- Right answer: it's refused, as U+3164 is. NOTES.md says "A supplier's name is refused if it's invisible".
- What it did: it's saved, and waits for Bea on a queue row that shows no supplier. The control character U+0001 is accepted as a name too.

### For the owner to decide
I saw each of these. README.md or NOTES.md already names all but the last two.

- **Should a new name get a new limit?** After $900 with "UPS", the buyer approves $900 with "UPS (UK)" and isn't warned. So too for "Acme" and "www.acme.com", "SAP" and "SAP SE", and "Dell" in Cherokee letters.
- **Should one invoice be accepted twice?** A-1 for $400 was accepted on each of two requests to one supplier, with no warning. It could be paid twice.
- **Should a director be able to make room for their own request?** With $900 approved for a colleague, a director's $900 needed another director. They canceled the colleague's approval, and the buyer then approved theirs at once. Separating two merged suppliers worked too. Neither starts the 30 days.
- **Should an approver read why an invoice on their own request was rejected?** They do, though they can't read its notes. The dialog doesn't tell whoever writes the reason.
- **Should a search say that it left out the notes on the reader's own requests?** It doesn't, so two approvers get different rows and downloads for the same words.
- **Should the ledger find an amount as it's shown?** A row that says "$1,250.00" is found by "1250", but not by "1,250" or "$1,250.00".
- **Should the ledger find a merged supplier by any of its names?** After "Big Shop" is merged into "Megastore", a search for "megastore" leaves out Big Shop's requests, and doesn't say so.

## 2027-01-08, a second look
**What I tried.** I left alone what the review above covers, and used the built server over HTTP and in Chromium.

- Joining with a new, an invited and a taken address, inviting twice, and a withdrawn invitation. Restarts with ADMIN_EMAIL set to a new address, an employee's, and a demoted or disabled director's.
- Settings in five locales, and Settings and People while a colleague changed the same thing. A half-typed note when its writer follows a link, goes back, or signs out and leaves the browser to the asker.
- The supplier pickers by keyboard, Totals' links for names such as "%" and ",", odd addresses for the ledger, and a download just after typing a search.
- About 60 more pairs of suppliers' names, many in other alphabets. Odd invoice numbers in the download, and letters with control characters through a relay.
- Desks that two earlier releases had saved, opened by this one. Their totals were the same.
- 900 accounts, 3,000 suppliers and 84,000 requests, with 4,000 approvals in one total. Each query took under a second, and a restart after a kill took 1.5 seconds.

Those held, apart from three small bugs. Each case starts on a new desk, with $1,000 over 30 days. Ann is an employee, Bea a buyer and Dee a director.

### Bugs, worst first
**1. In Turkish, a change of case gets one invoice accepted twice, and makes a second department.**

- Input: $900 is approved. Bea records "Fiş-1" for $400 on it, and then "FİŞ-1" for $400, which is the same number in capitals.
- Right answer: the second is refused, as "fiş-1" is. NOTES.md says that a request never has two accepted invoices "with one number, ignoring case and spaces". The desk does take "Işık" and "IŞIK" for one supplier.
- What it did: both were accepted at once, and the request shows $800 invoiced. "Satış-1" and "SATIŞ-1" were both accepted too.
- Departments do the same, though NOTES.md says that their names can't "differ only in case". Dee added "Satış" and "SATIŞ", and Bea then approved $900 with Acme for each.

**2. A rare accent gives a supplier a second limit, with no warning.** It would have to be pasted on purpose.

- Input: Bea approves Ann's $900 from "Sony". Ann asks for $900 from "S᷄o᷄ny", which has the accent U+1DC4 after its S and its o.
- Right answer: it makes $1,800, and needs a director. NOTES.md says that two spellings are one supplier if they differ only in accents.
- What it did: the total was $900, nothing sent it to a director, and Bea's approval was saved. The ordinary accents that I tried were ignored as they should be, in Vietnamese, Hebrew and Arabic too.

**3. The merge dialog can't offer a short name once there are many suppliers.**

- Input: the suppliers are "GE", "General Electric", and the fifty from "Depot 0 Storage" to "Depot 49 Storage". Under Suppliers, Bea presses Merge on General Electric, and types "GE".
- Right answer: GE is offered, since she has typed its whole name, and NOTES.md says that any approver can merge two suppliers.
- What it did: it listed just the fifty depots, which have "ge" in "Storage", with no sign that there were more. Enter merged nothing. She has to guess to start from GE's row instead.

### For the owner to decide
I saw each of these. README.md or NOTES.md already names the first three.

- **Should a director look again when a lookalike's total changes?** Dee had $900 with "Stapels" on her screen, as "$100.00 under the limit". Bea approved $900 with "Staples", and Dee's press of Approve a moment later went through. The decision's screen still says "$100.00 under the limit", so nothing there shows the $1,800.
- **Should a mistyped invoice on the only director's request be stuck?** On Dee's $900, Bea recorded $9,000 by mistake. Bea can't reject it, since it's over the limit, and nor can Dee, since it's hers. The right invoice can't be recorded until there's a second director.
- **Should a director be able to let in their own second account?** Dee invited dee+2@example.com as a director, and approved her own $50,000 from it.
- **Should disabling a director end the invitations that they sent?** One invited an address as a director, and was then disabled. The link still worked, and gave that role.
- **Should two people be able to have one name?** A newcomer joined as "Bea", and Dee gave a second employee the name "Ann". A request's screen gives only the name and the department, so an approver can't tell which Ann asked.
- **Should a dash or a wide letter make a new invoice number?** One request accepted "A-1", "A–1", "A‑1" with a non-breaking hyphen, "Ａ-1" and "A1". It also accepted "A-1" followed by the blank U+2800, and U+2800 alone, which goes with bug 3 of the review above.
