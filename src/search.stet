// What the words of the ledger's search match. A request is found if each word is somewhere in its
// fields, its invoices' numbers or its notes.
import text_search
import ../share/money { currency_sign }
import ./access { Approver }
import ./bill { Bill }
import ./keys { key_of_number }
import ./state { State }
import ./summary { Summary }

// Text without case or accents, as a search's words are. Every word is matched through this.
pub type Folded { text: Text }

pub fn Folded.new(text: Str) -> Folded { Folded { text: text_search.fold(text) } }

pub fn Folded.has(self, word: Str) -> Bool { @text.contains(word) }

pub type Search { words: List<Text>, noted_ids: Set<Text> }

pub fn Search.new(db: State, words: List<Text>) -> Search {
  Search { words, noted_ids: if words.is_empty() { Set() } else { noted_ids(db) } }
}

pub fn Search.finds(self, db: State, reader: Approver, request: Summary, bill: Bill) -> Bool {
  if @words.is_empty() { return true }

  fields = searched_fields(request)
  noted = if @noted_ids.has(request.id) { searched_notes(db, reader, request.id) } else { [] }
  @words.all(word => {
    fields.has(word) or is_in_invoice_numbers(bill, word) or noted.any(note => note.has(word))
  })
}

// The amount is there both plain and as a row shows it.
pub fn searched_fields(request: Summary) -> Folded {
  Summary { asker, department, supplier, reason, amount, .. } = request
  shown = "{currency_sign}{amount.text().with_commas()}"
  Folded("{asker} {department} {supplier} {reason} {amount} {shown}")
}

// A number is looked at both as it was typed and without its spaces.
fn is_in_invoice_numbers(bill: Bill, word: Str) -> Bool {
  bill.invoices.any((_, it) => Folded("{it.number} {key_of_number(it.number)}").has(word))
}

// The requests that have notes. Listing them once is quicker than looking for each request's.
fn noted_ids(db: State) -> Set<Text> { Set.of(db.notes.all().keys().map(key => key.0)) }

// A request's notes, ready to be searched. The approver's own has none.
fn searched_notes(db: State, approver: Approver, request_id: Str) -> List<Folded> {
  claim if db.request(request_id)?.asker_id == approver.id { result.is_empty() }

  (access.notes_on(db, approver, request_id) else []).map(((_, note)) => Folded(note.text))
}

// Whether a row may show this note, as one that the search found.
pub fn is_any_in_note(words: [Text], note: Str) -> Bool {
  if words.is_empty() { return false }
  folded = Folded(note)
  words.any(word => folded.has(word))
}
