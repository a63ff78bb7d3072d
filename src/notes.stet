// The notes that approvers leave on a request for each other.
import unicode
import server/backend { Tx, User }
import server/private_rows { Private }
import ./access { Approver }
import ./account
import ./state { Note, State, unsealed }

pub type NoteText = state.NoteText

pub data ShownNote { key id: Text, author: Text, text: Text, written_at: Moment }

// Whether these are all of a request's notes as they were written, and none from another.
pub spec fn are_notes_on(db: State, request_id: Text, shown: [ShownNote]) -> Bool {
  every note in shown {
    db.notes.row((request_id, note.id)) is some(stored) and unsealed(stored).text == note.text
  }
    and every id: Text {
      if db.notes.row((request_id, id)) is not none { shown.any(note => note.id == id) }
    }
}

// Oldest first. Returns none if the request is the approver's own.
pub fn on_request(db: State, approver: Approver, request_id: Str) -> List<ShownNote>? {
  claim (result is not none)
    == (db.request(request_id) is some(asked) and asked.asker_id != approver.id)
  claim if result is some(shown) { are_notes_on(db, request_id, shown) }
  claim if result is some(shown) { shown.size == db.notes.count_in(:under(request_id)) }

  notes = try access.notes_on(db, approver, request_id)
  notes.map(((id, note)) => ShownNote {
    id,
    author: account.name_of(db, note.author_id),
    text: note.text,
    written_at: note.written_at,
  })
}

export mutation add(user: User, edit db: State, edit tx: Tx, request_id: Text, text: NoteText) {
  access.check_may_add_note(db, access.approver(user), request_id)
  note = Note { author_id: user.id, text, written_at: tx.now }
  db.notes.insert((request_id, tx.new_id()), Private(user.id, note))
}

// ## On a row of the queue or the ledger

const max_excerpt_length = 80

// How many notes a request has, and the shortened one that its row shows.
pub data Glimpse { count: Int = 0, excerpt: ShownNote? = none }

// Whether it counts just this request's notes, and shows one of those or none. It has to be empty
// on the reader's own request.
pub spec fn Glimpse.is_of(self, db: State, request_id: Text, reader_id: Str) -> Bool {
  if db.request(request_id) is none or db.request(request_id)?.asker_id == reader_id {
    return @count == 0 and @excerpt is none
  }

  @count == db.notes.count_in(:under(request_id))
    and if @excerpt is some(shown) {
      db.notes.row((request_id, shown.id)) is some(stored)
        and shown.text == shortened(unsealed(stored).text)
    }
}

// Shows the latest note that's wanted. The approver's own request looks as if it had no notes.
pub fn glimpse(
  db: State,
  approver: Approver,
  request_id: Str,
  is_wanted: fn(ShownNote) -> Bool,
) -> Glimpse {
  claim result.is_of(db, request_id, approver.id)

  written = on_request(db, approver, request_id) else []
  Glimpse {
    count: written.size,
    excerpt: written.last_where(is_wanted).map(it => ShownNote { ..it, text: shortened(it.text) }),
  }
}

// This counts graphemes, so that it never cuts an emoji in two, or a letter from its accent.
fn shortened(text: Str) -> Text {
  line = unicode.words(text).join(" ")
  start = unicode.first_graphemes(line, max_excerpt_length)
  if start.size < line.size { "{start}…" } else { line }
}
