// The notes that approvers leave on a request for each other.
import server/backend { Tx, User }
import server/private_rows { Private }
import ./access { Approver }
import ./account
import ./state { Note, State }

pub type NoteText = state.NoteText

pub data ShownNote { key id: Text, author: Text, text: Text, written_at: Moment }

// Oldest first. Returns none if the request is the approver's own.
pub fn on_request(db: State, approver: Approver, request_id: Str) -> List<ShownNote>? {
  notes = try access.notes_on(db, approver, request_id)
  notes.map(((id, note)) => ShownNote {
    id,
    author: account.name_of(db, note.author_id),
    text: note.text,
    written_at: note.written_at,
  })
}

export mutation add(user: User, edit db: State, edit tx: Tx, request_id: Text, text: NoteText) {
  access.check_may_add_note(db, access.approver(user), request_id)
  note = Note { author_id: user.id, text, written_at: tx.now }
  db.notes.insert((request_id, tx.new_id()), Private(user.id, note))
}
