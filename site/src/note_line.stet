// What a row of the queue or the ledger says about its request's notes.
import icons { Icon }
import ../../src/notes { Glimpse }

pub view NoteLine(notes: Glimpse) {
  if notes.count > 0 {
    <div class="note-line">
      <span class="badge">
        <Icon name={icons.message_square}/>{notes.count.with_noun("note", "notes")}
      </span>
      if notes.excerpt is some(note) {
        <span class="excerpt">" " <strong>"{note.author}:"</strong>" {note.text}"</span>
      }
    </div>
  }
}
