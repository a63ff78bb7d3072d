// The approvers' conversation about a request.
import avatar { Avatar }
import widgets/relative_time { RelativeTime }
import ../../src/notes { ShownNote }
import ../../src/summary { Summary }

pub view NotesCard(request: Summary, written: List<ShownNote>) {
  <div class="card stack notes">
    <hgroup>
      <h2>"Approvers' notes"</h2>
      <p>"{request.asker} can't see these."</p>
    </hgroup>
    for note in written { <NoteView note={note}/> }
    <form
      on.submit={
        await Server.notes.add(request.id, form)
        form.reset()
      }
    >
      <div>
        <textarea
          name="text"
          aria-label="New note"
          placeholder="Leave a note for the other approvers"
          rows="2"
          required
        ></textarea>
      </div>
      <button>"Add note"</button>
    </form>
  </div>
}

view NoteView(note: ShownNote) {
  <div class="note">
    <Avatar name={note.author}/>
    <div>
      <strong>{note.author}</strong>
      <small class="muted">" " <RelativeTime at={note.written_at} is_past={true}/></small>
      <p>{note.text}</p>
    </div>
  </div>
}
