.note-line { grid-column: 1 / -1; font-size: .8125rem; font-weight: normal; overflow-wrap: anywhere }
