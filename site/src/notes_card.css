.note { display: grid; grid-template-columns: auto minmax(0, 1fr); gap: .625rem }
.note p { white-space: pre-line }
