.ask { max-width: none; margin-bottom: 1.75rem }
h2 span { font-weight: normal }

@media (min-width: 64rem) {
  .ask { display: grid; grid-template-columns: 2fr 9rem 3fr; align-items: start }
  h2 { grid-column: 1 / -1 }
  button { grid-column: 1 / -1; justify-self: end }
}
