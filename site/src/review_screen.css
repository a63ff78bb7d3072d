.reason { font-size: 1.125rem }
.panels { display: grid; grid-template-columns: minmax(0, 1fr); gap: 1.25rem; align-items: start }

@media (min-width: 64rem) {
  .panels { grid-template-columns: minmax(0, 1fr) 22rem }
}
