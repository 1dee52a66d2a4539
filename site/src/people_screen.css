.columns { --column-width: 21rem; --gap: 2.5rem }
.list li { gap: 0.75rem }
