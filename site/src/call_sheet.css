.call-sheet { --gap: 1.25rem; overflow-wrap: anywhere }
p, form, fieldset, ol, .alert { margin: 0 }
.standing { flex-wrap: nowrap; align-items: baseline; max-width: none }
.standing :global(.badge) { flex: none }
.heading { display: flex; align-items: start; justify-content: space-between; gap: 1rem }
.contact { display: grid; gap: 0.3rem }
.contact h2 { font-size: 1.6rem }
.contact .row { gap: 0.2rem 1rem; font-size: 1.1rem }
.phone { display: inline-flex; align-items: center; gap: 0.4rem; font-weight: 600 }

form { max-width: none; gap: 0.75rem }
.outcomes { display: grid; grid-template-columns: repeat(auto-fit, minmax(8rem, 1fr)); gap: 0.5rem; width: 100% }
.outcomes label {
  width: auto; margin: 0; padding: 0.7rem 0.6rem; white-space: nowrap; cursor: pointer;
  border: 1px solid var(--border); border-radius: var(--radius);
}
.outcomes label:is(:hover, :has(:checked)) { background: var(--muted) }
.outcomes label:has(:checked) { border-color: var(--foreground) }
.note { display: grid; grid-template-columns: 1fr auto; align-items: start; gap: 0.5rem }
.note input { width: 100% }

.history { display: grid; gap: 0.75rem; padding: 1rem 0 0; border-top: 1px solid var(--border); list-style: none }
.history li { margin: 0 }
