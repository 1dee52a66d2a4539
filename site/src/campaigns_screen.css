.campaigns {
  display: grid; grid-template-columns: repeat(auto-fill, minmax(min(20rem, 100%), 1fr)); gap: 1rem;
  padding: 0; list-style: none;
}
li { position: relative; margin: 0; --gap: 0.35rem }
li:has(a:hover) { border-color: var(--primary) }
.row { flex-wrap: nowrap; align-items: start; justify-content: space-between }
h2 { font-size: 1.15rem; overflow-wrap: anywhere }

/* The title's link covers the whole card. */
h2 a { color: inherit; text-decoration: none }
h2 a::after { content: ""; position: absolute; inset: 0 }

dl {
  display: grid; grid-template-columns: repeat(3, 1fr); gap: 0.5rem;
  margin-top: 0.75rem; padding-top: 0.9rem; border-top: 1px solid var(--border);
}
dt { color: var(--muted-foreground); font-size: 0.8rem; font-weight: 400 }
dd { margin: 0; font-size: 1.5rem; font-weight: 600; font-variant-numeric: tabular-nums }
