aside { --gap: 0.75rem }
aside :global([role=tablist]) { flex-wrap: wrap; justify-content: space-between; gap: 0 0.5rem; max-width: 26rem }
ul { max-height: 62vh; margin: 0; padding: 0; overflow-y: auto; list-style: none }
li { margin: 0 }
a {
  display: grid; grid-template-columns: auto minmax(0, 1fr) auto; align-items: center; gap: 0.7rem;
  padding: 0.5rem; border-radius: var(--radius); color: inherit; text-decoration: none; outline-offset: -2px;
}
a:hover, a[aria-current] { background: var(--muted) }
a div { display: grid; overflow-wrap: anywhere }
a div:last-child { justify-items: end }
