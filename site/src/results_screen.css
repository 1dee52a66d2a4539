/* The two stay side by side on a phone, and their rows line up even if only one title wraps. */
.sides { display: grid; grid-template-columns: repeat(2, minmax(0, 1fr)); gap: 0.75rem 1rem }
.version-card { display: grid; grid-template-rows: subgrid; grid-row: span 4 }

.score { display: flex; flex-wrap: wrap; align-items: baseline; justify-content: space-between; font-size: 1.05rem }
.score strong { color: var(--version); font-size: 3.25rem; line-height: 1 }
.rate { font-size: 1.5rem; font-weight: 600 }
.bar { height: 0.6rem; border-radius: 1rem; overflow: hidden; background: color-mix(in srgb, var(--version) 18%, var(--card)) }
.bar div { height: 100%; background: var(--version) }

dl { display: grid; grid-template-columns: repeat(4, 1fr); gap: 0.25rem }
dt { color: var(--muted-foreground); font-size: 0.8rem; font-weight: 400 }
dd { margin: 0; font-weight: 600 }

.running p { max-width: none }
.running { margin-block: 2rem; padding: 1.25rem; border: 1.5px dashed var(--input); border-radius: var(--radius); --gap: 0.75rem }
.running .sides { column-gap: 3.5rem }

@media (max-width: 48rem) {
  .sides, .running .sides { column-gap: 0.5rem }
  .version-card { padding: 0.75rem }
  .score { display: grid; font-size: 0.9rem }
  .score strong { display: block }
  dl { grid-template-columns: 1fr }
  dl div { display: flex; justify-content: space-between }
}
