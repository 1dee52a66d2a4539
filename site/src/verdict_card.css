.verdict { align-items: center; column-gap: 3rem }
h3 { font-size: 1.15rem }

.track { position: relative; display: flex; height: 2.75rem; border-radius: 0.5rem; overflow: hidden }
.half { flex: 1; background: color-mix(in srgb, var(--version) 16%, var(--card)) }
.half.version-a { border-right: 1px dashed var(--muted-foreground) }
.range, .seen { position: absolute; top: 50%; border-radius: 1rem; background: var(--foreground) }
.range { height: 4px; translate: 0 -50% }
.seen { width: 1.1rem; height: 1.1rem; border: 2px solid var(--card); translate: -50% -50% }

.axis { display: grid; grid-template-columns: 1fr auto 1fr; margin-top: 0.3rem; font-size: 0.8rem }
.axis span { color: var(--version, var(--muted-foreground)); font-weight: 500 }
.axis .version-b { text-align: end }
