.sections { display: flex; gap: 1.5rem; border-bottom: 1px solid var(--border) }
.sections a {
  margin-bottom: -1px; padding-block: 0.5rem; border-bottom: 2px solid transparent;
  color: var(--muted-foreground); font-weight: 500; text-decoration: none;
}
.sections a:hover { color: var(--foreground) }
.sections a[aria-current] { border-color: var(--foreground); color: var(--foreground) }
