.desk { display: grid; grid-template-columns: minmax(0, 1fr) 26rem; align-items: start; gap: 2rem }
@media (max-width: 56rem) { .desk { grid-template-columns: minmax(0, 1fr) } }

.next { display: grid; justify-items: center; gap: 1rem; max-width: 26rem; margin: 3rem auto; text-align: center }
.next h2 { font-size: 1.35rem }
.next .primary { min-height: 2.75rem; padding-inline: 1.5rem; font-size: 1rem; white-space: normal }

/* Three playing cards, with the two versions fanned out behind the one that's still hidden. */
.face-down { display: grid; margin-bottom: 1rem }
.face-down span {
  grid-area: 1 / 1; display: grid; place-items: center; position: relative;
  width: 5.5rem; height: 7.5rem; padding: 0.5rem 0.7rem;
  border: 3px solid var(--card); border-radius: 0.8rem;
  background: var(--version, var(--foreground)); color: var(--card);
  font: 700 2.75rem/1 var(--font-spoken);
}
.face-down .version-a { place-items: start; font-size: 1.5rem; transform: translate(-2.6rem, 0.4rem) rotate(-14deg) }
.face-down .version-b { place-items: start end; font-size: 1.5rem; transform: translate(2.6rem, 0.4rem) rotate(14deg) }
