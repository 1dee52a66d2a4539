@import "stet/look";

/* The frame is ink on paper, so that color can mean one thing: which version is in play. */
@palette { color: #3d4a63; gray: warm; buttons: ink }

:root {
  --radius: 10px;
  --font-spoken: "Iowan Old Style", Charter, Georgia, serif;
}

.card { border-radius: var(--radius) }
h1 { overflow-wrap: anywhere }

/* Teal and orange stay apart for color-blind readers, and neither looks like the right answer. */
.version-a { --version: light-dark(#0b6f85, #5cc6dc) }
.version-b { --version: light-dark(#b04e0c, #f5a462) }
.version-a, .version-b { --version-tint: color-mix(in srgb, var(--version) 8%, var(--card)) }

.mark {
  display: inline-grid; place-items: center; flex: none;
  width: 1.5rem; height: 1.5rem;
  border-radius: 50% 50% 50% 15%;
  background: var(--version); color: var(--card);
  font: 700 0.8rem/1 var(--font-sans);
}
.mark.version-b { border-radius: 50% 50% 15% 50% }
.logo { display: inline-flex; gap: 2px }

/* A is always on the left and B on the right, and each gets the same room. */
.pair { display: grid; grid-template-columns: repeat(auto-fit, minmax(min(100%, max(18rem, 40%)), 1fr)); gap: 1rem }
.version-card {
  padding: 1.25rem; border-radius: var(--radius);
  border: 1px solid color-mix(in srgb, var(--version) 30%, var(--card));
  background: var(--version-tint);
}
.version-card :is(h2, h3) { display: flex; align-items: center; gap: 0.5rem; font-size: 1rem; overflow-wrap: anywhere }
.spoken { font: 1.2rem/1.55 var(--font-spoken); white-space: pre-wrap; overflow-wrap: anywhere }

.who { display: grid; justify-items: start; overflow-wrap: anywhere }
dialog.roomy { width: 42rem }
dialog.roomy form { max-width: none }
textarea.rows { height: 11rem; white-space: pre; field-sizing: fixed }

.doorway { max-width: 27rem; margin: 12vh auto 2rem; padding-inline: 1rem; --gap: 1.25rem }
.doorway .brand {
  display: flex; align-items: center; gap: 0.6rem;
  color: inherit; font-size: 1.25rem; font-weight: 650; text-decoration: none;
}

.signed-out { visibility: hidden }
.sign-in-again { width: 26rem; border: 0; background: none; box-shadow: none }
.sign-in-again[open] { display: grid; gap: 1rem }
.sign-in-again > .row { order: -1 }
.sign-in-again::backdrop { background: var(--background) }
fieldset[name=code] { display: contents }
