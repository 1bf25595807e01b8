@import "stet/look";

/* Blueprint blue on warm paper. Amber is kept for a line that needs a fresh answer. */
@palette { color: #1f4e8c; gray: warm }

:root {
  --radius: 10px;
  --font-size: 15px;
  --font-heading: Charter, "Bitstream Charter", "Iowan Old Style", Cambria, Georgia, serif;
}

@media screen { body { background: var(--sidebar) } }

.shell > header { background: var(--card) }
.form-page { --gap: 1.25rem; width: 100%; max-width: 40rem; margin-inline: auto }

.sign-in { width: 100%; max-width: 24rem; margin-inline: auto }
.signed-out { visibility: hidden }
.sign-in-again { width: 26rem; border: 0; background: none; box-shadow: none }
.sign-in-again[open] { display: grid; gap: 1rem }
.sign-in-again > .row { order: -1 }
.sign-in-again::backdrop { background: var(--background) }
fieldset[name=code] { display: contents }
