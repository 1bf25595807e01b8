@import "stet/look";

/* Blueprint blue on warm paper. Amber is kept for what needs a fresh answer. */
@palette { color: #1f4e8c; gray: warm }

:root {
  --radius: 8px;
  --font-size: 15px;
  --font-heading: Charter, "Bitstream Charter", "Iowan Old Style", Cambria, Georgia, serif;
}

@media screen { body { background: var(--sidebar) } }

.shell > header { background: var(--card) }
@media print { .shell:has(.agreement) > header { display: none } }
.form-page { --gap: 1.25rem; width: 100%; max-width: 40rem; margin-inline: auto }

.sign-in { width: 100%; max-width: 24rem; margin-inline: auto }
.sign-in button { width: 100% }
.signed-out { visibility: hidden }
.sign-in-again { width: 26rem; border: 0; background: none; box-shadow: none }
.sign-in-again[open] { display: grid; gap: 1rem }
.sign-in-again > .row { order: -1 }
.sign-in-again::backdrop { background: var(--background) }
fieldset[name=code] { display: contents }

main { overflow-wrap: anywhere }
main > .alert { max-width: none }

/* A card whose rows reach its edges. */
.panel {
  margin: 0; padding: 0; overflow: clip; list-style: none;
  border: 1px solid var(--border); border-radius: calc(var(--radius) * 1.5); background: var(--card);
}

/* A heading and its list. */
.group { display: grid; gap: .625rem; margin-top: 1.75rem }
.group > h2 { margin: 0 }

.wording { margin: 0; white-space: pre-wrap }
.amount { font-variant-numeric: tabular-nums; font-weight: 600; white-space: nowrap }
.line-number {
  display: grid; flex: none; place-items: center; width: 1.5rem; height: 1.5rem; border-radius: 50%;
  background: var(--secondary); color: var(--muted-foreground); font-size: .75rem; font-weight: 600;
}
.total { font: 700 2rem/1.1 var(--font-heading); font-variant-numeric: lining-nums tabular-nums }
