@import "stet/look";

/* Ledger blue on warm paper. Green, amber and red are kept for where an answer stands. */
@palette { color: #27508f; gray: warm }

:root { --font-heading: "Iowan Old Style", Charter, "Bitstream Charter", Georgia, serif }

.account-link { display: flex; align-items: center; gap: .5rem; color: inherit; text-decoration: none }

.sign-in { width: 100%; max-width: 24rem; margin-inline: auto }
.signed-out { visibility: hidden }
.sign-in-again { width: 26rem; border: 0; background: none; box-shadow: none }
.sign-in-again[open] { display: grid; gap: 1rem }
.sign-in-again > .row { order: -1 }
.sign-in-again::backdrop { background: var(--background) }
fieldset[name=code] { display: contents }

/* The question editor */
.workbench { display: grid; gap: 1.5rem; grid-template-columns: minmax(0, 1fr); align-items: start }
.outline [role=tree] { max-height: 50dvh }
.outline .badge, .outline svg { flex: none }
.outline-prompt { overflow: hidden; text-overflow: ellipsis }
.editor-title { --gap: .25rem }
.editor-title h2 { margin-inline-end: auto }
#editor fieldset .row { --gap: .5rem 1.25rem }

@media (min-width: 60rem) {
  .workbench { grid-template-columns: repeat(2, minmax(0, 1fr)) }
  .outline [role=tree] { max-height: calc(100dvh - 15rem) }
}
