@import "stet/look";

/* Ledger blue on warm paper. Green, amber and red are kept for where an answer stands. */
@palette { color: #27508f; gray: warm }

:root { --font-heading: "Iowan Old Style", Charter, "Bitstream Charter", Georgia, serif }

.account-link { display: flex; align-items: center; gap: .5rem; color: inherit; text-decoration: none }

/* Signing in */
.welcome { display: grid; grid-template-columns: repeat(auto-fit, minmax(min(100%, 21rem), 1fr)); gap: 2rem; place-content: center; align-items: center; max-width: 60rem; min-height: 90dvh; margin-inline: auto; padding: 1.5rem }
.welcome > :first-child { font-size: 1.15em }
.welcome-title { font: bold clamp(2rem, 6vw, 3rem)/1.1 var(--font-heading); color: var(--primary-text) }
.welcome ul { display: grid; gap: .5rem; padding: 0; list-style: none }
.welcome li { display: flex; align-items: center; gap: .75rem }
.welcome li svg { flex: none; color: var(--primary-text) }
.sign-in { width: 100%; max-width: 24rem; margin-inline: auto }
.signed-out { visibility: hidden }
.sign-in-again { width: 26rem; border: 0; background: none; box-shadow: none }
.sign-in-again[open] { display: grid; gap: 1rem }
.sign-in-again > .row { order: -1 }
.sign-in-again::backdrop { background: var(--background) }
fieldset[name=code] { display: contents }

/* The question editor */
.workbench { display: grid; gap: 1.5rem; grid-template-columns: minmax(0, 1fr); align-items: start }
.outline [role=tree] { max-height: 50dvh; border-block-end: 1px solid var(--border) }
.more-below { display: flex; align-items: center; justify-content: center; gap: .375rem; height: 2.25rem; margin: 0; color: var(--primary-text); font-weight: 600 }
.outline .badge, .outline svg { flex: none }
.outline-prompt { overflow: hidden; text-overflow: ellipsis; white-space: nowrap }
.editor-title { --gap: .25rem }
.editor-title h2 { margin-inline-end: auto }
#editor fieldset .row { --gap: .5rem 1.25rem }

@media (min-width: 60rem) {
  .workbench { grid-template-columns: repeat(2, minmax(0, 1fr)) }
  .outline [role=tree] { max-height: calc(100dvh - 14rem) }
}

/* A checklist, for its client or their preparer */
hgroup > .year { color: var(--primary-text); font-weight: 600 }
.sheet-layout { display: grid; gap: 2rem; grid-template-columns: minmax(0, 1fr); align-items: start }
.sheet-layout aside .card { --gap: .75rem }
.topics { display: grid; gap: 1.75rem; grid-template-columns: minmax(0, 1fr) }
.topic { margin: 0; padding: 0; border: 0 }
.topic > h2 { display: flex; align-items: center; gap: .5rem; margin-block-end: .625rem }
.topic > h2 svg { color: var(--primary-text) }

.items { margin: 0; padding: 0; list-style: none; background: var(--card); border: 1px solid var(--border); border-radius: var(--radius); overflow: clip }
.item { display: flex; padding-inline: 1.25rem; scroll-margin-block: 6rem; outline: none }
.item:not(:first-child, .follow-up) { border-block-start: 1px solid var(--border) }
.item:focus { background: color-mix(in srgb, var(--primary) 6%, transparent) }
.item-body { flex: 1; min-width: 0; display: flex; flex-direction: column; gap: .625rem; padding-block: 1rem }
.follow-up .item-body { padding-block: .625rem }
.follow-up:not(:has(+ .follow-up)) { padding-block-end: .75rem }
.rail { flex: none; width: 1.25rem; border-inline-start: 2px solid color-mix(in srgb, var(--primary) 25%, transparent) }
.item-heading { display: flex; gap: 1rem; align-items: start; justify-content: space-between }
.item-heading h3 { font-size: 1.05em; text-wrap: pretty; overflow-wrap: anywhere }
.item-heading .badge { flex: none }
.note p { margin: 0 }
.written { white-space: pre-line; overflow-wrap: anywhere }
.remark { display: flex; gap: .5rem }
.remark svg, .owed svg { flex: none; margin-block-start: .15em }
.note { display: grid; gap: .5rem; padding: .625rem .75rem; border-radius: var(--radius); background: color-mix(in srgb, var(--destructive) 8%, transparent) }
.note.replied { background: color-mix(in srgb, var(--primary) 8%, transparent) }
.file { display: inline-flex; align-items: center; gap: .375rem; overflow-wrap: anywhere; text-decoration: none }

.earlier { display: flex; align-items: baseline; gap: .375rem; color: var(--muted-foreground) }
.earlier-year { flex: none }
.earlier .file { align-items: baseline }
.earlier .file svg { align-self: center }
.earlier .answer { font-size: 1em }

.options button { min-width: 4.5rem; height: auto; white-space: normal }
.options button[aria-pressed=true] { background: var(--primary); color: var(--primary-foreground) }
.entry { margin: 0; display: flex; flex-flow: row wrap; align-items: start; gap: .5rem }
.entry > div { flex: 1 1 10rem; min-width: 0 }
.entry > div:has(.short) { flex: 0 1 11rem }
.entry textarea { min-height: 0 }
.entry :is(input, textarea) { width: 100% }
.entry .form-error { flex-basis: 100% }
.item .drop-zone { padding: .625rem .75rem; border: 1px dashed var(--input); border-radius: var(--radius) }
.item .uploads:empty { display: none }

.bar { display: flex; height: .5rem; border-radius: 1rem; overflow: hidden; background: var(--border) }
.fill-checked { background: var(--success) }
.fill-to-check { background: color-mix(in srgb, var(--primary) 65%, var(--card)) }
.fill-sent-back { background: var(--destructive) }
.fill-unanswered { background: var(--border) }
.legend { display: grid; grid-template-columns: 1fr; gap: .25rem }
.legend > div { display: flex; align-items: baseline; justify-content: space-between }
.legend dd { margin: 0 }
.legend i { display: inline-block; width: .6rem; height: .6rem; margin-inline-end: .5rem; border-radius: 50% }
.owed { display: grid; gap: .5rem; margin: 0; padding: 0; list-style: none; max-height: 11rem; overflow-y: auto }
.owed li { margin: 0 }
.owed a { display: flex; gap: .5rem; color: inherit; text-decoration: none }
.owed a:hover { color: var(--primary-text) }

@media (min-width: 60rem) {
  .sheet-layout { grid-template-columns: minmax(0, 1fr) 21rem }
  .sheet-layout > aside { order: 1; position: sticky; top: 4.5rem }
  .owed { max-height: max(8rem, 100dvh - 32rem) }
}

/* The preparer's review */
.answer { margin: 0; font-size: 1.2em }
.files { --gap: .25rem 1.25rem }
.review-line { display: flex; flex-wrap: wrap; gap: .5rem 1rem; align-items: start }
.review-line > .given { flex: 1 1 14rem }
.given { min-width: 0; display: grid; gap: .125rem }
.review-line > :is(form, .changed) { flex-basis: 100% }
.changed { display: flex; flex-wrap: wrap; gap: .5rem; align-items: center }
.replaced { margin-block: .25rem; padding: .5rem .75rem; border-radius: var(--radius); background: color-mix(in srgb, var(--warning) 12%, transparent) }
.check-all { justify-self: end }
.history { margin: 0; padding: 0; border: 0; font-size: .93em; color: var(--muted-foreground) }
.history summary { width: fit-content; min-height: 0; padding: 0; font-weight: inherit }
.history p { margin-block: .25rem 0 }
.history .said { color: var(--foreground) }

.year-links { --gap: .5rem }
.year-links [aria-current] { background: var(--primary); color: var(--primary-foreground) }
.closed-notice p { margin: 0; margin-inline-end: auto }

/* The list of clients */
.stats { margin-block-end: .75rem }
.client { display: flex; align-items: center; gap: .75rem; padding-block: .25rem }
.client small { display: block; font-weight: normal }
.progress-cell { display: inline-flex; align-items: center; gap: .5rem }
.progress-cell .bar { width: 7rem }
.progress-cell > span { min-width: 4em }
