@import "stet/look";

/* A grocer's green, on warm grays like paper. */
@palette { color: #1f6b45; gray: warm }

.short-form { max-width: 28rem }
.doorway { padding-top: 12vh; max-width: 28rem }
.doorway > .brand + p { margin-top: .25rem; text-align: center }
.refusal { padding: 12vh 1rem; text-align: center; justify-items: center; align-items: center }
.doorway > .brand { display: flex; gap: .5rem; align-items: center; justify-content: center; font-size: 1.5rem; font-weight: 650; color: var(--primary-text) }

.sign-in { width: 100%; max-width: 24rem; margin-inline: auto }
.signed-out { visibility: hidden }
.sign-in-again { width: 26rem; border: 0; background: none; box-shadow: none }
.sign-in-again[open] { display: grid; gap: 1rem }
.sign-in-again > .row { order: -1 }
.sign-in-again::backdrop { background: var(--background) }
fieldset[name=store] { display: contents }

.back-link { display: inline-flex; gap: .35rem; align-items: center; width: fit-content; color: var(--muted-foreground); text-decoration: none }
.back-link + * { margin-top: .5rem }
.align-top { align-items: start }
.labeled { display: grid; gap: .375rem }
.labeled > span:first-child { font-weight: 500 }
.labeled > small { color: var(--muted-foreground) }
.store-form { max-width: 44rem }
.pasted-rows { min-height: 9rem; max-height: 20rem; font-family: ui-monospace, monospace; white-space: pre }
.import-plan .list { max-height: 24rem; overflow-y: auto }
.field-grid { display: grid; gap: 1rem; grid-template-columns: repeat(auto-fill, minmax(15rem, 1fr)) }

/* A store's wording */
.paper { padding: clamp(1.25rem, 4%, 2.5rem); border: 1px solid var(--border); border-radius: var(--radius); background: var(--card); box-shadow: 0 1px 2px #0000000d, 0 8px 24px -12px #0000001f }
.letter { font-family: Charter, "Bitstream Charter", Georgia, serif; font-size: 1.0625rem; line-height: 1.6; overflow-wrap: anywhere }
.letter > * { margin: .75em 0 0 }
.letter h2 { margin: 0; padding-bottom: .6em; border-bottom: 2px solid var(--primary); font-family: inherit; font-size: 1.45em; line-height: 1.25 }
.letter h3 { margin-top: 1.2em; font-family: inherit; font-size: 1.1em }
.letter h3 + * { margin-top: .25em }
.letter ul { padding-inline-start: 1.25em; list-style: disc }
mark.gap { padding: 0 .2em; border-radius: .2em; color: var(--destructive); background: color-mix(in srgb, var(--destructive) 12%, transparent); font-weight: 600 }

/* Writing */
.writing { display: grid; gap: 2rem; grid-template-columns: minmax(0, 7fr) minmax(0, 5fr); align-items: start }
.passages { display: grid; gap: .75rem }
.passages > li { align-items: start }
.passage { display: grid; gap: .5rem; flex: 1; min-width: 0 }
.passages > li:has(.conditional) { border-inline-start: 3px solid var(--primary) }
.passage textarea { width: 100%; min-height: 3.5rem; max-height: none; line-height: 1.5 }
.passage-tools { --gap: .25rem; color: var(--muted-foreground) }
.condition { display: grid; gap: .5rem; grid-template-columns: 3rem minmax(0, 9rem) 5.5rem minmax(0, 1fr) auto; align-items: center }
.add-passage { width: 100%; border: 1px dashed var(--input); background: none }
.time-limit { display: grid; gap: .5rem }
.time-limit > .row > :is(input, select) { width: 6.5rem }
.time-limit > .row > .field-error { order: 1 }
.save-bar { position: sticky; bottom: 0; padding-block: .75rem; border-top: 1px solid var(--border); background: var(--background) }
.preview { position: sticky; top: 4.5rem; display: flex; flex-direction: column; gap: .75rem; max-height: calc(100dvh - 5.5rem) }
.preview .paper { overflow: auto; font-size: .95rem }
.preview .letter { font-size: .975rem }

@media (width < 56rem) {
  .writing { grid-template-columns: minmax(0, 1fr) }
  .preview { position: static; max-height: none }
  .save-bar { position: static }
  .condition { grid-template-columns: 3rem minmax(0, 1fr) 5.5rem }
  .condition .multi-select { grid-column: 1 / 3 }
}

/* Getting started */
.steps { display: grid; gap: 1rem; grid-template-columns: repeat(auto-fit, minmax(15rem, 1fr)); padding: 0; counter-reset: step }
.steps > li { display: grid; gap: .5rem; align-content: start; justify-items: start; margin: 0 }
.steps > li::before { display: grid; place-items: center; width: 2rem; height: 2rem; border-radius: 50%; color: var(--primary-foreground); background: var(--primary); font-weight: 600; content: counter(step); counter-increment: step }
.steps p { color: var(--muted-foreground) }

/* Proofreading */
.step { --gap: 1.25rem; margin-top: .5rem; padding: 0 }
.step > * { --gap: initial }
.findings { display: grid; gap: .5rem; margin: 0; padding: 0 }
.findings:empty { display: none }
.findings > li { display: flex; gap: .625rem; align-items: start; margin: 0 }
.findings > li > svg { flex: none; margin-top: .2em }
.findings p { margin: 0; color: var(--foreground); overflow-wrap: anywhere }
.versions { display: grid; gap: 2rem; grid-template-columns: 19rem minmax(0, 1fr); align-items: start }
.versions [role=tablist] { max-height: 70vh; overflow-y: auto; border: 0; box-shadow: none; gap: .25rem }
.versions [role=tab] { display: grid; flex: none; gap: .125rem; justify-content: stretch; height: auto; padding: .625rem .75rem; border: 1px solid transparent; border-radius: var(--radius); text-align: start; white-space: normal }
.versions [role=tab][aria-selected=true] { border-color: var(--primary); background: var(--card); box-shadow: none }
.versions [role=tab] small { font-weight: 400; color: var(--muted-foreground) }
.versions [role=tabpanel] { padding: 0 }
.store-chips { display: flex; flex: 1; flex-wrap: wrap; gap: .375rem; align-items: center; min-width: 12rem; min-height: 2rem; max-height: 7rem; margin: 0; padding: 0; overflow-y: auto }
.versions select.end { width: auto; max-width: min(100%, 20rem) }
.store-chips > li { margin: 0 }

@media (width < 56rem) {
  .versions { grid-template-columns: minmax(0, 1fr); gap: 1rem }
  .versions [role=tablist] { max-height: 14rem }
}

.publish-panel { display: flex; flex-wrap: wrap; gap: .75rem 1.5rem; align-items: center; justify-content: space-between; border-inline-start: 3px solid var(--primary) }
.publish-panel.blocked { border-inline-start-color: var(--destructive) }
.publish-panel > * { margin: 0 }

/* A manager's screens */
.reading { display: grid; gap: 1.25rem; grid-template-columns: minmax(0, 1fr); width: 100%; max-width: 44rem; margin-inline: auto; scroll-margin-top: 6rem }
.reading > *, .reading > .back-link + * { margin: 0 }
.reading > .deadline { max-width: none }
.memo-group, .memo-group > ul { display: grid; gap: .5rem; margin: 0; padding: 0; border: 0; list-style: none }
main > .memo-group { margin-top: 1.75rem }
.memo-group > h2, .memo-group li { margin: 0 }
.memo-card { display: flex; gap: 1rem; align-items: center; padding: .875rem 1rem; border: 1px solid var(--border); border-radius: var(--radius); color: inherit; background: var(--card); text-decoration: none }
.memo-card:hover { border-color: var(--primary) }
.memo-card > :first-child { display: grid; flex: 1; gap: .125rem; min-width: 0; overflow-wrap: anywhere }
.memo-card strong { font-size: 1rem; font-weight: 600 }
.memo-card small { color: var(--muted-foreground) }
.due .memo-card { border-inline-start: 3px solid var(--primary) }
.due .memo-card.overdue { border-inline-start-color: var(--destructive) }
.memo-card .deadline { color: var(--foreground) }
.what-changed { padding: .25rem 1rem; border: 1px solid var(--border); border-inline-start: 3px solid var(--warning); border-radius: var(--radius); background: var(--card) }
.what-changed .letter { margin-bottom: .75rem; font-family: inherit; font-size: 1em }
.newer, .sign-off { display: flex; flex-wrap: wrap; gap: .75rem; align-items: center; justify-content: space-between }
.newer { position: sticky; bottom: 1rem }
.newer p, .sign-off p { display: flex; gap: .5rem; align-items: center; margin: 0 }
.sign-off button { min-height: 2.75rem; padding-inline: 1.5rem; font-size: 1rem }

/* Tracking */
.progress { display: grid; flex: none; gap: .25rem; width: 12rem; font-variant-numeric: tabular-nums }
.progress progress { width: 100% }
.step .stats { gap: .75rem }
.step .stats > div { padding: .875rem 1rem; border: 1px solid var(--border); border-radius: var(--radius); background: var(--card) }
.narrowing select { width: auto; max-width: min(100%, 20rem) }
dialog.record { width: min(38rem, 100vw); background: var(--background) }
dialog.record .stack > * { margin: 0 }

@media (width < 40rem) {
  .memo-card:has(.progress) { flex-direction: column; align-items: stretch; gap: .5rem }
  .progress { width: auto }
}
