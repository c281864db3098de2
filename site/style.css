@import "stet/look";

/* A grocer's green, on warm grays like paper. */
@palette { color: #1f6b45; gray: warm }

.short-form { max-width: 28rem }
.doorway { padding-top: 12vh; max-width: 28rem }
.doorway > .brand { display: flex; gap: .5rem; align-items: center; justify-content: center; font-size: 1.5rem; font-weight: 650; color: var(--primary-text) }

.sign-in { width: 100%; max-width: 24rem; margin-inline: auto }
.signed-out { visibility: hidden }
.sign-in-again { width: 26rem; border: 0; background: none; box-shadow: none }
.sign-in-again[open] { display: grid; gap: 1rem }
.sign-in-again > .row { order: -1 }
.sign-in-again::backdrop { background: var(--background) }
fieldset[name=code] { display: contents }

.back-link { display: inline-flex; gap: .35rem; align-items: center; width: fit-content; color: var(--muted-foreground); text-decoration: none }
.back-link + * { margin-top: .5rem }
.align-top { align-items: start }
.labeled { display: grid; gap: .375rem }
.labeled > span:first-child { font-weight: 500 }
.labeled > small { color: var(--muted-foreground) }
.store-form { max-width: 44rem }
.field-grid { display: grid; gap: 1rem; grid-template-columns: repeat(auto-fill, minmax(15rem, 1fr)) }
