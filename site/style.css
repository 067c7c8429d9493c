@import "stet/look";

@palette { color: #1f4e9c; gray: cool }

.field { display: grid; align-content: start; gap: .35rem }
.short-form { max-width: 32rem }
.form-dialog { width: 34rem; text-align: start; white-space: normal }
.pair { display: grid; grid-template-columns: repeat(2, minmax(0, 1fr)); gap: 1rem }
.weekdays { display: grid; grid-template-columns: repeat(auto-fill, minmax(7rem, 1fr)); gap: .5rem }
.chips { --gap: .4rem }
.two-lines { display: grid; padding-block: .25rem }
.two-lines small { color: var(--muted-foreground); font-weight: 400 }
@media print { .screen-only { display: none } }

.own-vans { display: grid; grid-template-columns: repeat(auto-fill, minmax(min(100%, 24rem), 1fr)); align-items: start; gap: 1.25rem }
.coming-up { display: grid; justify-items: start; gap: .75rem; padding-top: 1rem; border-top: 1px solid var(--border) }
.van-panel { gap: 2rem; --column-width: 21rem }
.van-panel > section { margin-top: 0 }
.next { margin: 0 }
.reading-form fieldset { display: contents }
input.odometer { height: 3.25rem; font: 600 1.6rem ui-monospace, monospace; letter-spacing: .12em }

/* Signing in */
.forecourt { max-width: 28rem; padding-top: 10vh }
.pitch { display: grid; justify-items: center; gap: .5rem; text-align: center }
.pitch svg { width: 3.5rem; height: 3.5rem; padding: .8rem; border-radius: 1rem; background: var(--primary); color: var(--primary-foreground) }
.pitch strong { font-size: 1.6rem; letter-spacing: -.02em }
.sign-in { width: 100%; max-width: 24rem; margin-inline: auto }
.sign-in h1 { font-size: 1.15rem }
.signed-out { visibility: hidden }
.sign-in-again { width: 26rem; border: 0; background: none; box-shadow: none }
.sign-in-again[open] { display: grid; gap: 1rem }
.sign-in-again > .row { order: -1 }
.sign-in-again::backdrop { background: var(--background) }
fieldset[name=code] { display: contents }
