@import "stet/look";

/* An animator's blue pencil, on warm paper. */
@palette { color: #2457c5; gray: warm }

.me { display: flex; align-items: center; gap: .5rem; color: inherit; text-decoration: none }
.narrow-form { max-width: 32rem }

.sign-in { width: 100%; max-width: 24rem; margin-inline: auto }
.signed-out { visibility: hidden }
.sign-in-again { width: 26rem; border: 0; background: none; box-shadow: none }
.sign-in-again[open] { display: grid; gap: 1rem }
.sign-in-again > .row { order: -1 }
.sign-in-again::backdrop { background: var(--background) }
fieldset[name=code] { display: contents }
.eyebrow { display: flex; align-items: center; gap: .6rem; color: var(--muted-foreground); font-size: .85rem; font-weight: 600 }
.pose { color: var(--foreground); font-size: 1.15rem; overflow-wrap: anywhere }
