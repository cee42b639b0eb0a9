@import "stet/look";

/* The build works out the page's colors, for light and dark, from this one. */
@palette { color: #27508f; gray: cool }

:root {
  --radius: 8px;
  --best: light-dark(#d99413, #f0b545);
  --best-text: light-dark(#8a5a00, #f0b545);
}

/* Each drawing takes its color from --ink, so a color means the same on every screen. */
.can-join { --ink: light-dark(#4478c4, #6f9fe6) }
.committed { --ink: light-dark(#1f8a5b, #4cc08c) }
.swatch { display: inline-block; width: 0.625rem; height: 0.625rem; margin-inline-end: 0.375rem; border-radius: 2px; background: var(--ink, var(--border)) }
.row-buttons { --gap: 0.125rem; flex-wrap: nowrap; justify-content: end }

/* The look cuts a row's second line short. Ours say what a buyer agrees to, so they wrap, and the
   row's badges and buttons move below when there's too little room beside them. */
.list > li { flex-wrap: wrap }
.list > li > div:has(small) { flex-basis: 18rem }
.list small { white-space: normal }
.alert, dialog h2 { overflow-wrap: anywhere }

/* The look centers only a row that has a button, which left the badges at uneven heights. */
.possible-ends > li, .own-contracts .list > li { align-items: center }

.due-count { background: var(--destructive); color: var(--background) }

/* On a tablet, the bar has no room for an admin's six links and their icons too. */
@media (48rem < width < 60rem) { .shell nav:has(> :nth-child(6)) svg { display: none } }

.account-menu { height: auto; padding-block: 0.25rem }
.who { display: grid; text-align: start; line-height: 1.2 }
.who small { color: var(--muted-foreground); font-weight: 400 }
.two-lines { display: grid; line-height: 1.3; overflow-wrap: anywhere }
.two-lines small { color: var(--muted-foreground); font-weight: 400 }
.note { white-space: pre-wrap; overflow-wrap: anywhere }
.short-form { width: 100%; max-width: 30rem; margin-inline: auto }

.doorway { max-width: 28rem; padding-top: 10vh }
.doorway .brand { display: flex; align-items: center; gap: 0.5rem; font-size: 1.75rem; font-weight: 700; text-decoration: none }

.sign-in { width: 100% }
.signed-out { visibility: hidden }
.sign-in-again { width: 26rem; border: 0; background: none; box-shadow: none }
.sign-in-again[open] { display: grid; gap: 1rem }
.sign-in-again > .row { order: -1 }
.sign-in-again::backdrop { background: var(--background) }
fieldset[name=code] { display: contents }
