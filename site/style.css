@import "stet/look";

/* The build works out the page's colors, for light and dark, from this one. */
@palette { color: #27508f; gray: cool }

:root {
  --radius: 8px;
  --best-text: light-dark(#8a5a00, #f0b545);
}

/* A name can be 100 characters with no space, so any text may break rather than widen the page. */
main, dialog, #notices { overflow-wrap: anywhere }
.plan-card .badge { height: auto; max-width: 100%; white-space: normal }
.segmented { flex: 0 1 auto; max-width: 100% }
.segmented > :first-child { flex: 1 1 auto; height: auto; white-space: normal }
.segmented > :last-child { flex: none }
select { min-width: 0; max-width: 100% }
td.wrap { min-width: 6rem }

/* A figure stays whole, and moves to a row of its own if it needs more than its share. */
.stats { display: flex; flex-wrap: wrap }
.stats > div { flex: 1 1 8rem; min-width: auto; max-width: 100%; overflow-wrap: break-word }
.amount, [popover] label > :last-child { overflow-wrap: normal }
@media (width < 25rem) { .stats dt + dd { font-size: 7.5vw } }

/* Each drawing takes its color from --ink, so a color means the same on every screen. */
.can-join { --ink: light-dark(#4478c4, #6f9fe6) }
.committed { --ink: light-dark(#1f8a5b, #4cc08c) }
.swatch { display: inline-block; width: 0.625rem; height: 0.625rem; margin-inline-end: 0.375rem; border-radius: 2px; background: var(--ink, var(--border)) }
.row-buttons { --gap: 0.125rem; flex-wrap: nowrap; justify-content: end }

/* The look cuts a row's second line short. Ours say what a buyer agrees to, so they wrap, and the
   row's badges and buttons move below when there's too little room beside them. */
.list > li { flex-wrap: wrap }
.list > li > div:has(small) { flex-basis: 18rem }
.list small { white-space: normal }

/* The look centers only a row that has a button, which left the badges at uneven heights. */
.possible-ends > li, .own-contracts .list > li { align-items: center }

.due-count { background: var(--destructive); color: var(--background) }

/* On a tablet, the bar has no room for an admin's six links and their icons too. */
@media (48rem < width < 60rem) { .shell nav:has(> :nth-child(6)) svg { display: none } }

/* The top bar is the one place that shortens a name. */
.shell > header > :is(.brand, nav) { flex-shrink: 0 }
.shell > header > .row { flex: 0 1 auto; flex-wrap: nowrap; min-width: 0 }
.account-menu { flex: 0 1 auto; min-width: 0; height: auto; padding-block: 0.25rem }
.who { display: grid; min-width: 0; max-width: 24rem; text-align: start; line-height: 1.2 }
.who > * { overflow: hidden; text-overflow: ellipsis; white-space: nowrap }
.who small { color: var(--muted-foreground); font-weight: 400 }
.two-lines { display: grid; line-height: 1.3 }
.two-lines small { color: var(--muted-foreground); font-weight: 400 }
.note { white-space: pre-wrap }
.contract-form { width: 100%; max-width: 42rem; margin-inline: auto }
.short-form { width: 100%; max-width: 30rem; margin-inline: auto }

.doorway { max-width: 28rem; padding-top: 10vh }
.doorway .brand { display: flex; align-items: center; gap: 0.5rem; font-size: 1.75rem; font-weight: 700; text-decoration: none }

.sign-in { width: 100% }
.signed-out { visibility: hidden }
.sign-in-again { width: 26rem; border: 0; background: none; box-shadow: none }
.sign-in-again[open] { display: grid; gap: 1rem }
.sign-in-again > .row { order: -1 }
.sign-in-again::backdrop { background: var(--background) }
