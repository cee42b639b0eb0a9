# Notes

## Open questions about the spec
None.

## Rules that must always hold
Who may see and do what:
- A visitor sees nothing, and nor does a buyer who has no department. Everyone else sees every contract and plan, values included.
- Only an admin invites people, gives roles, keeps the list of departments, and says who buys for each. Nobody joins uninvited.
- Only a planner or an admin keeps the list of categories, and makes, moves or deletes a plan.
- Only a department's buyers enter, change, remove or commit its contracts, read their notes, and see or undo their marks. A planner or an admin never does.
- A contract and its note are saved only for the department that they were written for.
- Save never drops dates that a buyer typed without telling them.

Fitting and notice:
- Extensions are taken whole and in order. A contract fits only if it ends on the day before the joint one starts, with no gap and no overlap.
- An extension's *deadline* is the last day that it would extend from, less the contract's notice, and is itself in time. Once the next one's has passed unmarked, it and all later ones have *lapsed*. No total, best month or new commitment relies on a lapsed extension.
- Undoing a *mark*, which is a contract's latest “Mark as extended”, gives back exactly the last day and the extensions that it had before, and changes nothing else.

Commitments:
- A committed contract is committed to just one plan, fits it, and is in its category.
- A commitment goes only when its department's buyer withdraws it, or its plan is moved or deleted. Moving the start clears every commitment to that plan. Editing a contract never drops one, and nor does undoing a mark.
- A contract has *handed over* when it's committed, its plan has begun, and its saved last day is the day before the start. Until its plan is deleted, it stays committed to that start, with the same dates and notice.
- Every committed contract that still needs an extension is on its buyers' Due screen, with its next deadline. That screen, and its count, give a buyer only their own department's rows.

Plans:
- A start is never set to a month that has begun, and nobody commits to one.
- A plan moves only to a month that brings the amount that the planner saw.
- On any day, no month that a plan's screen lets you try brings more than the one that it shows as best. Nor does any bring more than its “Spent a year”, which counts no ended contract except those that handed over to it.
- Left alone, a month that hasn't begun loses no spending until the first deadline that it shows has passed.

## Other rules
Limits:
- Values are whole dollars, and a day ends at midnight UTC.
- A contract is entered with a last day from 2000 to 2099, and up to 10 extensions of 1 to 120 months each, which can take it later than that. Its notice is 0 to 365 whole days, for all its extensions, and blank means 0.
- A name has up to 100 characters, and a note up to 2,000.
- A department or a category can't be given a name that differs from another's only in case, spacing or invisible characters.
- A department that has buyers or contracts can't be removed, and nor can a category that has contracts or a plan.

Contracts:
- A joint contract starts on the 1st. So a contract that ends in the middle of a month fits no start, unless an extension takes it to the end of a shorter month. The app shows by how much a contract misses, measured from all of its ends, even those that have lapsed.
- A contract's screen gives its notice and each extension's deadline, and says which have lapsed. If it's committed, the screen names its plan, links to it, and marks the end that it needs.
- “Add a contract” names the department that it was begun for, even if that's then renamed. If its buyer no longer buys for that one, it says so and is refused. The typing stays on the device, with its department, and comes back whenever that buyer opens the form, until it's added, canceled or discarded, or they sign out.
- If a colleague changes a contract's last day or extensions while its edit form is open, the form takes both from them, and stops the next Save once. If that replaces dates that were typed, it says so at once, and stops that Save even if the change has since been undone. The notice is merged by itself, like any other field.
- A lapsed extension can still be marked, after a question that says when notice was due. The following extension's deadline then applies.
- A marked contract's screen tells its buyers which last day it was extended from, and offers any of them Undo, which asks first. The offer has no time limit, so an undo can leave a contract lapsed, ended or overdue. It's only for the latest mark, and only once. Editing the last day or the extensions ends it, even if they're then edited back, and a mark from before there was an Undo has none.

Commitments:
- A buyer commits one contract at a time, and not their whole department.
- A committed contract can't be removed, and its category, value and dates can't be edited. Its notice can be corrected, the extensions that it needs can be marked, and its mark can be undone, even if that came before the commitment. Its screen offers neither Remove nor any other extension, and tells its buyers to withdraw it first.
- A committed contract that needs a lapsed extension is *overdue*. It stays committed but isn't counted, and shows when notice was due or, once it has ended, when it ran out. It hasn't handed over, so it can be withdrawn or marked, and its plan can be moved.
- After a handover, even one that a late mark brings about, the contract is labeled “Handed over”, and no screen or refusal advises withdrawing it. It has no Withdraw, and its screen says why a mark has no Undo. Its plan says why it can't be moved, and neither offers nor suggests a move, though months can still be tried. The server gives the handover as its reason for refusing any of those, however old the screen is. Deleting the plan brings the Undo back.
- Before a plan that has begun is deleted, the question says that it has begun, how many contracts have handed over and their yearly value, and that this can't be undone.

Plans and lists:
- For a month that needs a lapsed extension, a contract is “Notice missed”, unless it's committed to that start, is in another plan or has ended.
- A plan's screen gives the next deadline of each contract that counts but still needs extending.
- The line under a plan's name gives its “Spent a year”, and how many other contracts have ended. Lists, and the Categories table's number of contracts, include those that have ended.
- If a link tries a month that has begun, other than the planned one, the screen says that it has, and offers no move. A link to a month before 2000 or after January 2200, or to no month at all, shows the planned one.
- On Due, names break a tie whatever their case, and planners and admins can mark no row. The menu hides a count of zero.
- A search finds a value with or without its dollar sign, and a row of Due by any of its plans.
- From 320 pixels up, every figure is shown whole, as is the line beside Commit or Withdraw, and names wrap. From 1,280 pixels up, no table scrolls sideways.

Screens that are out of date:
- A screen that's in view catches up by itself soon after midnight, with no press, reload or save. The server goes by its own date.
- A press is refused if what it rests on is no longer as its screen showed:
  - For Commit, Withdraw and “Mark as extended”, that's the contract's value, dates and notice. For Commit and Withdraw, it's also the plan's start and the commitment.
  - For Remove, it's all that was entered for the contract.
  - For Undo, it's the mark alone. A later mark stops it, even one with the same dates.
  - For Move and Delete, it's the plan's start, commitments and handovers. A commitment that has been made again is a different one.
  - For Move, it's also the amount that its month brings, whether a change or a deadline has altered that. Any other reason to refuse a move is given first.
