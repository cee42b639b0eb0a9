# Notes

## Open questions about the spec
None.

## Rules that must always hold
Who may see and do what:
- A visitor sees nothing, and nor does a buyer who has no department. Everyone else sees every contract and plan, values included, whichever department they're in.
- A department's note on a contract is seen only by its own buyers, and not by planners or admins.
- A contract and its note are saved only for the department that they were written for.
- On the Due screen, and in its count, a buyer gets only their own department's rows.
- Only an admin invites people, gives roles, keeps the list of departments, and says who buys for each.
- Only a planner or an admin keeps the list of categories, and makes, moves or deletes a plan.
- Only a department's buyer enters, changes or removes its contracts.
- Only a department's buyers see its marks, and undo them.
- Only a department's buyer commits its contracts. A planner or an admin never does.

Contracts and plans:
- Extensions are taken whole and in order.
- A contract fits only if it ends on the day before the joint one starts, with no gap and no overlap.
- A committed contract fits its plan, and is in its plan's category.
- No contract is committed to two plans.
- Moving the joint start clears every commitment to that plan.
- A plan moves only to a month that brings the amount that the planner saw.
- A commitment goes only when its department's buyer withdraws it, or its plan is moved or deleted.
- Save never drops dates that a buyer typed without telling them.
- Editing a contract never drops its commitment, and nor does undoing a mark.
- Undoing a “Mark as extended” gives back exactly the last day and the extensions that the contract had before that mark, and changes nothing else about it.
- A contract has *handed over* when it's committed, its plan has begun, and its saved last day is the day before the start. It then stays committed, to the same start, until its plan is deleted.
- A start is never set to a month that has begun, and nobody commits to one.
- On any day, no month that a plan's screen lets you try brings together more yearly spending than the one that it shows as best.
- No month ever brings a plan more than its “Spent a year”, which counts no ended contract except those that handed over to it.

Notice:
- An extension's *deadline* is the last day that it would extend from, less the contract's notice, and is itself in time. Once the next one's has passed unmarked, it and all later ones have *lapsed*.
- No total, best month or new commitment ever relies on a lapsed extension.
- Every committed contract that still needs an extension is on its buyers' Due screen, with its next deadline.
- Left alone, a month that hasn't begun loses no spending until the first deadline that it shows has passed.

## Other rules
- A buyer commits one contract at a time, and not their whole department.
- A joint contract starts on the 1st. A contract that ends in the middle of a month keeps its day when it's extended, so it doesn't fit unless an extension takes it to the end of a shorter month. The app shows by how much it misses.
- Values are whole dollars, and a day ends at midnight UTC.
- A screen that's left open past midnight keeps the day before's figures and deadlines until it's next loaded, or anyone saves a change. The server goes by its own date.
- The planned month competes for best with the amount that the screen shows for it, even after it has begun. A tie goes to the earlier month, and $0 is never best.
- If a link tries a month that has begun, other than the planned one, the screen says that it has, and offers no move. A link to a month before 2000 or after January 2200 shows the planned one.
- A contract that has handed over is labeled “Handed over” in place of “Committed”, and has no Withdraw. It still counts toward its plan's start and the Committed total, and toward no other month.
- A plan to which any contract has handed over says why it can't be moved, and offers no move. Its card suggests no other month, though months can still be tried.
- The server gives the handover as its reason for refusing a withdrawal, an undo or a move, however old the screen is.
- Before a plan that has begun is deleted, the question says that it has begun, how many contracts have handed over and their yearly value, and that this can't be undone. The deletion is refused if a contract has handed over since the screen was drawn.
- “Spent a year” counts a contract only if its last day is today or later. A plan's card, and the line under its name, also count those that handed over to that plan, and the line adds how many others have ended. Lists, and the Categories table's number of contracts, include those that have ended.
- Any other contract that has ended counts toward no month until its buyer marks it as extended. A plan never counts one that's committed to another plan.
- A contract's notice is 0 to 365 whole days, for all its extensions, and blank means 0. Its buyers can correct it while it's committed, but not after a handover. A Commit, Withdraw or “Mark as extended” is refused if the notice has changed since the screen showed it.
- A contract whose extensions have lapsed counts only toward the start that follows its saved last day, and is still in “Spent a year”. For a month that needs one, it's “Notice missed”, unless it has ended or is in another plan. A gap or an overlap is still measured from all of its ends.
- A lapsed extension can be marked as taken, after a question that says when notice was due. The following extension's deadline then applies.
- Once a contract has been marked, its screen tells its buyers which last day it was extended from, and offers Undo, which asks first. The offer has no time limit, and any of the department's buyers can take it.
- Only the latest mark can be undone, and only once. Editing the last day or the extensions ends the offer, even if they're then edited back. A mark that was made before there was an Undo can't be undone.
- An Undo is refused if the contract's dates have changed since the screen showed them, even if it has since been marked back to the same ones. A change to anything else, such as the notice, doesn't stop it.
- A mark can be undone after the extension's deadline, or after the old last day. The contract has then lapsed or ended, and is overdue if it's committed.
- Once a contract has handed over, its screen still says that it was marked, and says why there's no Undo. That includes a late mark that itself hands the contract over. Deleting the plan brings the offer back.
- A slow “Mark as extended” is accepted if the contract is again as its screen showed it, even if a colleague has marked it and undone that meanwhile.
- A contract's screen gives its notice and each extension's deadline, says which have lapsed, and marks the end that its plan needs.
- A plan's screen gives the next deadline of each contract that counts but still needs extending. The month being tried gives the earliest of those, with the value of the contracts that share it.
- The Due screen lists, once each, the committed contracts that still need an extension, and the uncommitted ones that can join some plan's planned start by extending. The earliest deadline comes first, then the larger value, then the name, whatever its case. Planners and admins get every department's rows, and can mark none.
- Searching Contracts, Due or a plan's table finds a row by anything that it shows, such as its value with or without the dollar sign, or on Due any of its plans.
- The menu counts a person's Due rows that are late or have at most 30 days left, and hides a zero. No mail is sent about them.
- A committed contract that needs a lapsed extension stays committed, but is shown as overdue, and isn't counted. It shows when notice was due or, once it has ended, when it ran out. It hasn't handed over, so it can be withdrawn or marked as extended, and its plan can be moved.
- A committed contract's screen names its plan, links to it, and says if it has handed over.
- A move is refused if its month brings more or less than the screen showed when Move was pressed, whether through a change or a deadline that has passed. An edit that leaves the amount alone doesn't stop it, and any other reason to refuse it is given first.
- “Add a contract” names the department that it was begun for, even if that's then renamed. If its buyer no longer buys for that one, it says so and is refused, and they keep their typing.
- What's typed in “Add a contract” stays on the device, with its department, until it's added, canceled or discarded, or its buyer signs out. Opening the form again brings it back.
- Remove is refused if the contract has been edited since the screen showed it, and Withdraw if its value or dates have. A press that would withdraw or clear a commitment is refused if that commitment has since been made again.
- If a colleague changes a contract's last day or extensions while its edit form is open, the form takes both from them, and stops the next Save once. If that replaces dates that were typed, it says so at once, and stops that Save even if the change has since been undone. The notice is merged by itself, like any other field.
- A committed contract can't be removed, and its category, value and dates can't be edited. The extensions that it needs can be marked as taken, and its latest mark can be undone, even if that came before the commitment. Its screen offers neither Remove nor any other extension, and tells its buyers to withdraw it first. Once it has handed over, no screen or refusal advises that.
- From 320 pixels up, no name or value widens the page, and every figure is shown whole, as is the line beside Commit or Withdraw. Names wrap, and only the top bar or a field shortens one. From 1,280 pixels up, no table scrolls sideways.
- A department or a category can't be given a name that differs from another's only in case, spacing or invisible characters.
- A department that has buyers or contracts can't be removed, and nor can a category that has contracts or a plan.
- A contract is entered with a last day from 2000 to 2099. Its extensions can take it later than that.
- A contract has up to 10 extensions, of 1 to 120 months each.
