# Notes

## Open questions about the spec
- **Should a plan that has begun keep its commitments?** Today a buyer can still withdraw from it, in one press with no question, and a planner can still move or delete it, as the owner last ruled. None of those can be undone, since nobody commits to a month that has begun. A contract that has already handed over then shows as ended, and can be marked as extended over the joint one. The plan's card even says when a later month would bring more. The alternatives are to refuse all three once a plan with commitments has begun, or to warn first.
- **Should “Spent a year” count contracts that have ended?** Today it adds up every contract in the category, and so does the line under a plan's name. So a contract that ran out and the one that replaced it both count, until the old one is removed. The alternative is to count only those that are still running or that handed over to the plan. No month's total would change.
- **Are admins trusted with the departments' notes and commitments?** An admin's own account can't read a note or commit a contract. But an admin can invite a second address of their own as any department's buyer, and its buyers aren't told. The alternative is to show each department who buys for it, or to have one of them approve a newcomer.

## Rules that must always hold
Who may see and do what:
- A visitor sees nothing, and nor does a buyer who has no department. Everyone else sees every contract and plan, values included, whichever department they're in.
- A department's note on a contract is seen only by its own buyers, and not by planners or admins.
- Only an admin invites people, gives roles, keeps the list of departments, and says who buys for each.
- Only a planner or an admin keeps the list of categories, and makes, moves or deletes a plan.
- Only a department's buyer enters, changes or removes its contracts.
- Only a department's buyer commits its contracts. A planner or an admin never does.

Contracts and plans:
- Extensions are taken whole and in order.
- A contract fits only if it ends on the day before the joint one starts, with no gap and no overlap.
- A committed contract fits its plan, and is in its plan's category.
- No contract is committed to two plans.
- Moving the joint start clears every commitment to that plan.
- A commitment goes only when its department's buyer withdraws it, or its plan is moved or deleted.
- A start is never set to a month that has begun, and nobody commits to one.
- On any day, no month that a plan's screen lets you try brings together more yearly spending than the one that it shows as best.

## Other rules
- A buyer commits one contract at a time, and not their whole department.
- A joint contract starts on the 1st. A contract that ends in the middle of a month keeps its day when it's extended, so it doesn't fit unless an extension takes it to the end of a shorter month. The app shows by how much it misses.
- Values are whole dollars, and a day ends at midnight UTC.
- The planned month competes for best with the amount that the screen shows for it, even after it has begun. A tie goes to the earlier month, and $0 is never best.
- If a link tries a month that has begun, other than the planned one, the screen says that it has, and offers no move. A link to a month before 2000 or after January 2200 shows the planned one.
- A committed contract that ended just before its plan's start still counts toward that start, and toward no other month.
- Any other contract that has ended counts toward no month until its buyer marks it as extended. A plan never counts one that's committed to another plan.
- A committed contract that runs out without an extension that it needs is shown as overdue, and isn't counted.
- A committed contract's screen names its plan, and links to it.
- A press that would remove a contract, or withdraw or clear a commitment, is refused if that contract has been edited, or that commitment made again, since the screen showed it.
- If a colleague changes a contract's last day or extensions while its edit form is open, the form takes both from them, and stops the next Save once.
- A committed contract can't be removed, and its category, value and dates can't be edited. The extensions that it needs can be marked as taken. Its screen offers neither Remove nor any other extension, and tells its buyers to withdraw it first.
- The line beside Commit or Withdraw is shown whole, however narrow the screen.
- A department or a category can't be given a name that differs from another's only in case, spacing or invisible characters.
- A department that has buyers or contracts can't be removed, and nor can a category that has contracts or a plan.
- A contract is entered with a last day from 2000 to 2099. Its extensions can take it later than that.
- A contract has up to 10 extensions, of 1 to 120 months each.
