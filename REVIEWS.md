# Reviews

## 2027-01-09, at 76101bf
The examples start from the cases in the ticket for Undo. It's March 1, 2027, and "Joint paper" starts in July 2028. Health's Copier paper is $400,000 a year, ends on June 30, 2027, and has extensions of 12 and 6 months, with 90 days' notice.

### What was tried
- **The page, in scenes:** Mark, Undo, Commit and Move with lost, late and repeated requests, double clicks, and a colleague's change while the question is open. The edit form with a reload, Back, and a colleague's mark, undo or edit. Midnight at a deadline and at a handover, short months, the years 2000 and 2199, odd numbers, names and links, other languages, a phone, and a buyer who's moved or disabled with a screen open.
- **The built server:** a visitor and each role against a note and a mark, values past each limit, a kill and then a repeated Undo, 200 races of two undos and two marks, and two admins disabling each other at once. Nothing leaked, was lost or was saved twice.
- **Size:** with 10,000 contracts in one category and six plans for it, the slowest query took 0.12 s. In Chromium the list of plans opened in 2.8 s, and the other screens that list or add up contracts in 1.1 s or less.

No wrong total, fit or deadline was found, and no undo gave back the wrong dates.

### Bugs, worst first
**1. The edit form loses typed dates without a word, if a colleague marks the contract and undoes that.**
- Input: Ann opens Copier paper's edit form, and types July 31, 2027 as its last day. Health's other buyer marks it as extended, and presses Undo a few seconds later. Ann presses Save.
- Right answer: July 31 is saved, or Save is stopped. NOTES.md says that when a colleague changes the dates, the form "takes both from them, and stops the next Save once".
- What happened: Save went through with no message, and the last day stayed June 30. With the cursor still in the field, the form showed July 31 up to the press (seen in Chromium too). Plans go on counting $400,000 for July 2028, though by Ann's date the contract would overlap it by a month. An extension that's retyped from 6 months to 9 is lost in the same way. After a mark with no undo, Save is stopped as it should be.

**2. Due's search doesn't find a plan's name or a value that its rows show.**
- Input: the planner opens Due, where Copier paper's row shows "Joint paper" and "$400,000 a year", and searches for "Joint paper", or for "400,000".
- Right answer: that row. Due has no filter, so searching is the only way to ask what one plan is waiting for. The Contracts screen does find "400,000".
- What happened: "No results", which reads as if nothing were due for that plan. "Copier", "Health" and "Apr" do find the row.

**3. On a phone, a figure of $1 billion or more is cut off or overprinted.**
- Input: a contract of $1,250,000,000 a year that ends on June 30, 2028 is committed, and the plan is opened 390 pixels wide.
- Right answer: each figure can be read. One contract may be worth up to $100 billion.
- What happened: Could join runs off the screen, and shows "$1,250,490,00". The Committed total runs into "July 2028". On a contract's screen, $100 billion is printed over the last day. $250 million just fits.

### For the owner to decide
- **Should a move be refused if a contract has changed since the planner looked?** Copier paper is committed. The planner tries July 2027, sees $400,000, and presses Move. Its buyer marks it as extended while the question is open. "Move it" then clears the commitment, and moves the plan to a month that now brings $0. A changed notice doesn't stop it either. NOTES.md can be read as ruling this out: a press that would "clear a commitment, is refused if that contract has been edited". The tests take those words to be about Remove alone.
- **Should the question warn that a late mark can't be undone?** This is the open question in NOTES.md. Copier paper is committed and never marked. On July 2, 2028, its buyer marks it from Due by mistake. The question says that notice was due, but not that this hands the contract over. Undo, Withdraw and Move are then all refused, and the only way back is to delete the plan, with every department's commitments.
- **Should a slow Mark outlast a colleague's Undo?** Ann's Mark is held up for 8 seconds, in which a colleague marks the contract and undoes that. Ann's is then accepted, so the contract is marked again. An Undo that's late in this way is refused.

### Also seen
- NOTES.md says that a screen left open past midnight keeps the day before's figures. Due and a plan's screen both caught up by themselves, so that line seems to be out of date.

## 2027-01-09, a second look, at 62a154c
This looks where the review above didn't, and starts from the same contracts. The code hasn't changed since, so that review's bugs and questions still stand. Each bug below was seen in Chromium, against the built server.

### What was tried
- **The other forms:** adding a contract with a reload, Back, a lost reply, a removed category, and someone else signing in to the same browser. Two people renaming one plan, or changing one person's role. Back while Move's question is open, and Back after signing out.
- **Accounts and mail:** invitations that are repeated, withdrawn or disabled, odd addresses, a changed password, and a new ADMIN_EMAIL. A relay that's down while the server is killed, and that then refuses one address among good ones.
- **The data:** an upgrade from before notices with an old tab still open, a downgrade, two servers on one folder, a linked folder, and a journal that's cut short, damaged or missing. The server kept everything, or else refused to start and said why.
- **What's only tested:** 25 random contracts over 48 months, in Honolulu's time zone, against a separate model. Every status, gap, overlap, deadline and total on the plan's screen agreed. The tables' sorting, filters and last page were tried too.
- **Size:** 300 categories and plans, with 10,000 contracts that have full notes. The slowest screen opened in 1.3 s. One move cleared 3,000 commitments.
- **Names as long as real ones,** from 390 to 1,920 pixels wide.

Backups weren't tried, since this machine lacks the tool that `stet deploy docker` needs.

### Bugs, worst first
**1. On a phone, a buyer's menu is off the screen if their department has a long name.**
- Input: the admin renames Health to “Department of Health and Human Services”. Ann opens Due or a contract in Chromium's phone mode, at 390 by 800.
- Right answer: the screen fits, with Plans, Contracts and Due at its foot, as it does for “Health”. That's an ordinary name for a department, and one may have 100 characters.
- What happened: the page is 481 pixels wide, and the menu lies below the screen, so she sees no link to the other screens and no count of what's due. The question for “Mark as extended” runs off the right edge, along with part of its button. “Housing and Urban Development” is enough to lose the menu.
- In a window that's just as narrow but isn't in phone mode, as in the scenes, the menu stays and the page scrolls sideways. There, a category of 75 characters also pushed its plan's card off the screen.

**2. If a buyer is moved while they're adding a contract, it goes to the new department, and so does its private note.**
- Input: Ann buys for Health. She fills in “Add a contract” for Toner, with the note “Health will pay at most $6,000”. An admin moves her to Justice, and she then presses “Add contract”.
- Right answer: she's stopped and told. She wrote the note for Health, in a box that said “Only your department's buyers can read this”, and NOTES.md says that a department's note is seen only by its own buyers.
- What happened: Toner was saved as Justice's, with no question, and Justice's other buyer was sent the note. Health doesn't get the contract. The form never names a department, so the only sign beforehand was the small line under her name in the top bar.

**3. Searching for a value as it's shown finds nothing.** This is close to the second bug in the review above, but on two other screens.
- Input: the planner searches Contracts, or a plan's table, for “$400,000”.
- Right answer: Copier paper, whose row shows exactly that.
- What happened: “No results”. Without the dollar sign, it's found.

### For the owner to decide
- **Should disabling an admin end the invitations that they sent?** The first admin invites a second address as an admin, and is then disabled. The link still works, and gives a full admin. People lists the invitation, but not who sent it, so someone who's been removed could come back that way for a week.
- **Should inviting someone again replace their role and department without a word?** That's the only way to send a new link. Cy is invited for Health, and then invited again with the form's role and department left as they open. Cy now has no department, and the admin is told only “The invitation is on its way.”
- **Should an admin be told that an invitation couldn't be delivered?** When the relay refuses the address, the server gives up after three tries, and says so only in its log.
- **Should a plan's table wrap?** With the department in bug 1, and a contract called “Recycled copier paper, regional offices”, the Deadline column is wholly out of view, even in a window 1,920 pixels wide. The table has to be scrolled sideways to reach it.
