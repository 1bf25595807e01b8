# Reviews
Each describes the commit that it names. Of the bugs below, only the second review's 2 and 4 are still open, and NOTES.md has today's answers to the questions.

## 2027-01-08, at e0883de
Tried in scenes, and on the built server with Chromium: strangers and rivals, a repeated call, six acceptances at once, restarts, and data from the release before activity times. Also the largest agreement (25 orders that each reword all 60 lines, with no call over 50 ms), the printout, odd prices and wordings, and edits that arrive during typing or behind a dialog. There were two bugs. Neither is in the lists' activity, and nothing lost data, gave a rival away or failed to add up.

### Bugs
**1. A rewording that comes just behind a message gets the tradesperson's old price, with no warning.**
- Input: Bo prices "Move the drain 6 inches" at $650, and Ann rewords it to "8 inches". Bo opens the job, where 650 is filled in beside "Save the same price, or a new one". Ann sends him a message, and straight afterward rewords the line to "8 feet". Two seconds later, Bo presses "Save price" once.
- Right answer: the press is refused, and he's told that the line has changed. That's what happens without the message, and "Accept quote" refuses a price that rises just behind one. A price counts only for the wording that it was given against (SPEC.md), and he decided on 8 inches.
- What it did: it redrew the line, and the press saved $650 for "Move the drain 8 feet". That made his quote ready, so Ann could accept it at once.
- How often: 9 times out of 9 in Chromium, when a script made Ann's two calls back to back, so a homeowner can do it on purpose. With 10 ms or more between them, the press was refused. It also happens in a scene where Bo's connection is slow (`:late_request(3s)`) and the rewording comes 1 s after the message, or comes while he's sending a message of his own.

**2. Once a job is settled, a disabled tradesperson's quote is called the lowest.**
- Input: Bo quotes $1,950, and Cy $300. An admin disables Cy, whose card then says "Account disabled". Ann, who has no other job, accepts Bo's quote or closes the job.
- Right answer: Cy's card still says "Account disabled". Such quotes "stay listed and say so", and their totals "are never called ready or the lowest" (NOTES.md).
- What it did: Cy's card says "Lowest" instead. On the closed job, Bo's also says "$1,650 more". If Cy has quoted for another open job of Ann's, the accepted job's card is right.

### For the owner to decide
README.md or NOTES.md allows each of these, and each could hurt someone.
- **Putting a wording back can hire someone for a job that they never offered as a whole.** Bo prices "Patch the ceiling" at $0, thrown in with "Replace the roof" at $9,000. Ann rewords both, the second to "Clean a gutter". Bo prices that at $50, and is told "Answer 1 more line, and it can be accepted." Ann puts the first line back, and hires him for both at $50. A removed line would have needed his confirmation. Should this?
- **A rival can copy a business's name.** "Bo & Co" was accepted again with a Cyrillic о, and with a blank Braille character (U+2800) at its end. With the same phone, the two cards differ only in the avatar's color and the prices. So Ann could hire the wrong one, or write to them about a price.
- **Staff who quote can disable a rival.** One who had quoted $2,700 disabled Bo, whose $1,950 quote then couldn't be accepted.
- **A price never expires.** Ann accepted a quote a year after Bo gave it, and he wasn't asked.
- **The 200 messages include those after hiring.** A hired tradesperson who has used them can never write to the homeowner again in the app.
- **A disabled tradesperson's price for a line is still marked "lowest"** in the comparison of an open job, though it can't be accepted. NOTES.md rules that out only for totals.

## 2027-01-08, at fec462c
This looked where the review above didn't, in scenes and on the built server with Chromium. Its two bugs are still open.
- **Typing:** real keys at up to 3 s of lag, double clicks, closed and hidden tabs, ended sessions, two accounts in one browser, and an acceptance whose reply is lost.
- **Mail and accounts:** a real relay that defers one address, mail commands in a title, joining while invited, and an ADMIN_EMAIL that's a member's.
- **Text and size:** odd searches and board addresses, old and new wording in Hebrew and emoji, printing in dark mode, 44 quotes of 40 lines, and a full conversation and 25 full orders in emoji, with the orders read back after `kill -9`. The comparison of 44 quotes drew in under a second.

There were four bugs, all in the page. The first is a new case of one above, and the rest are small. Nothing lost saved data, gave a rival away or failed to add up.

### Bugs
**1. Bug 1 above also happens in a change order, with no message.**
- Input: Bo is hired, with "Move the drain" at $480. Ann rewords it to "Move it 8 inches", and Bo opens the order, where 480 is filled in. He adds a line on a slow connection (`:late_request(3s)`), and meanwhile Ann rewords the drain to "Move it 8 feet". Nine seconds later he presses its "Save price" once.
- Right answer: the press is refused, as it is when he isn't adding a line. An order's prices follow a quote's rules (NOTES.md).
- What it did: it saved $480 for "Move it 8 feet". He still has to sign, and that dialog lists the change.

**2. The board says that there are no open jobs when there are 20.**
- Input: 21 jobs are open. Bo presses "Older jobs", and the one job on that page is then awarded.
- Right answer: it says that there are no older jobs, or shows the newest.
- What it did: it said "There are no open jobs right now.", above a "Newest jobs" button.

**3. A long quote's "Accept…" dialog opens at its end.**
- Input: Ann presses "Accept…" on a quote of 8 lines at 390×800, or of 10 at 1280×720. Each line is about 40 characters.
- Right answer: it opens at its top, as a long change order's dialog does, since it's her last look at what she's freezing.
- What it did: it opened at the address field. "Hire …?", the warning that this can't be undone, and the first lines were out of sight (the first 5 of 12 on the phone). The total and "Accept quote" were showing.

**4. A quote that's begun after a removal can still need confirming.**
- Input: Bo presses "Change" on a saved price, types, cancels, withdraws his quote and closes the tab. Ann removes a line. Ten days later he opens the job in the same browser, and prices a line.
- Right answer: there's nothing to confirm. A quote begins with its first keystroke (NOTES.md), and this one began after the removal.
- What it did: the new quote was waiting to be confirmed, so Ann couldn't accept it until he did.

### For the owner to decide
- **Pricing from the keyboard can join the new price to the old one.** Two of Bo's lines are outdated, the second at $650. He saves the first with Enter, and the page puts the cursor after the second's "650". Typing "700" and Enter saved $650,700, which made the quote ready, and Ann accepted it. The field did show 650700. If he gets there by Tab, typing replaces the old price. Should it here too?
- **Reordering lines can change what a price is for.** The page numbers the lines, so people can refer to them. Bo prices "Paint the closet" at $100, "Paint the outside of the house" at $6,000, and "Give line 1 a second coat" at $50. Ann swaps the first two and accepts, and the agreement has a second coat of the house for $50. Bo isn't asked or emailed about the swap. NOTES.md says that reordering reopens nothing. Should it need confirming?
- **A homeowner isn't told that the tradesperson they hired has been disabled.** Ann's job screen doesn't say so, and takes her message "See you Monday", which he can't read. Her list says that her change order is "waiting for the tradesperson".
- **A job whose only quote is a disabled tradesperson's says "No quotes yet"** in its homeowner's list. NOTES.md says that such quotes "stay listed and say so". Does that cover the list, or only the job's own screen?
