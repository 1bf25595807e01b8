# Reviews

## 2027-01-08, at e0883de
Tried in scenes, and on the built server with Chromium: strangers and rivals, a repeated call, six acceptances at once, restarts, and data from the release before activity times. Also the largest agreement (25 orders that each reword all 60 lines, with no call over 50 ms), the printout, odd prices and wordings, and edits that arrive during typing or behind a dialog. There were two bugs. Neither is in the lists' activity, and nothing lost data, gave a rival away or failed to add up.

### Bugs
**1. A rewording that comes just behind a message gets the tradesperson's old price, with no warning.**
- Input: Bo prices "Move the drain 6 inches" at $650, and Ann rewords it to "8 inches". Bo opens the job, where 650 is filled in beside "Save the same price, or a new one". Ann sends him a message, and straight afterward rewords the line to "8 feet". Two seconds later, Bo presses "Save price" once.
- Right answer: the press is refused, and he's told that the line has changed. That's what happens without the message, and "Accept quote" refuses a price that rises just behind one. A price counts only for the wording that it was given against (SPEC.md), and he decided on 8 inches.
- What it did: it redrew the line, and the press saved $650 for "Move the drain 8 feet". That made his quote ready, so Ann could accept it at once.
- How often: 9 times out of 9 in Chromium, when a script made Ann's two calls back to back, so a homeowner can do it on purpose. With 10 ms or more between them, the press was refused. It also happens in a scene where Bo's connection is slow (`:late_request(3s)`) and the rewording comes 1 s after the message, or comes while he's sending a message of his own.

**2. Once a job is settled, a disabled tradesperson's quote is called the lowest.**
- Input: Bo quotes $1,950, and Cy $300. An admin disables Cy, whose card then says "Account disabled". Ann, who has no other job, accepts Bo's quote or closes the job.
- Right answer: Cy's card still says "Account disabled". Such quotes "stay listed and say so", and their totals "are never called ready or the lowest" (NOTES.md).
- What it did: Cy's card says "Lowest" instead. On the closed job, Bo's also says "$1,650 more". If Cy has quoted for another open job of Ann's, the accepted job's card is right.

### For the owner to decide
README.md or NOTES.md allows each of these, and each could hurt someone.
- **Putting a wording back can hire someone for a job that they never offered as a whole.** Bo prices "Patch the ceiling" at $0, thrown in with "Replace the roof" at $9,000. Ann rewords both, the second to "Clean a gutter". Bo prices that at $50, and is told "Answer 1 more line, and it can be accepted." Ann puts the first line back, and hires him for both at $50. A removed line would have needed his confirmation. Should this?
- **A rival can copy a business's name.** "Bo & Co" was accepted again with a Cyrillic о, and with a blank Braille character (U+2800) at its end. With the same phone, the two cards differ only in the avatar's color and the prices. So Ann could hire the wrong one, or write to them about a price.
- **Staff who quote can disable a rival.** One who had quoted $2,700 disabled Bo, whose $1,950 quote then couldn't be accepted.
- **A price never expires.** Ann accepted a quote a year after Bo gave it, and he wasn't asked.
- **The 200 messages include those after hiring.** A hired tradesperson who has used them can never write to the homeowner again in the app.
- **A disabled tradesperson's price for a line is still marked "lowest"** in the comparison of an open job, though it can't be accepted. NOTES.md rules that out only for totals.
