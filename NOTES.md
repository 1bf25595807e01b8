# Notes

## Open questions
Each says what the app does today.
- **Should a quote keep waiting if the wording that was put back is reworded again?** It doesn't, since the old price no longer counts. The line needs an answer instead, and the quote waits again if the wording comes back first.
- **Does saving a price just as it already is count as giving one?** It doesn't, so it makes no later put-back need confirming. Nor does confirming a quote that has nothing to confirm.
- **Should other text that can mislead be refused too?** Only wordings and notes are checked, and not titles, names or messages. Direction marks and isolates, which Hebrew and Arabic need, are allowed, though they can also reorder numbers.

## Rules that always hold
### Who may see and do what
- A visitor can only join or sign in.
- Each account is a homeowner's or a tradesperson's. Its owner chooses once.
- A homeowner sees their own jobs and every quote for them, and nobody else's jobs.
- Only its homeowner can write or change a job, or accept a quote for it. The one exception is that disabling a homeowner closes their open jobs.
- A tradesperson sees the jobs that have been posted, and never a draft.
- Only its tradesperson can write or change a quote, and only while the job is open.
- Tradespeople never see one another's prices. Nor can they tell who else has quoted, or how many have.
- Only the homeowner and the tradesperson they hired see an agreement.
- Nobody but those two can see a change order, change one or tell that one exists.
- A conversation is between a job's homeowner and one tradesperson. Nobody else can read it or write in it.
- A message is never changed or removed, and neither party can write as the other. Nobody writes in an ended conversation, though it can still be marked as read.
- A draft is only posted or deleted.
- Staff and admins look after accounts. Their rank shows them no job, price, message, agreement or change order.

### Prices and wording
- A price counts only for the exact wording that it was given against.
- Nobody prices wording that they haven't been shown.
- When a line is reworded in front of a tradesperson, they're told before any press saves a price for it.
- Rewording or adding a line reopens that line alone. Every other price is kept.
- Saving one price changes no other, and no two lines share one.
- A tradesperson whose price is outdated sees the wording that they priced beside the new one.
- Once a job is posted, only its lines can be edited, so nothing else can change what a price was for.

### Accepting
- A quote with an outdated or unpriced line can't be accepted.
- Nobody is hired for a job that lost a line since they began quoting, unless they confirmed it afterward. Only they can confirm.
- Nobody is hired at prices that didn't all count together when they last priced or confirmed.
- Removing a line or confirming changes no price, and tells no tradesperson anything about a rival.
- Nobody accepts wording, prices or business details other than those that they were shown.
- A disabled tradesperson's total or price is never called the lowest.
- A job has at most one accepted quote.
- An agreement has exactly the job's wording and that tradesperson's prices, and its total is their sum. It has their business details as they were at acceptance.
- Acceptance freezes both the wording and the total. Nobody can change or remove either afterward.

### Change orders
- The current work is the agreement with its approved orders applied in turn. It and its total change only by an order that the tradesperson signed and the homeowner approved, each exactly as shown.
- Neither the original agreement nor an approved order ever changes.
- The current total is the sum of the current lines' prices, each given for that exact wording. It also equals the original total plus every approved difference.
- Only the hired tradesperson prices and signs, and only the homeowner approves.
- Any change to a signed order removes the signature, even if it's then undone.
- While either account is disabled, nothing is signed or approved.

### The two lists
- Within a group, no row is above one that shows later activity.
- Looking at a job or a conversation never changes a row's time or place.
- A tradesperson's row takes no time from a rival's quote or conversation, or from an order that isn't theirs.

## Other rules
- Prices are in US dollars, from $0 to $1,000,000 for a line. The app adds no tax or fee.
- A price doesn't expire by itself. If a line's wording is put back word for word, a price for those words counts again, unless it has been replaced or withdrawn.
- Removing a line leaves every quote waiting to be confirmed, whether or not it priced that line. That includes one begun on a page that still showed the line, and a quote begins with its first keystroke. Until it's confirmed, it isn't called ready, and neither its total nor any of its prices is called the lowest.
- A tradesperson can confirm before or after answering the other lines, and saving a price doesn't confirm. One confirmation covers all earlier removals, and no later one. It's refused if the lines or prices aren't those that were shown. If another line goes while the button is showing, they have to say that they've read what's left.
- If a tradesperson gives or changes any price, or confirms, while a line's price is outdated, then putting that line's wording back leaves their quote waiting to be confirmed. That works as after a removal, but their screen and email say that a wording was put back. Pricing and confirming from before this rule have no such effect, and it doesn't apply to change orders.
- A quote from before there were confirmations needs one if its job was still open then, and it has a price for a removed line.
- A job has up to 40 lines, and a posted one has at least one. Counting the removed lines that any one tradesperson had priced, it has up to 200. Spaces at either end of a line are dropped, and any other difference is a rewording. Reordering lines reopens nothing.
- A new wording or note, in a job or an order, is refused if it has a direction override (U+202D or U+202E), or a control character other than a tab, a line feed or a carriage return. A line can keep an older wording or note that has one, even with a new price. Once a job's line is reworded, such a wording can't be put back.
- On a phone, the comparison keeps each business in the same place from one line to the next.
- A homeowner sees each price as soon as it's saved. An incomplete quote's total covers only the prices that count, and is never called the lowest.
- Saving a quote's price moves to the next line that needs one. Typing there replaces any old amount, and Enter alone keeps it.
- Once a line of a job or an order is reworded on a tradesperson's screen, its next "Save price" is refused, even if the words have gone back to what they were. The press after that works. A rewording that they made on that screen stops nothing.
- If a line is reworded before a typed price is saved, the typing leaves its fields and is quoted in a notice.
- The dialogs for accepting, signing and approving open at their top, however long they are.
- If a quote changes while its homeowner is accepting it, they have to ask for the new one before they can go on.
- A search of the board has up to 100 characters, and finds the jobs that have all of its words.
- A posted job can only be closed, and can't be reopened.
- An account holds up to 1,000 jobs of any stage, with up to 100 open at once. Settled jobs count, and can't be deleted. One that's already over keeps its jobs.
- Nobody can choose or change to a business name that another account has, ignoring case, spaces, punctuation and invisible characters. Symbols such as + make names differ. Older duplicates stay, and can edit their other details.
- Nobody checks a tradesperson's license.
- Staff may quote. Before they disable anyone, they're asked to confirm, and told that any open jobs will close for good.
- Tradespeople see a homeowner's name and area. The address and phone are given at acceptance, to the one who's hired.
- A homeowner can only write to someone who has quoted or written. When a job ends, so do its conversations, except with the tradesperson who was hired. Each party can send up to 200 messages in one, and it's no part of the agreement.
- A homeowner is emailed when a tradesperson makes a quote ready, by pricing or confirming. A tradesperson is emailed when their complete quote is reopened or accepted, when an edit leaves confirmation as all that it lacks, and when wording that's put back makes it ready again. Either is emailed about a first unread message. No email has a price or a message in it. After three of the same email in a row, the rest go as one, every 15 minutes.
- A disabled tradesperson's quotes stay on each job's screen and say so, at every stage, even if they were hired. They can't be accepted, and their totals are never called ready. Nobody else's total or price is measured against theirs, and a line's range of prices leaves theirs out.

### Latest activity
- Each row of the homeowner's list and the tradesperson's gives its latest activity. Within a group the latest comes first, by the exact time, and in a tie the job that was started last does. The board goes by when a job was posted, and gives no activity.
- A tradesperson's row counts only the activity that they may see, so the two lists can give different times for one job.
- Activity is starting, posting, awarding or closing a job; editing a draft's title, area or kind of work; adding, rewording or removing a line; saving a price or confirming a quote; sending a message; and editing, pricing, signing, approving or canceling a change order. It sends no email of its own.
- Reading, reordering lines, editing business details, withdrawing and anything that's refused aren't activity. Nor is saving, confirming or signing something just as it already is, though saving a price again does renew "Priced" on the quote's card.
- A withdrawn quote's prices and confirmations stop being activity. Its messages still count, and so does all that a disabled tradesperson did.
- What was saved before there was activity goes by the times that it has: when the job reached its stage, each quote's last saved price, each message and each approval.

### Change orders
- A job with an agreement has at most one open order. Either party's first edit starts it, and either can edit or cancel it, even while the other is disabled. Canceling discards it.
- An order whose edits are all undone stays open, with its prices, and is waiting for either party.
- Wordings, prices and notes follow a quote's rules. Only added and reworded lines are priced. A reworded line's price replaces its old one, and a dropped line takes off its whole agreed price. A line that's put back to its agreed wording is unchanged, at its agreed price.
- Undoing a drop brings the line back in its place, with any rewording and price that it had. Undoing an addition removes the line and its price.
- An order can be signed once it changes something and every added or reworded line has a price that counts. Saving a price doesn't sign. Saving a wording or a price just as it already is changes nothing, so it starts no order and removes no signature.
- Before signing or approving, each sees every change, the difference and the new total. Signing, approving and canceling are refused if the order has changed since it was shown, even if it was changed back.
- Approved orders are numbered from 1, and dated by their approval. An open order changes no total, and isn't printed.
- An order leaves the work with 1 to 60 lines, and added lines go last. An edit or an undo that would break that is refused. After 25 approved orders, no more can be started. A refusal names its limit.
- The agreement's page and printout show the original, each approved order, and then the current work and total. The printout has none of the app's bars. Both parties' lists and screens for the job give the current total, and say whom an open order is waiting for. The accepted quote still shows its own total.
- The tradesperson is emailed when the homeowner starts an order, removes a signature by editing, or approves. A homeowner's edit that makes an empty order change something again is told as a start. The homeowner is emailed when one is signed, and the other party when one is canceled. The rules for other emails apply.
