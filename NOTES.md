# Notes

## Open questions
There are none.

## Rules that always hold
### Who may see and do what
- A visitor can only join or sign in. Each account is a homeowner's or a tradesperson's, and its owner chooses once.
- A homeowner sees their own jobs and every quote for them, and nobody else's jobs. A tradesperson sees the jobs that have been posted, and never a draft.
- Only its homeowner can write or change a job, or accept a quote for it. The one exception is that disabling a homeowner closes their open jobs.
- A draft is only posted or deleted. Once a job is posted, only its lines can be edited, so nothing else can change what a price was for.
- Only its tradesperson can write, change or confirm a quote, and only while the job is open.
- Tradespeople never see one another's prices. Nothing tells them who else has quoted, or how many have.
- Only the homeowner and the tradesperson they hired see an agreement. Nobody else can see a change order, change one or tell that one exists.
- A conversation is between a job's homeowner and one tradesperson. Nobody else can read it or write in it, and neither can write as the other.
- A message is never changed or removed. Nobody writes in an ended conversation, though it can still be marked as read.
- Staff and admins look after accounts. Their rank shows them no job, price, message, agreement or change order.

### Prices and wording
- A price counts only for the exact wording that it was given against.
- Nobody prices wording that they haven't been shown. When a line is reworded in front of a tradesperson, they're told before any press saves a price for it.
- Rewording or adding a line reopens that line alone. A tradesperson whose price is outdated sees the wording that they priced beside the new one.
- Saving one price changes no other, and no two lines share one. Removing a line or confirming changes no price.

### Accepting
- A quote with an outdated or unpriced line can't be accepted.
- Nobody is hired for a job that lost a line since they began quoting, unless they confirmed it afterward.
- Nobody is hired at prices that didn't all count together when they last priced or confirmed.
- Nobody accepts wording, prices or business details other than those that they were shown.
- A disabled tradesperson's quote can't be accepted, and neither its total nor any of its prices is ever called the lowest.
- A job has at most one agreement. That has exactly the job's wording, the tradesperson's prices and their sum, and the business details as they were at acceptance. Nobody can change or remove any of it afterward.

### Change orders
- The current work is the agreement with its approved orders applied in turn. It changes only by an order that the hired tradesperson priced and signed and the homeowner approved, each exactly as shown. An approved order never changes.
- The current total is the sum of the current lines' prices, each given for that exact wording. It also equals the original total plus every approved difference.
- Any change to a signed order removes the signature, even if it's then undone.
- While either account is disabled, nothing is signed or approved.

### The two lists
- Within a group, no row is above one that shows later activity.
- Looking at a job or a conversation never changes a row's time or place.
- A tradesperson's row takes no time from a rival's quote or conversation, or from an order that isn't theirs.

## Other rules
### Jobs and text
- An account holds up to 1,000 jobs of any stage, with up to 100 open at once. A posted job can't be deleted, and a closed one can't be reopened.
- A job has up to 40 lines, and a posted one has at least one. Counting the removed lines that any one tradesperson had priced, it has up to 200.
- Spaces at either end of a line are dropped, and any other difference is a rewording.
- A new wording or note, in a job or an order, is refused if it has a direction override (U+202D or U+202E), or a control character other than a tab, a line feed or a carriage return. Direction marks and isolates are allowed, since Hebrew and Arabic need them. Titles, names and messages may have any of these.
- A search of the board has up to 100 characters, and finds the jobs that have all of its words. The board puts the last job to be posted first.

### Pricing
- Prices are in US dollars, from $0 to $1,000,000 for a line. The app adds no tax or fee. A homeowner sees each price as soon as it's saved.
- If a line's wording is put back word for word, a price for those words counts again, unless it has been replaced or withdrawn.
- Saving a quote's price moves to the next line that needs one. Typing there replaces any old amount, and Enter alone keeps it.
- Once a line of a job or an order is reworded on a tradesperson's screen, its next "Save price" is refused, even if the wording has been put back. The press after that works. Any unsaved typing leaves the line's fields, and is quoted in a notice. A rewording that they made on that screen stops nothing.

### Confirming
- A quote waits to be confirmed for two reasons, and its tradesperson's screen and email say which.
  - **A line was removed** after the quote began, whether or not it priced that line. A quote begins with its first keystroke, and one that's withdrawn begins again.
  - **A wording was put back** whose price had been set aside. Giving or changing any price, or confirming, sets aside each price that's outdated. Saving a price just as it is sets none aside, and nor does confirming a quote that isn't waiting. If the line is reworded again it needs an answer instead, and the quote waits again if the wording is put back first.
- A tradesperson can confirm before or after answering the other lines, and saving a price doesn't confirm. One confirmation covers all that came before it, and nothing later. It's refused if the lines or prices aren't those that were shown.
- If another line is removed or a wording put back while the button is showing, they have to say that they've read it.

### Comparing and accepting
- An incomplete quote's total covers only the prices that count. A total is only called ready or the lowest if its quote is complete and isn't waiting to be confirmed.
- The prices of a quote that's waiting to be confirmed are never marked as the lowest, though they're in each line's range of prices.
- A disabled tradesperson's quotes stay on each job's screen and say so, at every stage, even if they were hired. They're left out of every comparison, of each line's range and of the homeowner's list. They still count among the answers that a line is waiting for, and the prices that a rewording reopens.
- On a phone, the comparison keeps each business in the same place from one line to the next.
- If a quote changes while its homeowner is accepting it, they have to ask for the new one before they can go on.
- The dialogs for accepting, signing and approving open at their top, however long they are.

### People, messages and emails
- Nobody can choose or change to a business name that another account has, ignoring case, spaces, punctuation and invisible characters. Symbols such as + make names differ.
- Before staff disable anyone, they're asked to confirm, and told that any open jobs will close for good.
- Tradespeople see a homeowner's name and area. The address and phone are given at acceptance, to the one who's hired.
- A homeowner can only write to someone who has quoted or written. When a job ends, so do its conversations, except with the tradesperson who was hired. Each party can send up to 200 messages in one, and it's no part of the agreement.
- A homeowner is emailed when a tradesperson makes a quote ready, by pricing or confirming, and when an order is signed.
- A tradesperson is emailed when their complete quote is reopened or accepted, when an edit leaves confirmation as all that it lacks, and when wording that's put back makes it ready again. They're also emailed when the homeowner starts an order, makes an empty one change something again, removes a signature by editing, or approves.
- Either is emailed about a first unread message, and when the other cancels an order.
- No email has a price or a message in it. After three of the same email in a row, the rest go as one, every 15 minutes.

### Latest activity
- Each row of the homeowner's list and the tradesperson's gives its latest activity. Within a group the latest comes first, by the exact time, and in a tie the job that was started last does.
- Activity is starting, posting, awarding or closing a job; editing a draft's title, area or kind of work; adding, rewording or removing a line; saving a price or confirming a quote; sending a message; and editing, pricing, signing, approving or canceling a change order. Nothing else is.
- Saving, confirming or signing something just as it already is isn't activity, though saving a price again does renew "Priced" on the quote's card.
- A withdrawn quote's prices and confirmations stop being activity. Its messages still count, and so does all that a disabled tradesperson did.

### Change orders
- A job with an agreement has at most one open order. Either party's first edit starts it, and either can edit or cancel it, even while the other is disabled. Canceling discards it.
- An order whose edits are all undone stays open, with its prices, and is waiting for either party.
- Wordings, prices and notes follow a quote's rules, apart from confirming. Only added and reworded lines are priced. A reworded line's price replaces its old one, and a dropped line takes off its whole agreed price. A line that's put back to its agreed wording is unchanged, at its agreed price.
- Undoing a drop brings the line back in its place, with any rewording and price that it had. Undoing an addition removes the line and its price.
- An order can be signed once it changes something and every added or reworded line has a price that counts. Saving a price doesn't sign. Saving a wording or a price just as it already is starts no order and removes no signature.
- Before signing or approving, each sees every change, the difference and the new total. Signing, approving and canceling are refused if the order has changed since it was shown, even if it was changed back.
- An order leaves the work with 1 to 60 lines, and added lines go last. After 25 approved orders, no more can be started. A refusal names its limit.
- Approved orders are numbered from 1, and dated by their approval. The agreement's page and printout show the original, each approved order, and then the current work and total. The printout has neither an open order nor the app's bars.
- Both parties' lists and screens for the job give the current total, and say whom an open order is waiting for. The accepted quote still shows its own total.

### Older data
- A limit, or a rule about names or text, only refuses what's new. So a line can keep a wording or a note that isn't plain, even with a new price, though once a job's line is reworded such a wording can't be put back.
- A quote from before there were confirmations needs one if its job was still open then, and it has a price for a removed line. No older pricing or confirming has set a price aside.
- What was saved before there was activity goes by the times that it has: when the job reached its stage, each quote's last saved price, each message and each approval.
