# Quotes That Keep Up

A quote board for home repairs. A homeowner describes a job as separate lines, and tradespeople price each one. Rewording or adding a line reopens just that line of each quote, and its tradesperson sees the old and new wording side by side. Removing a line keeps the other prices too, but each tradesperson has to confirm the shorter job. The homeowner compares quotes, and accepts one that's ready, which becomes an agreement that neither can change. If the work changes after that, they write a change order together, which the tradesperson prices and signs, and the homeowner approves. Each pair has a private conversation, and people are emailed when a job is waiting for them. Each person's list puts the latest activity first.

    stet run --watch    # serves it at http://127.0.0.1:8081, and needs Node 22.15 or later
    stet test           # runs the tests
    stet prove          # proves the claims

It needs no settings or data. Create an account with the code that `stet run` prints, and choose a side. To be the other side too, join again in a private window.

NOTES.md has the rules, and the questions that are still open. Start reading at share/pricing.stet, which says when a price counts, and share/order.stet, which says what a change order does. src/rules.stet has what every change has to pass, src/access.stet says who may see what, and the screens are in site/src/.

## What's proved
### For every mutation
These cover mutations that are added later too, and the store also checks them at each save (src/rules.stet).
- A new price is always for its line's wording at that moment. A price can be replaced, but only goes when its whole quote is withdrawn.
- No two lines of a job have the same id. That a new line's id is unused is checked on every call.
- A quote with an outdated or unpriced line can't be accepted, and accepting can't edit the job. An agreement has the job's heading, the hired tradesperson's business details, and their price for the exact wording of every line, and its total is their sum.
- An open job counts each time that it loses a line, and a quote can't be accepted while its own count is behind. Only its tradesperson can raise that, and never past the job's.
- An agreement never changes, and nor does its job or any quote for that job. A job has at most one.
- Only an agreement's two parties change its order. Only its tradesperson gives a price there, and always for the line's wording at that moment.
- Only its tradesperson signs an order, once it changes something and is fully priced. Any other change to it leaves it unsigned.
- The current work changes only as its homeowner approves a signed order, and becomes just what that order says. Earlier approved orders stay as they were. That the order was written against the current work, and is still fully priced, is checked on every call.
- The sum of the current prices stays equal to the original total plus every approved difference.
- Only its tradesperson changes a quote, and only while the job is open. Only its homeowner changes or accepts a job, though staff can close an open one.
- A draft is never closed or accepted. A posted job keeps its title, area and kind of work. Nobody changes sides.
- No account gains a job past 1,000, or an open one past 100.
- Nobody chooses or changes to a business name that matches another account's. Which names match is only tested.
- Only its two parties write in a conversation, each as themselves. No message is rewritten or removed, and only its reader marks it as read. Once a job has ended, none is added, except in the hired tradesperson's conversation.

### Of today's queries and mutations
A new route needs claims of its own.

| What's proved | Where the proof stops |
|-|-|
| Adding, rewording, removing or moving a line changes no price, and leaves every other line on every sheet with the same wording and answer. A reworded line's price is shown as outdated, with the old and new wording (src/lines.stet, src/reopening.stet). | That a new line starts unpriced, and where a moved one lands, are only tested. |
| A price is saved only if its line still has the wording that was shown. It's saved as it was sent, and changes no other price. A tradesperson's price for an up-to-date line of an open job isn't refused (src/quotes.stet). | "Shown" is what the page sends back. That it drew the same, and that the amount was typed for it and read rightly, is only tested. |
| Straight after a line is removed, no quote can be accepted (src/reopening.stet). Saving a price doesn't confirm a quote. Confirming one for an open job works just when its lines, prices and count of removals are as shown, and changes no price (src/quotes.stet). | A new quote starts with the count that the page sends. That this is from when the typing began is only tested, and so is which older quotes need confirming. |
| A tradesperson's sheet has every line with their saved price, which counts just when its wording is the line's, and says whether they have to confirm. So does each quote in the homeowner's list, which leaves none out (src/offers.stet). | The order of the quotes is only tested. |
| A quote's running total is the sum of the prices that count. It's complete just when it has lines and every one counts. Only complete totals with nothing to confirm are candidates for the lowest (share/pricing.stet). | That the page, the board and the first screen add up the right lines, leave out a disabled tradesperson and pick the lowest, is only tested. |
| An agreement has the business, wording, prices and running total that the homeowner was shown. An up-to-date quote for their open job is accepted just when it's complete and has nothing to confirm, unless its tradesperson is disabled (src/agreements.stet). | "Shown" is again what the page sends back. That the dialog draws all of it and holds it still is only tested, and so is refusing a disabled tradesperson. |
| In an order, a price counts only for its exact wording, and a line with its agreed wording has its agreed price. A fully priced order lists each line that it changes, and its difference is all that the total moves by (share/order.stet). Rewording a line of an open order leaves every price and every other line alone. A price is saved as it was sent, on an added or reworded line that's as it was shown, and changes no other (src/orders.stet). | Adding, dropping, undoing and canceling are only tested, and so is the edit that starts an order. So are the order of the lines, and that a fair price isn't refused. |
| Signing works just when the hired tradesperson sends the changes, difference and total of the open order as it now is, it's ready, and neither account is disabled. So does approving, for the homeowner and a signed order. What's approved has those changes, that difference and that total (src/approvals.stet). | That the dialog draws all that it sends, and holds it still, is only tested. |
| The agreement's page is sent the saved orders and current prices. The current total for a list or a job's screen is the sum of those prices. | That each screen draws that total, and whom it says an order is waiting for, are only tested. |
| Both lists are sent with the latest activity first (src/overview.stet). A job's activity with one tradesperson is the latest time that's saved on the job, on their quote or conversation, or on its orders if they were hired. Its activity for the homeowner is the latest of those, among everyone who has quoted or written (src/activity.stet). | That each row is given that time, that the sort loses no row and keeps ties in order, and that the page's groups keep the order, are only tested. |
| Marking as read changes no saved time, and adds or removes no row (src/messages.stet). Moving a line, or saving its wording as it is, leaves the time of the job's last edit alone. Saving a price or signing an order is activity just when it changes something. | Which other steps are activity is only tested, and so is that opening a screen saves nothing else. |
| Anyone but the two parties gets the same reply from each route for orders, whatever has been saved. Others' orders make no difference to anything in the row on rivals, below (src/secrecy.stet). | That the other routes and the emails give no order away is only tested. |
| In a conversation that has begun and hasn't ended, a party's message is refused just when they've sent 200 themselves (src/messages.stet). | A conversation's first message is only tested. |
| Rivals' quotes, conversations and agreements make no difference to a tradesperson's sheet, board, own list or conversations. Nor do they to the reply, or to what's saved, when that tradesperson prices, confirms, withdraws, writes or marks as read (src/secrecy.stet). | The other routes are only tested. They can see that a job went to someone. |
| Outside the store's own checks, a saved quote, conversation, agreement or change order can only be opened for its tradesperson or the job's homeowner, whatever their rank (src/access.stet). Only its homeowner opens a job's own screen, and a draft has no sheet. | That the lists show no draft, and no other homeowner's job, is only tested. |

The proofs take Stet's sign-in and store on trust, including that a refused call saves nothing. They say nothing of a call that panics, or that the server turns away before it runs or can't save.

## What's checked at run time
- Only staff can set someone else's name.
- A quote doesn't grow past 200 prices.
- An order leaves the work with 1 to 60 lines, and a job has up to 25 approved ones.

## What's only tested
Besides the table's last column:
- That the other allowed things work, such as posting a job, editing its lines and sending a message. A plain model checks generated histories of edits, prices and confirmations, and who is emailed about each. Another checks histories of change orders. Both check each list's time after every step.
- That no route gives away anything about a rival, even as lines are reworded, added, removed and moved. Scenes are played with and without a secret, and every reply is compared. One more scene checks that a rival causes no email. How long a reply takes isn't compared, and nor is what someone watching a homeowner's network could learn from the size of a compressed reply.
- That rank shows staff and admins no job, price, message, agreement or change order on any route, whichever side they're on, and that a visitor sees none.
- The limits on lines, searches and repeated emails.
- Races, lost replies, crashes, emails and disabled accounts.
- All of the page.

## The page's parts
It uses Stet's look, data_table, diff_view, sortable, tabs, dialog, toasts and icons. These were left:
- uploads and zoomable. Photos of a home can say where it is, and the packages that remove that aren't in this copy of Stet. A new photo could also change a job without reopening any price.
- menus and combobox. No row has more than a few buttons, and the nine kinds of work fit a plain select.
- data_table, for the lists of jobs, and for the lines of an agreement or a change order. Those are a list of links and numbered documents, with no columns to compare.
- diff_view, in an approved order and the dialog before it. Those give both wordings in full, each with its price and note, so that they read the same on paper. The order's own screen uses it.

## Accounts
Anyone can join, with a code that's mailed to them. Staff can invite and disable people at /people. Admins also give roles, and can demote or disable each other.

A business can't take another's name, but look-alike names and second accounts aren't detected.

## Putting it online
Stet's pages are experimental, and `stet doc KNOWN.pages` lists their known bugs.

For a hosting service, run `stet release --verify --target x86_64-linux-gnu` and then `stet deploy docker`, which adds a Dockerfile and out/backup. Ship everything in out/, and give it these settings. `stet doc DEPLOY BACKUPS` has the rest. Take a backup before an upgrade, since a release from before there were confirmations, change orders or times of activity can't open data that has them.
- HOST=0.0.0.0 serves other machines, and PORT is 8080 by default. HOSTS lists the names that people call it by, separated by commas, such as notes.example.com or a router's nas.lan or nas.fritz.box. The server refuses any other, apart from an address or a local name such as localhost.
- STET_BEHIND_PROXY=https says that a proxy in front of it handles TLS. With no proxy, as on a local network, set it to `none`. Passwords and cookies then travel unencrypted.
- DATA is the folder that it saves in, which has to be on a disk that lasts. After the first start, set DATA_THERE=1, so that it won't start empty if that disk is missing. Back it up with `out/backup --from FOLDER --to NEW_FOLDER`, and never with cp.
- ADMIN_EMAIL and ADMIN_PASSWORD add an admin. Use an address that's yours, since its mail can reset the password. If no admin can sign in, a new address adds another.
- SMTP is the mail relay's HOST:PORT, and SMTP_LOGIN is user:password@HOST if it needs a login. MAIL_FROM is the sender's address, and SITE_URL is where a mail's links lead.
