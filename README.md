# Quotes That Keep Up

A quote board for home repairs. A homeowner describes a job as separate lines, and tradespeople price each one. Rewording or adding a line reopens just that line of each quote, and its tradesperson sees the old and new wording side by side. Removing a line keeps the other prices too, but each tradesperson has to confirm the shorter job. Putting a wording back revives its price, and needs confirming too if the tradesperson had gone on without it. The homeowner compares quotes, and accepts one that's ready, which becomes an agreement that neither can change. If the work changes after that, they write a change order together, which the tradesperson prices and signs, and the homeowner approves. Each pair has a private conversation, and people are emailed when a job is waiting for them. Each person's list puts the latest activity first.

    stet run --watch    # serves it at http://127.0.0.1:8081, and needs Node 22.15 or later
    stet test           # runs the tests
    stet prove          # proves the claims

It needs no settings or data. Create an account with the code that `stet run` prints, and choose a side. To be the other side too, join again in a private window.

NOTES.md has the rules, and the questions that are still open. Start reading at share/pricing.stet, which says when a price counts, and share/order.stet, which says what a change order does. src/rules.stet has what every change has to pass, src/access.stet says who may see what, and the screens are in site/src/.

## What's proved
The proofs are about what the server saves and sends. These limits apply to all of them:
- **The page is only tested.** That includes what it draws, how it reads a typed amount, and which total it calls the lowest. REVIEWS.md has the bugs that have been found in it.
- **"As shown" means as the page sends it back with a press.** No proof says that the page drew the same thing, or that it hadn't changed just before the press.
- Stet's sign-in and store are taken on trust, including that a refused call saves nothing. Nothing is proved of a call that panics, or that the server turns away before it runs or can't save.

### Of every change that's saved
These hold for routes that are added later too, and the store also checks them at each save (src/rules.stet).

**Jobs and quotes**
- Only its homeowner changes a job or accepts a quote for it, though staff can close an open one.
- A draft is never closed or accepted. A posted job keeps its title, area and kind of work.
- No two lines of a job have the same id, so none share a price. That a new line's id is unused is checked on every call.
- Only its tradesperson changes a quote, and only while the job is open.
- A new price is always for its line's wording at that moment. A price can be replaced, but only goes when its whole quote is withdrawn.
- A line of a job or an order never gains a wording or a note that isn't plain text, unless it's the one that was agreed for that line. Which characters count as plain is only tested, on every one.

**Accepting**
- A quote with an outdated or unpriced line can't be accepted, and accepting can't edit the job.
- A quote can't be accepted until its tradesperson has agreed to each removal of a line since they began it. Nobody can agree for them, or in advance.
- Giving or changing a price, or confirming, sets aside each of the quote's prices that's outdated. A quote can't be accepted with a price that's set aside.
- An agreement has the job's title, area and kind of work, the hired tradesperson's business details, and their price for the exact wording of every line. Its total is the sum of those prices.
- A job has at most one agreement. That never changes, and nor does its job or any quote for the job.

**Change orders**
- Only an agreement's two parties change its order. Only the tradesperson prices a line there, and always for its wording at that moment.
- Only the tradesperson signs an order, once it changes something and is fully priced. Any other change leaves it unsigned.
- The current work changes only when the homeowner approves a signed order, and becomes just what that order says. Earlier approved orders stay as they were. That the order was written against the current work, and is still fully priced, is checked on every call.
- The current prices always add up to the original total plus every approved difference.

**Messages and accounts**
- Only its two parties write in a conversation, each as themselves. No message is rewritten or removed, and only its reader marks it as read.
- Once a job has ended, only the hired tradesperson's conversation gets new messages.
- Nobody switches between homeowner and tradesperson. No account gains a job past 1,000, or an open one past 100.
- Nobody chooses or changes to a business name that matches another account's. Which names match is only tested.

### Of today's routes
A new route needs claims of its own. A *sheet* is a job as one tradesperson sees it, with their own prices.

| What's proved | What's only tested |
|-|-|
| **Editing a line.** Adding, rewording, removing or moving one changes no price, and leaves every other line of every sheet as it was. A reworded line's price is sent as outdated, with the old and new wording (src/lines.stet, src/reopening.stet). | That a new line starts unpriced, and where a moved one lands. |
| **Pricing.** A price is saved only if its line's wording is as shown. It's saved as it was sent, and changes no other price. On an open job, a tradesperson's price isn't refused if the line and their earlier price are as shown, and its note is plain or unchanged (src/quotes.stet). | That a quote always has room for it, within its limit of 200 prices. |
| **Confirming.** Straight after a line is removed, no quote can be accepted. However a job is edited after a tradesperson's last new price or confirmation, they aren't hired for a line whose price didn't count then (src/reopening.stet). Saving a price doesn't confirm a quote. On an open job, confirming works just when the lines, prices and number of removals are as shown, and it changes no price (src/quotes.stet). | That a new quote needs confirming if a line went after its first keystroke. Which quotes from before there were confirmations need one. That a wording that's put back makes no other quote wait. |
| **Reading quotes.** A sheet has every line with its saved price, which counts just when it's for that wording, and says whether the quote needs confirming. The homeowner is sent the same for every quote (src/offers.stet). | The order of the quotes. The reason that a sheet gives for confirming. |
| **Totals.** A quote's total is the sum of the prices that count. It's complete just when it has lines, and each has such a price. Only a complete total with nothing to confirm can be the lowest (share/pricing.stet). | That the lists and the board add up the right lines. That a disabled tradesperson is never the lowest. |
| **Accepting.** An agreement has the business, wording, prices and total as shown. On an open job, a quote that's as shown is accepted just when it's complete and has nothing to confirm, unless its tradesperson is disabled (src/agreements.stet). | That a disabled tradesperson is refused. |
| **Writing an order.** A price counts only for its exact wording, and a line with its agreed wording has its agreed price. A fully priced order lists every line that it changes, and the total moves by just its difference (share/order.stet). Rewording a line of an open order changes no price and no other line. A price is saved as it was sent, only on an added or reworded line that's as shown, and changes no other (src/orders.stet). | Adding, dropping, undoing, canceling, and the edit that starts an order. The order of the lines. That a valid price isn't refused. |
| **Signing and approving.** The hired tradesperson can sign just when the order is as shown, changes something and is fully priced. The homeowner can approve just when it's as shown and signed. Neither can while either account is disabled. What's approved has the changes, difference and total as shown (src/approvals.stet). | Whom an open order is said to be waiting for. |
| **The current work.** The agreement's page is sent the saved orders and current prices. The current total is the sum of those prices (src/approvals.stet, src/orders.stet). | That each row of a list is given its own job's total. |
| **Messages.** In a conversation that's under way, a party's message is refused just when they've sent 200 themselves (src/messages.stet). | A conversation's first message. |
| **The lists' order.** Both are sent with the latest activity first (src/overview.stet). For a tradesperson, a job's activity is the latest on the job itself, their quote, their conversation, and its orders if they were hired. For the homeowner, it's the latest with anyone who has quoted or written (src/activity.stet). | That each row is given that time, that no row is lost, and the order of ties. |
| **What counts as activity.** Marking messages as read doesn't, and nor does moving a job's line or saving its wording as it is. Saving a quote's price or signing an order does, just when it changes something. | Every other step, including pricing an order. That opening a screen saves nothing else. |
| **Rivals.** Their quotes, conversations, agreements and orders make no difference to a tradesperson's sheet, board, list or conversations. Nor do they change the reply, or what's saved, when that tradesperson prices, confirms, withdraws, writes or marks as read (src/secrecy.stet). A tradesperson can still see that a job went to someone, and when. | The other routes, and the emails. |
| **Outsiders.** Each route for orders gives anyone but the two parties the same reply, whatever has been saved (src/secrecy.stet). Only its homeowner can open a job's own screen, and a draft has no sheet. | That no other route or email gives an order away. That nobody's list has another's draft, and no homeowner's has another's job. |
| **Private records.** Apart from the store's own checks, only src/access.stet opens a saved quote, conversation, agreement or order. It does so only for that record's tradesperson, or the homeowner of the job that's named with it. Rank makes no difference. | That the job that's named is the record's own. So it isn't fully proved that one homeowner can't read another's records. |

## What's checked at run time
- Only staff can set someone else's name.
- A quote doesn't grow past 200 prices.
- An order leaves the work with 1 to 60 lines, and a job has up to 25 approved ones.

## What's only tested
Besides the page, and the table's last column:
- That the other allowed things work, such as posting a job, editing its lines and sending a message. A plain model checks generated histories of edits, prices and confirmations, and who is emailed about each. Another checks histories of change orders. Both check each list's time after every step.
- That no route gives away anything about a rival, even as lines are reworded, added, removed and moved. Scenes are played with and without a secret, and every reply is compared. One more scene checks that a rival causes no email. How long a reply takes isn't compared, and nor is what someone watching a homeowner's network could learn from the size of a compressed reply.
- That rank shows staff and admins no job, price, message, agreement or change order on any route, whichever side they're on, and that a visitor sees none.
- That a rewording stops one press of "Save price", whatever else the page is doing.
- The limits on lines, searches and repeated emails.
- Races, lost replies, crashes, emails and disabled accounts.

## The page's parts
It uses Stet's look, data_table, diff_view, sortable, tabs, dialog, toasts and icons. These were left:
- uploads and zoomable. Photos of a home can say where it is, and the packages that remove that aren't in this copy of Stet. A new photo could also change a job without reopening any price.
- menus and combobox. No row has more than a few buttons, and the nine kinds of work fit a plain select.
- data_table, for the lists of jobs, and for the lines of an agreement or a change order. Those are a list of links and numbered documents, with no columns to compare.
- diff_view, in an approved order and the dialog before it. Those give both wordings in full, each with its price and note, so that they read the same on paper. The order's own screen uses it.

## Accounts
Anyone can join, with a code that's mailed to them. Staff can invite and disable people at /people. Admins also give roles, and can demote or disable each other.

A business can't take another's name, but look-alike names and second accounts aren't detected.

## Putting it online
Stet's pages are experimental, and `stet doc KNOWN.pages` lists their known bugs.

For a hosting service, run `stet release --verify --target x86_64-linux-gnu` and then `stet deploy docker`, which adds a Dockerfile and out/backup. Ship everything in out/, and give it these settings. `stet doc DEPLOY BACKUPS` has the rest. Take a backup before an upgrade, since a release from before there were confirmations, change orders, times of activity or prices that are set aside can't open data that has them.
- HOST=0.0.0.0 serves other machines, and PORT is 8080 by default. HOSTS lists the names that people call it by, separated by commas, such as notes.example.com or a router's nas.lan or nas.fritz.box. The server refuses any other, apart from an address or a local name such as localhost.
- STET_BEHIND_PROXY=https says that a proxy in front of it handles TLS. With no proxy, as on a local network, set it to `none`. Passwords and cookies then travel unencrypted.
- DATA is the folder that it saves in, which has to be on a disk that lasts. After the first start, set DATA_THERE=1, so that it won't start empty if that disk is missing. Back it up with `out/backup --from FOLDER --to NEW_FOLDER`, and never with cp.
- ADMIN_EMAIL and ADMIN_PASSWORD add an admin. Use an address that's yours, since its mail can reset the password. If no admin can sign in, a new address adds another.
- SMTP is the mail relay's HOST:PORT, and SMTP_LOGIN is user:password@HOST if it needs a login. MAIL_FROM is the sender's address, and SITE_URL is where a mail's links lead.
