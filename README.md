# Quotes That Keep Up

This is a web app for getting quotes on home repairs. A homeowner describes a job as separate lines, and tradespeople price each one. When the homeowner rewords or adds a line, only that line needs a fresh price, and each tradesperson sees the old and new wording side by side. The homeowner compares the quotes and accepts a complete one, which becomes an agreement that neither can change.

If the homeowner removes a line, or puts back a wording that a tradesperson had gone on without, the quote waits for that tradesperson to confirm it. If the work changes after hiring, the two write a change order, which the tradesperson signs and the homeowner approves. Each pair has a private conversation, and people are emailed when a job is waiting for them.

## Running it
You need Stet, and Node 22.15 or later. The app needs no settings or data.

    stet run --watch    # serves it at http://127.0.0.1:8081
    stet test           # runs the tests
    stet prove          # proves the claims

## An example
Start `stet run --watch`, and open http://127.0.0.1:8081.

1. Press **Create an account**, join as Ann at ann@example.com, and enter the code that `stet run` prints in place of an email. Choose **I'm a homeowner**, and continue.
2. Press **Describe a job**, and call it "Bathroom", in "Maplewood". Add the lines "Remove the tile" and "Move the drain", and press **Post to the board**.
3. In a private window, join as Bo at bo@example.com. Choose **I'm a tradesperson**, name the business "Bo's Drains", and continue.
4. Press **Find work**, open the job, and save the prices 400 and 650. Ann's window now shows a quote of $1,050.
5. As Ann, reword the second line to "Move the drain 3 feet". The quote falls to $400, says "Incomplete", and can't be accepted.
6. Bo's window shows both wordings. Type 800, and press **Save price** twice. The first press only warns that the line changed while it was on his screen.
7. As Ann, press **Accept…**, give an address, and press **Accept quote**. The agreement has $400 for the tile and $800 for the drain, for a total of $1,200.

`stet test src/example.tests` plays those same steps.

## What's proved
The proofs are about what the server saves and sends, for every input. They make these promises.

- **A price counts only for the exact wording that it was given against.** It's saved only if the line is worded as it was shown, and saving it changes no other price. A quote's total is the sum of the prices that count.
- **Editing one line leaves the rest of every quote alone.** Adding, rewording, removing or moving a line changes no saved price. A reworded line's price is sent as outdated, with both wordings.
- **Nobody is hired for a job that they didn't offer as a whole.** A quote can't be accepted with an outdated or unpriced line, or until its tradesperson has agreed to each removal since they began it. Nor can it be accepted with a price that was outdated when they last changed a price or confirmed a waiting quote. This doesn't cover what they did before those rules were added.
- **A ready quote can be accepted.** On an open job, the homeowner isn't refused a quote that's as shown, is complete and has nothing to confirm, unless its tradesperson is disabled.
- **Acceptance freezes the wording and the total.** The agreement has the business, wording and prices that were shown, and their sum. A job has at most one, and after it neither the agreement, the job nor any of its quotes ever changes.
- **Tradespeople never see one another's prices.** What rivals have saved makes no difference to a tradesperson's job screen, board, list or conversations, or to what happens when they price, confirm, withdraw, write or mark a message as read. They can still see that a job went to someone, and when.
- **Agreed work changes only if both agree.** It takes an order that the tradesperson signed and the homeowner approved, each as shown, and any change to it removes the signature. The current total is always the original plus every approved difference. The routes for orders give anyone else the same reply, whatever has been saved.
- **People change only what's theirs.** Only its homeowner changes a job or accepts a quote for it, though staff can close an open one. Only its tradesperson changes a quote. Only its two parties write in a conversation, each as themselves, and no message is rewritten or removed.

Some smaller rules are proved too. Both lists are sent with the latest activity first, a new wording or note is plain text, nobody takes a business name that matches another's, and no account gains a job past its limits. src/rule_list.stet names the rules that the store also checks at every save, which cover routes that are added later. Any other promise needs a new claim for each new route.

"As shown" means as the page sends it back with a press, since no proof says what the page drew. The proofs take Stet's sign-in and store on trust, and say nothing of a call that panics, or that the server turns away or can't save.

## What's checked on every call
A few rules are checked as the server runs, and aren't proved. Only staff can set someone else's name. A new line's id is unused, and a quote doesn't grow past 200 prices. An order that's approved is fully priced, and was written against the current work. An order leaves the work with 1 to 60 lines, and a job has up to 25 approved ones.

## What's only tested
Take anything else as only tested. That includes these things, which you might take the promises above to cover.

- **The whole page is only tested.** That covers what it draws, how it reads a typed amount, which quote it calls the lowest, and which presses it stops.
- **Some of privacy is only tested.** A private record is proved to open only for its tradesperson, or for the homeowner of the job that's named with it. Naming the right job is only tested, so it isn't fully proved that one homeowner can't read another's records. The same goes for what the other routes and the emails give away, and for what staff, admins and visitors can see. Nothing checks what the time or the size of a reply gives away.
- **Some of quoting is only tested.** The tests check that a new line starts unpriced, that a quote begins with its first keystroke, which older quotes need confirming, and that a wording that's put back makes no other quote wait. They also check that a disabled tradesperson can't be hired.
- **Some of the smaller rules rest on tests.** These decide which characters are plain, which names match, most of what counts as activity, and that each row of a list has its own time and total.
- **Most ordinary steps are only tested,** such as posting a job, and adding or dropping a line of an order. So are emails, races, lost replies and crashes. Two plain models check generated histories of quotes and of change orders.

## Limits
The page has two known bugs, and one known gap.
- If the last job on an older page of the board closes or is awarded, that page says that there are no open jobs. Press **Newest jobs** to see them.
- Typing a price and canceling still counts as beginning a quote, in that browser. So if a tradesperson then withdraws, and a line is removed before they quote again, the new quote needs a confirmation that it shouldn't.
- Drop, Undo, Cancel the order and Withdraw quote can miss a change that arrives while the page is saving something else, and go ahead with no warning. So can removing a line, and posting, closing or deleting a job. None of those saves a price.

The app also allows these things, each of which could hurt someone.
- A price never expires, so a quote can be accepted a year after it was given.
- Reordering lines reopens nothing and tells nobody, so it can change what "give line 1 a second coat" means.
- A business can take a name that only looks like another's, as with a Cyrillic "о". Nobody checks licenses, or looks for second accounts.
- Staff may quote, and can disable a rival.
- A homeowner isn't emailed when the tradesperson they hired is disabled. Only the quote's card says so, while their messages are still taken and an order can still say that it's waiting for the tradesperson.
- A job whose only quotes are from disabled tradespeople says "No quotes yet" in its homeowner's list.
- Each party's 200 messages in a conversation include those after hiring, so they can run out.
- Text can still be drawn in a misleading order, by an override in a title, a name or a message, or by direction marks anywhere.

## Accounts
Anyone can join, with a code that's mailed to them. Staff can invite and disable people at /people. Admins also give roles, and can demote or disable each other.

## Putting it online
For a hosting service, run `stet release --verify --target x86_64-linux-gnu` and then `stet deploy docker`, which adds a Dockerfile and out/backup. Ship everything in out/, and give it these settings. Take a backup before an upgrade, since an older release may not open what a newer one has saved.
- HOST=0.0.0.0 serves other machines, and PORT is 8080 by default. HOSTS lists the names that people call it by, separated by commas, such as notes.example.com or a router's nas.lan or nas.fritz.box. The server refuses any other, apart from an address or a local name such as localhost.
- STET_BEHIND_PROXY=https says that a proxy in front of it handles TLS. With no proxy, as on a local network, set it to `none`. Passwords and cookies then travel unencrypted.
- DATA is the folder that it saves in, which has to be on a disk that lasts. After the first start, set DATA_THERE=1, so that it won't start empty if that disk is missing. Back it up with `out/backup --from FOLDER --to NEW_FOLDER`, and never with cp.
- ADMIN_EMAIL and ADMIN_PASSWORD add an admin. Use an address that's yours, since its mail can reset the password. If no admin can sign in, a new address adds another.
- SMTP is the mail relay's HOST:PORT, and SMTP_LOGIN is user:password@HOST if it needs a login. MAIL_FROM is the sender's address, and SITE_URL is where a mail's links lead.

## Reading the code
NOTES.md has the app's rules, and AGENTS.md says how to change it. Start with share/pricing.stet, which says when a price counts. Then src/state.stet has what's saved, src/confirming.stet says why a quote waits, share/order.stet says what a change order does, and src/access.stet says who may see what. The screens are in site/src/.

The page uses Stet's look, data_table, diff_view, sortable, tabs, dialog, toasts and icons. It leaves some other parts that might have fit.
- It leaves uploads and zoomable, since photos of a home can say where it is, and the packages that remove that aren't in this copy of Stet. A new photo could also change a job without reopening any price.
- It leaves menus and combobox, since no row has more than a few buttons, and the nine kinds of work fit a plain select.
- It leaves data_table for the lists of jobs, and for the lines of an agreement or a change order, since those have no columns to compare.
- It leaves diff_view in an approved order and the dialog before it. Those give both wordings in full, so that they read the same on paper.
