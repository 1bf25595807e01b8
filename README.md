# Quotes That Keep Up

A quote board for home repairs. A homeowner describes a job as separate lines, and tradespeople price each one. Rewording or adding a line reopens just that line of each quote, and its tradesperson sees the old and new wording side by side. The homeowner compares quotes, and accepts a complete one, which becomes an agreement that neither can change. Each pair has a private conversation, and people are emailed when a job is waiting for them.

    stet run --watch    # serves it at http://127.0.0.1:8081, and needs Node 22.15 or later
    stet test           # runs the tests
    stet prove          # proves the claims

It needs no settings or data. Create an account with the code that `stet run` prints, and choose a side. To be the other side too, join again in a private window.

NOTES.md has the rules, and the questions that the brief left open. Start reading at share/pricing.stet, which says when a price counts. src/rules.stet has what every change has to pass, src/access.stet says who may see what, and the screens are in site/src/.

## What's proved
These are proved for every mutation, and the store also checks them at each save:
- A new price is always for its line's wording at that moment.
- A quote with an outdated or unpriced line can't be accepted. An agreement has the hired tradesperson's price for the exact wording of every line, and its total is their sum.
- An agreement never changes, and nor does its job or any quote for that job. A job has at most one.
- Only its tradesperson changes a quote. Only its homeowner changes or accepts a job, though staff can close one.
- A posted job keeps its title, area and kind of work. Nobody changes sides, or writes in other people's conversations.

These are proved of the functions that answer:
- A price is shown as counting just when its wording is its line's. Given the same prices, an edit changes the answer only for the lines that it rewords.
- A job's pricing sheet and the job board are the same for a tradesperson whatever their rivals have quoted, or whether they have.
- Outside the store's own checks, a saved quote, conversation or agreement can only be opened for its tradesperson or the job's homeowner.

The proofs take Stet's sign-in and store on trust.

## What's only tested
- That the allowed things work, such as accepting a complete quote, and that the amount saved is the one that was typed. A plain model checks generated histories of edits and prices.
- That nobody prices wording, or accepts a quote, that has changed since they were shown it.
- That the other routes give away nothing about a rival. Scenes are played with and without a secret, and every reply is compared. How long a reply takes isn't.
- Races, lost replies, crashes, emails and disabled accounts.
- All of the page, including the running totals and which quote it calls the lowest.

## The page's parts
It uses Stet's look, data_table, diff_view, sortable, tabs, dialog, toasts and icons. These were left:
- uploads and zoomable. Photos of a home can say where it is, and the packages that remove that aren't in this copy of Stet. A new photo could also change a job without reopening any price.
- menus and combobox. No row has more than a few buttons, and the nine kinds of work fit a plain select.
- data_table, for the lists of jobs and an agreement's lines. Those are a list of links and a numbered document, with no columns to compare.

## Accounts
Anyone can join, with a code that's mailed to them. Staff can invite and disable people at /people. Admins also give roles, and can demote or disable each other.

## Putting it online
Stet's pages are experimental, and `stet doc KNOWN.pages` lists their known bugs.

For a hosting service, run `stet release --verify --target x86_64-linux-gnu` and then `stet deploy docker`, which adds a Dockerfile and out/backup. Ship everything in out/, and give it these settings. `stet doc DEPLOY BACKUPS` has the rest.
- HOST=0.0.0.0 serves other machines, and PORT is 8080 by default. HOSTS lists the names that people call it by, separated by commas, such as notes.example.com or a router's nas.lan or nas.fritz.box. The server refuses any other, apart from an address or a local name such as localhost.
- STET_BEHIND_PROXY=https says that a proxy in front of it handles TLS. With no proxy, as on a local network, set it to `none`. Passwords and cookies then travel unencrypted.
- DATA is the folder that it saves in, which has to be on a disk that lasts. After the first start, set DATA_THERE=1, so that it won't start empty if that disk is missing. Back it up with `out/backup --from FOLDER --to NEW_FOLDER`, and never with cp.
- ADMIN_EMAIL and ADMIN_PASSWORD add an admin. Use an address that's yours, since its mail can reset the password. If no admin can sign in, a new address adds another.
- SMTP is the mail relay's HOST:PORT, and SMTP_LOGIN is user:password@HOST if it needs a login. MAIL_FROM is the sender's address, and SITE_URL is where a mail's links lead.
