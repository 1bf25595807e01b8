# Notes

## Open questions
The brief doesn't settle these. Each says what the app does today.
- **Does a price come back if its wording does?** Yes. If a line is reworded and then put back word for word, a price that was given for those words counts again, unless its tradesperson has replaced or withdrawn it. They aren't told, so a quote that they left outdated on purpose can be accepted weeks later. The alternative is to ask them again.
- **May a homeowner remove a line that has prices?** Yes. The other prices stand, so a quote can be accepted for less work than was first priced. Removing the lines that someone hasn't answered even completes their quote, so they can be hired for one line that they priced at $0. They're told to price each line so that it stands alone. The alternative is to have them confirm the shorter job.
- **May one person be both a homeowner and a tradesperson?** Not with one account, since a tradesperson could then post a job to collect their rivals' prices. Nothing stops someone from joining twice with two email addresses, and nobody checks a tradesperson's license.
- **Does a price expire?** No. It stands until it's changed or withdrawn, or its line is reworded.
- **May two businesses have the same name?** Yes, and the same phone and description. So a rival can pose as another, and be sent a message that gives away their price. The alternative is to make names unique, or have staff check them.
- **May staff also quote?** Yes. They see no price, but could disable a rival, whose quote then can't be accepted. The alternative is to keep staff off both sides.
- **Should disabling a homeowner close their jobs for good?** It does, in one click with no question, and enabling them doesn't reopen any. The alternative is to hide the jobs meanwhile.
- **How much may one account store?** Any number of jobs, so a script could fill the board and the server until staff disable it. A quota needs a number that suits the largest landlord.

## Rules that always hold
### Who may see and do what
- A visitor can only join or sign in.
- Each account is a homeowner's or a tradesperson's. Its owner chooses once.
- A homeowner sees their own jobs and every quote for them, and nobody else's jobs.
- Only its homeowner can write or change a job, or accept a quote for it. The one exception is that disabling a homeowner closes their open jobs.
- A tradesperson sees the jobs that have been posted, and never a draft.
- Only its tradesperson can write or change a quote, and only while the job is open.
- Tradespeople never see one another's prices. Nor can they tell who else has quoted, or how many have.
- Only the homeowner and the tradesperson they hired see an agreement.
- A conversation is between a job's homeowner and one tradesperson. Nobody else can read it or write in it.
- A message is never changed or removed, and neither party can write as the other.
- Staff and admins look after accounts. Their rank shows them no job, price, message or agreement.

### Prices and wording
- A price counts only for the exact wording that it was given against.
- Nobody prices wording that they haven't been shown.
- Rewording or adding a line reopens that line alone. Every other price is kept.
- Saving one price changes no other, and no two lines share one.
- A tradesperson whose price is outdated sees the wording that they priced beside the new one.
- Once a job is posted, only its lines can be edited, so nothing else can change what a price was for.

### Accepting
- A quote with an outdated or unpriced line can't be accepted.
- Nobody accepts wording, prices or business details other than those that they were shown.
- A job has at most one accepted quote.
- An agreement has exactly the job's wording and that tradesperson's prices, and its total is their sum.
- Acceptance freezes both the wording and the total. Nobody can change or remove either afterward.

## Other rules
- Prices are in US dollars, from $0 to $1,000,000 for a line. The app adds no tax or fee.
- A job has up to 40 lines, and a posted one has at least one. Counting the removed lines that any one tradesperson had priced, it has up to 200. Spaces at either end of a line are dropped, and any other difference is a rewording. Reordering lines reopens nothing.
- A homeowner sees each price as soon as it's saved. An incomplete quote's total covers only the prices that count, and is never called the lowest.
- If a line is reworded before a typed price is saved, the typing leaves its fields and is quoted in a notice.
- If a quote changes while its homeowner is accepting it, they have to ask for the new one before they can go on.
- A search of the board has up to 100 characters, and finds the jobs that have all of its words.
- A draft can be deleted. A posted job can only be closed, and can't be reopened.
- Tradespeople see a homeowner's name and area. The address and phone are given at acceptance, to the one who's hired.
- A homeowner can only write to someone who has quoted or written. When a job ends, so do its conversations, except with the tradesperson who was hired. One holds up to 200 messages, whoever wrote them, and is no part of the agreement.
- A homeowner is emailed when a tradesperson completes a quote. A tradesperson is emailed when their complete quote is reopened or accepted. Either is emailed about a first unread message. No email has a price or a message in it. After three of the same email in a row, the rest go as one, every 15 minutes.
- A disabled tradesperson's quotes stay listed and say so. They can't be accepted, and their totals are never called ready or the lowest.
