// A tradesperson's first screen, which begins with the quotes that are waiting for them.
import icons { Icon }
import /src/board { Listing }
import ./listings { Listings }

pub view QuoteList(listings: [Listing]) {
  <title>"Your quotes"</title>
  <header>
    <h1>"Your quotes"</h1>
    <a class="button primary" href="/board"><Icon name={icons.search}/>"Find work"</a>
  </header>
  if listings.is_empty() {
    <div class="empty">
      <Icon name={icons.hard_hat}/>
      <h2>"You haven't priced anything yet"</h2>
      <p>
        "Pick a job from the board. If its homeowner changes a line later, you'll see that here."
      </p>
    </div>
  }
  for group in Group.all {
    members = listings.filter(listing => group_of(listing) == group)
    if members.is_empty() { continue }
    <div class="group">
      <h2>{group.title}</h2><Listings listings={members} shows_activity={true}/>
    </div>
  }
}

table Group | title: Str {
  to_answer | "Needs your answer"
  waiting   | "With the homeowner"
  unpriced  | "Not priced yet"
  won       | "Won"
  ended     | "No longer open"
}

fn group_of(listing: Listing) -> Group {
  if listing.hire is not none { return :won }
  if listing.stage.is_over() { return :ended }
  if listing.tally.needs_confirming { return :to_answer }
  if not listing.tally.is_started() { return :unpriced }
  if listing.tally.is_complete() { :waiting } else { :to_answer }
}
