// The first screen, which depends on the side that the user is on.
import ../../src/offers
import ../../src/overview
import ./choose_side { ChooseSide }
import ./homeowner/job_list { JobList }
import ./homeowner/ranking { with_counted_quotes }
import ./layout { Shell }
import ./tradesperson/quote_list { QuoteList }

view HomeScreen() at "/" in Shell {
  live mine = await Server.overview.mine()
  live disabled_ids = await Server.offers.disabled_ids()

  match @mine {
    :newcomer => <ChooseSide/>
    :homeowner(jobs) => <JobList jobs={with_counted_quotes(jobs, @disabled_ids)}/>
    :tradesperson(listings) => <QuoteList listings={listings}/>
  }
}
