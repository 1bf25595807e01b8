// The first screen, which depends on the side that the user is on.
import ../../src/overview
import ./choose_side { ChooseSide }
import ./homeowner/job_list { JobList }
import ./layout { Shell }
import ./tradesperson/quote_list { QuoteList }

view HomeScreen() at "/" in Shell {
  live mine = await Server.overview.mine()

  match @mine {
    :newcomer => <ChooseSide/>
    :homeowner(jobs) => <JobList jobs={jobs}/>
    :tradesperson(listings) => <QuoteList listings={listings}/>
  }
}
