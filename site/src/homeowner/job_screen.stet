// A homeowner's own job, with the quotes for it.
import widgets/tabs
import /src/jobs { OwnJob }
import /src/messages { Conversation }
import /src/offers
import /src/orders
import ../conversation { ConversationCard }
import ../job_parts { JobHeader }
import ../layout { Shell }
import ../orders/standing { StandingCard }
import ./comparison { Comparison }
import ./job_buttons { JobButtons }
import ./line_editor { LineEditor }
import ./offer_cards { OfferCards }
import ./ranking { ShownQuote }

view JobScreen(id: Text) at "/jobs/{id}" in Shell {
  live job = await Server.jobs.one(id)
  live received = await Server.offers.received(id)
  live disabled_ids = await Server.offers.disabled_ids()
  live conversations = await Server.messages.for_job(id)
  live standing = await Server.orders.standing(id)
  live quotes = ranking.shown_quotes(@received, @disabled_ids)

  <JobHeader heading={@job.heading} stage={@job.stage} since={@job.since}>
    <JobButtons job={@job}/>
  </JobHeader>
  <StageNotice job={@job} has_quotes={not @quotes.is_empty()}/>
  if @standing is some(standing) { <StandingCard job_id={id} standing={standing}/> }
  if @job.stage is :draft {
    <LineEditor job={@job} quotes={[]}/>
  } else {
    <OfferCards job={@job} quotes={@quotes}/>
    <Sections job={@job} quotes={@quotes} conversations={@conversations}/>
  }
}

view StageNotice(job: OwnJob, has_quotes: Bool) {
  if job.stage is :draft {
    <p class="alert primary">
      "This is a draft, which only you can see. Give each piece of work its own line. After you post it you can still change the lines, but not its other details."
    </p>
  }
  if job.stage is :open and not has_quotes {
    <p class="alert primary">
      "Tradespeople can see this job. Their prices will appear here as they come in."
    </p>
  }
  if job.stage is :closed {
    <p class="alert primary">"This job was closed, and nobody was hired."</p>
  }
}

table Section | title: Str {
  prices      | "Compare prices"
  lines       | "Edit the work"
  messages    | "Messages"
}

view Sections(job: OwnJob, quotes: [ShownQuote], conversations: [Conversation]) {
  var chosen = if quotes.is_empty() { Section.lines } else { Section.prices }
  live offered = Section.all.filter(section => section is not :lines or job.stage is :open)
  live shown = if @offered.has(@chosen) { @chosen } else { Section.prices }
  live unread = conversations.sum(it => it.unread)

  <tabs.Tabs
    id="job"
    aria-label="Sections"
    items={@offered}
    selected={@shown}
    on.select={@chosen = value}
  >
    view label(section) {
      {section.title}
      if section is :messages and @unread > 0 { <span class="badge primary">"{@unread} new"</span> }
    }
  </tabs.Tabs>
  <tabs.Panel id="job">
    if @shown is :prices {
      <div class="card" style.padding-block=".5rem">
        <Comparison lines={job.lines} is_open={job.stage is :open} quotes={quotes}/>
      </div>
    }

    // These are only hidden, so that they keep what's been typed.
    if @offered.has(:lines) {
      <div hidden={@shown is not :lines}>
        <LineEditor job={job} quotes={quotes}/>
      </div>
    }
    <div hidden={@shown is not :messages}>
      <Conversations
        job_id={job.id}
        quotes={quotes}
        conversations={conversations}
        is_shown={@shown is :messages}
      />
    </div>
  </tabs.Panel>
}

view Conversations(
  job_id: Text,
  quotes: [ShownQuote],
  conversations: [Conversation],
  is_shown: Bool,
) {
  // Each goes under its tradesperson's quote, so that a price isn't sent to a rival by mistake.
  live in_order = conversations.sorted_by(conversation => {
    quotes.find_where(it => it.offer.tradesperson_id == conversation.tradesperson_id)
      else quotes.size
  })

  if conversations.all(it => it.messages.is_empty() and not it.is_open) {
    <p class="empty">"Nobody has written about this job."</p>
  }
  <div class="conversations">
    for it in @in_order {
      <ConversationCard
        job_id={job_id}
        conversation={it}
        name={it.business_name}
        is_shown={is_shown}
      />
    }
  </div>
}
