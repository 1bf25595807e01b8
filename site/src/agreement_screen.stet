// What a homeowner and their tradesperson agreed, for either of them to read or print.
import icons { Icon }
import locale
import /share/order { Work }
import /share/pricing
import /src/agreements
import /src/approvals
import /src/orders
import ./layout { Shell }
import ./orders/change_list { ChangeList }
import ./orders/standing { StandingCard }
import ./price_list { PriceList }

view AgreementScreen(id: Text) at "/agreements/{id}" in Shell {
  live agreed = await Server.agreements.one(id)
  live work = await Server.approvals.work(id)
  live standing = await Server.orders.standing(id)

  <title>"Agreement: {@agreed.heading.title}"</title>
  if @standing is some(standing) {
    <div class="above"><StandingCard job_id={id} standing={standing}/></div>
  }
  <article class="card stack agreement">
    <div class="row">
      <span class="badge success"><Icon name={icons.lock}/>"Agreement"</span>
      <button class="ghost small end print" on.click={Window.print()}>
        <Icon name={icons.printer}/>"Print"
      </button>
    </div>
    <hgroup>
      <h1>{@agreed.heading.title}</h1>
      <p>"{@agreed.heading.area} · Accepted {locale.date_time(@agreed.accepted_at)}"</p>
    </hgroup>
    <div class="parties">
      <Party side="Homeowner" name={@agreed.homeowner} details={@agreed.contact}/>
      <Party
        side="Tradesperson"
        name={@agreed.business.name}
        details={"{@agreed.business.phone}\n{@agreed.business.about}"}
      />
    </div>
    if not @work.orders.is_empty() { <h2>"As accepted"</h2> }
    <PriceList prices={@agreed.prices} total={@agreed.total}/>
    <small class="muted">
      "The wording and the total were frozen when this quote was accepted. Neither of you can change them."
    </small>
    if not @work.orders.is_empty() { <ApprovedOrders work={@work}/> }
  </article>
}

view ApprovedOrders(work: Work) {
  for i, approved in work.orders key i {
    <hgroup>
      <h2>"Change order {i + 1}"</h2>
      <p>"Approved {locale.date_time(approved.approved_at)}"</p>
    </hgroup>
    <ChangeList changes={approved.changes} difference={approved.difference} total={approved.total}/>
  }
  <h2>"The current work"</h2>
  <PriceList prices={work.prices} total={pricing.total_of(work.prices)}/>
}

view Party(side: Str, name: Str, details: Str) {
  <div>
    <small class="muted">{side}</small>
    <strong>{name}</strong>
    <span class="details">{details.trim()}</span>
  </div>
}
