// What a homeowner and their tradesperson agreed, for either of them to read or print.
import icons { Icon }
import locale
import /src/agreements
import ./layout { Shell }
import ./price_list { PriceList }

view AgreementScreen(id: Text) at "/agreements/{id}" in Shell {
  live agreed = await Server.agreements.one(id)

  <title>"Agreement: {@agreed.heading.title}"</title>
  <article class="card stack">
    <div class="row">
      <span class="badge success"><Icon name={icons.lock}/>"Agreement"</span>
      <button class="ghost small end print" on.click={Window.print()}>
        <Icon name={icons.printer}/>"Print"
      </button>
    </div>
    <hgroup>
      <h1>{@agreed.heading.title}</h1>
      <p>"{@agreed.heading.area} · Accepted {locale.date_time(@agreed.accepted_at)}"</p>
    </hgroup>
    <div class="parties">
      <Party side="Homeowner" name={@agreed.homeowner} details={@agreed.contact}/>
      <Party
        side="Tradesperson"
        name={@agreed.business.name}
        details={"{@agreed.business.phone}\n{@agreed.business.about}"}
      />
    </div>
    <PriceList prices={@agreed.prices} total={@agreed.total}/>
    <small class="muted">
      "The wording and the total were frozen when this quote was accepted. Neither of you can change them."
    </small>
  </article>
}

view Party(side: Str, name: Str, details: Str) {
  <div>
    <small class="muted">{side}</small>
    <strong>{name}</strong>
    <span class="details">{details.trim()}</span>
  </div>
}
