// What someone sees after joining, until they've said which side they're on.
import editing { Draft }
import icons { Icon }
import ../../share/profile { Business, Side }
import ../../src/profiles
import ./business_form { BusinessFields }

pub view ChooseSide() {
  var side: Side? = none

  <div class="stack form-page">
    <hgroup>
      <h1>"What brings you here?"</h1>
      <p>"An account stays on one side for good, which keeps everyone's prices private."</p>
    </hgroup>
    <div class="sides">
      <button
        class="plain"
        aria-label="I'm a homeowner"
        aria-pressed={@side == :homeowner}
        on.click={@side = :homeowner}
      >
        <Icon name={icons.house}/>
        <strong>"I'm a homeowner"</strong>
        <span class="muted">"Describe a job line by line, and compare the quotes."</span>
      </button>
      <button
        class="plain"
        aria-label="I'm a tradesperson"
        aria-pressed={@side == :tradesperson}
        on.click={@side = :tradesperson}
      >
        <Icon name={icons.hard_hat}/>
        <strong>"I'm a tradesperson"</strong>
        <span class="muted">"Price each line once, and again only if it changes."</span>
      </button>
    </div>
    if @side == :homeowner {
      <button class="primary" on.click={await Server.profiles.choose(:homeowner)}>
        "Continue as a homeowner"
      </button>
    }
    if @side == :tradesperson { <NewBusinessForm/> }
  </div>
}

view NewBusinessForm() {
  var draft = Draft<Business>.blank()

  fn save(business: Business) { await Server.profiles.choose(:tradesperson(business)) }

  <form class="card" edits={edit @draft} key={1} on.submit={await save(form)}>
    <BusinessFields business={edit @draft}/>
    <button class="primary">"Continue as a tradesperson"</button>
  </form>
}
