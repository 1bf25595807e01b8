// A tradesperson's details, which a homeowner sees beside their quote.
import editing { Draft }
import widgets/toasts
import ../../share/profile { Business, Trade }
import ../../src/profiles
import ./layout { Field }

pub view BusinessFields(edit business: Draft<Business>) {
  <Field label="Business name" value={edit @business.name} required autocomplete="organization"/>
  <div class="columns">
    <label>
      "Main trade"
      <select value={edit @business.trade}>
        for trade in Trade.all { <option value={trade.name}>{trade.label}</option> }
      </select>
    </label>
    <Field label="Phone (optional)" type="tel" value={edit @business.phone} autocomplete="tel"/>
  </div>
  <div>
    <label>
      "About you (optional)"
      <textarea
        value={edit @business.about}
        placeholder="Your license, insurance and years in the trade"
      ></textarea>
    </label>
  </div>
}

pub view BusinessEditor(business: Business) {
  var draft = Draft.of(business)

  <form
    class="card"
    edits={edit @draft}
    key={1}
    on.submit={
      await Server.profiles.edit_business(form)
      toasts.show("Your details have been saved.", kind: :success)
    }
  >
    <hgroup><h2>"Your business"</h2><p>"Homeowners see this beside your quotes."</p></hgroup>
    <BusinessFields business={edit @draft}/>
    <footer><button class="primary">"Save details"</button></footer>
  </form>
}
