// What a visitor sees: the idea, a small example of it, and the way in.
import ./layout { Brand }
import ./sign_in { SignInForm }
import ./wording_change { WordingChange }

pub view Welcome() {
  <main>
    <div class="pitch">
      <Brand/>
      <h1>"Change one line, and keep the rest of the quote."</h1>
      <p>
        "Describe a repair line by line, and tradespeople price each one. If you change your mind, only that line needs a fresh answer."
      </p>
    </div>
    <div class="way-in"><SignInForm/></div>
    <Example/>
  </main>
}

view Example() {
  <ol class="panel" aria-label="An example">
    <KeptLine wording="Remove the old tile" price="$640"/>
    <li class="reopened">
      <strong class="warning">"Needs a fresh answer"</strong>
      <WordingChange
        before="Move the drain 6 inches"
        after="Move the drain 3 feet"
        before_label="Priced at $480"
      />
    </li>
    <KeptLine wording="Waterproof the walls" price="$1,150"/>
  </ol>
}

view KeptLine(wording: Str, price: Str) {
  <li class="kept">
    <span>{wording}</span>
    <span class="badge success">"Still stands"</span>
    <span class="amount">{price}</span>
  </li>
}
