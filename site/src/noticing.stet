// How a button keeps a press from applying to something that the user hasn't read.
//
// Each such press sends what was shown, and the server refuses it if that's out of date. But the
// screen follows changes, so what's shown may itself have changed just before the press. There are
// four ways to notice that, and a new button should take the first that fits:
//
// 1. To save a price, use `PriceForm` and draw `WatchWording` beside its line. Any rewording on the
//    screen then stops one press, even if the form wasn't open yet (rewordings.stet).
// 2. To agree to a total or to work, use `last_look`, below. It goes on showing what the user began
//    to read until they ask for the new one. Accept, Sign and Approve do this.
// 3. `ConfirmButton` can't do that, since it sits beside prices that its user is still editing. It
//    follows the job, and is disabled only while there's a new reason to confirm.
// 4. For anything else, such as Drop, Undo, Withdraw or Close, use `calls.deciding_on`, which stops
//    one press after a change. It won't do for the three above, since it takes whatever arrives
//    during a save of the page's own for the user's own change, and the page saves by itself when
//    it marks a message as read.
import calls { Seen }

// Draw `shown`, and send `seen`.
pub helper last_look<T: Owned + Copy + Equal>(current: T) {
  pub var shown = current
  pub live is_behind = @shown != current

  // allow(unchecked-edit): no refresh changes `shown`.
  pub live seen = Seen.of(@shown)

  pub fn catch_up() { @shown = current }
}

// Says what has changed, with a button for catching up if `button` is its label.
pub view ChangeAlert(message: Str, button: Str?, on.catch_up) {
  <p class="alert warning" role="alert">
    <span>
      "{message} "
      if button is some(label) {
        <button type="button" class="link" on.click={on.catch_up()}>{label}</button>
      }
    </span>
  </p>
}
