// Agreeing to a job that has lost a line.
import calls { Seen }
import /src/quotes { Sheet, ShorterJob }

pub view ConfirmButton(sheet: Sheet) {
  // Another line could go just before the press. `calls.deciding_on` wouldn't do, since it
  // overlooks a change that arrives while the page is marking a message as read.
  var noticed_removals = sheet.removals
  live is_behind = @noticed_removals != sheet.removals

  fn confirm() {
    shown = ShorterJob { lines: sheet.lines, removals: @noticed_removals }

    // allow(unchecked-edit): only removals are being agreed to, and no refresh changes their count.
    await Server.quotes.confirm(sheet.id, Seen.of(shown))
  }

  if @is_behind {
    <p class="alert warning" role="alert">
      <span>
        "Another line has just been removed. "
        <button class="link" on.click={@noticed_removals = sheet.removals}>
          "I've read what's left"
        </button>
      </span>
    </p>
  }
  <button class="primary" disabled={@is_behind} on.click={await confirm()}>
    "Confirm the shorter job"
  </button>
}
