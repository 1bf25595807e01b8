// Agreeing to a job that has lost a line, or had a wording put back.
import calls { Seen }
import /src/quotes { Confirmation, Sheet }
import ../noticing { ChangeAlert }

pub view ConfirmButton(sheet: Sheet) {
  // Either could happen again just before the press (noticing.stet).
  var noticed_removals = sheet.removals
  var noticed_put_back = sheet.put_back
  live has_lost_more = @noticed_removals != sheet.removals
  live is_behind = @has_lost_more or sheet.put_back.any(id => not @noticed_put_back.has(id))

  // A line that's reworded can be put back once more.
  task forget_reworded {
    restart on sheet.put_back

    @noticed_put_back.retain(id => sheet.put_back.has(id))
  }

  fn catch_up() {
    @noticed_removals = sheet.removals
    @noticed_put_back = sheet.put_back
  }

  fn confirm() {
    shown = Confirmation { lines: sheet.lines, removals: @noticed_removals }

    // allow(unchecked-edit): the button is disabled while there's more to agree to than was noticed.
    await Server.quotes.confirm(sheet.id, Seen.of(shown))
  }

  if @is_behind {
    <ChangeAlert
      message={
        if @has_lost_more {
          "Another line has just been removed."
        } else {
          "A line's wording has just been put back."
        }
      }
      button={if @has_lost_more { "I've read what's left" } else { "I've read it" }}
      on.catch_up={catch_up()}
    />
  }
  <button class="primary" disabled={@is_behind} on.click={await confirm()}>
    if sheet.has_lost_line { "Confirm the shorter job" } else { "Confirm your quote" }
  </button>
}
