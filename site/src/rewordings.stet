// Which lines have been reworded in front of the user, who hasn't been told yet. noticing.stet
// says when to use this.
import calls
import router

// `is_known` if the screen opened with these words, or the user wrote them or has been told.
data Shown { wording: Text, is_known: Bool }

// By line id. A view can't keep this, since after Back it starts over when its old data is
// replaced.
var shown = Map<Text, Shown>()

task start_afresh {
  restart on router.shown_url()

  @shown.clear()
}

// Draw this for as long as a line is on the screen, whether or not it's being priced.
pub view WatchWording(line_id: Text, wording: Text) {
  task watch {
    restart on line_id, wording, @shown.has(line_id)

    if @shown.get(line_id)?.wording != wording {
      @shown[line_id] = Shown { wording, is_known: not @shown.has(line_id) }
    }
  }
}

// Refuses one press, which tells them.
pub fn check_is_known(line_id: Str, wording: Str) {
  last = @shown.get(line_id) else return
  if last.is_known and last.wording == wording { return }
  user_knows(line_id, wording)
  fail calls.invalid("This line has changed since you first saw it. Read it again.")
}

pub fn user_knows(line_id: Str, wording: Str) {
  @shown[line_id] = Shown { wording, is_known: true }
}

// The server has refused a press, and the new wording has come with its answer.
pub fn server_has_told(line_id: Str) {
  await next_draw()
  if edit @shown.get(line_id) is some(last) { last.is_known = true }
}
