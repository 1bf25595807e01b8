// A quote begins with its first keystroke, so a line that goes after that has to be confirmed, even
// if no price had been saved yet.
import storage

// `removals` is the job's count, as it now is.
pub helper first_keystroke(job_id: Text, removals: Int) {
  // This has the count from the keystroke until a save. It's kept on the device because the typing
  // is.
  live first_typed = storage.slot<Int?>("first typed {job_id}", none)
  var has_typed = false

  // The count to send with a price.
  pub live seen_removals = @first_typed.value else removals

  pub fn note_typing() { @has_typed = true }

  pub fn note_save() {
    @has_typed = false
    @first_typed.set(none)
  }

  // If the field's own handler saved this, its typing wouldn't come back after a reload.
  task remember {
    run while @has_typed

    if @first_typed.value is none { @first_typed.set(removals) }
  }
}
