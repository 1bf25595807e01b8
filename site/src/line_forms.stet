// Adding a line and rewording one, whether of a job or of a change order.
import calls { Edit }
import editing { Draft }
import /share/pricing { Wording }

pub view NewLineForm(placeholder: Str, autofocus: Bool = false, on.add: Wording) {
  fn add(wording: Wording) { await on.add(wording) }

  <div class="new-line">
    <form
      class="row"
      on.submit={
        await add(form)
        form.reset()
      }
    >
      <div>
        <input
          name="wording"
          aria-label="New line"
          placeholder={placeholder}
          autocomplete="off"
          autofocus={autofocus}
          required
        />
      </div>
      <button>"Add line"</button>
    </form>
  </div>
}

// `priced_wordings` are the line's earlier ones that still have a price, which would count again if
// one were put back. `children` go under the field.
pub view RewordForm(
  line_id: Text,
  wording: Wording,
  priced_wordings: [Wording],
  children: view(),
  on.save: Edit<Wording>,
  on.close,
) {
  var draft = Draft.of(wording)

  <form
    class="reword"
    edits={edit @draft}
    key={line_id}
    on.submit={
      await on.save(form)
      on.close()
    }
  >
    <div><textarea aria-label="Wording" value={edit @draft} required autofocus></textarea></div>
    children()
    for earlier in priced_wordings {
      <small class="muted">
        "There's still a price for “{earlier}”. "
        <button type="button" class="link" on.click={@draft.set(earlier)}>"Use those words"</button>
      </small>
    }
    <div class="row">
      <button class="primary">"Save wording"</button>
      <button type="button" on.click={on.close()}>"Cancel"</button>
    </div>
  </form>
}
