// Adding a line and rewording one.
import editing { Draft }
import /share/pricing { Line }
import /src/jobs { OwnJob }
import /src/lines

pub view NewLineForm(job: OwnJob) {
  <form
    class="row"
    on.submit={
      _ = await Server.lines.add(job.id, form)
      form.reset()
    }
  >
    <div>
      <input
        name="wording"
        aria-label="New line"
        placeholder="One piece of work, such as “Haul away the old tub”"
        autocomplete="off"
        autofocus={job.lines.is_empty()}
        required
      />
    </div>
    <button>"Add line"</button>
  </form>
}

pub view RewordForm(job: OwnJob, line: Line, on.close) {
  var draft = Draft.of(line.wording)

  <form
    edits={edit @draft}
    key={line.id}
    on.submit={
      await Server.lines.reword(job.id, line.id, form)
      on.close()
    }
  >
    <div><textarea aria-label="Wording" value={edit @draft} required autofocus></textarea></div>
    <div class="row">
      <button class="primary">"Save wording"</button>
      <button type="button" on.click={on.close()}>"Cancel"</button>
    </div>
  </form>
}
