// Starting a job, and correcting its heading while it's a draft.
import editing { Draft }
import router
import widgets/dialog
import /share/job { Heading }
import /share/profile { Trade }
import /src/jobs { OwnJob }
import ../layout { Field, Shell }

view NewJobScreen() at "/new-job" in Shell {
  var draft = Draft<Heading>.blank()

  <title>"Describe a job"</title>
  <div class="stack form-page">
    <hgroup>
      <h1>"Describe a job"</h1>
      <p>"Name it now, and list the work next. Nobody sees it until you post it."</p>
    </hgroup>
    <form
      class="card"
      edits={edit @draft}
      key={1}
      on.submit={
        id = await Server.jobs.start(form)
        router.replace("/jobs/{id}")
      }
    >
      <HeadingFields heading={edit @draft}/>
      <footer><button class="primary">"Next: list the work"</button></footer>
    </form>
  </div>
}

pub view HeadingDialog(job: OwnJob, on.close) {
  var draft = Draft.of(job.heading)

  <dialog.Dialog aria-label="Job details" on.close={on.close()}>
    <form
      edits={edit @draft}
      key={job.id}
      on.submit={
        await Server.jobs.edit_heading(job.id, form)
        on.close()
      }
    >
      <h2>"Job details"</h2>
      <HeadingFields heading={edit @draft}/>
      <footer>
        <button type="button" on.click={on.close()}>"Cancel"</button>
        <button class="primary">"Save"</button>
      </footer>
    </form>
  </dialog.Dialog>
}

view HeadingFields(edit heading: Draft<Heading>) {
  <Field
    label="Title"
    value={edit @heading.title}
    placeholder="Redo the upstairs shower"
    required
    autofocus
  />
  <Field
    label="Neighborhood or town"
    value={edit @heading.area}
    placeholder="Leave out your street address"
    required
  />
  <label>
    "Kind of work"
    <select value={edit @heading.trade}>
      for trade in Trade.all { <option value={trade.name}>{trade.label}</option> }
    </select>
  </label>
}
