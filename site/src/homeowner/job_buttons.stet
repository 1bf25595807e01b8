// What a homeowner can do with a job as a whole.
import calls
import router
import widgets/dialog
import widgets/toasts
import /src/jobs { OwnJob }
import ./heading_forms { HeadingDialog }

pub view JobButtons(job: OwnJob) {
  live decision = calls.deciding_on(job)
  var is_editing = false

  fn discard() {
    if await dialog.confirm("Delete this draft?", accept: "Delete it", is_destructive: true) {
      await Server.jobs.discard(@decision.seen)
      router.replace("/")
    }
  }

  fn post() {
    await Server.jobs.post(@decision.seen)
    toasts.show("Your job is on the board.", kind: :success)
  }

  fn close() {
    is_sure = await dialog.confirm(
      "Close this job?",
      detail: "It leaves the board for good, and none of its quotes can be accepted.",
      accept: "Close it",
      is_destructive: true,
    )
    if is_sure { await Server.jobs.close(@decision.seen) }
  }

  if job.stage is :draft {
    <button class="ghost" on.click={await discard()}>"Delete"</button>
    <button class="ghost" on.click={@is_editing = true}>"Edit details"</button>
    <button class="primary" on.click={await post()}>"Post to the board"</button>
    if @is_editing {
      <HeadingDialog job={job} on.close={@is_editing = false}/>
    }
  }
  if job.stage is :open {
    <button class="ghost" on.click={await close()}>"Close job"</button>
  }
}
