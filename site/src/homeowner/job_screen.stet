// A homeowner's own job.
import /src/jobs
import ../job_parts { JobHeader }
import ../layout { Shell }
import ./job_buttons { JobButtons }
import ./line_editor { LineEditor }

view JobScreen(id: Text) at "/jobs/{id}" in Shell {
  live job = await Server.jobs.one(id)

  <JobHeader heading={@job.heading} stage={@job.stage} since={@job.since}>
    <JobButtons job={@job}/>
  </JobHeader>
  if @job.stage is :draft {
    <p class="alert">
      "This is a draft, which only you can see. Give each piece of work its own line. If you change your mind about one later, the prices for the others still stand."
    </p>
  }
  if @job.stage is :closed {
    <p class="alert">"You closed this job without hiring anyone."</p>
  }
  if not @job.stage.is_over() { <LineEditor job={@job}/> }
}
