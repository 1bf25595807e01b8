// The tests that `State.rules` puts every change to. Each compares the State before the change with
// the State after it.
part of state

fn sides_are_chosen_once(before: State, after: State, user_id: Str) -> Bool {
  after.profiles.all_changes(before.profiles, (id, old_profile, new_profile) => {
    id == user_id and (old_profile is none or old_profile?.side() == new_profile?.side())
  })
}

// ## Jobs

fn only_own_jobs(before: State, after: State, user_id: Str) -> Bool {
  is_homeowner = before.profiles.get(user_id) is some(:homeowner)
  after.jobs.all_old_rows(before.jobs, job => job.owner_id == user_id)
    and after.jobs.all_new_values(
      before.jobs,
      job => job.owner_id,
      id => id == user_id and is_homeowner,
    )
}

fn posted_jobs_keep_heading(before: State, after: State) -> Bool {
  after.jobs.all_changes(before.jobs, (_, old_job, new_job) => {
    was = old_job else return true
    was.stage is :draft
      or (new_job is some(job) and job.stage is not :draft and job.heading == was.heading)
  })
}

fn open_jobs_have_lines(before: State, after: State) -> Bool {
  after.jobs.all_new_values(
    before.jobs,
    job => job.stage is :open and job.lines.is_empty(),
    is_empty => not is_empty,
  )
}

fn finished_jobs_are_frozen(before: State, after: State) -> Bool {
  after.jobs.all_old_rows(before.jobs, job => job.stage is :draft | :open)
}
