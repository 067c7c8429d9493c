// Adding a recurring job, and editing one.
import editing { Draft }
import ../../share/details { JobDetails, Name }
import ../../share/schedule { MileInterval, MonthInterval }
import ../../src/fleet { VanSummary }
import ../../src/jobs { ListedJob }
import ./forms { FormButtons, FormDialog }
import ./layout { Field }

data UsualJob { key name: Name, miles: MileInterval? = none, months: MonthInterval? = none }

// These only fill in the form. The van's handbook has the last word.
const usual_jobs: List<UsualJob> = [
  UsualJob { name: "Oil change", miles: 6_000, months: 6 },
  UsualJob { name: "Tire rotation", miles: 8_000 },
  UsualJob { name: "Brake check", miles: 12_000, months: 12 },
  UsualJob { name: "Air filter", miles: 20_000, months: 24 },
  UsualJob { name: "Safety inspection", months: 12 },
]

pub view NewJobDialog(van: VanSummary, on.close) {
  var draft = Draft<JobDetails>.blank()
  live missing = usual_jobs.filter(usual => van.plan.forecasts.all(it => it.job.name != usual.name))

  fn fill_in(usual: UsualJob) {
    @draft.name.set(usual.name)
    @draft.every_miles.set(usual.miles)
    @draft.every_months.set(usual.months)
  }

  <FormDialog title="Add a recurring job" on.close={on.close()}>
    <form
      edits={edit @draft}
      key={van.id}
      on.submit={
        _ = await Server.jobs.add(van.id, form)
        on.close()
      }
    >
      <div class="row chips">
        for usual in @missing {
          <button type="button" class="small" on.click={fill_in(usual)}>{usual.name}</button>
        }
      </div>
      <JobFields job={edit @draft}/>
      <LastDoneFields job={edit @draft}/>
      <FormButtons submit="Add job" on.cancel={on.close()}/>
    </form>
  </FormDialog>
}

// Once a visit has restarted the job, the log says when it was last done, and this form doesn't.
pub view EditJobDialog(van_id: Text, job: ListedJob, counts_from_visit: Bool, on.close) {
  var draft = Draft.of(job.details)

  <FormDialog title="Edit a job" on.close={on.close()}>
    <form
      edits={edit @draft}
      key={job.id}
      on.submit={
        await Server.jobs.update(van_id, job.id, form)
        on.close()
      }
    >
      <JobFields job={edit @draft}/>
      if not counts_from_visit { <LastDoneFields job={edit @draft}/> }
      <FormButtons submit="Save" on.cancel={on.close()}/>
    </form>
  </FormDialog>
}

view JobFields(edit job: Draft<JobDetails>) {
  <Field label="Job name" value={edit @job.name} required autocomplete="off" autofocus/>
  <div class="field">
    <div class="pair">
      <Field label="Miles between" inputmode="numeric" value={edit @job.every_miles}/>
      <Field label="Months between" inputmode="numeric" value={edit @job.every_months}/>
    </div>
    <small class="muted">"Fill in either or both. It's due at whichever comes first."</small>
  </div>
}

view LastDoneFields(edit job: Draft<JobDetails>) {
  <div class="pair">
    <Field label="Last done on" type="date" value={edit @job.last_done.date} required/>
    <Field label="Odometer then" inputmode="numeric" value={edit @job.last_done.miles} required/>
  </div>
}
