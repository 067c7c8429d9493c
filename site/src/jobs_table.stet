// Every recurring job of a van, in the order that they fall due.
import calls
import fields
import icons { Icon }
import locale
import time { Date }
import extra/data_table
import widgets/dialog
import widgets/menus
import ../../share/planning { Forecast, Origin }
import ../../src/fleet { VanSummary }
import ../../src/jobs { ListedJob }
import ./job_forms { EditJobDialog, NewJobDialog }
import ./wording

data JobRow { id: Text, name: Text, last_done: Date, due: Date? }

JobRow is fields.Fields

pub view JobsTable(van: VanSummary, saved_jobs: [ListedJob], may_manage: Bool) {
  var is_adding = false
  live rows = van.plan.forecasts.map(it => JobRow {
    id: it.job.id,
    name: it.job.name,
    last_done: it.job.schedule.last_done.date,
    due: it.due?.date,
  })

  live columns = [
    data_table.column("name", "Job"),
    data_table.column("last_done", "Last done"),
    data_table.column("due", "Due"),
    data_table.actions_column("Actions"),
  ]
  live table = data_table.table(@rows, row => row.id, @columns, default_sort: "due")

  <section class="stack jobs screen-only">
    <div class="row">
      <h2>"Recurring jobs"</h2>
      if may_manage {
        <button class="end" on.click={@is_adding = true}>
          <Icon name={icons.plus}/>"Add a job"
        </button>
      }
    </div>
    <data_table.Table
      table={@table}
      label="Recurring jobs"
      empty="No jobs yet. Once there's one, a visit will be proposed here."
    >
      view cell(row, field) {
        forecast = van.plan.forecasts.first_where(it => it.job.id == row.id) else return
        job = saved_jobs.first_where(it => it.id == row.id) else return
        origin = forecast.job.origin(job.details.last_done)
        if field != "actions" {
          <JobCell forecast={forecast} origin={origin} field={field} today={van.plan.today}/>
        } else if may_manage {
          <JobActions van_id={van.id} job={job} counts_from_visit={origin is :visit}/>
        }
      }
    </data_table.Table>
    if @rows.size > 10 { <data_table.Footer table={@table}/> }
    if @is_adding { <NewJobDialog van={van} on.close={@is_adding = false}/> }
  </section>
}

view JobCell(forecast: Forecast, origin: Origin, field: Str, today: Date) {
  live schedule = forecast.job.schedule

  <div class="two-lines">
    match field {
      "name" => {
        <strong>{forecast.job.name}</strong>
        <small>"Every {wording.interval(@schedule)}"</small>
      }
      "last_done" => {
        <span>{locale.date(@schedule.last_done.date)}</span>
        <small>"At {wording.miles(@schedule.last_done.miles)}"</small>
        if origin is :lowered(entered) {
          <span class="warning">"Entered as {wording.miles(entered)}, above the readings"</span>
        }
      }
      else => {
        if forecast.due is some(due) {
          <span class.danger={due.date < today}>"Due {wording.from_today(due.date, today)}"</span>
        }
        <small>{wording.due(forecast, today)}</small>
      }
    }
  </div>
}

view JobActions(van_id: Text, job: ListedJob, counts_from_visit: Bool) {
  live decision = calls.deciding_on(job)
  var is_editing = false

  fn delete() {
    question = "Delete {job.details.name}?"
    detail = "It won't be proposed again. Past visits stay in the log."
    if await dialog.confirm(question, detail: detail, accept: "Delete", is_destructive: true) {
      await Server.jobs.delete(van_id, @decision.seen)
    }
  }

  <menus.Menu class="icon ghost" aria-label="Change {job.details.name}">
    view label() { <Icon name={icons.ellipsis}/> }
    <menus.MenuItem on.click={@is_editing = true}>"Edit job"</menus.MenuItem>
    <menus.MenuItem on.click={await delete()}>"Delete job"</menus.MenuItem>
  </menus.Menu>
  if @is_editing {
    <EditJobDialog
      van_id={van_id}
      job={job}
      counts_from_visit={counts_from_visit}
      on.close={@is_editing = false}
    />
  }
}
