// A box to tick for each of a van's jobs, in the forms for a booking and a visit.
import editing { Draft }
import ../../share/planning { Forecast, Job }

// `figure` is drawn beside each job, and is told whether that's ticked.
pub view JobChecklist(
  legend: Str,
  hint: Str = "",
  forecasts: [Forecast],
  edit job_ids: Draft<List<Text>>,
  figure: view(Forecast, Bool),
) {
  live ticked = @job_ids.value() else []

  <fieldset>
    <legend>{legend}</legend>
    for forecast in forecasts key forecast.job.id {
      <div class="row">
        <label>
          <input type="checkbox" value={forecast.job.id} checked={edit @job_ids}/>
          {forecast.job.name}
        </label>
        figure(forecast, @ticked.has(forecast.job.id))
      </div>
    }
    if not hint.is_empty() { <small class="muted">{hint}</small> }
  </fieldset>
}

// A draft keeps the tick of a job that has since been deleted. Its box has gone, so nobody could
// clear it, and the form couldn't be saved.
pub fn without_deleted(ticked: [Text], jobs: [Job]) -> List<Text> {
  ticked.filter(id => jobs.any(job => job.id == id))
}
