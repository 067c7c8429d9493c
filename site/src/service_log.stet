// A van's past visits, newest first.
import icons { Icon }
import locale
import widgets/dialog
import ../../src/visits { ListedVisit, ServiceLog }
import ./wording

pub view PastVisits(van_id: Text, log: ServiceLog, may_manage: Bool) {
  if log.visits.is_empty() {
    <p class="empty">"No visits have been recorded yet."</p>
  } else {
    <h2>{totals(log)}</h2>
    <ol class="log">
      for visit in log.visits {
        <PastVisit van_id={van_id} visit={visit} currency={log.currency} may_manage={may_manage}/>
      }
    </ol>
  }
}

fn totals(log: ServiceLog) -> Text {
  jobs_done = log.visits.sum(visit => visit.work.size).with_noun("job", "jobs")
  counts = "{jobs_done} in {log.visits.size.with_noun("visit", "visits")}"
  cents = log.visits.sum(visit => visit.cost?.units else 0)
  if cents == 0 { counts } else { "{counts}, for {locale.money_minor(cents, log.currency)}" }
}

view PastVisit(van_id: Text, visit: ListedVisit, currency: Str, may_manage: Bool) {
  live day = locale.date(visit.mark.date)

  fn delete() {
    question = "Delete the visit of {@day}?"
    detail = "Its reading goes too, and its jobs will count from the time before."
    if await dialog.confirm(question, detail: detail, accept: "Delete", is_destructive: true) {
      await Server.visits.delete(van_id, visit.id)
    }
  }

  <li>
    <div class="row">
      <hgroup>
        <h3>{@day}</h3>
        <p>
          {wording.miles(visit.mark.miles)}
          if not visit.garage.is_blank() { " · {visit.garage}" }
        </p>
      </hgroup>
      if visit.cost is some(cost) {
        <strong class="number">{locale.money(cost, currency)}</strong>
      }
      if may_manage {
        <button
          class="icon ghost screen-only"
          aria-label="Delete the visit of {@day}"
          data-tip="Delete"
          on.click={await delete()}
        >
          <Icon name={icons.trash_2}/>
        </button>
      }
    </div>
    <ul class="work">
      for i, done in visit.work key i {
        <li>
          <Icon name={icons.check} class="success"/>
          {done.name}
          if done.miles_given_up is some(miles) and miles > 0 {
            <small class="muted">" gave up {wording.miles(miles)}"</small>
          }
        </li>
      }
      if not visit.other_work.is_blank() {
        <li><Icon name={icons.wrench} class="muted"/>{visit.other_work}</li>
      }
    </ul>
    if not visit.note.is_blank() { <p class="muted note">{visit.note}</p> }
  </li>
}
