// Odometer readings. One is never edited: a wrong one is removed, and the right one entered.
import calls
import time { Date }
import zone
import server/backend { Tx, User }
import ../share/odometer
import ../share/odometer { Day, Mark, Miles }
import ./access
import ./account
import ./state { Reading, State, rows_of }

pub data ListedReading { key id: Text, mark: Mark, entered_by: Text, may_remove: Bool }

// Gives the newest first.
export query list(user: User, db: State, van_id: Text) -> List<ListedReading> {
  van = access.van(db, user, van_id)
  var listed = rows_of(db.readings, van.id).map(((key, reading)) => ListedReading {
    id: key.1,
    mark: reading.mark,
    entered_by: account.name_of(db, reading.entered_by),
    may_remove: access.removal_refusal(db, user, van, key.1) is none,
  })

  listed.sort_by(reading => (-reading.mark.date.day_number(), -reading.mark.miles))
  listed
}

// With no date it's for today, which a page that was opened yesterday would get wrong.
export mutation add(
  user: User,
  edit db: State,
  edit tx: Tx,
  van_id: Text,
  miles: Miles,
  date: Day?,
) -> Text {
  // A reading is accepted just if its van is open to this person and it fits, and is saved as
  // given.
  spec today = (old db).settings.today((old tx).now)
  spec read_on = date else today
  claim succeeds
    == ((old db).vans.row(van_id) is some(saved)
      and not saved.is_retired
      and (user.role >= 1 or saved.driver_ids.has(user.id))
      and read_on <= today
      and every id: Text {
        if (old db).readings.row((van_id, id)) is some(Reading { mark, .. }) {
          (if mark.date < read_on { mark.miles <= miles })
            and (if mark.date > read_on { mark.miles >= miles })
        }
      })

  claim if succeeds {
    db.readings.row((van_id, result)) is some(Reading { mark, .. })
      and mark.date == read_on
      and mark.miles == miles
  }

  van = access.van_to_report_on(db, user, van_id)
  enter(edit db, edit tx, van.id, Mark { date: date else db.settings.today(tx.now), miles })
}

export mutation remove(user: User, edit db: State, van_id: Text, id: Text) {
  van = access.van(db, user, van_id)
  if access.removal_refusal(db, user, van, id) is some(reason) { fail calls.forbidden(reason) }
  db.readings.remove((van.id, id))
}

// Saves a reading and returns its id. A refusal undoes the whole change, including the insert.
pub fn enter(edit db: State, edit tx: Tx, van_id: Str, mark: Mark) -> Text {
  // Without this, the prover can't reliably show that a recorded visit leaves its van a reading.
  claim if succeeds { db.readings.count_under(van_id) > 0 }

  id = tx.new_id()
  db.readings.insert((van_id, id), Reading { mark, entered_by: tx.user_id })
  check_fits(db, van_id, mark, tx.now)
  id
}

// Refuses a mark that can't be true of this van.
pub fn check_fits(db: State, van_id: Str, mark: Mark, now: Moment) {
  // The rules would hold if every reading were refused, so this says just when one is accepted.
  claim succeeds
    == (mark.date <= db.settings.today(now)
      and odometer.contradiction(db.marks(van_id), mark) is none)

  // privacy.stet needs to know what a refusal depends on.
  claim if fails refusal {
    check_against(db.marks(van_id), db.settings.today(now), mark) fails same
      and identical(refusal, same)
  }

  check_against(db.marks(van_id), db.settings.today(now), mark)
}

// This isn't given the State, so its refusal can't name another van's reading.
fn check_against(marks: [Mark], today: Date, mark: Mark) {
  if mark.date > today { fail calls.invalid("That day hasn't come yet.") }
  other = odometer.contradiction(marks, mark) else return
  side = if other.date < mark.date { "below" } else { "above" }
  fail calls.invalid(
    "That's {side} the {other.miles.with_commas()} miles read on {spelled(other.date)}. If that reading is wrong, it has to be removed first."
  )
}

fn spelled(date: Date) -> Text { zone.format("%b %-d, %Y", date.start_of_day()) }
