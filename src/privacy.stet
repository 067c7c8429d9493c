// Proves that a driver is told nothing about a van that isn't theirs, or about any bill. Each `pub`
// function makes one call on two fleets that differ only in those, and compares the replies or the
// refusals. Nothing runs this code. Add such a function for each new export that a driver may call.
import server/backend { Now, Tx, User }
import server/store
import ../share/odometer { Day, Miles }
import ./access
import ./fleet
import ./jobs
import ./readings
import ./state { State, rows_under }
import ./visits

// A driver may know the settings, people's names, and their own vans apart from the bills.
pub spec fn differ_only_in_secrets(user: User, one: State, other: State) -> Bool {
  user.role < 1
    and one.settings == other.settings
    and (every id: Text { one.names.row(id) == other.names.row(id) })
    and every id: Text {
      if drives(user, one, id) or drives(user, other, id) { have_same_van(one, other, id) }
    }
}

// This doesn't ask access.stet, or a mistake there would change the rule along with the code.
spec fn drives(user: User, db: State, van_id: Text) -> Bool {
  db.vans.row(van_id) is some(van) and van.driver_ids.has(user.id) and not van.is_retired
}

spec fn have_same_van(one: State, other: State, van_id: Text) -> Bool {
  identical(one.vans.row(van_id), other.vans.row(van_id))
    and identical(one.bookings.row(van_id), other.bookings.row(van_id))
    and every id: Text {
      identical(one.readings.row((van_id, id)), other.readings.row((van_id, id)))
        and identical(one.jobs.row((van_id, id)), other.jobs.row((van_id, id)))
        and identical(one.visits.row((van_id, id)), other.visits.row((van_id, id)))
    }
}

type Outcome<T, E> = replied(T) | refused(E)

fn outcome<T, E>(call: fn() -> T fails E) -> Outcome<T, E> {
  :replied(call() catch refusal { return :refused(refusal) })
}

// ## Queries

pub fn fleet_keeps_secrets(user: User, one: State, other: State, now: Now) -> ProofOnly<Bool>
    fails nothing {
  proved require differ_only_in_secrets(user, one, other)
  claim result

  vans = vans_in_both(user, one, other)
  prove every van in vans { have_same_summary(one, other, van, now) } by {
    summaries_agree(user, one, other, van, now)
  }

  first = outcome(() => fleet.list(user, now, one))
  second = outcome(() => fleet.list(user, now, other))
  proof_only(identical(first, second))
}

pub fn van_keeps_secrets(
  user: User,
  one: State,
  other: State,
  now: Now,
  id: Text,
) -> ProofOnly<Bool> fails nothing {
  proved require differ_only_in_secrets(user, one, other)
  claim result

  if outcome(() => access.van(one, user, id)) is :replied(van) {
    proof summaries_agree(user, one, other, van, now)
  }

  first = outcome(() => fleet.one(user, now, one, id))
  second = outcome(() => fleet.one(user, now, other, id))
  proof_only(identical(first, second))
}

pub fn jobs_keep_secrets(user: User, one: State, other: State, van_id: Text) -> ProofOnly<Bool>
    fails nothing {
  proved require differ_only_in_secrets(user, one, other)
  claim result

  proof van_walks_agree(one, other, van_id)
  first = outcome(() => jobs.list(user, one, van_id))
  second = outcome(() => jobs.list(user, other, van_id))
  proof_only(identical(first, second))
}

pub fn readings_keep_secrets(user: User, one: State, other: State, van_id: Text) -> ProofOnly<Bool>
    fails nothing {
  proved require differ_only_in_secrets(user, one, other)
  claim result

  proof van_walks_agree(one, other, van_id)
  counts_agree(one, other, van_id)
  first = outcome(() => readings.list(user, one, van_id))
  second = outcome(() => readings.list(user, other, van_id))
  proof_only(identical(first, second))
}

pub fn log_keeps_secrets(user: User, one: State, other: State, van_id: Text) -> ProofOnly<Bool>
    fails nothing {
  proved require differ_only_in_secrets(user, one, other)
  claim result

  proof van_walks_agree(one, other, van_id)
  first = outcome(() => visits.log(user, one, van_id))
  second = outcome(() => visits.log(user, other, van_id))
  proof_only(identical(first, second))
}

// ## Mutations
// The fleets still differ only in secrets afterward, so a series of calls tells no more than one.

pub fn entering_keeps_secrets(
  user: User,
  edit one: State,
  edit other: State,
  edit tx: Tx,
  edit other_tx: Tx,
  van_id: Text,
  miles: Miles,
  date: Day?,
) -> ProofOnly<Bool> fails nothing {
  proved require differ_only_in_secrets(user, one, other) and identical(tx, other_tx)
  claim result
  claim differ_only_in_secrets(user, one, other)

  first = outcome(() => readings.add(user, edit one, edit tx, van_id, miles, date))
  second = outcome(() => readings.add(user, edit other, edit other_tx, van_id, miles, date))

  // A reading is inserted before it's checked, so both checks saw the marks that are there now.
  prove differ_only_in_secrets(user, one, other)
  proof van_walks_agree(one, other, van_id)
  prove if drives(user, one, van_id) { have_same_walks(one, other, van_id) }
  prove if not drives(user, one, van_id) { identical(first, second) }
  (marks, other_marks) = (one.marks(van_id), other.marks(van_id))
  prove if drives(user, one, van_id) { identical(marks, other_marks) }
  prove (first is :replied(_)) == (second is :replied(_))
  prove if first is :replied(_) { identical(first, second) }
  proof_only(identical(first, second))
}

pub fn removing_keeps_secrets(
  user: User,
  edit one: State,
  edit other: State,
  van_id: Text,
  id: Text,
) -> ProofOnly<Bool> fails nothing {
  proved require differ_only_in_secrets(user, one, other)
  claim result
  claim differ_only_in_secrets(user, one, other)

  counts_agree(one, other, van_id)
  first = outcome(() => readings.remove(user, edit one, van_id, id))
  second = outcome(() => readings.remove(user, edit other, van_id, id))
  proof_only(identical(first, second))
}

// ## Lemmas
// The prover doesn't know that tables with the same rows for a van give the same walks and counts.
// Those that walk a table are ordinary functions, since a lemma can't show that a walk returns.

spec fn have_same_walks(one: State, other: State, van_id: Text) -> Bool {
  identical(rows_under(one.readings, van_id), rows_under(other.readings, van_id))
    and identical(rows_under(one.jobs, van_id), rows_under(other.jobs, van_id))
    and identical(rows_under(one.visits, van_id), rows_under(other.visits, van_id))
}

proof fn van_walks_agree(one: State, other: State, van_id: Text) {
  claim if have_same_van(one, other, van_id) { have_same_walks(one, other, van_id) }

  if have_same_van(one, other, van_id) {
    walks_agree(one.readings, other.readings, van_id)
    walks_agree(one.jobs, other.jobs, van_id)
    walks_agree(one.visits, other.visits, van_id)
  }
}

proof fn walks_agree<V: Copy + store.Row + Owned>(
  one: store.Table<(Text, Text), V>,
  other: store.Table<(Text, Text), V>,
  van_id: Text,
) {
  require every id: Text { identical(one.row((van_id, id)), other.row((van_id, id))) }
  claim identical(rows_under(one, van_id), rows_under(other, van_id))

  same_members_sorted(rows_under(one, van_id), rows_under(other, van_id), (a, b) => a.0 < b.0)
}

fn counts_agree(one: State, other: State, van_id: Text) {
  claim if have_same_van(one, other, van_id) {
    one.readings.count_under(van_id) == other.readings.count_under(van_id)
  }

  keys = one.readings.keys_in(:under(van_id))
  other_keys = other.readings.keys_in(:under(van_id))
  prove if have_same_van(one, other, van_id) { keys == other_keys } by {
    same_members_sorted(keys, other_keys, (a, b) => a < b)
  }
}

fn vans_in_both(user: User, one: State, other: State) -> List<access.OpenVan> {
  proved require differ_only_in_secrets(user, one, other)
  claim identical(result, access.vans(one, user)) and identical(result, access.vans(other, user))
  claim every van in result { have_same_van(one, other, van.id) }

  (vans, other_vans) = (access.vans(one, user), access.vans(other, user))
  prove every van in vans {
    drives(user, one, van.id)
      and other.vans.entries().has((van.id, van.saved))
      and other_vans.has(van)
  }

  prove every van in other_vans {
    drives(user, other, van.id) and one.vans.entries().has((van.id, van.saved)) and vans.has(van)
  }

  proof same_members_sorted(vans, other_vans, (a, b) => a.id < b.id)
  vans
}

spec fn have_same_summary(one: State, other: State, van: access.OpenVan, now: Now) -> Bool {
  if fleet.summarize(one, van, now) returns first
      and fleet.summarize(other, van, now) returns second {
    identical(first, second)
  }
}

proof fn summaries_agree(user: User, one: State, other: State, van: access.OpenVan, now: Now) {
  require differ_only_in_secrets(user, one, other) and have_same_van(one, other, van.id)
  claim have_same_summary(one, other, van, now)

  van_walks_agree(one, other, van.id)
}
