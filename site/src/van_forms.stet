// Adding a van, editing it, and choosing its drivers.
import editing { Draft }
import router
import text_search
import widgets/combobox { MultiSelect, Option }
import widgets/dialog
import ../../share/details { VanDetails }
import ../../src/fleet { VanSummary }
import ../../src/people
import ../../src/vans
import ./forms { FormButtons, FormDialog }
import ./layout { Field }

pub view NewVanDialog(on.close) {
  var draft = Draft<VanDetails>.blank()

  <FormDialog title="Add a van" on.close={on.close()}>
    <form
      edits={edit @draft}
      key={1}
      on.submit={
        id = await Server.vans.add(form)
        router.push("/vans/{id}")
      }
    >
      <VanFields van={edit @draft}/>
      <Field label="Odometer today" name="miles" inputmode="numeric" required/>
      <FormButtons submit="Add van" on.cancel={on.close()}/>
    </form>
  </FormDialog>
}

pub view EditVanDialog(van: VanSummary, on.close) {
  var draft = Draft.of(van.details)

  <FormDialog title="Edit {van.details.name}" on.close={on.close()}>
    <form
      edits={edit @draft}
      key={van.id}
      on.submit={
        await Server.vans.update(van.id, form)
        on.close()
      }
    >
      <VanFields van={edit @draft}/>
      <FormButtons submit="Save" on.cancel={on.close()}/>
    </form>
  </FormDialog>
}

view VanFields(edit van: Draft<VanDetails>) {
  <div class="pair">
    <Field label="Name" value={edit @van.name} required autocomplete="off"/>
    <Field label="Plate" value={edit @van.plate}/>
  </div>
  <Field label="Make and model" value={edit @van.model}/>
  <Field
    label="Miles in a usual week"
    hint="A guess will do. It's used until there's a week of readings, and again after a long gap in them, if it's faster than they show."
    inputmode="numeric"
    value={edit @van.weekly_miles}
    required
  />
}

pub view DriversDialog(van: VanSummary, on.close) {
  var search = ""
  live everyone = Server.people.list()
  live chosen = van.drivers.map(driver => Option { value: driver.id, label: driver.name })
  live options = (@everyone else [])
    .filter(person => not person.is_disabled and text_search.contains(person.name, @search))
    .map(person => Option { value: person.id, label: person.name })

  fn choose(wanted: [Option]) {
    for added in wanted.filter(it => not @chosen.has(it)) {
      Server.vans.set_driver(van.id, added.value, true)
    }

    for removed in @chosen.filter(it => not wanted.has(it)) {
      Server.vans.set_driver(van.id, removed.value, false)
    }
  }

  // Each choice is saved as it's made, so there's nothing for a FormDialog to protect.
  title = "Who drives {van.details.name}?"

  <dialog.Dialog aria-label={title} class="form-dialog" on.close={on.close()}>
    <h2>{title}</h2>
    <div class="stack">
      <p class="muted">
        "They can see this van and enter its readings. Invite someone new under "
        <a href="/people">"People"</a>
        "."
      </p>
      <MultiSelect
        aria-label="Add a driver"
        placeholder="Type a name"
        chosen={@chosen}
        options={@options}
        on.search={@search = value}
        on.change={choose(value)}
      />
      <div class="row"><button class="primary end" on.click={on.close()}>"Done"</button></div>
    </div>
  </dialog.Dialog>
}
