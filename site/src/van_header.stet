// The top of a van's screen, with what a manager can do to the van itself.
import icons { Icon }
import widgets/dialog
import widgets/menus
import ../../src/fleet { VanSummary }
import ../../src/vans
import ./booking_forms { NewBookingDialog }
import ./plate { Plate }
import ./van_forms { DriversDialog, EditVanDialog }
import ./visit_form { RecordVisitDialog }
import ./wording

pub view VanHeader(van: VanSummary, may_manage: Bool) {
  <header>
    <hgroup>
      <div class="row"><h1>{van.details.name}</h1><Plate text={van.details.plate}/></div>
      <p>
        if not van.details.model.is_blank() { "{van.details.model} · " }
        {wording.drivers(van)}
      </p>
    </hgroup>
    if may_manage { <VanActions van={van}/> }
  </header>
  if van.is_retired {
    <div class="alert row">
      "This van is retired. Its log is kept, but its drivers can't see it."
      <button class="end" on.click={await Server.vans.set_retired(van.id, false)}>
        "Put back in service"
      </button>
    </div>
  }
}

view VanActions(van: VanSummary) {
  var is_recording = false
  var is_booking = false
  var is_editing = false
  var is_choosing_drivers = false

  fn retire() {
    detail = "It keeps its log, and you can put it back in service later."
    if await dialog.confirm("Retire {van.details.name}?", detail: detail, accept: "Retire") {
      await Server.vans.set_retired(van.id, true)
    }
  }

  <div class="row screen-only">
    <button class="primary" on.click={@is_recording = true}>
      <Icon name={icons.clipboard_check}/>"Record a visit"
    </button>
    if van.plan.booking is none {
      <button on.click={@is_booking = true}>
        <Icon name={icons.calendar_plus}/>"Book a visit"
      </button>
    }
    <button on.click={@is_choosing_drivers = true}><Icon name={icons.users}/>"Drivers"</button>
    <menus.Menu class="icon" aria-label="More">
      view label() { <Icon name={icons.ellipsis}/> }
      <menus.MenuItem on.click={@is_editing = true}>"Edit van"</menus.MenuItem>
      <menus.MenuItem on.click={await retire()}>"Retire van"</menus.MenuItem>
    </menus.Menu>
  </div>
  if @is_recording {
    <RecordVisitDialog van={van} on.close={@is_recording = false}/>
  }
  if @is_booking {
    <NewBookingDialog van={van} on.close={@is_booking = false}/>
  }
  if @is_editing {
    <EditVanDialog van={van} on.close={@is_editing = false}/>
  }
  if @is_choosing_drivers {
    <DriversDialog van={van} on.close={@is_choosing_drivers = false}/>
  }
}
