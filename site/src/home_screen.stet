// The first screen. A manager gets the whole fleet, and a driver gets a form for each of their
// vans.
import icons { Icon }
import ../../src/account
import ../../src/fleet { VanSummary }
import ./coming_up { ComingUp }
import ./fleet_overview { FleetOverview }
import ./layout { Shell }
import ./plate { Plate }
import ./reading_form { ReadingForm }
import ./wording

view Home() at "/" in Shell {
  live vans = await Server.fleet.list()
  live is_manager = await Server.account.is_manager()

  if @is_manager { <FleetOverview vans={@vans}/> } else { <OwnVans vans={@vans}/> }
}

view OwnVans(vans: [VanSummary]) {
  <title>"Your vans"</title>
  <h1>
    if vans.size == 1 { "Your van" } else { "Your vans" }
  </h1>
  if vans.is_empty() {
    <div class="empty">
      <Icon name={icons.truck}/>
      <p>"You don't have a van yet. Ask your fleet manager to assign you one."</p>
    </div>
  }
  <div class="own-vans">
    for van in vans { <OwnVan van={van}/> }
  </div>
}

view OwnVan(van: VanSummary) {
  <div class="card stack">
    <hgroup>
      <div class="row"><h2>{van.details.name}</h2><Plate text={van.details.plate}/></div>
      <p class.warning={van.plan.needs_reading()}>{wording.newest_reading(van.plan)}</p>
    </hgroup>
    <ReadingForm van={van}/>
    <div class="coming-up">
      <ComingUp plan={van.plan} shows_message={true}/>
      <a href="/vans/{van.id}?tab=readings">"Past readings and jobs"</a>
    </div>
  </div>
}
