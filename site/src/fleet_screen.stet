// The first screen.
import icons { Icon }
import ../../src/account
import ../../src/fleet
import ./layout { Shell }
import ./van_forms { NewVanDialog }

view Home() at "/" in Shell {
  live vans = await Server.fleet.list()
  live is_manager = await Server.account.is_manager()
  var is_adding = false

  <header>
    <h1>"Vans"</h1>
    if @is_manager {
      <button class="primary" on.click={@is_adding = true}>
        <Icon name={icons.plus}/>"Add a van"
      </button>
    }
  </header>
  if @vans.is_empty() { <p class="empty">"No vans yet"</p> }
  <ul class="list">
    for van in @vans { <li><a href="/vans/{van.id}">{van.details.name}</a></li> }
  </ul>
  if @is_adding { <NewVanDialog on.close={@is_adding = false}/> }
}
