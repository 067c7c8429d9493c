// The first screen.
import ../../src/fleet
import ./layout { Shell }

view Home() at "/" in Shell {
  live vans = await Server.fleet.list()

  <h1>"Vans"</h1>
  if @vans.is_empty() { <p class="empty">"No vans yet"</p> }
  <ul class="list">
    for van in @vans { <li>{van.details.name}</li> }
  </ul>
}
