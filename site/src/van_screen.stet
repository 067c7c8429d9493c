// All about one van.
import ../../src/account
import ../../src/fleet
import ./layout { Shell }
import ./van_header { VanHeader }

view VanScreen(id: Text) at "/vans/{id}" in Shell {
  live van = await Server.fleet.one(id)
  live is_manager = await Server.account.is_manager()
  live may_manage = @is_manager and not @van.is_retired

  <title>{@van.details.name}</title>
  <VanHeader van={@van} may_manage={@may_manage}/>
}
