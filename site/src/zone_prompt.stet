// A new fleet is on UTC, which can make "today" the wrong day. This offers the manager's own zone.
import calls { Edit }
import locale
import ../../src/fleet_settings { Settings }

pub view ZonePrompt() {
  live saved = Server.fleet_settings.get()

  if @saved is some(settings)
      and settings.zone == "UTC"
      and locale.zone_name() is some(zone)
      and zone != "UTC" {
    <div class="alert row">
      "The fleet's days begin at midnight UTC, but this device is in {zone}."
      <button
        class="end"
        on.click={await Server.fleet_settings.update(Edit.of(settings, Settings {
          ..settings,
          zone,
        }))}
      >
        "Use {zone}"
      </button>
    </div>
  }
}
