// The choices that a manager makes for the whole fleet.
import editing { Draft }
import text_search
import widgets/combobox
import widgets/toasts
import ../../share/details { Currency }
import ../../share/opening { Weekday }
import ../../src/fleet_settings
import ./layout { Field, Shell }

view SettingsScreen() at "/settings" in Shell {
  live settings = await Server.fleet_settings.get()
  live zones = await Server.fleet_settings.zones()
  var draft = Draft.of(@settings)

  <title>"Settings"</title>
  <h1>"Settings"</h1>
  <form
    class="card short-form"
    edits={edit @draft}
    key={1}
    on.submit={
      await Server.fleet_settings.update(form)
      toasts.show("Settings saved.", kind: :success)
    }
  >
    <Field
      label="Days to look ahead"
      hint="A job joins a visit if it would fall due within this many days of it. More days mean fewer trips, and more miles given up."
      inputmode="numeric"
      value={edit @draft.look_ahead}
      required
    />
    <Field
      label="Vans booked on one day"
      hint="The most that may be off the road together. Lowering it keeps the bookings that you have."
      inputmode="numeric"
      value={edit @draft.vans_per_day}
      required
    />
    <fieldset>
      <legend>"Days when the garage is shut"</legend>
      <div class="weekdays">
        for day in Weekday.all {
          <label>
            <input type="checkbox" value={day.name} checked={edit @draft.shut_days}/>
            {day.label}
          </label>
        }
      </div>
      <small class="muted">
        "A proposed visit moves back to the last open day, unless that has passed. You can still book any day."
      </small>
    </fieldset>
    <ZoneField zones={@zones} zone={edit @draft.zone}/>
    <label>
      "Currency"
      <select value={edit @draft.currency}>
        for currency in Currency.all { <option value={currency.name}>{currency.code}</option> }
      </select>
    </label>
    <footer><button class="primary">"Save"</button></footer>
  </form>
}

view ZoneField(zones: [Text], edit zone: Draft<Text>) {
  live typed = @zone.text()
  live matches = zones.filter(name => text_search.contains(name, @typed.replace(" ", "_")))

  <div class="field">
    <label for="zone">"Time zone"</label>
    <combobox.Combobox
      id="zone"
      form-part={edit @zone}
      text={@typed}
      options={@matches}
      on.input={@zone.set(value)}
      on.pick={@zone.set(value)}
    >
      view row(name) { {name} }
    </combobox.Combobox>
    <small class="muted">"This says when the fleet's day begins. Type a city near you."</small>
  </div>
}
