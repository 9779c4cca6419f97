// Where a director names the station and sets its time zone.
import editing { Draft }
import locale
import widgets/combobox { Option, SelectField }
import widgets/toasts
import ../../src/account
import ../../src/station
import ./layout { Field, Shell }

view StationScreen() at "/station" in Shell {
  live about = await Server.station.about()
  live me = await Server.account.me()

  <title>"Station"</title>
  <header>
    <hgroup>
      <h1>"Station"</h1>
      <p>"At the station, today is {locale.date(@about.today, :full)}."</p>
    </hgroup>
  </header>
  if @me.may.has(:run_station) {
    <SettingsForm settings={@about.settings}/>
  } else {
    <p class="empty">"Only a program director can change the station's settings."</p>
  }
}

view SettingsForm(settings: station.Settings) {
  var draft = Draft.of(settings)
  var search: station.ZoneSearch = ""
  live zones = Server.station.zones(@search)

  <form
    class="card short-form"
    edits={edit @draft}
    key={1}
    on.submit={
      await Server.station.update(form)
      toasts.show("The station's settings are saved.", kind: :success)
    }
  >
    <Field label="Station name" value={edit @draft.name} required/>
    <div>
      <label>
        "Time zone"
        <SelectField
          value={edit @draft.zone}
          options={@zones.map(names => names.map(name => zone_option(name)))}
          saved={settings.zone.map(name => zone_option(name))}
          on.search={@search = value.first_bytes(100)}
          placeholder="Type a city"
          required
        />
      </label>
    </div>
    <p class="muted">"An approved change goes on air at the next midnight in this zone."</p>
    <footer><button class="primary">"Save"</button></footer>
  </form>
}

fn zone_option(name: Str) -> Option { Option { value: name, label: name.replace("_", " ") } }
