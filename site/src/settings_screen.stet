// Where a florist sets the delivery day and the cutoff.
import editing { Draft }
import locale
import text_search
import widgets/combobox
import widgets/toasts
import ../../src/calendar { Timetable, Weekday }
import ../../src/shop
import ./layout { Field, Shell }
import ./unmailed
import ./words

view SettingsScreen() at "/settings" in Shell {
  live saved = await Server.shop.settings()
  live zones = await Server.shop.time_zones()
  var draft = Draft.of(@saved)

  <title>"Shop settings"</title>
  <header>
    <h1>"Shop settings"</h1>
    <a class="button" href="/people">"People"</a>
  </header>
  <form
    class="card short-form"
    edits={edit @draft}
    key={1}
    on.submit={
      await Server.shop.update(form)
      toasts.show("The settings are saved.", kind: :success)
      await unmailed.warn()
    }
  >
    <Field label="Shop name" value={edit @draft.name} required/>
    <ZoneField zone={edit @draft.time_zone} zones={@zones}/>
    // allow(old-index): rounds are never moved or deleted.
    <TimetableFields timetable={edit @draft.rounds[0].timetable}/>
    <Field
      label="Warn me when a subscription has this many bouquets left"
      type="number"
      value={edit @draft.running_out_at}
      required
    />
    <footer><button class="primary">"Save settings"</button></footer>
  </form>
}

view ZoneField(edit zone: Draft<Text>, zones: [Text]) {
  live typed = @zone.text().replace(" ", "_")
  live matches = zones.filter(name => text_search.contains(name, @typed))

  <div>
    <label>
      "Time zone"
      <combobox.Combobox
        placeholder="Type a big city near you"
        form-part={edit @zone}
        text={@zone.text()}
        options={@matches[..min(@matches.size, 50)]}
        mode={:auto_highlight}
        on.input={@zone.set(value)}
        on.pick={@zone.set(value)}
      >
        view row(name) { {name} }
      </combobox.Combobox>
    </label>
    if locale.zone_name() is some(here) and here != @zone.text() {
      <button type="button" class="link small" on.click={@zone.set(here)}>
        "Use {here}, as this device does"
      </button>
    }
  </div>
}

view TimetableFields(edit timetable: Draft<Timetable>) {
  <div class="fields">
    <WeekdayField label="Delivery day" day={edit @timetable.delivery_day}/>
    <WeekdayField label="Cutoff day" day={edit @timetable.cutoff_day}/>
    <label>
      "Cutoff time"
      <select value={edit @timetable.cutoff_hour}>
        for hour in 0..24 { <option value="{hour}">{words.hour(hour)}</option> }
      </select>
    </label>
  </div>
  if @timetable.value() is some(chosen) {
    <p class="muted">"{words.timetable(chosen)} This applies to every subscription at once."</p>
  }
}

view WeekdayField(label: Str, edit day: Draft<Weekday>) {
  <label>
    {label}
    <select value={edit @day}>
      for choice in Weekday.all {
        <option value={choice.name}>{words.weekday(choice)}</option>
      }
    </select>
  </label>
}
