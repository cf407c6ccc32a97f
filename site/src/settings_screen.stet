// Where a florist sets up the shop and its rounds.
import editing { Draft }
import icons { Icon }
import locale
import text_search
import widgets/combobox
import widgets/toasts
import ../../src/calendar { Timetable, Weekday }
import ../../src/shop
import ../../src/state { Round }
import ./layout { Field, Shell }
import ./unmailed
import ./words

view SettingsScreen() at "/settings" in Shell {
  live saved = await Server.shop.settings()
  live zones = await Server.shop.time_zones()
  var draft = Draft.of(@saved)

  fn add_round() {
    taken = @draft.rounds.filter_map(round => round.timetable.delivery_day.value())
    delivery_day = Weekday.all.first_where(day => not taken.has(day)) else return
    @draft.rounds.push(Draft.of(Round { timetable: Timetable { delivery_day } }))
  }

  <title>"Shop settings"</title>
  <header>
    <h1>"Shop settings"</h1>
    <a class="button" href="/people">"People"</a>
  </header>
  <form
    class="card short-form"
    edits={edit @draft}
    key={1}
    on.submit={
      await Server.shop.update(form)
      toasts.show("The settings are saved.", kind: :success)
      await unmailed.warn()
    }
  >
    <Field label="Shop name" value={edit @draft.name} required/>
    <ZoneField zone={edit @draft.time_zone} zones={@zones}/>
    for id, _ in @draft.rounds key id {
      <fieldset class="round stack">
        if @draft.rounds.size > 1 { <legend>"Round {id + 1}"</legend> }
        // allow(old-index): rounds never move, and only the last can be removed, before it's saved.
        <RoundFields round={edit @draft.rounds[id]} has_others={@draft.rounds.size > 1}/>
        if id >= @saved.rounds.size and id == @draft.rounds.size - 1 {
          <p>
            <button type="button" class="small" on.click={_ = @draft.rounds.remove(id)}>
              "Remove this round"
            </button>
          </p>
        }
      </fieldset>
    }
    if @draft.rounds.size < Weekday.all.size {
      <p>
        <button type="button" on.click={add_round()}><Icon name={icons.plus}/>"Add a round"</button>
      </p>
    }
    <Field
      label="Warn me when a subscription has this many bouquets left"
      type="number"
      value={edit @draft.running_out_at}
      required
    />
    <footer><button class="primary">"Save settings"</button></footer>
  </form>
}

view ZoneField(edit zone: Draft<Text>, zones: [Text]) {
  live typed = @zone.text().replace(" ", "_")
  live matches = zones.filter(name => text_search.contains(name, @typed))

  <div>
    <label>
      "Time zone"
      <combobox.Combobox
        placeholder="Type a big city near you"
        form-part={edit @zone}
        text={@zone.text()}
        options={@matches[..min(@matches.size, 50)]}
        mode={:auto_highlight}
        on.input={@zone.set(value)}
        on.pick={@zone.set(value)}
      >
        view row(name) { {name} }
      </combobox.Combobox>
    </label>
    if locale.zone_name() is some(here) and here != @zone.text() {
      <button type="button" class="link small" on.click={@zone.set(here)}>
        "Use {here}, as this device does"
      </button>
    }
  </div>
}

view RoundFields(edit round: Draft<Round>, has_others: Bool) {
  <div class="fields">
    <WeekdayField
      label="Delivery day"
      name="delivery_day"
      day={edit @round.timetable.delivery_day}
    />
    <WeekdayField label="Cutoff day" name="cutoff_day" day={edit @round.timetable.cutoff_day}/>
    <label>
      "Cutoff time"
      <select name="cutoff_hour" value={edit @round.timetable.cutoff_hour}>
        for hour in 0..24 { <option value="{hour}">{words.hour(hour)}</option> }
      </select>
    </label>
  </div>
  if @round.timetable.value() is some(chosen) {
    whom = if has_others { "everyone on this round" } else { "every subscription" }
    <p class="muted">"{words.timetable(chosen)} This applies to {whom} at once."</p>
  }
  if has_others or @round.is_offered.value() == false {
    <label><input type="checkbox" checked={edit @round.is_offered}/> "Offered to customers"</label>
  }
}

view WeekdayField(label: Str, edit day: Draft<Weekday>, ...select) {
  <label>
    {label}
    <select value={edit @day} ...>
      for choice in Weekday.all {
        <option value={choice.name}>{words.weekday(choice)}</option>
      }
    </select>
  </label>
}
