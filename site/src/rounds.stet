// The shop's rounds, and the fields that choose among them. A shop with one round has no such
// fields.
import ../../src/calendar { Weekday }
import ../../src/rota { RoundId }
import ../../src/state { Shop }
import ./words

pub data Choice { key id: RoundId, day: Weekday, is_offered: Bool }

// Lists the rounds in order of day.
pub fn choices(shop: Shop) -> List<Choice> {
  all = List.filled_by(shop.rounds.size, id => Choice {
    id,
    day: shop.rounds[id].timetable.delivery_day,
    is_offered: shop.rounds[id].is_offered,
  })

  all.sorted_by(it => Int(it.day))
}

pub view RoundField(label: Str, among: [Choice], edit round: RoundId, on.change) {
  <label>
    {label}
    <select name="round" value={edit @round} on.change={on.change()}>
      for choice in among {
        note = if choice.is_offered { "" } else { " (not offered)" }
        <option value="{choice.id}">"{words.round(choice.day)}{note}"</option>
      }
    </select>
  </label>
}

// `chosen` is none for every round.
pub view RoundsField(among: [Choice], edit chosen: List<RoundId>?) {
  fn tick(round: RoundId, is_ticked: Bool) {
    others = (@chosen else []).filter(it => it != round)
    @chosen = if is_ticked { others + [round] } else { others }
  }

  if among.size == 1 { return }
  <fieldset>
    <legend>"Rounds"</legend>
    <label>
      <input type="radio" name="scope" checked={@chosen is none} on.change={@chosen = none}/>
      "Every round, including any added later"
    </label>
    <label>
      <input type="radio" name="scope" checked={@chosen is not none} on.change={@chosen = []}/>
      "Just some"
    </label>
    if @chosen is some(chosen) {
      <div class="row">
        for choice in among {
          <label>
            <input
              type="checkbox"
              checked={chosen.has(choice.id)}
              on.change={tick(choice.id, checked)}
            />
            {words.round(choice.day)}
          </label>
        }
      </div>
    }
  </fieldset>
}
