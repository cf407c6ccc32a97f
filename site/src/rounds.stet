// The shop's rounds, and the fields that choose among them. A shop with one round has no such
// fields.
import ../../src/calendar { Weekday }
import ../../src/rota { RoundId }
import ../../src/state { Shop }
import ./words

pub data Choice { key id: RoundId, day: Weekday, is_offered: Bool }

// Lists the rounds in order of day.
pub fn choices(shop: Shop) -> List<Choice> {
  all = List.filled_by(shop.rounds.size, id => Choice {
    id,
    day: shop.rounds[id].timetable.delivery_day,
    is_offered: shop.rounds[id].is_offered,
  })

  all.sorted_by(it => Int(it.day))
}

pub view RoundField(label: Str, among: [Choice], edit round: RoundId, on.change) {
  <label>
    {label}
    <select name="round" value={edit @round} on.change={on.change()}>
      for choice in among {
        note = if choice.is_offered { "" } else { " (not offered)" }
        <option value="{choice.id}">"{words.round(choice.day)}{note}"</option>
      }
    </select>
  </label>
}
