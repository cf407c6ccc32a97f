// The fields for how often a run comes, and from when.
import ../../src/calendar { Week }
import ../../src/run { Rhythm }
import ../../src/sales { StartWeeks }
import ./words

pub view PlanFields(starts: StartWeeks, edit rhythm: Rhythm, edit first_week: Week) {
  <label>
    "How often"
    <select name="rhythm" value={edit @rhythm}>
      for choice in Rhythm.all {
        <option value={choice.name}>{words.rhythm(choice)}</option>
      }
    </select>
  </label>
  <label>
    "Starting"
    <select name="first_week" value={edit @first_week}>
      for choice in starts.choices {
        note = if choice.is_closed { " (closed)" } else { "" }
        <option value="{choice.week}">"{words.long_day(choice.date)}{note}"</option>
      }
    </select>
  </label>
}
