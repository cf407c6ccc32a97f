// Which round a run is on in each week.
import ./calendar { Week }

// A round's place in the shop's settings. Rounds are never deleted, so it keeps that.
pub type RoundId = Int where 0 <= it < 7

// This has the ids of rounds that the shop has yet to add, too.
pub const every_round: List<RoundId> = [0, 1, 2, 3, 4, 5, 6]

// The run is on this round in the weeks before `until`, unless an earlier entry has them.
pub data FormerRound { round: RoundId, until: Week }

pub data Rota {
  round: RoundId = 0,  // The one that the run was last sold or switched to.
  former: List<FormerRound> = [],
  changed: Map<Week, RoundId> = Map(),  // The weeks that go by another round than their usual one.
}

pub fn Rota.round_in(self, week: Int) -> RoundId { @changed.get(week) else @usual_in(week) }

pub fn Rota.usual_in(self, week: Int) -> RoundId {
  @former.first_where(it => week < it.until)?.round else @round
}

// Returns the rota as it would be if no day had been changed.
pub fn Rota.usual(self) -> Rota { Rota { ..self, changed: Map() } }

// Returns the rota that has just this week on another round. The usual one takes a change back.
pub fn Rota.with_day(self, week: Week, round: RoundId) -> Rota {
  claim result.round == @round and result.former == @former
  claim every other: Int {
    result.round_in(other) == if other == week { round } else { @round_in(other) }
  }

  claim every other: Int {
    result.changed.get(other)
      == if other != week {
        @changed.get(other)
      } else if round != @usual_in(week) {
        some(round)
      } else {
        none
      }
  }

  var rota = copy self
  if round == @usual_in(week) {
    _ = rota.changed.swap_remove(week)
  } else {
    rota.changed[week] = round
  }

  rota
}

// The week in which the latest switch starts.
pub fn Rota.since(self) -> Week { @former.last()?.until else 0 }

// Returns the rota that's on another round from this week on. It drops any switch or changed day
// that it overtakes, so switching back and forth doesn't make it grow.
pub fn Rota.switched(self, round: RoundId, from: Week) -> Rota {
  claim result.round == round and result.since() == from
  claim every week: Int {
    result.round_in(week) == if week < from { @round_in(week) } else { round }
  }

  claim every week: Int {
    result.usual_in(week) == (if week < from { @usual_in(week) } else { round })
      and result.changed.get(week) == if week < from { @changed.get(week) } else { none }
  }

  kept = @former.find_where(it => it.until >= from) else @former.size
  var changed = copy @changed
  changed.retain((week, _) => week < from)
  Rota {
    round,
    former: @former[..kept] + [FormerRound { round: @usual_in(from - 1), until: from }],
    changed,
  }
}
