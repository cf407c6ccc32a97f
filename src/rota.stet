// Which round a run is on in each week.
import ./calendar { Week }

// A round's place in the shop's settings. Rounds are never deleted, so it keeps that.
pub type RoundId = Int where 0 <= it < 7

// This has the ids of rounds that the shop has yet to add, too.
pub const every_round: List<RoundId> = [0, 1, 2, 3, 4, 5, 6]

// The run is on this round in the weeks before `until`, unless an earlier entry has them.
pub data FormerRound { round: RoundId, until: Week }

// `round` is the one that the run was last sold or switched to.
pub data Rota { round: RoundId = 0, former: List<FormerRound> = [] }

pub fn Rota.round_in(self, week: Int) -> RoundId {
  @former.first_where(it => week < it.until)?.round else @round
}

// The week in which the latest switch starts.
pub fn Rota.since(self) -> Week { @former.last()?.until else 0 }

// Returns the rota that's on another round from this week on. It drops any switch that it
// overtakes, so switching back and forth doesn't make it grow.
pub fn Rota.switched(self, round: RoundId, from: Week) -> Rota {
  claim result.round == round and result.since() == from
  claim every week: Int {
    result.round_in(week) == if week < from { @round_in(week) } else { round }
  }

  kept = @former.find_where(it => it.until >= from) else @former.size
  Rota {
    round,
    former: @former[..kept] + [FormerRound { round: @round_in(from - 1), until: from }],
  }
}
