// Which round a run is on in each week.
import ./calendar { Week }

// A round's place in the shop's settings. Rounds are never deleted, so it keeps that.
pub type RoundId = Int where 0 <= it < 7

// This has the ids of rounds that the shop has yet to add, too.
pub const every_round: List<RoundId> = [0, 1, 2, 3, 4, 5, 6]

// The run is on this round in the weeks before `until`, unless an earlier entry has them.
pub data FormerRound { round: RoundId, until: Week }

// `round` is the one that the run was last sold or switched to.
pub data Rota { round: RoundId = 0, former: List<FormerRound> = [] }

pub fn Rota.round_in(self, week: Int) -> RoundId {
  @former.first_where(it => week < it.until)?.round else @round
}
