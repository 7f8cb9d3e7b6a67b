// A proof that no query about games gives away a tune. Nothing calls this, but main.stet imports it
// so that it's proved.
import server/backend { User }
import ./games
import ./overview
import ./state { State }
import ./tunes { Deal }

// Dealing everyone else other tunes makes no difference to what a user is shown or refused. Once a
// game is over, its players see the copy that's in its `Ending`.
pub fn queries_hide_tunes(
  edit db: State,
  user: User,
  asked_code: Text,
  code: Text,
  other_deal: Deal,
) -> ProofOnly<Bool> fails nothing {
  claim result

  deal = db.deals.get(code) else return proof_only(true)
  seat = db.games.get(code)?.players.find(user.id)
  spec keeps_own_tune = if seat is some(own) { agree_on(deal, other_deal, own, user.id) }

  before = (reply(() => games.one(user, db, asked_code)), reply(() => overview.mine(user, db)))
  db.deals.put(code, other_deal)
  after = (reply(() => games.one(user, db, asked_code)), reply(() => overview.mine(user, db)))
  proof_only(if keeps_own_tune { identical(before, after) })
}

// Whether two deals give this player the same tune in this seat. They may differ in any other way.
spec fn agree_on(deal: Deal, other: Deal, seat: Size, player_id: Str) -> Bool {
  identical(deal.tunes.get(seat), other.tunes.get(seat))
    or (deal.tunes.get(seat)?.owner != player_id and other.tunes.get(seat)?.owner != player_id)
}

type Reply<T, E> = shown(T) | refused(E)

fn reply<T, E>(ask: fn() -> T fails E) -> Reply<T, E> {
  :shown(ask() catch refusal { return :refused(refusal) })
}
