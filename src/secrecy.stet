// A proof that no query about games gives away a tune. Nothing calls this, but main.stet imports it
// so that it's proved.
import server/backend { User }
import server/private_rows { Private }
import ../share/music { Tune }
import ../share/position { Seat }
import ./games
import ./overview
import ./state { State }

// Swapping someone else's tune for any other makes no difference to what a user is shown or
// refused. Once a game is over, its players see the copy that's in its `Ending`.
pub fn tunes_stay_hidden(
  edit db: State,
  user: User,
  asked_code: Text,
  code: Text,
  seat: Seat,
  other_tune: Tune,
) -> ProofOnly<Bool> fails nothing {
  claim result

  var deal = db.deals.get(code) else return proof_only(true)
  if seat >= deal.tunes.size or deal.tunes[seat].owner == user.id { return proof_only(true) }

  before = (reply(() => games.one(user, db, asked_code)), reply(() => overview.mine(user, db)))
  deal.tunes[seat] = Private(deal.tunes[seat].owner, other_tune)
  db.deals.put(code, deal)
  after = (reply(() => games.one(user, db, asked_code)), reply(() => overview.mine(user, db)))
  proof_only(identical(before, after))
}

type Reply<T, E> = shown(T) | refused(E)

fn reply<T, E>(ask: fn() -> T fails E) -> Reply<T, E> {
  :shown(ask() catch refusal { return :refused(refusal) })
}
