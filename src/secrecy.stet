// Proves that a game's screen gives away none of its secrets before the finish. Nothing calls this
// code. main.stet imports it so that it's proved.
import server/backend { User }
import server/private_rows { Private }
import ./bridge { Bridge }
import ./playing
import ./playing { Board }
import ./state { State }

// Swapping one game's bridge for another makes no difference to any board that the user asks for,
// or to its refusal. For a stranger to that game, the two may be any bridges at all. For one of its
// builders, they may be any that agree on what the builder is meant to know.
pub fn secrets_change_no_board(
  edit db: State,
  user: User,
  asked_id: Text,
  id: Text,
  first: Bridge,
  second: Bridge,
) -> ProofOnly<Bool> fails nothing {
  claim result

  if db.games.get(id)?.side_of(user.id) is some(side)
      and not first.differs_only_in_secrets(second, side) {
    return proof_only(true)
  }

  db.bridges.put(id, Private(id, first))
  before = outcome(() => playing.board(user, db, asked_id))
  db.bridges.put(id, Private(id, second))
  after = outcome(() => playing.board(user, db, asked_id))
  proof_only(identical(before, after))
}

type Outcome<T, E> = replied(T) | refused(E)

fn outcome<T, E>(ask: fn() -> T fails E) -> Outcome<T, E> {
  :replied(ask() catch refusal { return :refused(refusal) })
}
