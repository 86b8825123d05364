// How much one account may add to the server in a day. All that's saved is held in memory, and
// nothing deletes a game that has begun, so one person could otherwise fill it for everyone.
import calls
import time
import ./state { State }

// These are roughly in bytes of memory. A game's cost covers its moves, its plan and both
// notebooks, so that a builder who has run out can still finish it.
pub const daily_limit = 1_000_000
pub const game_cost = 2_000

pub fn message_cost(text: Str) -> Int { 100 + text.size }

// Even a free change is remembered for a day, so that a repeat isn't saved twice. That takes about
// 260 bytes, so the store refuses an account's changes after this many in 24 hours.
pub const daily_changes = 16_000

// What an account spent on the last day, in UTC, on which it spent anything.
pub data Spending { day: time.Date, amount: Size }

pub fn spent_today(spending: Spending?, now: Moment) -> Int {
  if spending is some(last) and last.day == time.date(now) { last.amount } else { 0 }
}

pub fn spend(edit db: State, user_id: Str, now: Moment, cost: Size) {
  // Nobody is refused who still has enough left.
  claim succeeds == (spent_today((old db).spending.row(user_id), now) + cost <= daily_limit)

  amount = spent_today(db.spending.get(user_id), now) + cost
  if amount > daily_limit {
    fail calls.invalid(
      "You've reached today's limit on new games and messages, which ends at midnight UTC. You can still build."
    )
  }

  db.spending.put(user_id, Spending { day: time.date(now), amount })
}
