// What the server saves, and the rules that it follows. Rows are held in memory, and each change is
// synced to a log on disk before the reply is sent.
import server/members
import server/private_rows
import server/private_rows { Private }
import server/saved_state
import server/store
import ../share/invitation_code
import ../share/terms { Side, Spans, UnitCount }
import ./allowance
import ./allowance { Spending }
import ./bridge { Bridge }
import ./plan { Plan }
import ./roles { Role }

// A form shows the message that follows each `where`.
pub type UserName = Text
  where not it.is_blank() and it.char_count() <= 100, "Enter a name of up to 100 characters."

pub type MessageText = Text
  where not it.is_blank() and it.char_count() <= 500, "Write a message of up to 500 characters."

pub data Message { side: Side, round: Int, text: MessageText }

// What a builder says that their partner's tip was at, in one round.
pub data TipNote { round: Int, heard: UnitCount }

// Who is playing. `guest_id` is none until someone takes the second seat.
pub data Game {
  host_id: Text,
  guest_id: Text? = none,
  spans: Spans,
  invitation_code: Text,
  hosted_at: Moment,
  abandoned_by: Side? = none,
  rematch_of: Text? = none,  // The id of the game that the same two builders played before it.
} where guest_id != some(host_id) and (abandoned_by is none or guest_id is not none)

pub fn Game.side_of(self, user_id: Str) -> Side? {
  // The rules and the code both call this, so only these claims would notice a mistake in it.
  claim (result == some(:west)) == (@host_id == user_id)
  claim (result == some(:east)) == (@guest_id is some(guest_id) and guest_id == user_id)

  if @host_id == user_id { return :west }
  if @guest_id is some(guest_id) and guest_id == user_id { :east } else { none }
}

pub data GameIndexes {
  builder: store.Index<Text>,
  code: store.Index<Text>,
  rematch: store.Index<Text>,
}

pub GameIndexes is store.Indexes<Text, Game> {
  fn add_keys(edit self, _id: Text, game: Game) {
    @code.add_unique(invitation_code.plain(game.invitation_code))
    if game.rematch_of is some(earlier_id) { @rematch.add_unique(earlier_id) }
    @builder.add(game.host_id)
    if game.guest_id is some(guest_id) { @builder.add(guest_id) }
  }
}

pub type State {
  // By user id. Show these to others, and not email addresses.
  pub names: store.Table<Text, UserName> = store.Table(),
  pub games: store.Table<Text, Game, store.InMemory, GameIndexes> = store.Table(),  // by id

  // By game id. The game is each row's owner too, so it takes a seat in that game to read one.
  pub bridges: store.Table<Text, Private<Bridge>> = store.Table(),
  pub messages: store.Table<(Text, Int), Private<Message>> = store.Table(),  // and then by number
  pub plans: store.Table<Text, Private<Plan>> = store.Table(),

  // What a builder says that their partner read, by user id, game id and landmark. The user owns
  // it.
  pub notes: store.Table<(Text, Text, Text), Private<UnitCount>> = store.Table(),

  // The last tip that a builder noted, by user id and game id. The user owns it.
  pub tip_notes: store.Table<(Text, Text), Private<TipNote>> = store.Table(),
  pub spending: store.Table<Text, Spending> = store.Table(),  // by user id
}

pub State is store.Tables

pub const database = saved_state.Database<State>.new()

// Users sign in with an email address that they've shown is theirs. Their session is in a cookie.
pub const store_options: saved_state.Options = saved_state.Options {
  members: members.Options {
    token_transport: :cookie,
    names: :confirmed_emails,
    // So that an admin who leaves can be removed by another. Any admin can then demote or disable
    // the rest.
    top_role: Role.admin.rank(),
  },
  max_idempotency_keys_per_caller: allowance.daily_changes,
}

pub State is saved_state.Stored {
  keeps_members = true
  keeps_jobs = true
  staff_role = Role.staff.rank()  // The lowest rank for an export that takes `Staff`.

  // This runs after every change, whichever mutation, job or sign-up made it. If a rule is broken,
  // nothing is saved. state.tests breaks each one on purpose.
  fn rules(before: State, after: State, edit tx: saved_state.Tx) {
    State { names, games, bridges, messages, plans, notes, tip_notes, spending } = after

    only_own_name = names.all_changes(before.names, (member_id, _, _) => member_id == tx.user_id)
    tx.guard_rule(
      "only staff can set someone else's name",
      only_own_name or tx.role >= Role.staff.rank(),
    )

    is_fair_change = games.all_changes(before.games, (_, old_game, new_game) => {
      before.may_change_game(tx.user_id, old_game, new_game)
    })

    kept_seats = tx.keeps_rule("people take only free seats, and keep them", is_fair_change)
    proved require kept_seats

    is_fair_move = bridges.all_changes(before.bridges, (id, old_row, new_row) => {
      may_change_bridge(tx.user_id, games.get(id), opened(old_row, id), opened(new_row, id))
    })

    kept_bridges = tx.keeps_rule("a bridge changes only by one builder's legal move", is_fair_move)
    proved require kept_bridges

    // The page shows no reveal for an abandoned game, so a sore loser could hide the miss.
    finish_stands = games.all_changes(before.games, (id, _, new_game) => {
      new_game?.abandoned_by is none or opened(bridges.get(id), id)?.is_finished() != true
    })

    kept_finish = tx.keeps_rule("a finished game isn't abandoned", finish_stands)
    proved require kept_finish

    is_own_message = messages.all_changes(before.messages, ((id, _), old_row, new_row) => {
      old_row is none
        and opened(new_row, id) is some(message)
        and games.get(id) is some(game)
        and game.side_of(tx.user_id) == message.side
        and game.guest_id is not none
        and game.abandoned_by is none
    })

    kept_messages = tx.keeps_rule("a message is its writer's own, and stays", is_own_message)
    proved require kept_messages

    is_fair_step = plans.all_changes(before.plans, (id, old_row, new_row) => {
      opened(bridges.get(id), id)?.is_finished() == false
        and may_change_plan(tx.user_id, games.get(id), opened(old_row, id), opened(new_row, id))
    })

    kept_plans =
      tx.keeps_rule("a plan changes only by one builder's step, while they build", is_fair_step)
    proved require kept_plans

    is_own_note = notes.all_changes(before.notes, ((user_id, _, _), _, new_row) => {
      user_id == tx.user_id and (new_row is none or new_row?.owner == user_id)
    })

    is_own_tip_note = tip_notes.all_changes(before.tip_notes, ((user_id, _), _, new_row) => {
      user_id == tx.user_id and (new_row is none or new_row?.owner == user_id)
    })

    kept_notes =
      tx.keeps_rule("only its owner writes in a notebook", is_own_note and is_own_tip_note)
    proved require kept_notes

    spent_before = allowance.spent_today(before.spending.get(tx.user_id), tx.now)
    spent = allowance.spent_today(spending.get(tx.user_id), tx.now)
    added = games.total_change(before.games, _ => allowance.game_cost)
      + messages.total_change(before.messages, row => cost_of(row))
    is_paid_for = added <= spent - spent_before
      and spending.all_changes(before.spending, (user_id, _, _) => {
        user_id == tx.user_id and spent_before < spent <= allowance.daily_limit
      })

    kept_allowance =
      tx.keeps_rule("games and messages come out of the day's allowance", is_paid_for)
    proved require kept_allowance
  }
}

// A game is none before it's hosted, and after it's canceled.
fn State.may_change_game(self, user_id: Str, old_game: Game?, new_game: Game?) -> Bool {
  // Nobody loses their seat in a game that has begun, and a stranger can't touch that game at all.
  claim if result and old_game is some(was) and was.guest_id is some(guest_id) {
    (user_id == was.host_id or user_id == guest_id)
      and new_game is some(now)
      and now.host_id == was.host_id
      and now.guest_id == was.guest_id
  }

  match (old_game, new_game) {
    (none, none) => true
    (none, some(hosted)) => hosted.host_id == user_id and @may_seat_guest(hosted)
    (some(canceled), none) => canceled.host_id == user_id and canceled.guest_id is none
    (some(was), some(now)) => now
        == Game { ..was, guest_id: now.guest_id, abandoned_by: now.abandoned_by }
      and now.guest_id == (was.guest_id else user_id)
      and now.side_of(user_id) is some(side)
      and was.abandoned_by is none
      and (now.abandoned_by else side) == side
  }
}

// A new game's second seat is free, unless it's a rematch between the same two people.
fn State.may_seat_guest(self, hosted: Game) -> Bool {
  guest_id = hosted.guest_id else return true
  hosted.rematch_of is some(earlier_id)
    and @games.get(earlier_id) is some(earlier)
    and earlier.side_of(hosted.host_id) is not none
    and earlier.side_of(guest_id) is not none
}

// `game` is as the change leaves it.
fn may_change_bridge(user_id: Str, game: Game?, old_bridge: Bridge?, new_bridge: Bridge?) -> Bool {
  current = game else return new_bridge is none
  side = current.side_of(user_id) else return false
  now = new_bridge else return false
  was = old_bridge else return now.is_fresh(current.spans)
  current.guest_id is not none and current.abandoned_by is none and now.follows(was, side)
}

fn may_change_plan(user_id: Str, game: Game?, old_plan: Plan?, new_plan: Plan?) -> Bool {
  current = game else return false
  side = current.side_of(user_id) else return false
  now = new_plan else return false
  current.guest_id is not none
    and current.abandoned_by is none
    and now.follows(old_plan else Plan {}, side)
}

fn cost_of(row: Private<Message>) -> Int {
  allowance.message_cost((opened(row, row.owner) else panic("its owner can read it")).text)
}

fn opened<T: Copy + Owned>(row: Private<T>?, owner: Str) -> T? {
  stored = try row
  copy try stored.read(private_rows.read_as(owner))
}
