// These play one game with two different deals, which look the same to one builder. They find every
// route by themselves, so they also cover one that's added later, and that secrecy.stet doesn't
// list.
import random
import server/scenarios { Reply, TestClient, anonymous }
import server/two_worlds
import ../share/terms { Landmark, Side }
import ./account { joined, signed_in }
import ./chat
import ./deal
import ./deal { Deal }
import ./lobby
import ./main { play }
import ./people { invited }
import ./notebook
import ./scenes/every_route { try_everything }
import ./scenes/games { code_of, play_round, take_survey }

// Random numbers that are noted down, so that a server can be given the same ones.
shared type Dice { rng: random.Rng, rolls: List<Int> = [] }

Dice is Random {
  fn below(edit self, n: Int) -> Int {
    roll = @rng.below(n)
    @rolls.push(roll)
    roll
  }

  fn bytes(edit self, n: Int) -> List<u8> { @rng.bytes(n) }
}

data Rigged { deal: Deal, rolls: List<Int> }

fn rigged(seed: Int) -> Rigged {
  with Random = Dice { rng: random.new(seed) } {
    dealt = deal.draw(3)
    Rigged { deal: dealt, rolls: copy Random.rolls }
  }
}

fn host_rigged(host: TestClient, game: Rigged) -> Reply {
  for roll in game.rolls { Random.below.answer_next(roll) }
  host.post_call(Server.lobby.host(3))
}

// The landmarks that these games survey.
const surveyed: [Landmark] = [:willow, :mill]

fn own_numbers(dealt: Deal, side: Side) -> List<Int> {
  [Int(dealt.west.unit_name), Int(dealt.east.unit_name), dealt.bank(side).height]
    + surveyed.map(landmark => dealt.reading(side, landmark))
}

// The last three would give a builder only a direction, which is a leak too.
fn secrets(dealt: Deal, side: Side) -> List<Int> {
  (own, partners) = (dealt.bank(side), dealt.bank(side.other()))
  [own.unit, own.meeting, own.meeting * own.unit, partners.unit, partners.height, partners.meeting]
    + Landmark.all.map(landmark => Int(dealt.true_height(landmark)))
    + Landmark.all.map(landmark => dealt.reading(side.other(), landmark))
    + [dealt.reading(side, :tower), dealt.reading(side, :crag)]
    + [own.unit < partners.unit, own.height < partners.height, own.height < own.meeting].map(
      it => if it { 1 } else { 0 }
    )
}

// Two deals that give this builder the same numbers, and differ in every secret.
fn look_alikes(side: Side) -> (Rigged, Rigged) {
  var seen = Map<List<Int>, List<Rigged>>()
  for seed in 0..100_000 {
    game = rigged(seed)
    edit alike = seen.get_or_insert(own_numbers(game.deal, side), [])
    for earlier in alike {
      (those, these) = (secrets(earlier.deal, side), secrets(game.deal, side))
      if List.filled_by(these.size, i => those[i] != these[i]).all(it => it) {
        return (copy earlier, game)
      }
    }

    alike.push(game)
  }

  panic("a builder's own numbers always give some secret away")
}

type Stage = invited | begun | first_round | last_round | abandoned

test "no route tells a builder anything of the deal but their own numbers" with scenarios {
  set_time_limit(5m)
  (side, stage) = each(
    (Side.east, Stage.invited),
    (:west, :begun),
    (:east, :begun),
    (:west, :first_round),
    (:east, :first_round),
    (:west, :last_round),
    (:east, :last_round),
    (:west, :abandoned),
  )

  (first, second) = look_alikes(side)
  two_worlds.run(play, worlds => {
    (west, east) = (joined("ann"), invited("bo").0)
    (builder, partner) = if side is :west { (copy west, copy east) } else { (copy east, copy west) }
    _ = try_everything(partner, builder)
    id = worlds
      .secretly_either(
        owner: partner,
        outsiders: [copy builder],
        () => host_rigged(west, first),
        () => host_rigged(west, second),
      )
      .text_at("")
    code = code_of(west, id)
    _ = east.send(Server.lobby.invitation(code))
    if stage is :invited { return }
    _ = east.send(Server.lobby.join(code))
    if stage is :begun { return }

    // The partner moves first, so that the builder's next call takes a survey or builds a round.
    if stage is :first_round {
      partner.send(Server.playing.survey(id, 1, :mill))
      return partner.send(Server.playing.place(id, 1, 2))
    }

    for landmark in surveyed {
      take_survey(partner, builder, id, landmark)
      play_round(west, east, id, 1, -2)
    }

    builder.send(Server.notebook.write(:mill, id, first.deal.reading(side.other(), :mill)))
    true_tip = first.deal.bank(side.other()).height + if side is :west { -4 } else { 2 }
    builder.send(Server.notebook.write_tip(id, 3, UnitCount.of(true_tip)))

    // The partner has sent only their tip, which is true of just one of the deals.
    unit_name = first.deal.bank(side.other()).unit_name
    partner.send(Server.chat.send(id, "My tip is at {unit_name.amount(true_tip)}."))
    _ = builder.send(Server.notebook.fill_in(id, 3))
    builder.send(Server.playing.place(id, 3, 0))
    if stage is :abandoned { partner.send(Server.playing.abandon(id)) }
  })
}

test "not even an admin can tell anything of someone else's deal" with scenarios {
  set_time_limit(5m)
  (first, second) = (rigged(1), rigged(2))
  two_worlds.run(play, worlds => {
    (ann, bo, admin) = (joined("ann"), invited("bo").0, signed_in("admin"))
    _ = try_everything(ann, admin)
    id = worlds
      .secretly_either(
        owner: ann,
        outsiders: [admin, anonymous()],
        () => host_rigged(ann, first),
        () => host_rigged(ann, second),
      )
      .text_at("")

    // A finish reveals the deal only to the game's builders.
    _ = bo.send(Server.lobby.join(code_of(ann, id)))
    for _ in 0..3 { play_round(ann, bo, id, 1, -2) }
  })
}
