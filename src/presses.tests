// A button that answers something can be pressed just as the partner changes that thing. These try
// each such button, at each moment of its press.
import test_tabs
import server/scenarios { wait }
import ./account { joined }
import ./main { play }
import ./planning
import ./playing
import ./scenes/games { agree_on, begin_known_game, ends_at, play_round }
import ./scenes/screens { open_on_phone }

with scenarios

table Button      | label: Str {
  survey_it       | "Survey it"
  agree_to_survey | "Agree: survey the tower"
  agree_to_target | "Agree"
  drop_target     | "Drop the target"
}

type Change = replaced | withdrawn

// When the partner's change comes.
type Timing = before_a_click | before_a_tap | while_held | on_the_way

test "a press changes nothing if what it answered has been replaced or withdrawn" with test_tabs {
  set_time_limit(2m)
  (button, change, timing) = (each(Button.all), each(Change.all), each(Timing.all))
  play(() => {
    (ann, bo) = (joined("ann"), joined("bo"))
    (id, first, second) = (begin_known_game(ann, bo), ends_at(56, 40), ends_at(57, 38))
    play_round(ann, bo, id, 0, 0)
    (replacing, withdrawing) = match button {
      :survey_it | :agree_to_survey => {
        bo.send(Server.playing.survey(id, 3, :tower))
        (Server.playing.survey(id, 3, :willow), Server.playing.withdraw_suggestion(id, 3))
      }
      :agree_to_target => {
        bo.send(Server.planning.propose(id, first))
        (Server.planning.propose(id, second), Server.planning.withdraw(id, first))
      }
      :drop_target => {
        agree_on(ann, bo, id, first)
        ann.send(Server.planning.propose(id, second))
        (Server.planning.agree(id, second), Server.planning.drop_target(id, first))
      }
    }

    tab = if timing is :before_a_tap { open_on_phone(ann, id) } else { ann.open_tab("/games/{id}") }
    if timing is not :before_a_tap { tab.hover(button.label) }
    wait(2s)
    if timing is :while_held { tab.pointer_down() }
    if timing is :on_the_way {
      tab.set_network(:late_request(1s))
      tab.click(button.label)
    }

    bo.send(if change is :replaced { replacing } else { withdrawing })
    as_bo_left_it = bo.send(Server.playing.board(id))
    wait(200ms)
    if timing is :before_a_click { tab.pointer_down() }
    if timing is :before_a_click | :while_held { tab.pointer_up() }
    if timing is :before_a_tap and tab.is_visible(button.label) { tab.tap(button.label) }

    wait(5s)
    board = bo.send(Server.playing.board(id))
    expect board.sight == as_bo_left_it.sight and board.plan == as_bo_left_it.plan
  })
}
