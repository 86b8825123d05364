import test_tabs { css }
import server/scenarios { anonymous, kill, start }
import ./account { joined }
import ./main { play }

with scenarios

test "a host chooses the spans, and only they see the game" with test_tabs {
  play(() => {
    tab = joined("ann").open_tab("/")
    tab.click("7 spans")
    tab.click("Deal a game")
    expect tab.texts(css("main li")) == ["7 spans each"]
    expect joined("bo").send(Server.lobby.games()).is_empty()
    expect anonymous().send(Server.lobby.games()) fails e and e.kind is :signed_out
  })
}

test "a game is dealt once, even if the call is sent again after the server is killed" {
  play(() => {
    ann = joined("ann")
    same_call = ann.with_header("idempotency-key", "k1")
    id = same_call.send(Server.lobby.host(5))
    kill()
    start([])
    expect same_call.send(Server.lobby.host(5)) == id
    expect ann.send(Server.lobby.games()).size == 1
  })
}
