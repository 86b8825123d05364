// All that's saved is held in memory, and nothing deletes a game that has begun.
import server/scenarios { TestClient }
import ./account { joined }
import ./chat
import ./chat { MessageText }
import ./lobby
import ./lobby { begin, code_of }
import ./main { play }

with scenarios

// It's 2,000 bytes.
fn largest_message() -> MessageText { MessageText.of("🌉".repeat(500)) else panic("it fits") }

// Returns how many were saved before one was refused.
fn flood_with_messages(writer: TestClient, id: Str) -> Int {
  for count in 0..1_000 {
    writer.send(Server.chat.send(id, largest_message())) catch _ { return count }
  }

  1_000
}

test "one account can't fill the server with messages" {
  set_time_limit(2m)
  play(() => {
    mal = joined("mal")
    expect flood_with_messages(mal, begin(mal, joined("bo"))) <= 500
  })
}

test "one account can't fill the server with games, even if another joins them all" {
  set_time_limit(2m)
  play(() => {
    (mal, helper) = (joined("mal"), joined("bo"))
    for _ in 0..600 {
      id = mal.send(Server.lobby.host(3)) catch _ { break }
      _ = helper.send(Server.lobby.join(code_of(mal, id)))
    }

    expect mal.send(Server.lobby.games()).size <= 500
  })
}
