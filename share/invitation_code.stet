// The code that lets someone take a game's second seat. It's short enough to read out.

// These leave out I, 1, O and 0, which are easily mistaken for each other.
const alphabet = "ABCDEFGHJKLMNPQRSTUVWXYZ23456789"

// Returns a code such as "K7QM-2X9D".
pub fn draw() -> Text { "{draw_group()}-{draw_group()}" }

fn draw_group() -> Text {
  var group = ""
  for byte in Random.bytes(4) { group.push(alphabet[Int(byte) % alphabet.size]) }
  group
}

// A phone may turn a hyphen into an en dash or an em dash, and a space into a no-break one.
const separators: [Str] = ["-", "\u{2013}", "\u{2014}", " ", "\u{a0}"]

// Returns what a code is looked up by. Case and separators don't matter, and a whole invitation
// link will do too, even with a closing slash, a query or a # part.
pub fn plain(typed: Str) -> Text {
  var address = Text(typed.cut('#').0.cut('?').0)
  for separator in separators { address = address.replace(separator, "") }
  path = address.trim().strip_suffix("/") else address
  (path.cut_last('/').1 else path).trim().upper_ascii()
}

test plain {
  "K7QM-2X9D"                           => "K7QM2X9D"
  " k7qm 2x9d "                         => "K7QM2X9D"
  "https://app.example/join/K7QM-2X9D"  => "K7QM2X9D"
  "https://app.example/join/K7QM-2X9D/" => "K7QM2X9D"
  "https://app.example/join/K7QM-2X9E?x=/K7QM-2X9D" => "K7QM2X9E"
  ""                                    => ""
}

test "a code is found however it's joined, and whatever a link puts around it" (
  query: Text,
  fragment: Text,
) {
  for joiner in ["-", "", " ", "–", "—", "\u{a0}", " – "] {
    for start in ["", "\u{a0}", "app.example/join/", " https://app.example/join/"] {
      for slash in ["", "/"] {
        for end in ["", "\n", "\u{a0}", "?{query}", "#{fragment}", "?{query}/a#{fragment}/b?c"] {
          expect plain("{start}k7QM{joiner}2X9d{slash}{end}") == "K7QM2X9D"
        }
      }
    }
  }
}

// A code is all that keeps a stranger out of the free seat.
test "each of a code's eight places can have any of 32 characters" {
  codes = List.filled_by(2_000, _ => plain(draw()))
  expect Set.of(codes).size == codes.size and codes.all(code => code.size == 8)
  for place in 0..8 { expect Set.of(codes.map(code => code[place])).size == 32 }
}
