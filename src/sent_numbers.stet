// Finds the numbers that a builder's partner has sent them in the chat, for filling in.
import ../share/phrase { Subject }
import ../share/sight { Sight }
import ../share/terms { UnitCount }
import ./chat { Message }

// The last height that the partner gave for their tip in this round, or for a landmark since the
// round of its survey.
pub fn last_sent(messages: [Message], sight: Sight, subject: Subject) -> UnitCount? {
  first_round = match subject {
    :tip => sight.round()
    :reading(landmark) => try sight.readings.first_where(it => it.landmark == landmark)?.round
  }

  last_sent_since(first_round, messages, sight, subject)
}

fn last_sent_since(
  first_round: Int,
  messages: [Message],
  sight: Sight,
  subject: Subject,
) -> UnitCount? {
  // The partner said just that, and has given no other height for it since.
  claim match result {
    some(height) => any i, message in messages {
      message.side != sight.side
        and message.round >= first_round
        and message.text == subject.sentence(sight.partner_unit_name, height)
        and every j in i + 1..messages.size { not gives(messages[j], sight, subject, first_round) }
    }
    none => every message in messages { not gives(message, sight, subject, first_round) }
  }

  for message in reverse messages {
    if message.side == sight.side or message.round < first_round { continue }
    if subject.height_in(sight.partner_unit_name, message.text) is some(height) { return height }
  }

  none
}

spec fn gives(message: Message, sight: Sight, subject: Subject, first_round: Int) -> Bool {
  message.side != sight.side
    and message.round >= first_round
    and subject.height_in(sight.partner_unit_name, message.text) is not none
}
