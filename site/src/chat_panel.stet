// The builders' conversation.
import icons { Icon }
import ../../share/phrase { Subject }
import ../../share/sight { Sight }
import ../../src/chat
import ../../src/chat { Message, MessageText }

pub view ChatPanel(
  id: Text,
  sight: Sight,
  partner: Str,
  messages: [Message],
  is_open: Bool = true,
) {
  // This goes up with each message that's sent from here, to scroll the log to its end.
  var sent = 0

  fn send(text: MessageText) {
    await Server.chat.send(id, text)
    @sent += 1
  }

  fn send_height() {
    await Server.chat.send_height(id, sight.round())
    @sent += 1
  }

  <section class="card chat">
    <h2>"Across the gorge"</h2>
    <div class="log" role="log" aria-label="Messages" tabindex="0" follow={@sent}>
      if messages.is_empty() and not is_open {
        <p class="hint">"Nothing was said."</p>
      } else if messages.is_empty() and sight.is_finished() {
        <p class="hint">"The bridge is finished, but you can still talk it over."</p>
      } else if messages.is_empty() {
        <p class="hint">
          "{partner} can't see your half or your numbers, but you can say whatever you like."
        </p>
      }
      for index, message in messages key message.number {
        if index == 0 or messages[index - 1].round != message.round {
          <h3>
            if message.round > sight.spans { "After the finish" } else { "Round {message.round}" }
          </h3>
        }
        is_own = message.side == sight.side
        <p class="message {message.side.name}" class.own={is_own}>
          <span class="sr-only">
            if is_own { "You: " } else { "{partner}: " }
          </span>
          {message.text}
        </p>
      }
    </div>
    if is_open and not sight.is_finished() {
      <div class="phrases">
        <button class="small" on.click={await send_height()}>"Send my height"</button>
        for reading in sight.readings key reading.landmark {
          text = Subject.reading(reading.landmark).sentence(sight.half.unit_name, reading.height)
          <button class="small" on.click={await send(text)}>
            "Send {reading.landmark.name} reading"
          </button>
        }
      </div>
    }
    if is_open {
      <MessageForm partner={partner} on.send={await send(value)}/>
    }
  </section>
}

view MessageForm(partner: Str, on.send: MessageText) {
  fn submit(text: MessageText) { await on.send(text) }

  <form
    on.submit={
      await submit(form)
      form.reset()
    }
  >
    <div>
      <input
        name="text"
        aria-label="Message"
        placeholder="Message {partner}"
        autocomplete="off"
        required
      />
    </div>
    <button class="icon" aria-label="Send"><Icon name={icons.send_horizontal}/></button>
  </form>
}
