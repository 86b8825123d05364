// A builder's private notebook, which turns pairs of readings into what the conversion could be.
import widgets/toasts
import ../../share/conversion
import ../../share/conversion { Pair }
import ../../share/phrase { Subject }
import ../../share/sight { Sight }
import ../../share/terms { Landmark, UnitCount }
import ../../src/notebook
import ../../src/notebook { Note }
import ./conversion_list { ConversionList }

pub view NotebookPanel(id: Text, sight: Sight, partner: Str, notes: [Note], tip_note: UnitCount?) {
  live pairs = sight.readings.filter_map(reading => Pair {
    mine: try UnitCount.of(reading.height),
    theirs: try heard(notes, reading.landmark),
  })

  live partners_tip = heard_tip(id, sight.round(), tip_note)

  fn fill_in() {
    unsent = await Server.notebook.fill_in(id, sight.round())
    if not unsent.is_empty() {
      toasts.show("{partner} hasn't sent {unsent.map(describe).join(" or ")} yet.")
    }
  }

  <section class="card stack notebook">
    <header><h2>"Notebook"</h2><span class="badge">"Only you see this"</span></header>
    if sight.readings.is_empty() {
      <p class="muted">
        "Take a survey, and ask {partner} what they read. Note it here, and you'll see how your two units compare."
      </p>
    }
    <button class="fill-in" on.click={await fill_in()}>"Fill in {partner}'s numbers"</button>
    for reading in sight.readings key reading.landmark {
      <NoteField
        label="{partner}'s {reading.landmark.name} reading"
        saved={heard(notes, reading.landmark)}
        on.write={Server.notebook.write(reading.landmark, id, value)}
      />
    }
    <NoteField
      key={sight.round()}
      label="{partner}'s tip in round {sight.round()}"
      saved={@partners_tip}
      on.write={Server.notebook.write_tip(id, sight.round(), value)}
    />
    if not @pairs.is_empty() {
      <Workings
        id={id}
        sight={sight}
        partner={partner}
        pairs={@pairs}
        partners_tip={@partners_tip}
      />
    }
  </section>
}

fn describe(subject: Subject) -> Text {
  match subject {
    :tip => "this round's height"
    :reading(landmark) => "their {landmark.name} reading"
  }
}

// A note shows as soon as it's typed, while it's still being saved. `pending_for` goes by a call's
// first argument, which is why `write` takes the landmark first.
fn heard(notes: [Note], landmark: Landmark) -> UnitCount? {
  if Server.notebook.write.pending_for(landmark) is some(call) { return call.heard }
  notes.first_where(note => note.landmark == landmark)?.heard
}

fn heard_tip(id: Text, round: Int, saved: UnitCount?) -> UnitCount? {
  if Server.notebook.write_tip.pending_for(id) is some(call) and call.round == round {
    return call.heard
  }

  saved
}

view NoteField(label: Str, saved: UnitCount?, on.write: UnitCount?) {
  // Text that isn't a height makes this none, which rubs the note out.
  var typed = saved

  // The range is worked out from the note, which can also change on another device, or go back if a
  // save fails.
  task show_the_note {
    restart on saved

    @typed = saved
  }

  <label>
    <span>{label}</span>
    <input type="number" min="1" max="9999" value={edit @typed} on.input={on.write(@typed)}/>
  </label>
}

// All that follows from the noted readings.
view Workings(id: Text, sight: Sight, partner: Str, pairs: [Pair], partners_tip: UnitCount?) {
  // The converter goes while the readings contradict each other, so its number is kept here.
  var to_convert = ""

  if conversion.convert(pairs, 1) is some(one_unit) {
    <p class="answer">
      "1 {sight.partner_unit_name.one} is " <b>{one_unit.text()}</b> " {sight.half.unit_name.many}."
    </p>
    <Converter typed={edit @to_convert} sight={sight} pairs={pairs}/>
    <ConversionList
      id={id}
      sight={sight}
      partner={partner}
      pairs={pairs}
      partners_tip={partners_tip}
    />
  } else {
    <p class="alert warning">
      "Those two readings can't both be right. Check them with {partner}."
    </p>
  }
}

view Converter(edit typed: Text, sight: Sight, pairs: [Pair]) {
  live count = parse_count(@typed)

  <label>
    <span>"Convert from {sight.partner_unit_name.many}"</span>
    // This has nothing to save, and the page never warns of losing what's in a search field.
    <input type="search" inputmode="numeric" autocomplete="off" value={edit @typed}/>
  </label>
  if @count is some(count) and conversion.convert(pairs, count) is some(range) {
    <p class="answer">"That's " <b>{range.text()}</b> " {sight.half.unit_name.many}."</p>
  } else if @count is none and not @typed.is_blank() {
    <p class="muted">"Enter a whole number from 1 to 9,999."</p>
  }
}

fn parse_count(typed: Str) -> UnitCount? { UnitCount.of(try typed.trim().to_int()) }
