// What a host sees while the other bank is empty.
import browser
import icons { Icon }
import router
import widgets/dialog
import widgets/toasts
import ../../src/lobby
import ../../src/playing { Board }

pub view InvitePanel(board: Board) {
  var origin = ""
  live link = "{@origin}/join/{board.invitation_code}"

  // The server draws this screen first, and only a browser knows the site's address.
  task find_origin { @origin = window.origin }

  action copy_link() {
    skip if running

    if await Clipboard.write(@link) {
      toasts.show("The link is copied. Send it to a friend.", kind: :success)
    } else {
      toasts.show("This browser wouldn't copy it. Select the link and copy it.", kind: :warning)
    }
  }

  action cancel() {
    skip if running

    detail = "Its invitation will stop working."
    if await dialog.confirm(
      "Cancel this game?",
      detail: detail,
      accept: "Cancel it",
      decline: "Keep it",
    ) {
      await Server.lobby.cancel(board.id)
      router.replace("/")
    }
  }

  <section class="card stack invite">
    <h2>"Invite a friend"</h2>
    <p>"The game begins as soon as someone takes the east bank. Send them this link."</p>
    <input aria-label="Invitation link" readonly value={@link}/>
    <button class="primary" on.click={copy_link()}><Icon name={icons.link}/>"Copy the link"</button>
    <p class="muted">"Or read out this code, for them to type in."</p>
    <p class="code">{board.invitation_code}</p>
    <button class="ghost small" on.click={cancel()}>"Cancel this game"</button>
  </section>
}
