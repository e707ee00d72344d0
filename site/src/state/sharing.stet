// Links that hold a whole design after their #.
import browser
import router
import widgets/dialog
import widgets/toasts
import ../rules/design { Design }
import ../rules/songbook { Piece }
import ./workshop

pub action copy_link() {
  skip if running

  link = "{window.origin}{window.location.pathname}#{workshop.design.code()}"
  if await Clipboard.write(link) {
    toasts.show("Copied a link to this tune and its floor.", kind: :success)
  } else {
    toasts.show("This browser wouldn't copy the link.", kind: :error)
  }
}

task open_link {
  restart on router.fragment()

  code = router.fragment()
  if code.is_empty() { return }

  // Otherwise the page's first drawing and the link's plan would be one long stall.
  await sleep(0ms)
  if Design.from_code(code) is some(shared) {
    await receive(shared)
  } else {
    toasts.show("That link is damaged, so it wasn't opened.", kind: :error)
  }

  // Otherwise a reload would open it again, over any changes.
  router.replace("#")
}

fn receive(shared: Design) {
  own = workshop.draft_of(:own)
  if own != shared and own != Piece.own.original() {
    is_agreed = await dialog.confirm(
      "Open this shared tune?",
      detail: "It will replace what you have under Your tune.",
      accept: "Open it",
      decline: "Keep mine",
    )
    if not is_agreed { return }
  }

  workshop.open(:own)
  workshop.change(design => design = shared)
}
