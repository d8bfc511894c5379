// The dialog that a story, the takings, the week or the help is shown in.
import widgets/dialog
import ../game

pub view OverlayDialog(label: Str, children: view(), is_broad: Bool = false) {
  // The browser scrolls to whatever has the focus, which may be a button at the very end.
  task start_at_top { Window.scroll("overlay", 0, 0) }

  <dialog.Dialog
    id="overlay"
    class.broad={is_broad}
    aria-label={label}
    on.close={game.close_overlay()}
  >
    children()
  </dialog.Dialog>
}
