// A question can stay open while another tab plays on, and a yes is only about what was asked.
import widgets/dialog
import widgets/toasts
import ../office

// Returns true if the answer is yes, and the game is still as it was when the question was put.
pub fn ask(
  title: Str,
  detail: Str,
  accept: Str,
  decline: Str,
  is_destructive: Bool = false,
) -> Bool {
  claim if result { dialog.confirm returned true }
  claim if result { office.game == old office.game }

  asked_about = copy office.game
  if not await dialog.confirm(
    title,
    detail: detail,
    accept: accept,
    decline: decline,
    is_destructive: is_destructive,
  ) {
    return false
  }

  if office.game == asked_about { return true }

  toasts.show("The game has moved on in another tab, so nothing was done.")
  false
}
