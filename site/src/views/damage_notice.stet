// A warning that the page isn't showing all that was saved, before playing on replaces it.
import ../office

pub view DamageNotice() {
  live shown = office.year.columns.size
  live saved = office.game.drafts.size

  if office.is_save_unreadable {
    <p class="damage" role="alert">
      "Your saved year couldn’t be read, so this is a fresh one. Playing on will replace it."
    </p>
  } else if @shown < @saved {
    <p class="damage" role="alert">
      "Your saved year has {@saved.with_noun("column", "columns")}, but {@saved - @shown} couldn’t be opened. "
      "The next column will replace what’s missing."
    </p>
  }
}
