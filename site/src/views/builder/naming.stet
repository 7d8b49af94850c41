// The dialog that asks for a beach's name and its spare moves, and keeps it.
import widgets/dialog
import ../../challenge { SpareMoves, most_spare_moves, usual_spare_moves }
import ../../opening
import ../../progress
import ../../rating { Rated }
import ../../shelf { Name }

pub view Naming(rated: Rated, on.close) {
  var typed = ""
  var spare_moves: SpareMoves = usual_spare_moves
  var is_refused = false
  live chosen = rated.with_spare_moves(@spare_moves)
  live already_kept = progress.find_own(@chosen.challenge)

  fn keep() {
    @is_refused = Name.of(@typed) is none
    name = Name.of(@typed) else return
    on.close()
    opening.keep_draft(name, @chosen)
  }

  <dialog.Dialog aria-label="Keep this beach" on.close={on.close()}>
    <form on.submit={keep()}>
      <h2>"Keep this beach"</h2>
      <label>
        "Name"
        <input autofocus autocomplete="off" aria-invalid={@is_refused} value={edit @typed}/>
      </label>
      if @is_refused {
        <p class="danger" role="alert">"A name needs 1 to 24 characters, not all spaces."</p>
      }
      <label>
        "Spare moves"
        <select value={edit @spare_moves}>
          for count in 0..=most_spare_moves { <option value="{count}">"{count}"</option> }
        </select>
      </label>
      // This comes and goes with the choice, so a screen reader has to be told.
      <div aria-live="polite">
        if @already_kept is some(kept) {
          <p>"You already have it, as " <bdi>{kept.name}</bdi>", so this only renames it."</p>
        }
      </div>
      <footer>
        <button type="button" on.click={on.close()}>"Cancel"</button>
        <button class="primary">"Keep it"</button>
      </footer>
    </form>
  </dialog.Dialog>
}
