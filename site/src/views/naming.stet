// The dialog that asks for a beach's name, and keeps it.
import widgets/dialog
import ../challenge { Challenge, usual_spare_moves }
import ../opening
import ../progress
import ../rating { Rated }
import ../shelf { Name }

pub view Naming(rated: Rated, on.close) {
  var typed = ""
  var is_refused = false

  fn keep() {
    @is_refused = Name.of(@typed) is none
    name = Name.of(@typed) else return
    on.close()
    opening.keep(name, rated, usual_spare_moves)
  }

  <dialog.Dialog aria-label="Keep this beach" on.close={on.close()}>
    <form on.submit={keep()}>
      <h2>"Keep this beach"</h2>
      if progress.find_own(Challenge { design: copy rated.design, spare_moves: usual_spare_moves })
          is some(kept) {
        <p>"You already have it, as " <bdi>{kept.name}</bdi>", so this only renames it."</p>
      }
      <label>
        "Name"
        <input autofocus autocomplete="off" aria-invalid={@is_refused} value={edit @typed}/>
      </label>
      if @is_refused {
        <p class="danger" role="alert">"A name needs 1 to 24 characters, not all spaces."</p>
      }
      <footer>
        <button type="button" on.click={on.close()}>"Cancel"</button>
        <button class="primary">"Keep it"</button>
      </footer>
    </form>
  </dialog.Dialog>
}
