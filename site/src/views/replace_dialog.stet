import widgets/dialog
import ../replacing
import ../studio

pub view ReplaceDialog() {
  if not replacing.is_asking { return }

  <dialog.AlertDialog
    class="confirm"
    aria-labelledby="replace-title"
    aria-describedby="replace-detail"
    on.close={replacing.answer(:cancel)}
  >
    <h2 id="replace-title">"Replace {studio.title}?"</h2>
    <p id="replace-detail">
      "It has changes that aren't on the shortlist. Undo can bring them back, but only until the page is reloaded or there's work in another tab."
    </p>
    <div class="confirm-buttons">
      if studio.accepted is not none {
        <button class="primary" on.click={replacing.answer(:keep_and_replace)}>
          "Keep and replace"
        </button>
      }
      <button on.click={replacing.answer(:replace)}>"Replace"</button>
      <button autofocus on.click={replacing.answer(:cancel)}>"Cancel"</button>
    </div>
  </dialog.AlertDialog>
}
