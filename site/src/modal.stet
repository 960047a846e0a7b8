// The frame of each of the page's dialogs.
import icons { Icon }
import widgets/dialog { Dialog }
import ./focus

// Only one is ever open. A key event never leaves a dialog, so this has to note keys for itself.
pub view Modal(title: Str, on.close, children: view(), ...Dialog) {
  <Dialog aria-labelledby="modal-title" on.close={on.close()} on.keydown={focus.note_key()} ...>
    <header>
      <h2 id="modal-title">{title}</h2>
      <button class="ghost icon" aria-label="Close" on.click={on.close()}>
        <Icon name={icons.x}/>
      </button>
    </header>
    children()
  </Dialog>
}
