import icons { Icon }
import widgets/dialog

// A dialog with a heading, and a button that closes it.
pub view Notice(heading: Str, on.close, children: view(), ...dialog) {
  <dialog.Dialog aria-label={heading} on.close={on.close()} ...>
    <header>
      <h2>{heading}</h2>
      <button class="ghost icon" aria-label="Close" on.click={on.close()}>
        <Icon name={icons.x}/>
      </button>
    </header>
    children()
  </dialog.Dialog>
}
