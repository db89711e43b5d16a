// The frame that the scorecard and the help share.
import icons { Icon }
import widgets/dialog
import ../state/sheets

pub view Notice(label: Str, eyebrow: Str, title: Str, children: view()) {
  <dialog.Dialog class="notice" aria-label={label} on.close={sheets.close()}>
    <header>
      <hgroup><p class="eyebrow">{eyebrow}</p><h2>{title}</h2></hgroup>
      <button class="ghost icon" aria-label="Close" on.click={sheets.close()}>
        <Icon name={icons.x}/>
      </button>
    </header>
    children()
  </dialog.Dialog>
}
