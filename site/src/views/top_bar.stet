import icons { Icon }
import ../draft
import ../exporting
import ./file_menu { FileMenu }
import ./theme_picker { ThemePicker }

pub view TopBar() {
  <header>
    <span class="stamp"><Icon name={icons.mail}/></span>
    <hgroup>
      <h1>"Pennypost"</h1>
      <p class="wide-only">"Newsletters that arrive in one piece"</p>
    </hgroup>
    <button
      class="ghost icon"
      aria-label="Undo"
      data-tip="Undo"
      disabled={not draft.can_undo}
      on.click={draft.undo_step()}
    >
      <Icon name={icons.undo_2}/>
    </button>
    <button
      class="ghost icon"
      aria-label="Redo"
      data-tip="Redo"
      disabled={not draft.can_redo}
      on.click={draft.redo_step()}
    >
      <Icon name={icons.redo_2}/>
    </button>
    <ThemePicker/>
    <FileMenu/>
    <div class="copiers">
      <button on.click={exporting.copy_out(:plain)}>
        <Icon name={icons.file_text}/>"Copy plain text"
      </button>
      <button class="primary" on.click={exporting.copy_out(:html)}>
        <Icon name={icons.code}/>"Copy HTML"
      </button>
    </div>
  </header>
}
