// The buttons that act on the whole plan.
import icons { Icon }
import uploads
import widgets/menus
import ../rules/examples { Example }
import ../state/commands
import ../state/edits
import ../state/files
import ../state/saved

pub view Toolbar() {
  <div class="toolbar">
    <menus.Menu>
      view label() { "Examples"<Icon name={icons.chevron_down}/> }
      for example in Example.all {
        <menus.MenuItem aria-label={example.title} on.click={files.open_example(example)}>
          <span class="example"><b>{example.title}</b><small>{example.summary}</small></span>
        </menus.MenuItem>
      }
    </menus.Menu>
    <button
      class="ghost icon"
      aria-label="Undo"
      data-tip="Undo"
      disabled={not saved.can_undo}
      on.click={edits.undo()}
    >
      <Icon name={icons.undo_2}/>
    </button>
    <button
      class="ghost icon"
      aria-label="Redo"
      data-tip="Redo"
      disabled={not saved.can_redo}
      on.click={edits.redo()}
    >
      <Icon name={icons.redo_2}/>
    </button>
    <uploads.FileButton
      class="ghost icon"
      aria-label="Open a plan"
      data-tip="Open a plan"
      accept=".json"
      multiple={false}
      on.files={for file in value { files.open_file(file) }}
    >
      <Icon name={icons.folder_open}/>
    </uploads.FileButton>
    <button
      class="ghost icon"
      aria-label="Download the plan"
      data-tip="Download the plan"
      on.click={files.download()}
    >
      <Icon name={icons.download}/>
    </button>
    <button
      class="ghost icon"
      aria-label="Help"
      data-tip="Help"
      on.click={commands.show_help(true)}
    >
      <Icon name={icons.circle_question_mark}/>
    </button>
  </div>
}
