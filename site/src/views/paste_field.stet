// A field for a file's text, which can be pasted, chosen or dropped.
import icons { Icon }
import uploads
import extra/code_view
import widgets/toasts
import ../formats/mistake { Mistake }

// `children` go beside the button that opens a file.
pub view PasteField(label: Str, edit text: Text, mistake: Mistake?, on.open, children: view()) {
  live marks: List<code_view.Mark> = if mistake?.line is some(line)
      and @text.lines().get(line - 1) is some(wrong) {
    [code_view.Mark { line, start: 0, end: wrong.size }]
  } else {
    []
  }

  action load(files: List<File>) {
    restart if running

    file = files.first() else return
    if await Files.read_text(file) is some(loaded) {
      @text = loaded
      await on.open()
    } else {
      toasts.show("That file isn't UTF-8 text. Save it as UTF-8 and try again.", kind: :error)
    }
  }

  <uploads.DropZone class="paste" on.files={load(value)}>
    <code_view.CodeField aria-label={label} autofocus value={edit @text} marks={@marks}/>
    <div class="row">
      <uploads.FileButton class="small" multiple={false} on.files={load(value)}>
        <Icon name={icons.folder_open}/>"Open a file"
      </uploads.FileButton>
      children()
    </div>
  </uploads.DropZone>
}
