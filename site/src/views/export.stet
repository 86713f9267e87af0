// The dialog that gives one language's file for the game.
import icons { Icon }
import extra/code_view
import ../formats/formats
import ../formats/spelling { Format }
import ../rules/board { Language }
import ../store
import ./frame { Frame }

pub view Export(language: Language) {
  live format = store.spelling.format
  live strings = store.board.exported(language.code)
  live file = formats.write_export(@strings, store.spelling)
  live file_name = "{language.code}.{@format.extension}"
  live tally = store.board.tally(language.code)

  fn download() {
    Files.download(Files.from_bytes(@file_name, "application/octet-stream", @file.text))
  }

  <Frame title="Export {language.name}">
    <p class="summary">
      "This has {@tally.ready().with_noun("reviewed translation", "reviewed translations")}."
      if @tally.to_do() > 0 { " The original stands in for {@tally.to_do()} more." }
    </p>
    <div class="row">
      <div class="segmented" role="group" aria-label="Format">
        for choice in Format.all {
          <button aria-pressed={choice == @format} on.click={store.choose_format(choice)}>
            {choice.title}
          </button>
        }
      </div>
    </div>
    <Respelled labels={@file.respelled}/>
    <code_view.Code text={@file.text} title={@file_name} wrap={true}/>
    <div class="frame-buttons">
      <button class="primary" on.click={download()}>
        <Icon name={icons.download}/>"Download {@file_name}"
      </button>
    </div>
  </Frame>
}

view Respelled(labels: List<Text>) {
  if labels.is_empty() { return }

  <div class="alert warning respelled" role="alert">
    <p>
      "A line can't hold these labels as they are, so they're written with \\u codes. If your game doesn't read those, it won't find them."
    </p>
    <ul>
      for label in labels { <li class="label">{label}</li> }
    </ul>
  </div>
}
