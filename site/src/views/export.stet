// The dialog that gives one language's file for the game.
import icons { Icon }
import extra/code_view
import ../formats/formats { Format }
import ../rules/board { Language }
import ../store
import ./frame { Frame }

pub view Export(language: Language) {
  live format = store.format
  live file = formats.write(store.board.exported(language.code), @format)
  live file_name = "{language.code}.{@format.extension}"
  live tally = store.board.tally(language.code)

  <Frame title="Export {language.name}">
    <p class="summary">
      "This has {@tally.ready().with_noun("reviewed translation", "reviewed translations")}."
      if @tally.to_do() > 0 { " The original stands in for {@tally.to_do()} more." }
    </p>
    <div class="row">
      <div class="segmented" role="group" aria-label="Format">
        for choice in Format.all {
          <button aria-pressed={choice == @format} on.click={store.choose_format(choice)}>
            {choice.title}
          </button>
        }
      </div>
    </div>
    <code_view.Code text={@file} title={@file_name} wrap={true}/>
    <div class="frame-buttons">
      <button
        class="primary"
        on.click={Files.download(Files.from_bytes(@file_name, "application/octet-stream", @file))}
      >
        <Icon name={icons.download}/>"Download {@file_name}"
      </button>
    </div>
  </Frame>
}
