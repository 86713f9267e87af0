fn setup_of(codes: Str) -> Setup {
  Setup { languages: codes.words().list().map(code => Language { code, name: code }) }
}

// The lanes once a dialog that showed `shown` is saved onto a board that has `now`.
fn lanes_after(shown: Str, edited: Str, now: Str) -> Text {
  var board = Board { languages: setup_of(now).languages }
  board.configure(setup_of(shown), setup_of(edited))
  board.languages.map(language => language.code).join(" ")
}

test lanes_after {
  "fr de", "de uk fr", "fr de"    => "de uk fr"
  "fr de", "de fr", "fr de pl"    => "de fr pl"
  "fr de", "fr uk", "fr de pl"    => "fr pl uk"
  "fr de", "fr de pl", "fr de pl" => "fr de pl"
  "fr de", "fr de uk", "de"       => "de uk"
  "fr de", "fr de uk", "de fr"    => "de fr uk"
}
