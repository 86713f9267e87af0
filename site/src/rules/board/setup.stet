// The game's name and its lanes.
part of board

pub data Setup { game: Text = "", languages: List<Language> = [] }

pub fn Board.setup(self) -> Setup { Setup { game: @game, languages: @languages } }

// Makes the edits that turned `shown` into `edited`, though the board may have changed meanwhile.
pub fn Board.configure(edit self, shown: Setup, edited: Setup) {
  // What wasn't edited stays as it is.
  claim identical(self, Board {
    ..old self,
    game: @game,
    languages: @languages,
    is_sample: @is_sample,
  })

  claim @game == if edited.game == shown.game { old @game } else { edited.game }
  claim if edited.languages == shown.languages { @languages == old @languages }

  // A lane goes just if it was taken away, and comes just if it was added.
  claim every lane in old @languages {
    @languages.has(lane) == (edited.languages.has(lane) or not shown.languages.has(lane))
  }

  claim every lane in @languages {
    (old @languages).has(lane) or (edited.languages.has(lane) and not shown.languages.has(lane))
  }

  claim every lane in edited.languages {
    shown.languages.has(lane) or any now in @languages { now.code == lane.code }
  }

  if edited.game != shown.game and edited.game != @game {
    @game = edited.game

    // A sample that's given another name has become someone's own.
    @is_sample = false
  }

  kept = shown.languages.filter(lane => edited.languages.has(lane))
  added = edited.languages.filter(lane => not shown.languages.has(lane))
  @languages.retain(lane => edited.languages.has(lane) or not shown.languages.has(lane))
  for lane in added {
    if not @languages.any(other => other.code == lane.code) { @languages.push(lane) }
  }

  // Taking a lane away and adding it again changes the order.
  if edited.languages != kept + added {
    @languages.sort_by(lane => edited.languages.find(lane) else edited.languages.size)
  }
}
