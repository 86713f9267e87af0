// Sentences that several views use.
import ../rules/card { Refusal }
import ../rules/source { Problem }

pub fn describe(problem: Problem) -> Text {
  match problem {
    :blank => "No translation yet"
    :too_long(excess) => "{excess.with_noun("character", "characters")} too long"
    :stray(:percent) => "Stray % (write %% for a percent sign)"
    :stray(sign) => "Stray {sign.text}"
    :wrong_placeholders(missing, extra) => {
      if extra.is_empty() { return "Missing {missing.join(" ")}" }
      if missing.is_empty() { return "Extra {extra.join(" ")}" }
      "Has {extra.join(" ")} in place of {missing.join(" ")}"
    }
  }
}

pub fn explain(refusal: Refusal) -> Text {
  match refusal {
    :has_problems(problems) => problems.map(problem => "{describe(problem)}.").join(" ")
    :not_reviewed => "It has to be reviewed first."
    :string_changed => "This string has been changed or removed in another tab."
  }
}
