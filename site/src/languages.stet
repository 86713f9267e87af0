// The languages that are offered for a new lane. People can type any other.
import text_search
import ./rules/board { Language }

pub const common = [
  ("ar", "Arabic"), ("ca", "Catalan"), ("zh-Hans", "Chinese (Simplified)"),
  ("zh-Hant", "Chinese (Traditional)"), ("cs", "Czech"), ("da", "Danish"), ("nl", "Dutch"),
  ("en", "English"), ("fi", "Finnish"), ("fr", "French"), ("de", "German"), ("el", "Greek"),
  ("he", "Hebrew"), ("hi", "Hindi"), ("hu", "Hungarian"), ("id", "Indonesian"), ("it", "Italian"),
  ("ja", "Japanese"), ("ko", "Korean"), ("nb", "Norwegian"), ("fa", "Persian"), ("pl", "Polish"),
  ("pt-BR", "Portuguese (Brazil)"), ("pt-PT", "Portuguese (Portugal)"), ("ro", "Romanian"),
  ("ru", "Russian"), ("es", "Spanish"), ("es-419", "Spanish (Latin America)"), ("sv", "Swedish"),
  ("th", "Thai"), ("tr", "Turkish"), ("uk", "Ukrainian"), ("vi", "Vietnamese"),
].map(((code, name)) => Language { code, name })

pub fn matching(search: Str) -> List<Language> {
  start = text_search.fold(search.trim())
  common.filter(
    language => [language.name, language.code].any(
      name => text_search.fold(name).starts_with(start)
    )
  )
}

// "french" and "FR" both mean French. An unknown language's name serves as its code.
pub fn named(typed: Str) -> Language {
  known = common.first_where(
    language => [language.code, language.name].any(name => text_search.equals_no_case(name, typed))
  )
  known else Language { code: text_search.fold(typed), name: typed }
}
