import unicode
import ../rules/board { Board }
import ../rules/entry { Entry }
import ../rules/helpers { french }
import ../rules/offers { Offer, take_offers }
import ../rules/source { Source }
import ./formats
import ./returned
import ../rules/styles { first_three }

type Content = label | limit | note | original | french | other

// Each heading says what its column holds.
table Heading | text: Str            | content: Content {
  id          | "Id"                 | :label
  label       | "label"              | :label
  limit       | "Max length"         | :limit
  max         | "max"                | :limit
  context     | "context"            | :note
  comment     | " Comment "          | :note
  plain       | "text"               | :original
  original    | "Original"           | :original
  value       | "value"              | :original
  en          | "EN"                 | :original
  english     | "English(en)"        | :original
  spaced      | "English (US) (En) " | :original
  translation | "Translation"        | :french
  fr          | "fr"                 | :french
  french      | "French"             | :french
  coded       | "Français (FR)"      | :french
  german      | "German(de)"         | :other
  indonesian  | "Indonesian(id)"     | :other
  locale      | "en_US"              | :other
  remarks     | "French(fr) remarks" | :other
  voice       | "Voice (English)"    | :other
}

const foreign_headings: List<Heading> = [:en, :english, :spaced, :german, :indonesian]

type Headings = List<Heading> where it.size <= 5

test "a sheet's text comes from the right column, or the sheet is refused" (
  headings: Headings,
  place: u8,
  is_returned: Bool,
) {
  // Of two columns the label's goes first, since "item.key,Key" is a string.
  var columns = headings.map(heading => (Text(heading.text), heading.content))
  columns.insert(
    if columns.size < 2 { 0 } else { place % (columns.size + 1) },
    ("Key", Content.label),
  )
  if columns.size == 1 { columns.push(("", Content.other)) }

  // Each cell holds its column's number.
  numbers = List.filled_by(columns.size, at => at + 1)
  file = columns.map(column => column.0).join(",") + "\n" + numbers.map(n => "{n}").join(",")

  wanted: Content = if is_returned { :french } else { :original }
  named = numbers.filter(n => columns[n - 1].1 == wanted)
  left = numbers.filter(n => columns[n - 1].1 is not :label | :limit | :note)
  found = if is_returned { translation_in(file, "fr", "French") } else { text_in(file) }
  if not named.is_empty() {
    expect named.any(n => found == "{n}")
  } else if left is [only] {
    heading = columns[only - 1].0
    is_foreign = is_returned and foreign_headings.any(it => it.text == heading)
    expect found == if is_foreign { foreign_refusal(heading) } else { "{only}" }
  } else {
    expect found == refusal(if is_returned { "translation" } else { "text" })
  }
}

fn refusal(heading: Str) -> Text {
  "It isn't clear which column to read. Head the right one “{heading}”."
}

fn foreign_refusal(heading: Str) -> Text {
  "“{heading.trim()}” is another language's column. Head the right one “translation”."
}

fn text_in(file: Str) -> Text {
  (formats.read(file) catch mistake { return mistake.message }).sources[0].text
}

fn translation_in(file: Str, code: Str, name: Str) -> Text {
  offers = returned.read(file, Language { code, name }, Board()) catch mistake {
    return mistake.message
  }

  offers[0].translation
}

test "a row counts as today's only if its sheet shows no other wording, and it's translated" (
  headings: Headings,
  place: u8,
  has_source: Bool,
  is_old: Bool,
  is_translated: Bool,
) {
  wording = if is_old { "Quit" } else { "Save and quit" }
  translation = if is_translated { "Quitter" } else { wording }
  var columns = headings.map(heading => (Text(heading.text), heading.content))
  columns.insert(place % (columns.size + 1), ("fr", Content.french))
  if has_source { columns.push(("source", Content.original)) }
  cells = columns.map(column => Text(match column.1 {
    :original => wording
    :french => translation
    else => "7"
  }))

  file = "key,{columns.map(column => column.0).join(",")}\nquit,{cells.join(",")}"
  var entries: List<Entry> = [Entry(Source { label: "quit", text: "Save and quit" })]
  _ = take_offers(edit entries, "fr", returned.read(file, french, Board()), first_three)

  shows_wording = columns.any(column => column.1 == :original)
  is_drafted = is_translated or has_source or (is_old and not shows_wording)
  expect entries[0].card("fr").text == if is_drafted { translation } else { "" }
  expect entries[0].can_be_reviewed_in_bulk("fr", first_three)
    == (is_drafted and not (is_old and shows_wording))
}

test "a plain heading wins over one with a code in brackets" {
  expect text_in("key,Context (en),text\na,A button,Quit") == "Quit"
  expect translation_in("key,Source (en),translation\na,Quit,Exit", "en", "English") == "Exit"
}

test "a language's own name may end in brackets" {
  heading = each("Portuguese (Brazil)", "Portuguese (Brazil)(pt-br)")
  file = "key,Portuguese (Portugal),{heading}\na,Ecrã,Tela"
  expect translation_in(file, "pt-BR", "Portuguese (Brazil)") == "Tela"
}

test "Indonesian, whose code is id, isn't mixed up with a column of ids" {
  file = each(
    "Key,Id,English(en),Indonesian(id)\nquit,1001,Quit,Keluar",
    "Key,Id,translation\nquit,1001,Keluar",
    "Indonesian (ID),Key\nKeluar,quit",
    "id,text\nquit,Keluar",
    "keys,en,id\nquit,Quit,Keluar",
    "id,en,id\nquit,Quit,Keluar",
  )
  source: Text? = if file.contains(",Quit,") { "Quit" } else { none }
  expect returned.read(file, Language { code: "id", name: "Indonesian" }, Board())
    == [Offer { label: "quit", source, translation: "Keluar" }]
}

expect translation_in("Key,Id,English(en),French(fr)\nquit,1001,Quit,Quitter", "id", "Indonesian")
  == refusal("translation")

test "a first row that could be a string still is one" {
  expect text_in(each("item.key,Key", "note,Key", "item.key,Key,9,note", "item.key,Key,,Brass"))
    == "Key"
}

test "a lane takes a lone column of its own language, and never one of another" {
  own_lanes: List<Language> = [languages.named("Klingon"), languages.named("Võro")]
  known = languages.common + own_lanes
  (lane, language) = (each(known), each(known))
  heading =
    each(language.name, language.code, " {unicode.upper(language.name)} ", "Text ({language.code})")

  file = "key,note,{heading}\na,Short,Words"
  found = returned.read(file, lane, Board(languages: own_lanes)) catch mistake {
    expect lane != language and mistake.message.ends_with("“translation”.")
    return
  }

  expect lane == language and found == [Offer { label: "a", translation: "Words" }]
}

type Id = u16?
type Ids = List<Id> where 1 <= it.size <= 4

test "an id column of nothing but digits is never the text" (ids: Ids, first: u16) {
  (more, text) =
    each(("", none), (",English", none), (",text", some("Keluar")), (",id", some("Keluar")))
  rest = if more.is_empty() { "" } else { ",Keluar" }
  var file = "Key,Id{more}\nfirst,{first}{rest}\n"
  for i, id in ids {
    file.add("k{i},{id.map(number => "{number}") else ""}{rest}\n")
  }

  found = translation_in(file, "id", "Indonesian")
  expect if text is some(wanted) { found == wanted } else { found.ends_with("“translation”.") }
}

expect translation_in("keys,en,id\nten,Ten,10\nquit,Quit,Keluar", "id", "Indonesian") == "10"
expect translation_in("keys,en,id\nquit,Quit,", "id", "Indonesian") == ""
