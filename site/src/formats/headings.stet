// Tells from a sheet's first row what each of its columns holds, in a source or a returned sheet.
import text_search
import ../languages
import ../rules/board { Language }
import ./cells { Row }
import ./mistake { Mistake }

const label_headings = ["label", "key", "keys", "id"]
const text_headings = ["text", "source", "original", "english", "en", "value"]
const limit_headings = ["limit", "max", "max length"]
const note_headings = ["note", "notes", "comment", "context"]

// The first row of the page's own worksheet.
pub const of_worksheet: List<Text> = [
  "label", "source", "translation", "limit", "note", "draft so far", "earlier source",
]

pub data SourceColumns { has_header: Bool, label: Int, text: Int, limit: Int?, note: Int? }

const without_header = SourceColumns { has_header: false, label: 0, text: 1, limit: 2, note: 3 }

pub fn source_columns(first: Row) -> SourceColumns fails Mistake {
  label = column(first, label_headings) else return without_header
  if not is_header(first, label) { return without_header }
  SourceColumns {
    has_header: true,
    label,
    text: text_column(first) else only_column_left(first, "text"),
    limit: column(first, limit_headings),
    note: column(first, note_headings),
  }
}

// `wording` has the text that was translated, and `draft` the translation that was sent out.
pub data ReturnedColumns {
  label: Int,
  translation: Int,
  wording: Int?,
  draft: Int?,
  is_worksheet: Bool,
}

// A returned sheet that doesn't name its translation is laid out as a source is, with the
// translation for its text.
pub type Layout = named(ReturnedColumns) | as_source

// `lanes` are the board's languages, and the sheet is for `language`.
pub fn returned_layout(rows: [Row], language: Language, lanes: [Language]) -> Layout fails Mistake {
  first = rows.first() else return :as_source
  label = column(first, label_headings) else return :as_source
  translation = translation_column(first, rows[1..], label, language) else {
    if is_header(first, label) { refuse_other_language(first, language, lanes) }
    return :as_source
  }

  // A game's own sheet has the wording under some other heading, such as "English(en)".
  source = column(first, ["source"])
  :named(ReturnedColumns {
    label,
    translation,
    wording: if source is none { text_column(without(first, translation)) } else { source },
    draft: column(first, ["draft so far"]),
    is_worksheet: source is not none,
  })
}

// Whether a first row that has a label's heading in this column is headings. "item.key,Key" is a
// string, but "context,key,de" can't be, as it has a word where the limit goes.
fn is_header(first: Row, label: Int) -> Bool {
  limit = first.cell(without_header.limit).trim()
  could_be_string = limit.is_empty() or limit.to_int() is not none
  label == 0 or text_column(first) is not none or not could_be_string
}

fn text_column(header: Row) -> Int? {
  column(header, text_headings) else coded_column(header, "en")
}

// Where the text is if no heading names it. A refusal asks for the heading `wanted`.
fn only_column_left(header: Row, wanted: Str) -> Int {
  set_aside = label_headings[..] + limit_headings + note_headings
  left = List
    .filled_by(header.cells.size, at => at)
    .filter(at => not is_among(header.cells[at], set_aside))
  [only] = left else fail Mistake {
    line: header.line,
    message: "It isn't clear which column to read. Head the right one “{wanted}”.",
  }

  only
}

fn translation_column(header: Row, rows: [Row], label: Int, language: Language) -> Int? {
  (code, name) = (language.code.lower_ascii(), language.name.lower_ascii())
  if not label_headings.has(code) {
    return column(header, ["translation", code, name]) else coded_column(header, code)
  }

  // Indonesian's code is "id", which more often heads the labels, or a column of numbers.
  named = column(header, ["translation", name]) else coded_column(header, code)
  if named is not none or header.cells.any(cell => code_in(cell) is not none) { return named }
  var others = without(header, label)
  while column(others, [code]) is some(at) {
    if not has_only_digits(rows, at) { return at }
    others = without(others, at)
  }

  none
}

// A column that's all blank may be one that nobody has filled in yet.
fn has_only_digits(rows: [Row], at: Int) -> Bool {
  cells = rows.map(row => Text(row.cell(at).trim())).join("")
  not cells.is_empty() and cells.bytes.all(byte => byte.is_digit())
}

// A source's text may be in any language, but a lane's may not.
fn refuse_other_language(header: Row, language: Language, lanes: [Language]) {
  heading = header.cell(only_column_left(header, "translation"))
  others = (languages.common + lanes).filter(other => other.code != language.code)
  if others.any(other => names_language(heading, other)) {
    fail Mistake {
      line: header.line,
      message: "“{heading.trim()}” is another language's column. Head the right one “translation”.",
    }
  }
}

// Whether a heading is a language's name or code, or ends in its code.
fn names_language(heading: Str, language: Language) -> Bool {
  [language.name, language.code].any(name => text_search.equals_no_case(name, heading.trim()))
    or code_in(heading) == language.code.lower_ascii()
}

// The first column that has one of these headings.
fn column(header: Row, wanted: [Str]) -> Int? {
  header.cells.find_where(cell => is_among(cell, wanted))
}

fn is_among(cell: Str, wanted: [Str]) -> Bool { wanted.has(cell.trim().lower_ascii()) }

// The first column whose heading ends in this code in round brackets, as "French (fr)" does.
fn coded_column(header: Row, code: Str) -> Int? {
  header.cells.find_where(cell => code_in(cell) == code)
}

fn code_in(heading: Str) -> Text? {
  (_, code) = (try heading.trim().strip_suffix(")")).cut_last('(')
  (try code).trim().lower_ascii()
}

// These headings with one left blank, so that a search finds only the others.
fn without(header: Row, at: Int) -> Row {
  var others = copy header
  others.cells[at].clear()
  others
}
