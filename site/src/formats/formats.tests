import ../rules/board { Board }
import ../rules/helpers { french, joined }
import ./returned

const menu = [Source { label: "menu.go", text: "Go, go" }, Source { label: "bye", text: "Bye" }]

fn sparing(format: Format) -> Spelling { Spelling { format, backslashes: :sparing } }

test "each format is recognized" {
  (format, text) = each(
    (Format.lines, "menu.go\t= Go, go\nbye = Bye"),
    (Format.lines, "# One, two\n\nmenu.go = Go, go\nbye = Bye"),
    (Format.json, ` {"menu.go": "Go, go", "bye": "Bye"}`),
    (Format.csv, "\u{feff}Key,fr,English\r\nmenu.go,Va,\"Go, go\"\r\n,,\r\nbye,,Bye\r\n"),
    (Format.csv, "menu.go\tGo, go\nbye\tBye"),
    (Format.csv, "text;label\nGo, go;menu.go\nBye;bye"),
  )
  expect read(text) == StringFile { sources: menu, spelling: sparing(format) }
}

test "nested JSON is recognized, and its strings know their paths" {
  sources: List<Source> = [
    Source { ..menu[0], path: ["menu", "go"] },
    Source { ..menu[1], path: ["bye"] },
  ]
  expect read(`{"menu": {"go": "Go, go"}, "bye": "Bye"}`)
    == StringFile { sources, spelling: sparing(:nested_json) }
}

test "a sheet can give limits and notes" {
  text = each("id,text,Context,Max\na,Hi,Cheerful,9", "a\tHi\t9\tCheerful")
  expect read(text).sources == [Source { label: "a", text: "Hi", limit: 9, note: "Cheerful" }]
}

test "cells that are copied from a spreadsheet may have bare quotes" {
  expect read("a\tSay \"hi\" now").sources[0].text == `Say "hi" now`
}

expect read("item.key,Key").sources == [Source { label: "item.key", text: "Key" }]

fn complaint(text: Str) -> Text {
  _ = read(text) catch mistake { return mistake.sentence() }
  "none"
}

test "a file with a mistake is refused, with the reason" {
  expect complaint("a = 1\na = 2") == "The label “a” is used twice."
  expect complaint(`{"a": "1", "a": "2"}`) == "The label “a” is used twice."
  expect complaint(`{"a": {"b": 3}}`) == "“a.b” has to be a text, or an object of texts."
  expect complaint("label,text\n,Hi") == "“Hi” has no label."
  expect complaint("a,Hi\nOops") == "Line 2: This row has no cell for its text."
  expect complaint("# Only a comment") == "There are no strings in this."
  expect complaint("\{\n\"a\": \"1\"\n\"b\": \"2\"}").starts_with("Line 3: This isn't valid JSON")
  expect complaint("label,text\na,Hi, you").starts_with("Line 2: This row has more cells")
  expect complaint("label,text\na,\"Hi\nb,Bye").starts_with("Line 2: A quotation mark")
}

const awkward = [
  "a",
  "n",
  "u0041",
  "é",
  " ",
  "\n",
  "\r",
  "\t",
  "\\",
  "\"",
  "=",
  "[",
  "]",
  "#",
  "/",
  ",",
  ";",
  ".",
  `{`,
]

test "what's written reads back the same" (picks: List<(List<u8>, List<u8>)>, format: Format) {
  strings = Map.of(picks, pick => (joined(awkward, pick.0), joined(awkward, pick.1)))
  sources =
    strings.map((label, text) => Source { label, text }).filter(it => not it.label.is_blank())
  if sources.is_empty() { return }

  backslashes = each(Backslashes.all)
  expect read(lines.write_current_list(sources, backslashes)).sources == sources

  // A Lines export has a text's outer spaces as themselves, and reading takes those off.
  spaces = ascii_set(if format == :lines { " " } else { "" })
  expected = sources.map(it => Source {
    ..it,
    text: it.text.trim_start_chars(spaces).trim_end_chars(spaces),
  })

  // Nesting gathers the strings of a group together, and gives each a path.
  found = read(write_export(sources, Spelling { format, backslashes }).text).sources
  expect found.map(it => Source { ..it, path: none }).sorted_by(it => it.label)
    == expected.sorted_by(it => it.label)
  expect format == :nested_json or found == expected
}

type Notes = List<List<u8>> where 1 <= it.size <= 3

test "the current list reads back with every note as it was" (notes: Notes, has_bars: Bool) {
  sources = List.filled_by(notes.size, i => {
    note = joined(awkward, notes[i]).replace("a", if has_bars { "|" } else { "a" })
    Source { label: "k{i}", text: "Go", note }
  })

  expect read(lines.write_current_list(sources, :sparing)).sources == sources
}

test "nested JSON keeps a label whole if it can't be split" {
  sources = read("a = 1\na.b = 2\nc.d = 3").sources
  expect write_export(sources, sparing(:nested_json)).text.words().list().join("")
    == `{"a":"1","a.b":"2","c":{"d":"3"}}`
}

test "the text is in the column that a heading names, or else in the only one left" {
  expect read("Key,Id,English(en),French(fr)\nmenu.quit,1001,Quit,Quitter").sources
    == [Source { label: "menu.quit", text: "Quit" }]
  expect read("key,context,en_US\ngreet,A greeting,Hello").sources
    == [Source { label: "greet", text: "Hello", note: "A greeting" }]
  expect read("keys,de\ngreet,Hallo").sources == [Source { label: "greet", text: "Hallo" }]
}

expect complaint("keys,de,es\ngreet,Hallo,Hola")
  == "Line 1: It isn't clear which column to read. Head the right one “text”."

expect read("a = Hi\ngo\t[16] = Go").sources[1] == Source { label: "go", text: "Go", limit: 16 }

expect read("menu.start\t[16] = Set sail") == StringFile {
  spelling: sparing(:lines),
  sources: [Source { label: "menu.start", text: "Set sail", limit: 16 }],
}

expect read("spacer\t\ngo\tGo").sources.map(source => source.text) == ["", "Go"]

type Gap = List<Bool> where 1 <= it.size <= 3
data Typed { is_blank: Bool, has_limit: Bool, gap: Gap }
type TypedFile = List<Typed> where 1 <= it.size <= 4

test "strings read the same as copied cells, and as lines with any spacing" (strings: TypedFile) {
  var sources = List<Source>(), as_cells = "", as_lines = ""
  for i, string in strings {
    text = if string.is_blank { "" } else { "Go" }
    (cell, bracket) = if string.has_limit { ("9", "[9]") } else { ("", "") }
    gap = string.gap.map(is_tab => if is_tab { "\t" } else { " " }).join("")
    sources.push(Source { label: "k{i}", text, limit: if string.has_limit { 9 } else { none } })
    as_lines.add(["k{i}", bracket, "=", text, "\n"].join(gap))
    as_cells.add("k{i}\t{text}" + if strings.any(it => it.has_limit) { "\t{cell}\n" } else { "\n" })
  }

  expect read(as_lines).sources == sources and read("# Ferry\n\n{as_lines}").sources == sources
  expect read(as_cells).sources == sources
}

test "a first cell's text may still have brackets or an equals sign" {
  text = each("[16]", "[16] coins = 1 gem", "[color=red]Go", "[x] = done", "Go [16] = Sail")
  expect read("a\t{text}").sources == [Source { label: "a", text }]
}

fn texts_in(file: Str) -> List<Text> { read(file).sources.map(source => source.text) }

test "a copied cell keeps its outer quotes, unless a spreadsheet would have added them" {
  expect texts_in("a\t\"Run!\"\nb\t\"Say \"\"hi\"\"\"\nc\t\"One\nTwo\"")
    == [`"Run!"`, `Say "hi"`, "One\nTwo"]
  expect texts_in(each("\"a\"\t\"Run!\"", `a,"Run!"`, `a;"Run!"`)) == ["Run!"]
}

table Cell    | text: Str        | is_quoted_when_copied: Bool {
  plain       | "Run"            | false
  blank       | ""               | false
  speech      | `"Run, é!"`      | false
  silence     | `""`             | false
  quote_first | `"Run!" he said` | false
  quote_last  | `He said "Run!"` | false
  two_quotes  | `"Run!" "Why?"`  | false
  escaped     | `Say "hi"`       | true
  tabbed      | "One\ttwo"       | true
  two_lines   | "One\ntwo"       | true
  long_speech | "\"One\r\ntwo\"" | true
}

type Rows = List<(Cell, Cell)> where 1 <= it.size <= 4

fn in_quotes(text: Str) -> Text { `"` + text.replace(`"`, `""`) + `"` }

test "cells read as they were in the spreadsheet, whether it quotes all of them or only some" (
  rows: Rows,
  quotes_all: Bool,
  label_has_quotes: Bool,
  ends_in_cr_lf: Bool,
  has_blank_line: Bool,
) {
  ending = if ends_in_cr_lf { "\r\n" } else { "\n" }
  var sources = List<Source>(), file: Text = if has_blank_line { ending } else { "" }
  for i, (text, note) in rows {
    label: Text = if label_has_quotes { "\"k\" {i}" } else { "k{i}" }
    sources.push(Source { label, text: text.text, note: note.text })
    copied = [text, Cell.blank, note].map(cell => if quotes_all or cell.is_quoted_when_copied {
      in_quotes(cell.text)
    } else {
      cell.text
    })

    file.add("{if quotes_all { in_quotes(label) } else { label }}\t{copied.join("\t")}{ending}")
  }

  expect read(file).sources == sources
}

const list_refusal =
  "This is a JSON list. An object of labels and texts is needed, such as " + `{"quit": "Quit"}.`

test "a JSON list is refused, on one line or several" {
  file = each(
    `["Quit", "Go"]`,
    `[{"key":"a","text":"Quit"}]`,
    "[\n  \"Quit\",\n  \"Go\"\n]\n",
    "[\n  \{\"key\": \"a\", \"text\": \"Quit\"}\n]\n",
  )
  expect complaint(file) == list_refusal
}

const list_items = [`"Quit"`, `"a = b"`, `"a;b"`, "16", "null", "[]", `["key","fr"]`, `{"a":"Go"}`]
const json_gaps = ["", " ", "\t", "\n", "\r\n  ", " /* Menu */ "]

type Items = List<u8> where it.size <= 4

test "any JSON list is refused, as a source or as translations" (
  items: Items,
  spacing: u8,
  has_mark: Bool,
) {
  gap = json_gaps[spacing % json_gaps.size]
  list = items.map(pick => list_items[pick % list_items.size]).join(",{gap}")
  file = "{if has_mark { byte_order_mark } else { "\n" }}[{gap}{list}{gap}]\n"
  expect complaint(file) == list_refusal
  expect returned.read(file, french, Board()) fails Mistake { line: none, .. }
}
