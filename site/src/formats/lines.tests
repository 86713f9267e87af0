import ../rules/board { Board }
import ../rules/helpers { joined, with_source }
import ./formats

test "labels, limits and notes are read" {
  file = "# A heading\r\n\r\n# Keep it\r\n// short.\r\n go [8] =  a = b # c \r\nempty=\r\n"
  expect read(file) == [
    Source { label: "go", text: "a = b # c", limit: 8, note: "Keep it short." },
    Source { label: "empty", text: "" },
  ]
  expect write_current_list(read(file), :sparing)
    == "# Keep it short.\ngo [8] = a = b # c\nempty = \n"
}

test "a note of several lines has a mark on each" {
  file = "#| One\n#| \n#| Two\ngo = Go\n"
  expect read(file)[0].note == "One\n\nTwo" and write_current_list(read(file), :sparing) == file
}

test "escapes are read, and an engine's own codes are left alone" {
  expect read(`a = One\nCaf\u00e9\\n\u0020`)[0].text == "One\nCafé\\n "
  expect write_current_list(read(`a = \C[2]Gold\`), :sparing) == "a = \\C[2]Gold\\\n"
}

test "a mistake names its line" {
  line = each("no equals sign", "= no label", "a [0] = Hi", "a [ten] = Hi", "a [] = Hi")
  expect read("ok = Fine\n\n{line}") fails Mistake { line: some(3), .. }
}

test "labels with slashes or indexes are written as they were read" {
  file = "menu/start = Go\nitems[0] [9] = Sword\nnpc#2 = Hi\n"
  expect read(file).map(source => source.label) == ["menu/start", "items[0]", "npc#2"]
  expect write_current_list(read(file), :sparing) == file
}

test "a label may still begin with a bracket" {
  label = each("[intro]", "[1]", `["a"]`)
  sources = [Source { label, text: "Go" }]
  expect write_export(sources, :sparing).text == "{label} = Go\n"
  expect formats.read("{label}{each(" = ", "\t")}Go").sources == sources
}

test "lines that would look like a JSON list are written so that they don't" {
  sources = [Source { label: `["a`, text: `b"]` }]
  file = write_export(sources, :sparing)
  expect formats.read(file.text).sources == sources and file.respelled == [`["a`]
}

test "whether lines look like a JSON list goes by their backslashes as they're written" {
  sources = [Source { label: `["a`, text: `\G"]` }]
  expect write_export(sources, :sparing) == GameFile { text: `["a = \G"]` + "\n" }
  expect write_export(sources, :doubled)
    == GameFile { text: `\u005b"a = \\G"]` + "\n", respelled: [`["a`] }
}

// None of these has an escape of its own.
const signs = [
  "a",
  "é",
  " ",
  "\u{a0}",
  "\u{3000}",
  "\u{c}",
  ",",
  ";",
  "=",
  "[",
  "]",
  "\"",
  "#",
  "/",
  `{`,
]

type Signs = List<u8> where it.size <= 3
type SignLines = List<(Signs, Signs)> where 1 <= it.size <= 3

fn labels_in_lines(file: Str) -> List<Text>? {
  found = formats.read(file) catch _ { return none }
  if found.spelling.format == :lines { found.sources.map(source => source.label) } else { none }
}

test "a Lines export respells only a label that couldn't be read back, and names it" (
  picks: SignLines,
) {
  strings = Map.of(picks, pick => (joined(signs, pick.0), joined(signs, pick.1)))
  sources =
    strings.map((label, text) => Source { label, text }).filter(it => not it.label.is_blank())
  if sources.is_empty() { return }

  GameFile { text: file, respelled } = write_export(sources, :sparing)
  labels = sources.map(source => source.label)
  expect labels_in_lines(file) == labels
    and formats.read(write_current_list(sources, :sparing)).sources == sources
  for i, source in sources {
    var written = file.split('\n').list().map(line => Text(line))
    expect written[i].ends_with(" = {source.text}")
    written[i] = "{source.label} = {source.text}"
    as_itself = written.join("\n")
    expect file == as_itself or labels_in_lines(as_itself) != labels
    expect respelled.has(source.label) == (file != as_itself)
  }
}

// A game spells a backslash in one of these ways, or else only as part of an escape.
const doubled_words = [`\\`, `\\n`, `\\C[2]`, `\\u0041`, `\n`, `\t`, "n", "é"]
const sparing_words = [`\C[2]`, `\G`, `\\n`, `\n`, "n", "é"]

type Words = List<u8> where 1 <= it.size <= 4
type WordLines = List<(Words, Words)> where 1 <= it.size <= 3

test "a file of lines is exported just as it was pasted, however its game spells a backslash" (
  picks: WordLines,
  is_doubled: Bool,
) {
  words = if is_doubled { doubled_words[..] } else { sparing_words[..] }
  var file = ""
  for i, (in_label, in_text) in picks {
    file.add("k{i}{joined(words, in_label)} = {joined(words, in_text)}\n")
  }

  board = with_source(Board(), each("", "# See \\\\docs\\menu\n") + file)
  expect write_export(board.exported("fr"), Backslashes.of(board)).text == file
}

test "only lines that have a doubled backslash, and no single one, ask for them all to be doubled" {
  doubling = with_source(Board(), `a = C:\\Go\n\u00e9`)
  file =
    each(`a = Go\n`, `a = \\ \G`, `a = \\ \u00`, `a = \\\`, `a\b = \\`, `{"a": "\\\\"}`, `a,\\`)
  expect doubling.doubles_backslashes and not with_source(doubling, file).doubles_backslashes
}
