test "labels, limits and notes are read" {
  file = "# A heading\r\n\r\n# Keep it\r\n// short.\r\n go [8] =  a = b # c \r\nempty=\r\n"
  expect read(file) == [
    Source { label: "go", text: "a = b # c", limit: 8, note: "Keep it short." },
    Source { label: "empty", text: "" },
  ]
  expect write(read(file)) == "# Keep it short.\ngo [8] = a = b # c\nempty = \n"
}

test "a note of several lines has a mark on each" {
  file = "#| One\n#| \n#| Two\ngo = Go\n"
  expect read(file)[0].note == "One\n\nTwo" and write(read(file)) == file
}

test "escapes are read, and an engine's own codes are left alone" {
  expect read(`a = One\nCaf\u00e9\\n\u0020`)[0].text == "One\nCafé\\n "
  expect write(read(`a = \C[2]Gold\`)) == "a = \\C[2]Gold\\\n"
}

test "a mistake names its line" {
  line = each("no equals sign", "= no label", "a [0] = Hi", "a [ten] = Hi", "a [] = Hi")
  expect read("ok = Fine\n\n{line}") fails Mistake { line: some(3), .. }
}

test "labels with slashes or indexes are written as they were read" {
  file = "menu/start = Go\nitems[0] [9] = Sword\nnpc#2 = Hi\n"
  expect read(file).map(source => source.label) == ["menu/start", "items[0]", "npc#2"]
  expect write(read(file)) == file
}
