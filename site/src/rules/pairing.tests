import ./helpers { strings }

// An added string's origin is given as -1.
fn origins(before: Str, after: Str) -> List<Int> {
  pair(strings(before), strings(after)).origins.map(origin => origin else -1)
}

test "unchanged, renamed, reworded and added strings are told apart" {
  expect origins("a=Yes b=No c=Quit d=Gone", "e=New c=Exit z=No a=Yes") == [-1, 2, 1, 0]
}

test "translations follow their text when labels swap or shift" {
  expect origins("a=Yes b=No", "a=No b=Yes") == [1, 0]
  expect origins("1=A 2=B", "1=New 2=A 3=B") == [-1, 0, 1]
  expect origins("1=A 2=B 3=C", "1=B 2=C") == [1, 2]
  expect origins("9=Ready 10=Go 11=Ready", "10=Ready 11=Go 12=Ready") == [0, 1, 2]
}

test "a copy of a string that's still there is new" {
  expect origins("a=OK", "b=OK a=OK") == [-1, 0]
}

test "a string that's reworded to match one that's still there is reworded" {
  expect origins("a=Okay b=OK", "a=OK b=OK") == [0, 1]
}

test "strings with the same text go to the most similar label" {
  expect origins("menu.back=Back armor.back=Back", "ui.armor.back=Back ui.menu.back=Back") == [1, 0]
}

test "a copy doesn't take a renamed string's place by coming first in the file" {
  expect origins("menu.back=Back", "armor.back=Back ui.menu.back=Back") == [-1, 0]
}

test "of two strings with the same text, one can be reworded while the other is renamed" {
  expect origins("armor=Back menu=Back", "armor=Rear nav=Back") == [0, 1]
  expect origins("armor=Rear menu=Back", "armor=Back nav=Back") == [0, 1]
}

test "either list may be empty" {
  expect origins("", "a=A") == [-1]
  expect origins("a=A", "").is_empty()
}

type Place = armor | chest | map | shop | title
data Line { place: Place, says_back: Bool }
type Lines = List<Line> where it.size <= 6

test "strings that move into a group keep their own places, among any copies and in any order" (
  first: Lines,
  second: Lines,
) {
  texts = Map.of(first + second, line => (line.place, if line.says_back { "Back" } else { "OK" }))
  (had, has) = (places_in(first), places_in(second))
  found = origins(
    had.map(place => "{place.name}.button={texts[place]}").join(" "),
    has.map(place => "ui.{place.name}.button={texts[place]}").join(" "),
  )
  for i, place in has {
    if had.find(place) is some(j) { expect found[i] == j }
  }
}

fn places_in(lines: [Line]) -> List<Place> { Set.of(lines.map(line => line.place)).keys() }

type Shift = Int where -3 <= it <= 3

test "numbered lines keep their order when they shift, though their texts repeat" (
  start: u8,
  shift: Shift,
  has_ending: Bool,
) {
  // The texts repeat at a distance that's greater than the shift, or nothing would seem to move.
  ending = if has_ending { ".text" } else { "" }
  lists = [0, shift].map(by => {
    List.filled_by(24, i => "line{Int(start) + 3 + i + by}{ending}=T{i % 4}").join(" ")
  })

  expect origins(lists[0], lists[1]) == List.filled_by(24, i => i)
}

test "a blank text makes a rename only if neither label is in both lists" {
  expect origins("a=", "a=Go b=") == [0, -1]
  expect origins("a= b=Go", "b=") == [1]
  expect origins("a=\u{3000} b=Go", "a=Go b=\u{3000}") == [1, -1]
  expect origins("a= b=", "a=Go c=") == [0, 1]
}
