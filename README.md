# Translation Update Board

A board of a game's strings for its volunteer translators. Paste each new source file, and it works
out what was added, reworded, renamed or removed, so that only the changed lines go back to be done.
It runs in the browser with no server. It's written in Stet, whose pages are experimental.

    stet run --watch    # serves it at http://127.0.0.1:8080
    stet prove          # proves the claims
    stet test           # runs the tests, which need Node 22.15 and Chromium
    stet release        # writes the site to site/dist

## Using it

A first visit shows a sample game. Press **Try an update** to see the idea, or **Start your own**.

1. **Paste new source** takes the game's whole list, and previews the changes.
2. Click a card to translate it. Drag it, or press its button, to move it through Untranslated,
   Drafted, Reviewed and Seen in game. Undo takes back the last 50 changes of this visit. An update
   also sets the format for exports, and its Undo and Redo restore that. But one that begins with **Start
   from the current list**, and is still lines, leaves the format and the export's backslashes as they were.
   That lasts until the dialog closes or a file is opened in it, even if the list is pasted over.
3. A lane's **Worksheet** is a spreadsheet of what's left, to send to a volunteer. Paste it back
   when it's filled in, even if the game has been updated since. Existing translations come in there too.
4. A lane's **Replace** swaps a word in all of its translations at once, after a preview.
5. **Export** gives a language's file for the game. **Board › Backup** saves the whole board.

A source can be flat or nested JSON, CSV or spreadsheet cells (label, text, limit, note), or lines:

    # A note for the translators.
    menu.start [16] = Set sail
    greeting = Hello, {player}!\nWelcome aboard.

Comments above a string run together as one note. Each that begins `#|` is a line of its own, with the
same escapes as a text, which is how **Start from the current list** writes a note of several lines.

A file is read as cells if its first line has a tab, a comma or a semicolon anywhere from its label
to its limit. But if that line's first tab is followed by a bracketed number and `=`, it's lines.
A JSON list is refused, since an object of labels and texts is needed. A nested export has each string
where the nested source had it, and splits any other label at its dots.

In cells with tabs between them, a cell keeps its outer quotes unless there's a tab, a line break or a
doubled quote between them. If the file's very first cell is in quotes, or it has commas or semicolons
between its cells, outer quotes are always dropped, as in any CSV.

### A Lines export

It has commas, semicolons and spaces of any kind as themselves, even at a text's ends. A line break or a
tab is written as `\n`, `\r` or `\t`. A label gets a `\u` code only if it couldn't otherwise be read back, and
the Export dialog then names it. That's one that has `=` or ` [`, begins like a comment, or has a plain space at
either end. It's also the file's very first label, if that has a comma or a semicolon or would begin JSON.

If the last source was lines with a doubled backslash, and no single one outside an escape, the export
doubles every backslash, in its labels too. Comments don't count either way. That's saved with the board and
in its backup. Otherwise a backslash is doubled only where it would begin an escape, as it is for an older
board until its next source.

### Placeholders

**Board › Placeholders** says what this game's placeholders look like. The choice is saved with the board
and in its backup. A new board has the first three styles on, and so does an older board or backup.

| Style | Examples | What it takes |
|-|-|-|
| Braces | `{name}`, `{{name}}` | Anything in single or double braces, on one line |
| Printf | `%s`, `%1$d`, `%.2f`, `%(name)s`, `%,d`, `%zu` | A printf code. While this is on, `%%` is plain text |
| Tags | `<b>`, `<sup>`, `[color=red]` | A common formatting tag |
| Square brackets | `[player]` | One or more characters between them, with no white space or square bracket. While this is on, `[[` is plain text |
| Dollar names | `$hero.name` | `$` and a name |
| Percent names | `%count%` | A name between two `%`. While Printf is on, a printf code and a `%`, as in `%d%%`, isn't one |
| Numbered | `%1` | `%` and all the digits that follow, of which there's at least one |
| Signed braces | `${name}`, `%{name}` | `$` or `%`, and then what Braces would take, even if that's off |
| Backslash codes | `\C[2]`, `\G` | A backslash, all the letters that follow, of which there's at least one, and any digits in square brackets just after |

Letters and digits are ASCII, and white space is any of Unicode's. A name is a letter or `_`, and then all
the letters, digits and `_` that follow. Names joined by single dots are one. A printf code may have the
options `+ - . # ,` and digits, and the size `l`, `ll`, `h`, `hh` or `z`. Its type is one of
`s d i f g G e E u x X c @`. Between a digit and a letter it's part of a word, as in `50%gain`.

You can also list up to 20 codes of your own, such as `@hero`, which match exactly, even inside a word.
Each has 1 to 30 characters, counted as a limit counts them, and no white space.

A text is read from left to right, and the longest placeholder that starts at a place wins. Highlighting,
insert buttons, problems, Review all and returned sheets all follow the choice. The warning that codes
have changed places is only for unnumbered printf codes.

A `%`, `{` or `}` is *stray* if it's outside every placeholder and isn't half of a `%%`. While Printf is on,
a translation can't be reviewed if it has more stray `%` than a source that has a printf code or a `%%`.
Nor can it if it has more stray `{` or `}` than a source that has a placeholder in braces, signed or not.
A code inside a tag or square brackets, as in `<color={0}>`, counts for that, unless those are inside
other brackets. A board or a backup from before any of these checks opens with all of its translations,
and any reviewed one that has a problem goes back to Drafted, even if it's kept for a removed string or
the backup was edited by hand.

- Beside each switch is the number of the board's strings that would have other placeholders if just
  that switch were flipped, with the rest as the dialog shows them.
- Saving sends each Reviewed or Seen in game card that now has a problem back to Drafted, with its text,
  and moves no other. That includes cards that are kept for removed strings and for lanes that were taken
  away. The dialog says how many that is in each lane. Switching back doesn't review them again, but
  the save is one step for Undo.
- Saving changes only the switches and codes that were edited, and the rest follow other tabs while the
  dialog is open. If that would make more than 20 codes, it's refused until some are taken away.
- An update's preview names each style that's off but would change the placeholders of a string that's
  listed as Added or Reworded, with an example from the file. It switches nothing on.

### Replacing a word

A lane's **Replace** swaps one piece of text for another in that lane's Drafted, Reviewed and Seen in game
cards, whatever the search and the filters show. It leaves alone the source, the other lanes, and the
translations that are kept for removed or blank strings. The whole replacement is one step for Undo.

- **Find** is plain text, on one line. It matches exactly, with its letter case and its spaces, even inside
  a word or a placeholder. Matches are taken from left to right and don't overlap, and what's put in isn't
  searched again. **Replace with** may be empty, to take the text out.
- The preview lists each card that would change, in the source's order, with its text before and after. It
  follows other tabs. If one changes that list at the last moment, or takes the lane away, nothing is replaced.
- A card keeps its stage, with two exceptions, which the preview counts and marks. A Reviewed or Seen in game
  card whose new text has a problem, such as a damaged placeholder or too many characters, goes back to
  Drafted with that text. A card that's left blank goes back to Untranslated.
- A reworded card that still has its old translation gets the swap in that, and it still counts as written
  for the earlier wording, so Review all leaves it. An old translation beside a newer draft isn't changed,
  and nor is that of a card that's left blank.

### A sheet's headings

| Column | Headings, in any letter case |
|-|-|
| Label | `label`, `key`, `keys`, `id` |
| Text, in a source | `text`, `source`, `original`, `english`, `en`, `value` |
| Text, in a returned sheet | `translation`, or the lane's name or code, such as `French` or `fr` |
| The wording that was translated, beside one of those | `source`, or else any other column that would be a source's text |
| Limit | `limit`, `max`, `max length` |
| Note | `note`, `notes`, `comment`, `context` |

- A heading that ends in a language's code in round brackets, such as `English(en)` or
  `French (fr)`, counts as that code. If several headings name the same thing, the first one is
  read, and those in the table come before those with a code in brackets.
- If no heading names the text, every column with a label's, a limit's or a note's heading is set
  aside. If just one is left, it's the text, and otherwise the sheet is refused.
- A returned sheet is refused, too, if that one column is headed by another language's name or code. That's
  any language that the page offers or the board has a lane for, including English. One that it doesn't
  know, such as `Deutsch` or `en_US`, is taken as the lane's text.
- A row whose translation equals its wording is skipped as still the original, unless that wording is
  under `source`.
- `Indonesian(id)` is a language, and never a label. A plain `id` is the Indonesian lane's text only
  if it isn't the label's column, nothing else names the text, and no heading has a code in brackets.
  It's never the text if it has nothing but digits, leaving aside blank cells.
- The first row is headings if it has a label's heading, and either that comes first, or another
  names the text, or the third cell is a word, where a string would have its limit.

### Apostrophes in a returned sheet

A worksheet puts an apostrophe before anything that a spreadsheet would take for a formula or change as a
number, as in `'-5 HP` and `''80s hits`. A returned sheet is a worksheet if it has a `source` column. Any
other is the game's own, and keeps every apostrophe.

- In a worksheet, a translation loses an apostrophe only if the worksheet added one before the same
  character in that row's source or draft. It also has to stand where a worksheet could have put it, such
  as at the start, or after a comma or a line break.
- A label, a wording or a draft matches the board's whether it comes back as the worksheet wrote it, with
  its first added apostrophe hidden, or exactly as the board has it.

## Rules beyond the brief

- **Text counts for more than a label.** If a label takes over the text of a string that has gone or
  changed, that's a rename and not a rewording. So translations follow numbered lines that shift.
  Among several strings with the same text, the most similar label is guessed, with numbers compared
  whole and ties taken in order. But a label that's in both files is taken as reworded if a string
  that's left over can be the renamed one. The preview marks a rename as a guess if another string
  on the board had the same text.
- A blank text makes no rename if either label is in both files. So a blank string that's filled in keeps
  its limit and note. If neither label is, a blank string is renamed like any other.
- In CSV or cells, a text that differs from the board's only in its line ends is the same text, and the
  board keeps its own. That goes for renames, for strings that return, and for returned sheets, so a file is
  the same whether it's opened or pasted. In lines and JSON, a `\r` that's written out does count.
- A string whose label and text both change is one removed and one added. The editor suggests the
  old translation if the words are similar.
- If a wording is changed back to the one that a card's translation was written for, the card stays in
  Drafted as a plain draft, which Review all takes. It shows no rewording and no old translation, and its
  worksheet row has no earlier source. A newer draft that was written in between is the old translation.
- A suggestion is shown beside the wording that it was written for. If its string has been reworded since,
  it's marked "Old translation", as it is on its card, in its editor and in All strings.
- A removed string's translations, limit and note are kept, and return if its label and text do. If it
  returns as a rename or a rewording of a string on the board, that string's own come first, as the brief
  asks. The removed ones fill the gaps, and any translations that are left over are suggested in the editor.
- If a returned row's string has changed, it's found as in an update. That leaves out any string that
  has a row of its own, and any translated one whose label and translation are both new to the sheet.
- A returned row for today's wording replaces a draft. Unless that draft is the row's "draft so far",
  the preview says so and shows both texts. If another tab changes such a draft at the last moment,
  nothing is added.
- A draft may have problems. Only Reviewed and Seen in game are refused, and changing a card's text in the
  editor or lowering its limit below its length sends it back to Drafted, even during a rename.
- A limit counts characters as a reader would, with placeholders as they're written. A file that
  gives no limit or note leaves the old one, which can be cleared in the editor.
- The editor shows a limit or a note as it's typed, and saves it as its field is left. So one click on
  Mark reviewed or Save draft saves the card as well. They're two steps for Undo.
- A blank source string gets no card, and is exported as it is.
- If the saved board can't be read, the page shows the sample, and a warning that offers the saved
  data as a file, unchanged. The warning goes at the next change that's saved.
- The browser asks before a reload while a dialog has unsaved typing, or the board couldn't be saved.

## What's proved

These hold for every input, and their claims are in site/src/rules. They share three gaps:

- They're about strings and rows that have already been read, and an export before it's written. Reading
  and writing files is only tested, and so is matching a cell's apostrophes and line ends to the board's.
  Limits says where that can alter a text. Some rules need each label to be unique, which is checked as a
  file is read.
- A placeholder is whatever the board's choice finds. A code that it doesn't know, such as `<align=center>`
  or `%o`, isn't checked.
- They say what an action does if it finishes. That it never crashes is proved only for a few steps, such
  as checking an older board's reviews.

**Reviews and exports**

- A card in Reviewed or Seen in game has exactly its source's placeholders, each as many times, in any
  order. It isn't blank, is within its limit, and passes the check on stray signs. That goes too for a card
  that's kept for a removed string or lane.
- Any draft that passes those checks can be reviewed. Only a reviewed card can be moved to Seen in game.
- Placeholders and stray signs are found just as grammar.stet describes, for any choice of styles.
- While Braces is on, and none of your own codes has a `{`, a plain `{name}` anywhere in a source is in
  every translation that passes.
- With just the first three styles and no codes of your own, a text is read as it was before there was a
  choice. The proof uses today's description of those three styles for both readings.
- An export has every string in order, with its reviewed text or else the original. So it always has
  the source's placeholders, and passes the check on stray signs.
- A string that's read from an older board or backup keeps every card and its text. The only cards
  that move are those in Reviewed or Seen in game that have a problem, which go to Drafted.

**Choosing placeholders**

- Saving a choice changes just the switches and codes that were edited, though telling which those are is
  only tested. It's refused just if there would be more than 20 codes, and then nothing changes.
- It loses and alters no translation, and reviews no card. The only cards that move are those in
  Reviewed or Seen in game that now have a problem, and they all go to Drafted, kept ones included.
- The count of a language's cards that would go back is the number that saving moves.
- An update leaves the choice as it is, and so does any work on cards.

**Working on cards**

- Moving or saving a card gives it the stage and the text that were asked for, and changes nothing
  else. But a blank text leaves it in Untranslated, and moving it there erases its text. A move or a save
  is refused just when the checks forbid it or the string has changed, and then nothing changes.
- A new limit or note changes only its own string, and sends back only the cards that no longer fit.
- Of the cards that it's given, Review all reviews just the drafts that pass the checks, were written
  for today's wording and haven't changed since they were shown. An old translation counts as written
  for today's wording once it's been edited at all, other than by Replace.
- The earlier wording that's worked out for a card is never today's. If the card's text was written for
  another wording, it's that one, with that text as the old translation. That the card, its editor and its
  worksheet row show it is only tested.
- Each suggestion is a translation that the board has, with the wording that it was written for, and counts
  as old just if its string has another wording now.
- Saving Game and languages changes the name only if it was edited, and adds or takes away just the
  lanes that were added or taken away in that dialog.
- A lane's progress counts each stage's cards, and leaves out blank strings.

**Replacing a word**

- The preview's list has just the lane's cards whose text would change, in the source's order, each with
  its new text. How the matches are found in a text is only tested.
- Only the cards in that list change, and each ends up with the text and the stage that it has there.
  Replacing is refused, and nothing changes, just if that list has changed since the preview.
- It changes no source string, nothing in another lane, and nothing that's kept for a removed string.
- A card keeps its stage if its new text passes the checks. Otherwise it's in Drafted, or in Untranslated
  if it's blank. Replacing never makes an old translation count as written for today's wording.

**Updates**

- After an update, the board has the file's strings, with any limits and notes that it gives.
- An unchanged or renamed string keeps its translations, and their stages too if they still fit. A
  reworded one's translations are drafts, with the old text kept. Each rename and rewording is listed
  as one.
- A blank text is never listed as a rename if either label is in both files. A string that's filled in or
  made blank is listed as reworded, however many others are blank, unless another has its other text.
- The rule on keeping translations leaves out a rename or a rewording whose old or new text another string
  shares. There the board has to guess which old string each new one was. It's proved that no two strings
  would match each other better than the ones that they were given, and that a missed rewording never leaves
  both its old text as removed and its new text as added. That the translations then follow the guess is only
  tested.
- An old translation is kept with the wording that it was written for, through any later updates,
  moves and saves, until its card is reviewed. A newer draft takes its place at the next rewording.
  This leaves out a string that's removed while all of its cards are untranslated. Replace can change an
  old translation, and so can a returned row for an earlier wording.
- The list of changes has each string whose label, text or limit changed, once and in the file's
  order, and then the removed ones. Each change is of the kind that it says. A string with the same
  label and text in both files is listed only for a new limit.
- The renames that are listed as guesses are just those whose text another string on the board had.
- A removed string's limit and note are kept. This leaves out one whose label or text is still in the file.
- A removed string that returns with the same label and text gets back the translations that were last
  kept for it, except in a lane where a renamed or reworded string brings its own. It also gets back its
  limit and note, unless the file or a string with its label or text gives others.
- After an update, every card's text is still on some card, or is kept for a removed string. No card is
  left reviewed for a wording that it wasn't reviewed for.

**Worksheets**

- The strings that are chosen for a worksheet are exactly the lane's untranslated and drafted ones,
  in order, and the lane's count of what's left to do is their number.

The rules below are proved of the step that turns a returned sheet's rows into drafts. Putting that step's
answer on the board is only tested.

- A returned sheet never gives, changes or takes away a review, and changes nothing in another lane.
- It wipes no draft. A card changes only to the text of a filled-in row that has its label, or that
  has its wording if it has no row of its own.
- A row that gives an earlier wording can come in only as an old translation. Such rows never replace a
  draft for today's wording by themselves, nor an old translation unless one has it as its "draft so far".
  A row that gives no wording is trusted to be for today's.
- If a row replaces a draft that isn't its "draft so far", both texts are in the preview's list of replaced
  drafts, which has nothing else. The sheet is refused, and nothing changes, just if that list has changed
  since the preview.
- A filled-in row with a card's label and wording does reach that card, unless the card is reviewed,
  the label is repeated or the row is still the original. If every row is reported as skipped, nothing
  has changed.

## What's only tested

- That grammar.stet describes the codes that games use, counting a text's characters, and telling
  whether it's blank.
- Reading and writing every kind of file, including a worksheet's cells, older boards and backups,
  which columns of a sheet are read, and which of its rows are still the original.
- Which apostrophes a returned sheet loses, that the same file moves no card whether it's opened or pasted,
  how a Lines export is spelled, and that the current list leaves the export's format alone.
- The guess among strings with the same text, that a file with no limit or note leaves the old one,
  and that a renamed or reworded string's own come before those that were kept.
- That a returned row finds a string that has since been renamed or reworded, and which outcome
  each row is reported to have.
- Which switches and codes count as edited, why a code is refused, the number beside each switch,
  which lanes' counts are shown, and the styles that an update's preview names.
- The warning that codes have changed places.
- That Replace takes its matches from left to right, with no overlap, and its count of the cards that go back.
- Which cards Review all is given, which translations are suggested, and the order of lanes after an edit.
- Saving, Undo, two tabs at once, asking before typing is lost, and that nothing in the editor moves as a
  limit or a note is saved.
- All that the page draws, including that old translations, replaced drafts and guesses are visible,
  and that each control calls the right rule.

## What's checked as it runs

A source file or a backup is refused if a label is blank or repeated. A board or a backup in today's
format isn't opened if one of its reviewed cards has a problem, or its own codes break their limits.

## Limits

A browser keeps one board, of about 5 MB at most, and the page says if it can't be saved. With 3,000
strings in six languages, a move took about half a second and an update about a second and a half.
Flipping a switch in Placeholders took about a second, or over two with 20 codes that begin with a
common letter. Replacing a word in all 3,000 cards of a lane took about half a second, and its preview a
tenth of a second for each key. With an apostrophe and a Windows line end in each of 3,000 strings, the
preview of a returned worksheet took about a second, and so did that of renaming them all.
Two people's boards aren't merged, so share work by worksheets. A copy of
the page from before the check on `%g` can't open a board or a backup that this one has saved. One from
before Placeholders drops the choice when it saves, or can't open the board if a review passes only under
that choice. One from before backslashes could be doubled forgets that when it saves.

- **A returned file that gives no wording is trusted** to be for today's. That's any file in lines or
  JSON, and a sheet that doesn't name both its translation's column and a wording's. So an export from
  before an update drafts old translations, and the old original where that stood in, and Review all
  accepts them.
- **A guessed rename keeps its translations and reviews,** so a wrong guess reaches the game unless
  someone checks it. Only the preview has the mark, and only on renames. If lines 1 and 2 have the same
  text and become 2 and 3, line 2 seems unchanged and isn't listed, and their translations change places.
- **Quotes in copied cells can be misread.** A quotation that opens in one cell and closes at the end of
  a later one joins them, even across rows. A program that quotes only some plain cells, and not the
  first, has those quotes taken as text. CSV with commas has neither problem.
- **An apostrophe that looks like the worksheet's is taken for it.** Beside `-5 HP`, a translation that's
  meant to begin `'-` has to be typed in the editor. A spreadsheet that hides apostrophes makes
  `'+' to zoom` look like a marked `+' to zoom`. It's read so if the board no longer has that wording or
  draft, and no row's source shows that they were hidden.
- **A worksheet marks an old translation only by its "earlier source".** That's filled in until the card is
  reviewed, so it's also there beside a newer draft that was written for today's wording.
- **A card keeps just one old translation.** If a reworded string gets half a new draft and is reworded
  again, that takes the place of the last reviewed text. An old translation doesn't return if its string
  is removed while all of its cards are untranslated.
- **Each branch of an ICU plural counts as a placeholder,** so it passes only if its branches are left
  untranslated.
- **A style can't tell a code from words that look like one.** With Square brackets on, `[sighs]` has to
  stay as it is, and with Numbered on, `%50 indirim` has the placeholder `%50`.
- **Mixed styles compete for the same signs.** With Printf on, `%1st` has `%1s` and not Numbered's `%1`,
  `%s%` and `%ld%` aren't Percent names though the `%dx%` in `%dx%d` is one, and `%%1` has no
  placeholder. A source such as `%a%%b%` counts as having a `%%`. With Square brackets on, `[[b]` has no
  tag, and `[{name}]` is one placeholder, brackets and all. A code of your own isn't found by itself
  inside another placeholder, or if it begins at the second half of a `%%` or a `[[` that's plain text.
- **In a file of lines, `\n`, `\r` and `\t` are escapes,** so write a backslash code such as `\n[1]` as
  `\\n[1]` there.
- **Reading lines takes the plain spaces off a text's ends,** even in the page's own export. To keep one in a
  source, write it as `\u0020`, as Start from the current list does. A returned line that's the original
  without those spaces is skipped as still the original.
- **A sheet can't change just a text's line ends.** Use lines or JSON for that. Line ends in a label or a
  note are taken as they come.
- **Replace tells apart characters that look alike,** such as a space and a no-break space, or `'` and `’`.
  If it doesn't find one, copy it from the card. Its fields can't hold a line break.
- **A code in a tag that's inside another's brackets doesn't count** for stray signs. So a translation
  passes though it adds a stray `}` to `[url=<a={0}>]`.

## The code

In site/src, rules/ and formats/ are plain functions, store.stet holds the saved board, and views/
draws it. It uses Stet's look, sortable, data_table, code_view, diff_view, undo, uploads, icons,
dialog, toasts, tabs, menus, tooltips, shortcuts and MultiSelect. It leaves panes, since the one
split view stacks on a phone and has nothing to resize, and tree_view, since labels needn't form a tree.
Your own codes don't use MultiSelect, since it ends an entry at a comma or a semicolon, and a code such
as `&hero;` has to be taken exactly.
