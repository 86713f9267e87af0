# Translation Update Board

This page keeps track of a game's translations while the game changes. Each time you paste the
game's list of strings, it works out which were added, reworded, renamed or removed, so that your
volunteer translators redo only the changed lines. It also catches a translation that has damaged a
placeholder, such as `{player}`, or is too long. It runs in the browser with no server, and saves
the board there.

It's written in Stet, whose pages are experimental. To start it, run this command and open
http://127.0.0.1:8080.

    stet run --watch

A first visit shows a sample game, where **Try an update** shows the idea.

## From a source to an export

The *source* is the game's list of strings, each of which has a *label* and a text. The board has a
*lane* for each language, where each string has a *card*. A card moves through Untranslated,
Drafted, Reviewed and Seen in game when you drag it or press its button.

1. **Start a board.** Press **Start your own**, type `Moss` as the game, type `French` as a language
   and press Enter. Then press **Create the board**.

2. **Paste a source** in the dialog that opens. The `[16]` limits that string's translations to 16
   characters.

       menu.start [16] = Set sail
       menu.quit = Quit
       greeting = Hello, {player}!

   The preview says "3 added". Press **Update the board**, and three cards appear in Untranslated.

3. **Review the translations.** Click each card, type its translation, and press **Mark reviewed**.
   Use `Lever l'ancre`, `Quitter` and `Bonjour, {player} !`. If you type `Bonjour, {joueur} !`, the
   editor says "Has {joueur} in place of {player}", and you can only save it as a draft.

4. **Paste a second source** with **Paste new source**. This one renames the first string and
   rewords the second.

       menu.play [16] = Set sail
       menu.quit = Save and quit
       greeting = Hello, {player}!

   The preview says "1 reworded" and "1 renamed", and for French, "0 → 1 to do". It lists
   `menu.start → menu.play` as Renamed and `menu.quit` as Reworded. Press **Update the board**.
   `menu.play` is still in Reviewed, and `menu.quit` is back in Drafted, with `Quitter` as its old
   translation.

5. **Export.** Press the French lane's **Export**. It says "This has 2 reviewed translations. The
   original stands in for 1 more." Press **Download fr.txt** to get this file.

       menu.play = Lever l'ancre
       menu.quit = Save and quit
       greeting = Bonjour, {player} !

To share the work, send a volunteer the lane's **Worksheet**, which is a spreadsheet of what's left,
and paste it back when it's filled in. Translations that you already have come in there too. A
lane's **Replace** changes a word in all of its translations, and **Board › Backup** saves the whole
board as a file.

## What's proved and what's only tested

A proved rule holds for every input. `stet prove` proves the claims in site/src/rules, and
`stet test` runs the tests, which need Node 22.15 and Chromium. The proofs share three gaps.

- They're about strings and rows that have already been read, and an export before it's written.
  Some need each label to be unique, which is checked as a file is read.
- A placeholder is whatever the board's choice of styles finds.
- They say what an action does if it finishes. That it never crashes is proved only for a few steps,
  such as checking an older board's reviews.

### The brief's own rules are proved

- **A reviewed card has exactly its source's placeholders,** each as many times, in any order. It
  also isn't blank, is within its limit, and passes the check on stray signs. That holds in Reviewed
  and in Seen in game, even for a card that's kept for a removed string or lane. Any draft that
  passes these checks can be reviewed, and only a reviewed card can be moved to Seen in game.
- **A renamed string with identical text keeps its translations,** as an unchanged one does. They
  keep their stages too, if they still fit its limit.
- **A reworded string's translations go back to Drafted,** and each is kept as the old translation.
  That the page shows it is only tested.
- **An export has the reviewed text, or else the original,** for every string in order. So it always
  has the source's placeholders, and passes the check on stray signs.
- **An update lists just what changed.** It has each string whose label, text or limit changed, once
  and in the file's order, and then the removed ones. Each change is of the kind that it says, and
  each rename and rewording is listed as one. A string with the same label and text is listed only
  for a new limit.

The proofs about renames and rewordings leave out one whose old or new text another string shares,
since the board then has to guess. It's proved that no two strings would match each other better
than the ones that they were given, and that a missed rewording never leaves both its old text as
removed and its new text as added. That the translations follow the guess is only tested.

### These rules are proved too

**Updates**

- After an update, the board has the file's strings, with any limits and notes that it gives. Every
  card's text is still on some card, or is kept for a removed string. No card is left reviewed for
  another wording.
- The renames that are listed as guesses are just those whose text another string on the board had.
- A blank text is never listed as a rename if either label is in both files. A string that's filled
  in or made blank is listed as reworded, unless another string has its other text.
- A removed string's limit and note are kept, unless its label or text is still in the file. If it
  returns with the same label and text, it gets back the translations that were last kept for it,
  except in a lane where a renamed or reworded string brings its own. It also gets back its limit
  and note, unless the file or a string with its label or text gives others.

**Cards and old translations**

- Moving or saving a card gives it the stage and the text that were asked for, and changes nothing
  else. But a blank text leaves it in Untranslated, and moving it there erases its text. Either is
  refused, and nothing changes, just when the checks forbid it or the string has changed.
- A new limit or note changes only its own string, and sends back only the cards that no longer fit.
- Of the cards that it's given, Review all reviews just the drafts that pass the checks, were
  written for today's wording and haven't changed since they were shown.
- An old translation is kept with the wording that it was written for, through updates, moves and
  saves, until its card is reviewed. A newer draft takes its place at the next rewording. Replace
  can change it, and so can a returned row for an earlier wording. This leaves out a string that's
  removed with no card translated.
- The earlier wording that's worked out for a card is never today's. If the card's text was written
  for another wording, it's that one, with that text as the old translation.
- Each suggestion is a translation that the board has, with the wording that it was written for. It
  counts as old just if its string has another wording now.
- A lane's progress counts each stage's cards, and leaves out blank strings.
- Saving Game and languages changes the name only if it was edited, and adds or takes away just the
  lanes that were added or taken away in that dialog.

**Placeholders**

- Placeholders and stray signs are found just as grammar.stet describes, for any choice of styles.
  With just the first three styles and no codes of your own, they're found as first_grammar.stet
  describes, which shares its account of those three.
- While Braces is on, and none of your own codes has a `{`, a plain `{name}` anywhere in a source is
  in every translation that passes.
- Saving a choice changes just the switches and codes that were edited. It's refused, and nothing
  changes, just if there would be more than 20 codes. No update or work on cards changes the choice.
- Saving a choice, or opening an older board or backup, loses and alters no translation. The only
  cards that move are those in Reviewed or Seen in game that now have a problem. They all go to
  Drafted, even if they're kept for a removed string or lane. A language's count of the cards that
  would go back is the number that move.

**Replace**

- The preview lists just the lane's cards whose text would change, in the source's order. Only those
  change, and each ends up with the text and the stage that it has there. No source string changes,
  nor another lane, nor what's kept for a removed or blank string.
- Replacing is refused, and nothing changes, just if that list has changed since the preview.
- A card keeps its stage if its new text passes the checks. Otherwise it's in Drafted, or in
  Untranslated if it's blank. Replacing never makes an old translation count as written for today's
  wording.

**Worksheets**

A worksheet's strings are exactly the lane's untranslated and drafted ones, in order, and the lane's
count of what's left is their number. The rest is proved of the step that turns returned rows into
drafts.

- A returned file never gives, changes or takes away a review, and changes nothing in another lane.
- It wipes no draft. A card changes only to the text of a filled-in row that has its label, or that
  has its wording if it has no row of its own.
- A row that gives an earlier wording can come in only as an old translation. Such rows never
  replace a draft for today's wording by themselves, nor an old translation unless one has it as its
  "draft so far".
- If a row replaces a draft that isn't its "draft so far", both texts are in the preview's list of
  replaced drafts, which has nothing else. The file is refused, and nothing changes, just if that
  list has changed since.
- A filled-in row with a card's label and wording does reach that card, unless the card is reviewed,
  the label is repeated or the row is still the original. If every row is reported as skipped,
  nothing has changed.

### These things are only tested

- Tests cover reading and writing every kind of file. That includes older boards and backups, a
  sheet's columns, its apostrophes and line ends, and how an export is spelled.
- For updates, they cover the guess among strings with the same text, which limit and note a string
  ends up with when the file gives none, and the styles that the preview names.
- For returned files, they cover which rows are still the original, finding a string that has since
  changed, the outcome that each row is said to have, and putting the drafts on the board.
- For placeholders, they cover that grammar.stet describes the codes that games use, which switches
  and codes count as edited, why a code is refused, the number beside each switch, which lanes'
  counts are shown, and the warning that codes have changed places.
- For cards, they cover counting characters, telling whether a text is blank, which cards Review all
  is given, which translations are suggested, how Replace finds its matches, and its count of the
  cards that go back.
- They cover saving, Undo, two tabs at once, the order of lanes, and asking before typing is lost.
- They cover all that the page draws, that each control calls the right rule, and the example above.

Two rules are checked as the page runs. A source or a backup is refused if a label is blank or
repeated. A board or a backup in today's format isn't opened if a reviewed card has a problem, or
its own codes break their limits.

## The detailed rules and limits

These add to the proved rules above. Each subject ends with its limits, which are the things that
can surprise you.

### Source files

A source can be flat or nested JSON, CSV or spreadsheet cells, or lines like these.

    # A note for the translators.
    menu.start [16] = Set sail
    greeting = Hello, {player}!\nWelcome aboard.

- In lines, the comments above a string run together as its note. Each that begins `#|` is a line of
  its own, with the same escapes as a text. **Start from the current list** writes the board's
  strings in this way, for you to edit.
- JSON has to be an object of labels and texts, so a list is refused. Its comments are ignored.
- A file is read as cells if its first line has a tab, a comma or a semicolon anywhere from its
  label to its limit. But if that line's first tab is followed by a bracketed number and `=`, it's
  lines.
- Between tabs, a cell keeps its outer quotes unless they hold a tab, a line break or a doubled
  quote. They're always dropped if the file's very first cell is in quotes, or it has commas or
  semicolons between its cells.
- A cell that differs from the board's text only in its line ends is the same text, and the board
  keeps its own. That goes for renames, strings that return and returned sheets too, so a file is
  the same whether it's opened or pasted.

**Limits**

- In lines, `\n`, `\r` and `\t` are escapes, so write a code such as `\n[1]` as `\\n[1]`. A text
  also loses the plain spaces at its ends, even in the page's own export. To keep one, write it as
  `\u0020`, as the current list does.
- Copied cells are split at a comma or a semicolon in their first label, and not at their tabs. The
  file is then refused, or is misread if every label has one, as with `Yes, sir` and `No, sir`. A
  row of headings avoids that.
- In copied cells, a quotation that opens in one cell and closes at the end of a later one joins
  them, even across rows. If a program quotes only some plain cells, and not the first, those quotes
  are taken as text. CSV with commas has neither problem.
- A sheet can't change just a text's line ends, so use a written `\r` in lines or JSON for that.
  Line ends in a label or a note are taken as they come.

### A sheet's headings

Without headings, the columns are the label, the text, the limit and the note. The first row is
headings if it has a label's heading, and either that comes first, or another names the text, or its
third cell is a word.

| Column | Headings, in any letter case |
|-|-|
| Label | `label`, `key`, `keys`, `id` |
| Text, in a source | `text`, `source`, `original`, `english`, `en`, `value` |
| Text, in a returned sheet | `translation`, or the lane's name or code, such as `French` or `fr` |
| The wording that was translated, beside one of those | `source`, or else any other column that would be a source's text |
| Limit | `limit`, `max`, `max length` |
| Note | `note`, `notes`, `comment`, `context` |

- A heading that ends in a code in round brackets, such as `English(en)`, counts as that code. If
  several headings name the same thing, the first is read, and those in the table come before those
  with brackets.
- If no heading names the text, it's the one column that isn't a label's, a limit's or a note's. The
  sheet is refused unless there's just one. A returned sheet is also refused if that column names
  another language that the page offers or the board has a lane for, including English. One that it
  doesn't know, such as `Deutsch`, is taken.
- `Indonesian(id)` is a language, and never a label. A plain `id` is the Indonesian lane's text only
  if it isn't the label's column, nothing else names the text, no heading has a code in brackets,
  and its filled-in cells aren't all digits.

**Limits**

- A first row can be misjudged. `key,Rusty key` is dropped as headings, and `name,text` becomes a
  string.
- An English column is taken for the wording even if the game is written in another language. With
  Japanese sources, each row under `keys,ja,en,fr` comes in as "written for an earlier wording". To
  avoid that, head the Japanese column `original`.

### Updates

- Text counts for more than a label. If a label takes over the text of a string that has gone or
  changed, that's a rename, so translations follow numbered lines that shift. But a label that's in
  both files is taken as reworded if a string that's left over can be the renamed one.
- Among several strings with the same text, the most similar label is guessed, with numbers compared
  whole and ties taken in order.
- A string whose label and text both change is one removed and one added.
- A removed string may return as a rename or a rewording of one on the board. That string's own
  translations, limit and note come first, and the removed ones fill the gaps. Any translations that
  are left over are suggested.
- A file that gives no limit or note leaves the old one, which can be cleared in the editor.
- A blank string gets no card, and is exported as it is. It keeps its limit and note when it's
  filled in, and is renamed like any other if neither label is in both files.

**Limits**

- A guessed rename keeps its translations and reviews, so a wrong guess reaches the game unless
  someone checks it. Only the preview marks a guess, and these three cases get past it.
  - If lines 1 and 2 have the same text and become 2 and 3, line 2 seems unchanged, and their
    translations change places.
  - If `menu.back = Back` becomes both `armor.back` and `nav.return`, the armor gets its
    translation, with no mark.
  - If `t = Play` becomes `t = Start` and `theatre = Play`, `theatre` gets the review, with no mark,
    and `t` is Added.
- A source that's pasted over the sample is an update of the sample. So your own `Quit` gets the
  sample's `Quitter`, its review and its limit. Press **Start your own** first.
- A comment above a string, even `# ---- Main menu ----`, replaces a note that was typed in the
  editor. The preview doesn't list changes to notes.

### Cards and the editor

- A draft may have problems. Changing a reviewed card's text in the editor sends it back to Drafted.
- A limit counts characters as a reader would, with placeholders as they're written.
- The editor shows a limit or a note as it's typed, and saves it as its field is left. So one click
  on Mark reviewed or Save draft saves both that and the card, as two steps for Undo.
- The editor suggests up to three translations of strings with similar words, including removed
  ones.
- A translation of an earlier wording is marked "Old translation" on its card, in its editor, in All
  strings and in a suggestion. If that wording is put back, the card stays in Drafted as a plain
  draft, which Review all takes, and its worksheet row has no earlier source. A newer draft that was
  written in between is then the old translation.

**Limits**

- Any edit of an old translation, other than by Replace, makes it count as written for today's
  wording, so Review all takes it. Yet one that a volunteer returns unchanged is "already on the
  board", and still counts as old.
- A card keeps just one old translation. If a reworded string gets half a new draft and is reworded
  again, that takes the place of the last reviewed text. It's also lost if its string is removed
  while no card is translated.
- **Use**, on a suggestion, wipes what was typed without asking, and Ctrl+Z doesn't bring it back.
- If another tab rewords a string while you drag its card to Reviewed, the drop reviews its old
  translation.
- A limit that isn't typed in plain digits, such as `1,000`, isn't shown until its field is left.

### Placeholders

**Board › Placeholders** says what this game's placeholders look like. A new board has the first
three styles on. Highlighting, insert buttons, problems, Review all and returned files all follow
the choice.

| Style | Examples | What it takes |
|-|-|-|
| Braces | `{name}`, `{{name}}` | Anything in single or double braces, on one line |
| Printf | `%s`, `%1$d`, `%.2f`, `%(name)s`, `%,d`, `%zu` | A printf code. While this is on, `%%` is plain text |
| Tags | `<b>`, `<sup>`, `[color=red]` | A common formatting tag |
| Square brackets | `[player]` | One or more characters between them, with no white space or square bracket. While this is on, `[[` is plain text |
| Dollar names | `$hero.name` | `$` and a name |
| Percent names | `%count%` | A name between two `%`. While Printf is on, a printf code and a `%`, as in `%d%%`, isn't one |
| Numbered | `%1` | `%` and one or more digits |
| Signed braces | `${name}`, `%{name}` | `$` or `%`, and then what Braces would take, even if that's off |
| Backslash codes | `\C[2]`, `\G` | A backslash, one or more letters, and any digits in square brackets just after |

- A text is read from left to right, and the longest placeholder that starts at a place wins.
  Letters and digits are ASCII, and white space is any of Unicode's. A name is a letter or `_`, and
  then all the letters, digits and `_` that follow. Names joined by single dots are one.
- A printf code may have the options `+ - . # ,` and digits, and the size `l`, `ll`, `h`, `hh` or
  `z`. Its type is one of `s d i f g G e E u x X c @`. Between a digit and a letter it's part of a
  word, as in `50%gain`. The editor warns if unnumbered printf codes have changed places.
- You can list up to 20 codes of your own, such as `@hero`, which match exactly, even inside a word.
  Each has 1 to 30 characters, counted as a limit counts them, and no white space.
- If a CSV has written line breaks, as in `Hello\nWorld`, add `\n` as a code of your own. Leave
  Backslash codes off, though the preview names it, since that would take all of `\nWorld`.
- A `%`, `{` or `}` is *stray* if it's outside every placeholder and isn't half of a `%%`. While
  Printf is on, a translation can't be reviewed if it has more stray `%` than a source that has a
  printf code or a `%%`. Nor can it if it has more stray `{` or `}` than a source that has a
  placeholder in braces, signed or not. A code inside a tag or square brackets, as in `<color={0}>`,
  counts for that.
- Beside each switch is the number of strings that would have other placeholders if just that one
  were flipped. The dialog also says how many cards would go back to Drafted in each lane. Switching
  back doesn't review them again, but the save is one step for Undo. The switches and codes that you
  haven't edited follow other tabs.
- An update's preview names each style that's off but would change the placeholders of an Added or
  Reworded string, with an example. It switches nothing on.

**Limits**

- A code that no style knows, such as `<align=center>` or `%o`, isn't checked unless you list it as
  your own.
- A style can't tell a code from words that look like one. `[sighs]` has to stay as it is with
  Square brackets on, `%50 indirim` has `%50` with Numbered on, and `+{0}%XP` has Printf's `%X`.
  Each branch of an ICU plural counts as a placeholder, so a plural passes only if its branches are
  left untranslated.
- Mixed styles compete for the same signs. With Printf on, `%1st` has `%1s` and not Numbered's `%1`,
  `%s%` and `%ld%` aren't Percent names though the `%dx%` in `%dx%d` is one, and `%%1` has no
  placeholder. A source such as `%a%%b%` counts as having a `%%`. With Square brackets on, `[[b]`
  has no tag, and `[{name}]` is one placeholder. A code of your own isn't found inside another
  placeholder, or if it begins at the second half of a plain `%%` or `[[`.
- A code in a tag that's inside other brackets doesn't count for stray signs. So a translation
  passes though it adds a stray `}` to `[url=<a={0}>]`.

### Worksheets and returned files

You can bring back a worksheet, even after an update, or a translated file in any of the source's
formats. A sheet is a worksheet if it has a `source` column, and any other is the game's own.

- If a row's string has changed, it's found as in an update. That leaves out any string that has a
  row of its own, and any translated one whose label and translation are both new to the sheet.
- Except in a worksheet, a row is skipped as still the original if its translation is its wording,
  or is today's if it gives none. In lines, the original without its outer spaces counts too.
- A worksheet puts an apostrophe before anything that a spreadsheet would take for a formula or
  change as a number, as in `'-5 HP` and `''80s hits`. A label, a wording or a draft matches the
  board's with those apostrophes, with the first one hidden, or with none.
- A worksheet's translation loses an apostrophe only if the worksheet added one before the same
  character in that row's source or draft, and it stands where a worksheet could have put it. The
  game's own sheet keeps every apostrophe.

**Limits**

- A file that gives no wording is trusted to be for today's. That's any file in lines or JSON, and a
  sheet that doesn't name both its translation's column and a wording's. So an export from before an
  update drafts old translations, and the old original where that stood in, and Review all accepts
  them.
- If a sheet has two rows for one string, as when two volunteers' sheets are pasted together, the
  preview counts both. Only the last comes in, and the first isn't shown as replaced. A file that
  doesn't name its translation's column is refused for this.
- A late row is skipped as "not on the board" if its string has been renamed and its draft has
  changed too.
- A worksheet marks an old translation only by its "earlier source". That's filled in until the card
  is reviewed, so it's also there beside a newer draft, and the old translation itself is then left
  out.
- An apostrophe that looks like the worksheet's is taken for it. Beside `-5 HP`, a translation
  that's meant to begin `'-` has to be typed in the editor. If a spreadsheet hides apostrophes,
  `'+' to zoom` is read as `+' to zoom` when the board no longer has that wording or draft, and no
  row's source shows that they were hidden.

### Replace

- Replace works on all of a lane's translations, whatever the search and the filters show, and is
  one step for Undo. Its preview follows other tabs, and counts and marks the cards that would lose
  their stage.
- **Find** matches exactly, with its letter case and its spaces, even inside a word or a
  placeholder. Matches are taken from left to right and don't overlap, and what's put in isn't
  searched again. **Replace with** may be empty.
- A card whose text is still its old translation gets the replacement in that. An old translation
  beside a newer draft isn't changed, and nor is that of a card that's left blank.

**Limits**

- Replace tells apart characters that look alike, such as `'` and `’`, or a space and a no-break
  space. If it doesn't find one, copy it from the card. Its fields can't hold a line break.
- It doesn't warn that printf codes have changed places, so `%s a %d` can become `%d pour %s` and
  stay reviewed.

### Exports

- An update sets the format for exports, and you can choose another in the dialog. An update that
  begins with Start from the current list, and is still lines, leaves the format and the backslashes
  as they were. That lasts until the dialog closes or a file is opened in it, even if the list is
  pasted over.
- A nested export has each string where the nested source had it, and splits any other label at its
  dots.
- A Lines export has commas, semicolons and spaces of any kind as themselves, even at a text's ends.
  A line break or a tab is written as `\n`, `\r` or `\t`.
- It doubles every backslash, even in labels, if the last source was lines with a doubled backslash
  and no single one outside an escape. Comments don't count either way. Otherwise it doubles one
  only where that would begin an escape.

**Limits**

- A label that couldn't be read back from lines is written with a `\u` code, which your game may not
  know, and the dialog names it. That's one that has `=` or ` [`, begins like a comment, or has a
  plain space at either end. It's also the very first label, if that has a comma or a semicolon or
  would begin JSON.
- The format isn't in a backup, and a browser's crash can lose it. Exports are then in Lines, or in
  that browser's last format, until you choose another or paste a source.

### Saving and Undo

- The board is saved at each change. It and its backup have the choice of placeholders and the way
  that backslashes are written.
- Undo takes back the last 50 changes of this visit, as far back as another tab's last change.
  Choosing a format isn't a step, but Undo and Redo of an update restore the format that it changed.
- The browser asks before a reload while a dialog has unsaved typing, or the board couldn't be
  saved.
- If the saved board can't be read, the page shows the sample, and a warning that offers the saved
  data as a file, unchanged. The warning goes at the next change that's saved.
- A board or a backup from an older copy of the page opens with all of its translations. If it has
  no choice of placeholders, it gets the first three styles, and it may need a new source before it
  doubles every backslash.

**Limits**

- A browser keeps one board, of about 5 MB at most, and the page says if it can't be saved. Two
  people's boards aren't merged, so share work by worksheets.
- Don't go back to an older copy of the page. It may not open today's board, or may drop its
  placeholders and backslashes.
- A large board is slow. With 3,000 strings in six languages, a move or a replacement took about
  half a second, and an update or the preview of a returned worksheet up to a second and a half.
  Flipping a switch in Placeholders took a second, or over two with 20 codes. With 10,000 strings
  that had all changed, an update or a late worksheet took up to 18 seconds.

## The code

`stet release` writes the site to site/dist. The code is in site/src.

- rules/ has the rules and their claims, as plain functions. board.stet has a part in board/ for
  each job, update.stet takes a new source, and offers.stet takes returned rows. The spec functions,
  grammar.stet and first_grammar.stet say what the code has to do, so they're kept apart from it.
- formats/ reads and writes files. A source comes in through formats.stet and incoming.stet, and a
  returned file through returned.stet and quotes.stet. headings.stet finds a sheet's columns, and
  spelling.stet says how an export is spelled.
- store.stet holds the saved board and Undo, and views/ draws it.
- helpers.tests has the helpers for page tests, and rules/helpers.tests has those for the rules and
  the formats.

The page uses Stet's look, sortable, data_table, code_view, diff_view, undo, uploads, icons, dialog,
toasts, tabs, menus, tooltips, shortcuts and MultiSelect. It leaves panes, since the one split view
stacks on a phone and has nothing to resize, and tree_view, since labels needn't form a tree. Your
own codes don't use MultiSelect, since it ends an entry at a comma or a semicolon, and a code such
as `&hero;` has to be taken exactly.
