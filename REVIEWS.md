# Reviews

## 2027-01-08, at 869f338

I read the rules, the formats and the views, and then used the built page in Chromium. I tried:

- Replace with `$&`, `.*`, `\1`, emoji and overlapping matches, at 320 px, and while another tab saved,
  renamed and reworded its cards, followed by Undo, Redo and a reload.
- Sources and returned sheets with odd labels, quotes, line ends, formula signs and huge limits.
- Double clicks, shortcuts and Escape in dialogs, and full storage in one tab and in two.
- 3,000 and 10,000 strings, all renamed and then all reworded, and a backup of 30,000. With 10,000, pasting
  and applying an update or a late sheet took up to 18 s.

I found no bug in Replace, and no proved rule that fails on the page. All three bugs are in files.

### Bugs, worst first

**1. A returned sheet loses apostrophes without a word, and the damaged text reaches the game.**
Paste this source:

    keys,en
    zoom,'+' to zoom
    radio,'80s hits

Paste this in the French lane's Worksheet, add the drafts, press Review all, and export:

    keys,fr
    zoom,'+' pour zoomer
    radio,'80s : les tubes

- Right: the two translations as they were written. This is the game's own sheet, so the page never added
  a mark to it. The same cells keep their apostrophes in a source, or under the headings `label,text`.
- Seen: the preview says only "2 to be drafted", and the export has `+' pour zoomer` and `80s : les tubes`.
- It also happens under a worksheet's `translation` heading, and inside a cell: `Touches : '-','+','='`
  becomes `Touches : '-',+',='`.
- If the sheet has its `en` column too, with exactly today's text, both rows are also called "written for
  an earlier wording", and their cards show an "Old translation", though nothing was ever reworded.

**2. A Lines export changes the game's own labels and originals into `\u` codes.**
Paste this source, in which `intro` begins with an ideographic space (U+3000), as Japanese prose does:

    quit = Quit
    Yes, please = Yes, please
    wait;long = Wait
    intro = 　Once upon a time

Review `Oui, merci` for the second string, and export French.

- Right: the labels as the game has them, and the original where nothing is reviewed. The page has just
  read these very lines, and README.md gives only `\n`, `\r` and `\t` as escapes.
- Seen: `Yes\u002c please = Oui, merci`, `wait\u003blong = Wait` and `intro = \u3000Once upon a time`, with
  no warning. The page can read those back, but a game that doesn't know `\u` can't find the two labels,
  and prints the code.
- A blank source of one U+3000, which README.md says is "exported as it is", becomes `\u3000`. A reviewed
  `Quitter ` with a space left at its end becomes `Quitter\u0020`.

**3. The same file counts as reworded if it's opened once and pasted later, which costs its reviews.**
Take this CSV, with Windows line ends throughout: `label,text␍␊sign,"Keep␍␊out"␍␊go,Go␍␊`. Load it with
**Open a file**, update, and review `sign`. Then paste the same file as a new source. Or open it again, and
type one more row at its end.

- Right: `sign` is unchanged, since nobody touched it, and the brief returns only changed lines. Opening
  the file again without typing does say that nothing has changed.
- Seen: `sign` is listed as Reworded ("Kind of space changed"). It goes from Reviewed or Seen in game to
  Drafted in every lane, where Review all leaves out a reworded card, and the export has the English.
  The preview shows this, but has no way to decline it for one string.

### Gaps for the owner to decide

I saw each of these. README.md gives most of them as a rule or a limit.

- **An old export passes for today's.** Export while `go = Go` is untranslated, reword it to `Go away`, and
  bring that export back. `Go` is drafted as French, and Review all sends it to the game.
- **Any edit makes an old translation count as new.** After `Leave` becomes `Delete my save`, saving
  `Quitter` as the draft `Quitter.` lets Review all take it. Yet if a volunteer returns the same translation
  for a mended typo, it's "already on the board", and Review all leaves it.
- **Shifted lines with the same text swap translations.** `1 = Back` (Retour) and `2 = Back` (Dos) become 2
  and 3. The export has `2 = Dos` and `3 = Retour`, and only 3 is marked as a guess.
- **A new label can take a reworded one's review, with no mark of a guess.** `t = Play` (Jouer) becomes
  `t = Start` and `theatre = Play`. `theatre` exports `Jouer`, and `t` is Added, with no old translation.
- **The sample leaks into a real game** if its source is pasted without Start your own. `{"exit": "Quit"}`
  gets the sample's `Quitter` in Seen in game, and its limit of 16.
- **Codes that no style knows aren't checked.** `Salut` can be reviewed for `<align=center>Hi</align> %o %S %*d`.
- **Some good translations can't be reviewed:** any ICU plural with its branches translated, and
  `+{0} % d’XP` for `+{0}%XP`, which is said to be missing `%X`.
- **Replace doesn't warn that printf codes have changed places,** as the editor does. `%s a %d` becomes
  `%d pour %s`, and stays Reviewed.
- **A late row is skipped if its string was renamed and its draft has changed,** even just by Replace.
  It's reported as "not on the board", though the string is there.
- **A reviewed translation is lost** if its string is reworded, gets half a new draft, and is reworded again.
- **Copied cells can swallow a row.** If `b` is `"Wait` and `c` is `for me"`, `c` becomes part of `b`'s text.
- **A first row can be misjudged.** `key,Rusty key` is dropped as headings, and `name,text` becomes a string.
- **A sheet headed `key,German` is taken by the French lane,** with no warning.

## 2027-01-08, a second review, at 983f43a

I looked where the review above didn't, in the built page in Chromium, and don't repeat what it found. I tried:

- The editor's suggestions, limit and note, adding languages, the tables' pages, and how rewordings are drawn.
- Double clicks, double taps and Enter twice on a card, going Back to a tab after another had saved,
  killing the browser just after a save, and opening backups.
- 6,000 random texts under 60 choices of placeholders, against a reader of my own, and about 150 random
  updates with edits, Undo and Redo. Every placeholder agreed, and no translation was lost or wrongly reviewed.
- 10,000 random scraps as sources and returned sheets, and a worksheet of 52 odd strings sent out and back.
- 3,000 equal texts all renamed, 5,000 Japanese strings, and a text of 20,000 words. No step took 3 s.

Nothing crashed, and no proved rule failed.

### Bugs, worst first

**1. A suggestion shows an old translation beside a wording that it wasn't written for.**
Start with `a = Leave`, and review `Quitter` for it. Update to this, and open `b` in French:

    a = Delete my save
    b = Delete my save

- Right: `Quitter` is shown with `Leave`, or marked as old, or not offered. The board knows what it
  translates, and `a`'s own card says so. README.md says an old translation is kept with its own wording.
- Seen: "Similar to a: Delete my save", then `Quitter` and **Use**, with no mark. It looks just like a
  reviewed translation of those very words. After Use, Save draft and Review all, the export has
  `b = Quitter`, while Review all rightly leaves the same text in `a`.
- It also happens if `a` is reworded, and a later update changes both its label and its text. Then that
  suggestion is all that the page shows of the old translation, and `Leave` is nowhere.

**2. A Lines export drops backslashes from the game's own originals.**
Paste this source, in which every backslash is doubled, as README.md asks for `\n[1]`. Export it untranslated.

    hello = \\C[2]Hello, \\n[1]
    path = Saved in C:\\Games\\

- Right: those two lines, since the original is the fallback.
- Seen: `hello = \C[2]Hello, \\n[1]` and `path = Saved in C:\Games\`, with no warning. One line now has both
  spellings. A game that reads escapes gets the unknown `\C` and `\G` and a backslash that ends a line, and
  one that doesn't gets other text than it gave. No `\u` is involved, unlike in bug 2 above.

**3. Copied cells are split at a comma in their first label, and not at their tabs.**
Paste `Yes, please⇥Yes please␊Quit⇥Quit` as a source, where ⇥ is a tab.

- Right: two strings. README.md takes spreadsheet cells with no headings, and the same two rows are read
  correctly in the other order.
- Seen: it's refused with "Line 2: This row has no cell for its text", though line 2 has one.
- If every label has a comma, it's misread and accepted. `Yes, sir⇥Aye␊No, sir⇥Nay` gives the labels `Yes`
  and `No`, with the texts ` sir⇥Aye` and ` sir⇥Nay`. Returned rows with those labels are "not on the board".

### More gaps for the owner to decide

I saw each of these.

- **Of two returned rows for one string, the first is lost,** as when two volunteers' sheets are pasted together.
  With `a,Leave,Quitter` and `a,Leave,Partir` under a worksheet's headings, the preview says "2 to be drafted:
  a, a". Only `Partir` comes in, and `Quitter` isn't shown as replaced.
- **A rename with two candidates isn't marked as a guess.** `menu.back = Back` (Retour) becomes
  `armor.back = Back` and `nav.return = Back`. The armor is exported as `Retour`.
- **A blank string that's filled in can lose its limit and note.** `hint1 [10] =`, with a note, becomes
  `hint1 = Go north` and a new blank `hint2`. That counts as a rename, so `hint2` gets both, and `hint1` neither.
- **A sheet that has only English is taken as a translation.** Under `key,en`, each row that differs from the
  board's source is drafted in French, and Review all accepts it.
- **A game that isn't written in English can't use its own sheet** if that has an English column. With Japanese
  sources, each row of `keys,ja,en,fr` comes in as "written for an earlier wording", which is its English.
- **A worksheet leaves out the old translation once there's a newer draft.** After `Leave` (Quitter) becomes
  `Delete my save` and is drafted as `Supprimer`, the row has `Supprimer` beside `Leave`, and no `Quitter`.
- **A comment in a file replaces a note that was typed in the editor,** even `# ---- Main menu ----`. The
  preview says only "No label, text or limit has changed."
- **Use, on a suggestion, wipes what was typed** without asking, and Ctrl+Z doesn't bring it back.
- **A card that another tab rewords during a drag is still reviewed when it's dropped,** with its old translation.
- **The format for exports isn't in a backup, and a crash can lose it.** A JSON game then exports as Lines.
