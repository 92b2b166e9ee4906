# Reviews

Three of these bugs are still open: 4 and 5 of the first review, which are about bold, and 4 of the
second, about a Russian keyboard. The rest are fixed. The owner has answered each question: those
things stay as they are, and README.md gives them as limits.

## 2027-01-08, of 75e6d45

Five bugs, all in the editor. None was found in the exports, the footnotes, the sizes or the limit's
warning. Everything was tried on the built page, in Chromium.

### What was tried

- 500 generated drafts, with markup as text, repeated addresses and the unsubscribe row anywhere.
  The HTML, as the browser parses it, matched the plain edition's words, numbers and footnotes. The
  sizes were exact, and the warning never failed to appear for the HTML.
- 2,100 random keys, cuts and pastes in a story with links. No untouched letter gained or lost one.
  Also dead keys, an input method, emoji, control characters, and Undo from outside a field.
- Two tabs, the Back button, a frozen tab, full storage, damaged drafts, downloads and odd limits.
- An export with columns at every width from 280 to 699 pixels.
- Large drafts. A key takes 0.2 s in a list of 300 links, and "Move it above the cut" takes 3 s
  with 400 rows.

### Bugs, worst first

Each starts from the example.

1. **Correcting the first letter typed over a link loses the link, with no note.**
   - Input: in "The seed swap is back", select "our guide to saving seed". Type `y`, press
     Backspace, and type `the seed guide`.
   - Right: the new words lead to `alderlane.example/seeds`. README.md says that words typed over a
     link's own are linked "until you press Enter or move the caret". They are if the slip is in
     the second letter.
   - Seen: they're plain words, the address is gone from the draft, and the row has no note.
2. **A picture that's meant as decoration hides its row's note about a dead link.**
   - Input: add a picture at `a.example/line.png`, with no description. Give it the caption "Book
     here", link "Book" to `a,example/book`, and close the row.
   - Right: a note that a link has no address that works. README.md allows decoration, and promises
     a note for such a link, and one for a typed "[1]" that says it looks like a footnote.
   - Seen: the link is left out, and the only note is the one that the row had before, "A picture
     has no description, so it’s only decoration, and has no link." The same goes for "[1]" in the
     caption, and for a dead button or a "[1]" in the column after such a picture.
3. **A row that was just added can't be moved by the keys, which type into it instead.**
   - Input: add a heading, and type `New`. Shift+Tab to its handle, and press Space, Up and Space.
   - Right: the row moves up, with its words unchanged, as it does once it's closed and reopened.
   - Seen: the first Space throws the focus into Title. The row stays where it was, and the title
     becomes "New ". A story, a list, a quote and a button do the same.
4. **Words typed in the middle of bold words can come out ordinary.**
   - Input: in "The seed swap is back", select "March" and press Ctrl+B twice, so that "Saturday,
     March 13" is all bold again. Type `early ` before "March".
   - Or: make "read our guide to saving seed for" bold, and cut "Nothing to trade? ". Type ` again`
     after "seed".
   - Right: the new words are bold. README.md says that words typed inside bold join it.
   - Seen: "**Saturday,** early **March 13**", and "**read our guide to saving seed** again **for**".
5. **Deleting a bold link's first word can take the bold off the rest.**
   - Input: add a story that says "See the map today." Make "See" bold, and link "See the map" to
     `a.example/map`, which makes it all bold. Select "See " and press Delete, or paste over it.
   - Right: "the map" stays bold, as it does if "See " is cut. README.md says that bold stays on its
     words, and that the words around a paste keep their weight.
   - Seen: "the map" is no longer bold.

### For the owner to decide

These look deliberate, or README.md names them, but each could hurt a user. All were seen.

- **Should more unsubscribe links get the red warning?** `mailto:?subject=unsubscribe`, which has
  no mailbox, `unsubscribe.html` and `a.example:99999` get no warning and no note, though none is a
  way out. A link whose only word is a soft hyphen or a direction mark can't be seen, and gets just
  a note.
- **Should dragged words keep their links?** Dragging a linked word along its story drops the link
  and its address, with no note.
- **Should a replaced or damaged draft be recoverable?** After "Start a blank newsletter" and a
  reload, Undo can't bring the old one back. If the browser's draft is damaged, the page shows the
  example, and offers no way to get at the old text.

## 2027-01-08, a second review, of 7470975

Four more bugs, none of which loses a word. This review looked where the first didn't, and the code
hasn't changed since. Everything was tried on the built page, in Chromium, which also played the
input method and the Russian keyboard.

### What was tried

Nothing else went wrong in these.

- 2,000 limits in 40 generated drafts. The wide preview kept just the letters and pictures that are
  in the export's first bytes, and had one mark. The saving from merging was exact.
- 60 drafts in the wide and narrow previews, against their exports. Words and pictures had the same
  places, and words the same colors and sizes, but for a few pixels of height in rows of columns.
- 1,320 random clicks and keys all over the editor, with no error. Undoing them all gave the
  example, redoing them gave the draft, and a reload changed neither export nor the preview.
- Moving blocks between columns by dragging, tapping and keys, and losing a column in mid-move.
- Killing the browser just after typing, 14 odd picture addresses, a draft file with a byte order
  mark, a paste of 100 KB (0.5 s), dragging unlinked words, dark mode, and small windows.

### Bugs, worst first

Each starts from the example.

1. **Changing a link's last word sticks its number to the front of the new word.**
   - Input: in "The seed swap is back", put the caret after "saving seed". Press Backspace four
     times, or Ctrl+Backspace, and type `beans`.
   - Right: "our guide to saving [1] beans for next time.", since "beans" doesn't join the link.
     Readers should find the number by the linked words, and "beans" as a word of its own, as in
     the HTML. README.md's "at its end" doesn't rule this out, but no owner would send it.
   - Seen: the plain edition has `our guide to saving  [1]beans for next time.`, with two spaces
     before the number and none after it. The row has no note.
2. **In a short window the preview vanishes, and the Write and Preview tabs get covered.**
   - Input: make the window 667 by 331, as on a phone held sideways. Choose Preview, and set the
     limit to 3000.
   - Or: in that window, or at 683 by 325, as on a small laptop zoomed to 200%, start a blank
     newsletter, and press Preview.
   - Right: the message and its mark can be seen, if only by scrolling, and both tabs can be pressed.
   - Seen: the preview is 28 pixels high, and 0 once the warning shows. The page doesn't scroll. In
     the blank newsletter the list of rows hides both tabs, and a press on Preview's middle misses it.
3. **Pressing Enter over a link's words links the next line's words.**
   - Input: in "The seed swap is back", select "our guide to saving seed". Press Enter, and type
     `Bring gloves`.
   - Right: "Bring gloves" isn't linked. README.md says that words typed over a link's own are
     linked "until you press Enter". It isn't linked if a letter is typed before the Enter.
   - Seen: "Bring gloves" leads to `alderlane.example/seeds`, with no note.
4. **Ctrl+B and Ctrl+K do nothing with a Russian keyboard layout.**
   - Input: select a word in a story, and press Ctrl with the B key ("и") or the K key ("л").
   - Right: it turns bold, or is linked, as README.md says. Ctrl with the Z key ("я") does undo.
   - Seen: nothing changes.

### For the owner to decide

These look deliberate, but each could hurt a user. Both were seen.

- **Should a link outlast being typed over along with the space or line end after it?** In a list
  whose lines are each a link, triple-click a line and type new words. The last line keeps its
  link. Any other loses the link and its address, with no note, since the click took in the line end.
- **Should a replaced draft outlast 200 steps of Undo?** README.md says that Undo brings it back
  until a reload, and gives no limit. With an input method, as many phone keyboards use, each letter
  is a step. So after "Start a blank newsletter" and 45 such words, the old one couldn't be brought
  back. The same words from ordinary keys, with no pause, were one step.
