# Reviews

## 2027-01-08, at bb7cab5

Two bugs, both at the edges. No wrong rate, missing flag or misplaced mark was found.

### Bugs, worst first

**1. The page saves a file that it then refuses to open.**
- Input: a variant of 620 steps in 38 stages, each with the wording "Listen to the beats and compare them with the last check: a little faster, and never with a jump." Choose "Save as a file", and then "Open a file" with that file. The same happens with 430 steps and a Russian sentence of 95 characters, or 380 steps and a Japanese one of 69. The lessons were put in the browser's storage, and not clicked in.
- Right: the variant opens, or else saving says that it won't. README.md says that a variant can be saved as a file for an apprentice, and gave no limit on steps or size. The file is her only copy outside the browser.
- Seen: the file, of 100,260 bytes, is saved with no warning. Opening it says that it "is too large to be a strip", though the page loads a lesson of that size in about a second. It takes a long lesson: 316 steps over the whole piano came back in all three languages.

**2. After two Undos, Print is left on a stage that she never chose.**
- Input: in the first starter, start a stage at step 12, and join it to the stage before. Start a stage at step 3. In Print, choose "Stage 2 of 2", which is steps 3 to 17. Press Undo twice.
- Right: every stage is printed. README.md says, "If Undo takes that stage away, every stage is printed", and the first Undo took it away.
- Seen: after the first Undo, all 17 steps are printed. After the second, "Stages" goes to "Stage 2 of 2" by itself, and only steps 12 to 17 are printed. The preview does show that.

### For the owner to decide

README.md names most of these. Each was tried, and could hurt a user.

- **A deleted variant is easily lost for good.** Delete doesn't ask, and says "Undo brings it back". After a reload it doesn't. Nor does it once a second tab has merely looked at another variant, even while that message is still showing.
- **The browser's own Print command gives no warning from Design.** Drag the starter's label 17 onto label 9, or add A4 → C8 and choose 85 keys. Only the Print screen says that labels overlap, or that the strip runs past the piano.
- **A step that tunes from an unset test note is flagged.** With F3 marked, F3 → C4 says "F3 isn't set yet". The ticket says that no step is flagged for a test note, and SPEC.md says that this one always is. It's README.md's open question, and keeping the flag seems the safer answer.
- **A check that lacks both of its notes names only the first.** D4–E4 flags D4, and E4's key shows nothing until that's mended.
- **The Delete key reaches through an open menu.** With a step selected and "This stage" or "This variant" open, it deletes the step. Undo brings it back.

### What was tried

All of it was on the built page in Chromium, mostly with real mouse and key events.

- 1,500 random actions on steps, stages, test notes, variants, forks and temperaments. After each, the sequence's flags and remarks, and its rates for the usual intervals up to a twelfth, matched a separate model. Undoing and redoing each whole session gave the same work back.
- PDFs on all four papers, from each screen, at widths from 900 to 1400 mm, some in dark mode or at a phone's size. Each glued length was within 0.02 mm of the width.
- Widths, pitches and offsets at and past their limits, and as fractions, with commas, and as nonsense.
- Files that were cut short, empty, out of range, or had repeated steps, markup or a byte order mark.
- Double clicks, Delete and Undo in the middle of a drag, two tabs, and a killed browser with older work already saved.
- Wording in Russian, Hebrew, Arabic, Japanese and emoji. Real sentences fit. A run of one very wide letter, such as Ю or Ш, spills out of its label or cuts off the title.
- 316 steps in one stage, where each typed letter takes half a second, and Compare's table with 311 intervals.

Sound, paper and other browsers weren't tried.

## 2027-01-08, at b7300a0

A second look at the same code, where the first didn't go. Two more bugs. The two above weren't tried again.

### Bugs, worst first

**1. Ctrl+Z after adding a reminder takes back the measured width or the pitch, and the strip is printed with the old one.**
- Input: in the first starter, type 1232 as the width and press Enter. Add A4 → E4, A4 → D4 and C4 → G4. Choose "Reminder", click C4, and press Ctrl+Z to take that click back. Go to Print.
- Right: the width is still 1232 mm. Help gives Ctrl+Z as Undo, so the reminder should go, or at worst nothing should happen. The width was four edits ago, and SPEC.md says that the marks must line up with the measured keys.
- Seen: all 21 steps stay, the reminder too. The cursor jumps from the wording to the width, which goes back to 1225, and her next click saves that. Print gives a strip "for a keyboard that measures 1225 mm", with no warning. The page's Undo button brings her width back, but not after a reload.
- The pitch goes the same way. Type 415, choose step 2, type "slow" as its wording, and press Ctrl+Z twice: the pitch goes back to 440, and every rate follows at the next click. It also happened in a copy that was made after the pitch was typed. It didn't happen once Print had been visited in between.

**2. On a phone that's held sideways, a step's buttons are cut off, and no scrolling reaches them.**
- Input: on a touch screen of 844 by 390, or 667 by 375, tap step 3 in the sequence, and scroll down.
- Right: the selected step's controls can be reached, as they can at 390 by 844. Sideways is a natural way to hold a phone for a keyboard.
- Seen: the panel ends partway through the wording field. Move earlier, Move later, the scissors, Swap and Delete are hidden below its edge, so by touch the step can't be deleted or swapped, or start a stage. At 844 by 340, which allows for a browser's bars, the wording field is hidden too. A desktop window of 683 by 330, which is a small laptop at 200% zoom, cuts off the buttons as well. At 932 by 430 they can just be reached.

### For the owner to decide

- **With a dark high-contrast theme, the black keys in Design can't be seen.** Only their names show. The selected step's row in the sequence is black on dark red, and can hardly be read. This was Chromium's emulation of forced colors.
- **Saved work that can't be read has no way back.** With the saved text cut short by hand, the page says that it's a fresh start. At the first edit the notice goes. The old text is kept in the browser's storage, but nothing says so or offers it. No way was found for the page itself to save such a text.
- **A long word on a label is broken at any letter, with no hyphen.** "Schwebungsgeschwindigkeit" takes two lines. Thai, which has no spaces, is broken every ten characters, even between a letter and its vowel mark.

### What was tried

All of it was on the built page in Chromium. Nothing else went wrong.

- Sound, recorded in memory, for 14 beating intervals from C♯1 to C8. Each pulse was within 0.1 a second of its label, and nothing clipped.
- All 87 sizes of interval on each of the four forks, with own offsets out to ±50 cents. Each rate matched a separate sum for the partials that the page names.
- Touch: adding steps, marking test notes, and dragging labels and rows. Nudging a label by the arrow keys, and moving a step over a stage's edge.
- Wording typed through an input method, at its limit, and with control characters. A number left half entered while a label is dragged or the variant is changed.
- A full store, which is reported and recovers. A tab that was frozen, or left and returned to by Back, while another tab made edits. A killed browser.
- Files with stages, dragged labels, test notes and odd names, the same file twice, and a bad file among good ones.
- Compare's table through Undo and Redo of added and deleted variants. A lifted row through Undo and a change of variant. Printing with a tooltip showing.
- 25 variants of 110 steps, where a typed letter takes 0.07 s, and Compare opens in 4 s.

Real phones, real paper and other browsers weren't tried.
