# Reviews

## 2027-01-08, at bb7cab5

Two bugs, both at the edges. No wrong rate, missing flag or misplaced mark was found.

### Bugs, worst first

**1. The page saves a file that it then refuses to open.**
- Input: a variant of 620 steps in 38 stages, each with the wording "Listen to the beats and compare them with the last check: a little faster, and never with a jump." Choose "Save as a file", and then "Open a file" with that file. The same happens with 430 steps and a Russian sentence of 95 characters, or 380 steps and a Japanese one of 69. The lessons were put in the browser's storage, and not clicked in.
- Right: the variant opens, or else saving says that it won't. README.md says that a variant can be saved as a file for an apprentice, and gave no limit on steps or size. The file is her only copy outside the browser.
- Seen: the file, of 100,260 bytes, is saved with no warning. Opening it says that it "is too large to be a strip", though the page loads a lesson of that size in about a second. It takes a long lesson: 316 steps over the whole piano came back in all three languages.

**2. After two Undos, Print is left on a stage that she never chose.**
- Input: in the first starter, start a stage at step 12, and join it to the stage before. Start a stage at step 3. In Print, choose "Stage 2 of 2", which is steps 3 to 17. Press Undo twice.
- Right: every stage is printed. README.md says, "If Undo takes that stage away, every stage is printed", and the first Undo took it away.
- Seen: after the first Undo, all 17 steps are printed. After the second, "Stages" goes to "Stage 2 of 2" by itself, and only steps 12 to 17 are printed. The preview does show that.

### For the owner to decide

README.md names most of these. Each was tried, and could hurt a user.

- **A deleted variant is easily lost for good.** Delete doesn't ask, and says "Undo brings it back". After a reload it doesn't. Nor does it once a second tab has merely looked at another variant, even while that message is still showing.
- **The browser's own Print command gives no warning from Design.** Drag the starter's label 17 onto label 9, or add A4 → C8 and choose 85 keys. Only the Print screen says that labels overlap, or that the strip runs past the piano.
- **A step that tunes from an unset test note is flagged.** With F3 marked, F3 → C4 says "F3 isn't set yet". The ticket says that no step is flagged for a test note, and SPEC.md says that this one always is. It's README.md's open question, and keeping the flag seems the safer answer.
- **A check that lacks both of its notes names only the first.** D4–E4 flags D4, and E4's key shows nothing until that's mended.
- **The Delete key reaches through an open menu.** With a step selected and "This stage" or "This variant" open, it deletes the step. Undo brings it back.

### What was tried

All of it was on the built page in Chromium, mostly with real mouse and key events.

- 1,500 random actions on steps, stages, test notes, variants, forks and temperaments. After each, the sequence's flags and remarks, and its rates for the usual intervals up to a twelfth, matched a separate model. Undoing and redoing each whole session gave the same work back.
- PDFs on all four papers, from each screen, at widths from 900 to 1400 mm, some in dark mode or at a phone's size. Each glued length was within 0.02 mm of the width.
- Widths, pitches and offsets at and past their limits, and as fractions, with commas, and as nonsense.
- Files that were cut short, empty, out of range, or had repeated steps, markup or a byte order mark.
- Double clicks, Delete and Undo in the middle of a drag, two tabs, and a killed browser with older work already saved.
- Wording in Russian, Hebrew, Arabic, Japanese and emoji. Real sentences fit. A run of one very wide letter, such as Ю or Ш, spills out of its label or cuts off the title.
- 316 steps in one stage, where each typed letter takes half a second, and Compare's table with 311 intervals.

Sound, paper and other browsers weren't tried.
