# Reviews

## 2027-01-08, of 662ca0a

I found two bugs. In both, a sign shows a different number from the one that was typed, with no warning.

### Bugs

**1. Under a wide taboo, the digit 1 can turn into an L.**
- Input: type `ROOM 113`, and widen south to 135°, on wide paper. That's `/?words=ROOM%20113&width=insufferable`.
- Right answer: a sign that reads ROOM 113. SPEC.md says that the message stays readable, and the owner's ticket in 13bb03a calls it a fault when "a wide taboo turns one letter into another".
- What it did: the page and the saved picture read ROOM LL3. Each 1 has no flag to be seen, and its foot sticks out only to the right. It's much the same at 105°. In `FLAT 1L` at 135°, the 1 is just an L with a shorter foot, and a door number has no word round it to say which was meant. Not every 1 is hit: the one in `BACK AT 1:30` reads well. This was judged by eye.

**2. The ordinal sign º is walked as a full-size O, so 2º reads as 20.**
- Input: type `2º PISO`, which is Spanish for "2nd floor". The º is U+00BA, and has its own key on Spanish and Portuguese keyboards. People also type it for degrees, as in `20ºC`.
- Right answer: the number stays 2, or the page says what he couldn't walk. README.md says that he leaves out and names ≠ and raised numbers because their "plain forms could say something else", and `20°C` with a true degree sign does get that warning.
- What it did: he walks `2O PISO`, which on the poster can hardly be told from `20 PISO`, and `20ºC` reads as 200C. The page gives no warning, and the link holds `2O PISO`.

### For the owner to decide

README.md allows each of these.
- **His wait at the end can be longer at Brisk,** though the ticket says that no part of the journey is. For HEN it's 1.74 seconds, against 1.47 at Stately, and I saw up to a second more. The whole walk was always shorter.
- **Some nights at Brisk are more than half as long,** so that a caption keeps its two seconds. The apostrophe of `I'` has a night of 0.72 seconds, where the ticket asks for 0.6.
- **Leaving a character out can run two numbers together.** `5*3` is walked as 53, and `1−2`, with a true minus sign, as 12. The page names the character, but whoever gets the poster or the link isn't told.
- **A tab keeps only one draft.** Type `Café 50%` and a seventh row, open another link in that tab, change its paper, and go Back. If the browser reloads the first page, it has only what he walked.

### What I tried, and found sound

The page was built and driven in Chromium, and no other browser.
- **The proved rules, on the page:** every character under all 40 taboos, spread over the papers and paces. I measured each mark's angle, and counted the cottages against the total, the diary and the typeface's card. I looked at every character in all eight directions at 135°.
- **The named gaps, in tests that aren't committed:** on 200,000 random messages, no cottage hid another, he rested in front of no more than the edge of one, and no caption at Brisk stayed under two seconds or longer than at Stately. On 10,000 more, the cottages buried no part of a character.
- **The controls, by real mouse and keys:** changing the pace to and fro while paused, walking and finished; the slider; editing mid-word, and undo; the diary; reload, Back and Forward; mangled links; reduced motion; and six window sizes from 320 wide.
- **Saving:** twice in a row, with the words changed just after, and with `<&"'>` in the title. A saved poster kept time through three rounds of real play.
- **Large input:** a poster of 580 nights plays at about 30 frames a second, and saves in under two seconds. A paste of 210,000 characters takes under half a second.

## 2027-01-08, a second look, of 650bd44

I looked where the review above didn't, and found two more bugs. In each, a detour makes one character into another. Both were judged by eye, on the page and in a saved picture. The code hasn't changed, so the two bugs above are still open.

### Bugs

**1. Under south at 75°, a J reads as a 3.**
- Input: type `GATE J7`, and widen south by one step, to 75°. That's `/?words=GATE%20J7&width=prudent`.
- Right answer: a sign that reads GATE J7. SPEC.md says that the message stays readable, and the owner's ticket in 13bb03a calls it a fault when "a wide taboo turns one letter into another".
- What it did: it reads GATE 37. The J has a top bar, two bulges to the right with a notch between them, and a curled foot. In a word the reader can guess, but not in the number of a gate, a seat or a flat. At 45° it's still a J.

**2. Under the opening taboo, a plus sign reads as an arrow.**
- Input: type `TOM + ANN` or `3+4=7`, and leave south at 45°. That's `/?words=TOM%20%2B%20ANN`.
- Right answer: a plus sign, since the message stays readable.
- What it did: they read TOM → ANN and 3→4=7. The upright is bent into an arrowhead at the right end of the bar, with a cottage on its point, so no cross is left.

### For the owner to decide

- **With high-contrast colors, nothing shows which pace is chosen.** With `forced-colors: active`, as Windows sets for a contrast theme, the Pace control is the same to the pixel at Stately and at Brisk. The chosen paper and compass point lose their marks too, though the poster shows those. Nothing promises such themes.
- **Some names lose a letter.** README.md says that accents are dropped, but `SØREN` is walked as SREN, and `ŁÓDŹ` as ODZ. The page does name the Ø and the Ł.
- **Some text changes its meaning with no warning,** as the º above does. `2ⁿ` is walked as 2N, and a word that's struck out with U+0336, such as `N̶O̶`, as the plain word. README.md has him leave out ≠ and raised numbers for that reason, but doesn't speak of letters.
- **Two more shapes are doubtful.** The last N of `NINE NOON` is close to an M under southeast at 105°. The hyphen of `OPEN 9-5` is a small w under east at 135°.

### What I tried, and found sound

The page was built and driven in Chromium, and no other browser.
- **The middle widths:** a sign of digits and marks in all eight directions from 45° to 135°, and one of letters at 75° and 105°.
- **Keeping clear of the writing, as the browser draws it:** 25 moments of each of 538 random signs, with random taboos, papers and paces. Nothing left the paper or touched the heading, compass, captions or total. The total always matched the cottages, the subtitle matched the caption, and the diary's dates added up.
- **A saved poster in use:** inside another page, by `<img>` and `<object>`, into its third round. Wound on by 24 hours, it was in step and as smooth as at first. One of 505 nights plays at about 25 frames a second.
- **Odd typing:** dead keys, Japanese composition, a lone surrogate, a NUL, right-to-left marks, and `+ & # =` in a link.
- **Odd browsers:** storage refused, no clipboard API, dark mode, larger type, and short windows.
- **Long use:** at 48 letters under west at 135°, a key takes up to 0.3 seconds, and retyping them three times leaked nothing. A paste of 100,000 Chinese characters takes four seconds. Copy a link gave stale words only after some 50 copies in five seconds, which no hand could do.
