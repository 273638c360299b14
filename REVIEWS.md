# Reviews

## 2027-01-08, of 662ca0a

I found two bugs. In both, a sign shows a different number from the one that was typed, with no warning.

### Bugs

**1. Under a wide taboo, the digit 1 can turn into an L.**
- Input: type `ROOM 113`, and widen south to 135°, on wide paper. That's `/?words=ROOM%20113&width=insufferable`.
- Right answer: a sign that reads ROOM 113. SPEC.md says that the message stays readable, and the owner's ticket in 13bb03a calls it a fault when "a wide taboo turns one letter into another".
- What it did: the page and the saved picture read ROOM LL3. Each 1 has no flag to be seen, and its foot sticks out only to the right. It's much the same at 105°. In `FLAT 1L` at 135°, the 1 is just an L with a shorter foot, and a door number has no word round it to say which was meant. Not every 1 is hit: the one in `BACK AT 1:30` reads well. This was judged by eye.

**2. The ordinal sign º is walked as a full-size O, so 2º reads as 20.**
- Input: type `2º PISO`, which is Spanish for "2nd floor". The º is U+00BA, and has its own key on Spanish and Portuguese keyboards. People also type it for degrees, as in `20ºC`.
- Right answer: the number stays 2, or the page says what he couldn't walk. README.md says that he leaves out and names ≠ and raised numbers because their "plain forms could say something else", and `20°C` with a true degree sign does get that warning.
- What it did: he walks `2O PISO`, which on the poster can hardly be told from `20 PISO`, and `20ºC` reads as 200C. The page gives no warning, and the link holds `2O PISO`.

### For the owner to decide

README.md allows each of these.
- **His wait at the end can be longer at Brisk,** though the ticket says that no part of the journey is. For HEN it's 1.74 seconds, against 1.47 at Stately, and I saw up to a second more. The whole walk was always shorter.
- **Some nights at Brisk are more than half as long,** so that a caption keeps its two seconds. The apostrophe of `I'` has a night of 0.72 seconds, where the ticket asks for 0.6.
- **Leaving a character out can run two numbers together.** `5*3` is walked as 53, and `1−2`, with a true minus sign, as 12. The page names the character, but whoever gets the poster or the link isn't told.
- **A tab keeps only one draft.** Type `Café 50%` and a seventh row, open another link in that tab, change its paper, and go Back. If the browser reloads the first page, it has only what he walked.

### What I tried, and found sound

The page was built and driven in Chromium, and no other browser.
- **The proved rules, on the page:** every character under all 40 taboos, spread over the papers and paces. I measured each mark's angle, and counted the cottages against the total, the diary and the typeface's card. I looked at every character in all eight directions at 135°.
- **The named gaps, in tests that aren't committed:** on 200,000 random messages, no cottage hid another, he rested in front of no more than the edge of one, and no caption at Brisk stayed under two seconds or longer than at Stately. On 10,000 more, the cottages buried no part of a character.
- **The controls, by real mouse and keys:** changing the pace to and fro while paused, walking and finished; the slider; editing mid-word, and undo; the diary; reload, Back and Forward; mangled links; reduced motion; and six window sizes from 320 wide.
- **Saving:** twice in a row, with the words changed just after, and with `<&"'>` in the title. A saved poster kept time through three rounds of real play.
- **Large input:** a poster of 580 nights plays at about 30 frames a second, and saves in under two seconds. A paste of 210,000 characters takes under half a second.
