# Reviews

## 2027-01-09, of fa1f716

### What I tried

All of it was on the built page in Chromium, with its real sound, workers and clock. Nobody listened to it.

- **Sixty random tunes against a separate model,** with up to eight piles, any first drum, handfuls up to 9,999, and starts that included 2^53, 2^63 and 1,000 nines. The piles, the sounds that were started, the drums' names and dots, the bars, a card, Undo, the copied link and a search of 200 handfuls all agreed. So did the sounds in 20 saved phrases.
- **The biggest drums on nearly every beat,** in 48 saved sounds, at tempos that put their ringing in step. None clipped, and the highest peak was 92%.
- **Odd input:** counts at and past each limit, damaged and shortened links, and the keys after using each kind of control.
- **Things that meet:** a search of all 9,999 handfuls from 1,000 digits, during which I chose a drum, played a find, saved and undid. Also a suspended sound clock, the browser's Back, 220 quick changes, and widths from 390 to 1,400 pixels.

I found no fault in the counting, the notes, the strikes, the scores or the search.

### One small bug

**A click on a card can play a different tune from the one that was pressed.**

- **Input:** Open the page, and type `500` as the handful without pressing Enter. Click the first card, "Handful of 8, 2 bags to a chest", which scores 78. Hold the button as in an ordinary click: 50 to 150 ms did it each time.
- **Right answer:** That card's tune plays, or nothing does, since the new handful has put the card out of date. README.md says that a click plays the one that's shown.
- **What it did:** It played a handful of 502 with piles of 4-2-3-3-4, which scores 40, and wasn't on any card when the button went down. Typing `5` coins to a stack does the same, and plays a handful of 10 with piles of 5-2-2-3-3. With no time between press and release, nothing plays. Undo gets the tune back.
- **Related:** A double click on that card, with nothing typed, plays it and then the card that takes its place. That ends on piles of 4-2-2-2-3, and takes two Undos.

### For the owner to decide

I saw each of these. They're deliberate or already known, so I haven't counted them as bugs.

1. **The coins don't always strike the drum that's chosen,** though the ticket says that they do. In Pocket money, the kick and the gong both give the tom. With the tom chosen, adding a pile moves every drum down one. A line under the control says so. This is README.md's open question.
2. **A link can play something other than what you were hearing,** since it doesn't have the count. In Pocket money, add seven handfuls and change the handful to 8. It plays on from 63, but the link starts from 0 and never reaches those counts. So it has another melody, and the same drums on other beats. "Yours" is also scored from 0: it shows 72, where the phrase on the score would get 66. Jumping to 63 first puts the count in the link.
3. **A link that has lost its last few characters opens with no warning.** Take the last seven off the link in the ticket's case 6, and the bass follows no pile and stays on one note. Take eight off, and the page says that it can't read it.
4. **On a phone, every drum's dots on the score are the same size,** as they were before there was a first drum. So at 700 pixels or narrower, Elevenses has the same dots with the taiko as with the shaker, though README.md says that a drum has its own size there.
5. **Add one handful can be silent.** With only a melody that holds its notes and follows the stacks, step from 10 to 11 in piles of ten, wait five seconds, and step to 12. The note has faded, and isn't sounded again. A jump or a step back sounds a held note afresh.
