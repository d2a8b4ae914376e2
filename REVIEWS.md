# Reviews

## 2027-01-09, of fa1f716

### What I tried

All of it was on the built page in Chromium, with its real sound, workers and clock. Nobody listened to it.

- **Sixty random tunes against a separate model,** with up to eight piles, any first drum, handfuls up to 9,999, and starts that included 2^53, 2^63 and 1,000 nines. The piles, the sounds that were started, the drums' names and dots, the bars, a card, Undo, the copied link and a search of 200 handfuls all agreed. So did the sounds in 20 saved phrases.
- **The biggest drums on nearly every beat,** in 48 saved sounds, at tempos that put their ringing in step. None clipped, and the highest peak was 92%.
- **Odd input:** counts at and past each limit, damaged and shortened links, and the keys after using each kind of control.
- **Things that meet:** a search of all 9,999 handfuls from 1,000 digits, during which I chose a drum, played a find, saved and undid. Also a suspended sound clock, the browser's Back, 220 quick changes, and widths from 390 to 1,400 pixels.

I found no fault in the counting, the notes, the strikes, the scores or the search.

### One small bug

**A click on a card can play a different tune from the one that was pressed.**

- **Input:** Open the page, and type `500` as the handful without pressing Enter. Click the first card, "Handful of 8, 2 bags to a chest", which scores 78. Hold the button as in an ordinary click: 50 to 150 ms did it each time.
- **Right answer:** That card's tune plays, or nothing does, since the new handful has put the card out of date. README.md says that a click plays the one that's shown.
- **What it did:** It played a handful of 502 with piles of 4-2-3-3-4, which scores 40, and wasn't on any card when the button went down. Typing `5` coins to a stack does the same, and plays a handful of 10 with piles of 5-2-2-3-3. With no time between press and release, nothing plays. Undo gets the tune back.
- **Related:** A double click on that card, with nothing typed, plays it and then the card that takes its place. That ends on piles of 4-2-2-2-3, and takes two Undos.

### For the owner to decide

I saw each of these. They're deliberate or already known, so I haven't counted them as bugs.

1. **The coins don't always strike the drum that's chosen,** though the ticket says that they do. In Pocket money, the kick and the gong both give the tom. With the tom chosen, adding a pile moves every drum down one. A line under the control says so. This is README.md's open question.
2. **A link can play something other than what you were hearing,** since it doesn't have the count. In Pocket money, add seven handfuls and change the handful to 8. It plays on from 63, but the link starts from 0 and never reaches those counts. So it has another melody, and the same drums on other beats. "Yours" is also scored from 0: it shows 72, where the phrase on the score would get 66. Jumping to 63 first puts the count in the link.
3. **A link that has lost its last few characters opens with no warning.** Take the last seven off the link in the ticket's case 6, and the bass follows no pile and stays on one note. Take eight off, and the page says that it can't read it.
4. **On a phone, every drum's dots on the score are the same size,** as they were before there was a first drum. So at 700 pixels or narrower, Elevenses has the same dots with the taiko as with the shaker, though README.md says that a drum has its own size there.
5. **Add one handful can be silent.** With only a melody that holds its notes and follows the stacks, step from 10 to 11 in piles of ten, wait five seconds, and step to 12. The note has faded, and isn't sounded again. A jump or a step back sounds a held note afresh.

## 2027-01-09, a second look, of aa70110

### What I tried

The first review covered the counting and the scores, so I looked at how the page is worked. It was the built page in Chromium, with the browser's own mouse and touch events and its usual rule on when sound may start. The phone was emulated, at 390 by 844. I measured the live sound, and nobody listened to it.

- **Touch and mouse:** taps, drags and scrolls on the score, a click on each of its beats at four widths, and the voices' switches and several buttons pressed twice without moving. The bugs below came from these.
- **Typing:** into the handful while it plays, a refused number, a number left unentered before another click, and keys held down.
- **The browser:** Back with and without its page cache, the build's security policy, a worker's script that's missing, cut off or slow, and sound cards from 8 to 192 kHz.
- **Size and length:** nine minutes at the fastest tempo from 1,000 digits, with no late beat and no growth in memory. Also saving at the slowest tempo and then changing the song, and nine piles at 320 pixels wide.

### Three small bugs

None gives a wrong note or score for a count, or loses a setting.

**1. On a phone, scrolling the page from the score changes the count.**

- **Input:** Open the page, and tap Add one handful seven times, for 63 coins. Put a finger on the middle of the score, and swipe straight up to reach the controls below. The score fills the bottom fifth of the first screen.
- **Right answer:** The page scrolls, and there are still 63 coins, as when the swipe begins on the cave. README.md has a click on the score go to a beat, and this was only a scroll.
- **What it did:** It scrolled, and also went to 288 coins and sounded that beat. Undo can't bring the count back, since the score isn't a step for it. While playing, a swipe near the score's right end skipped the music from beat 7 to beat 57.

**2. On a phone, if the score is the first thing touched, it's silent, and then Play sounds all of those beats at once.**

- **Input:** Open the page afresh, and drag a finger across the score from left to right. Wait two seconds, and tap Play.
- **Right answer:** Each beat is heard as the finger passes it, as happens if a button has been tapped first. If the browser won't allow sound yet, those beats go unheard. Either way, Play sounds only the next beat.
- **What it did:** The drag made no sound, and no warning was shown. Play then started the 153 notes and strikes of 39 earlier beats at the same instant. That clipped, with a peak of 115%, where the tune played plainly peaks at 78%. It happened on every try. A first tap on the score is silent too.

**3. A voice's switch moves when it's clicked, so clicking again changes something else.**

- **Input:** In a window of 1,440 by 800, open the page and scroll down 400 pixels, so that the score and the switches both show. Click Harmony's switch to hear the tune without it. Wait two seconds, and click again without moving the mouse.
- **Right answer:** The harmony comes back, and the tune is as it was. A switch should stay under the pointer, as Add a pile and Remove a pile do.
- **What it did:** The switches moved up 48 pixels, so the second click switched the bass off, and the harmony stayed off. With Melody they move 96 pixels, and the second click took the carts out of the harmony. On a phone, with Harmony's switch in the middle of the screen, the second tap cleared all of the melody's piles. Whether it happens depends on how far the page is scrolled. Undo takes back each change.

### For the owner to decide

1. **A voice doesn't always follow a pile that's added later,** though README.md says that it does unless **all** cleared its piles. In Pocket money, remove three piles and add one. The bass doesn't follow the new chests, and stays on one note. It remembers that it left the chests out before, which could fairly be wanted.
2. **The right half of the score's last beat can't be clicked.** Its left half goes to beat 64, and the rest does nothing.
