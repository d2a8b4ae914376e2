# The Dragon Counts Aloud

This is a web page for people who enjoy number patterns. A dragon adds a handful of coins to its hoard on every beat, and sorts them into stacks, bags, chests and on up to kingdoms. The piles are the digits of the count. Three voices sing their sums, and each carry strikes a drum. You choose the numbers, and the page recommends others that make shapely tunes.

It's written in Stet, whose pages are experimental, and it makes all its own sound.

    stet run --watch    # serves it at http://127.0.0.1:8080, and needs Node 22.15 or later
    stet release        # writes the site to site/dist

Press **Play**, or try one of the six songs. The score draws a phrase of 64 beats, and you can click, tap or drag along it to go to a beat. **Save sound** downloads that phrase, and **How it works** lists the keys.

## An example

1. Press **Waltz in threes**, and then **Pause**. Three things in each pile now make one in the next, and a handful is 161 coins.
2. Type `2,187` under "Jump to any count", and press **Jump**. The dragon says "1 mountain!". Each voice is one step up the scale of G major, so the notes are A3, A2 and A1. Reaching this count carries in every pile below the mountain, so the seven drums from the shaker to the thunder are struck.
3. Press **Add one handful**, which is the arrow that points right. The count is 2,348, or "1 mountain, 1 cart, 2 chests, 2 bags, 2 stacks and 2 coins!". Those add up to 10 steps, so the melody has C5. The other two voices follow only the highest piles, and hold their notes. Nothing carries, so no drum is struck.

## The rules

The proofs cover the working out of piles, notes, strikes and scores. **The page around that is only tested:** that each control asks for the right change, that what's shown is what was worked out, and all of the sound. A proof says that an answer is right, and not that one always comes. The proofs also rely on the claims of Stet's `big` library, which does the large sums.

### Counting

A handful is from 1 to 9,999 coins. Up to eight piles each have a size from 2 to 16, and one more pile on top never fills.

These rules are proved:

- The piles are worth exactly the total, however large that is, and no pile is left full.
- A beat adds exactly one handful. Changing a setting other than the starting count keeps every coin.
- The carries are those of a sum on paper. The handful is sorted into piles before it's added, so a pile carries at most once on a beat. With stacks of 4, a handful of 9 is two ready-made stacks and a coin, and only that coin can make the coins carry.
- With the same settings, a count has the same notes and strikes however it was reached. It needn't be a whole number of handfuls, and its carries are those of the handful that would have reached it.

These are only tested:

- A typed count, such as `1,000,000` or `10^100`, is read correctly, and a count is written out correctly.
- A jump makes its count the tune's starting count. It's refused if it has more than 1,000 digits, or an exponent above 4,000.

### Notes

You choose the key, the scale, the tempo and the piles that each voice follows.

These rules are proved:

- A voice that's on has one note a beat. It climbs as many steps of the scale as its piles add up to, in your key, and turns back at the ends of its range.
- A note is marked as held just when its voice holds repeats and had that note a handful ago. Nothing is held from an empty hoard.

These are only tested:

- Each scale and key has the notes that its name says.
- A note is only held from the beat that was heard just before it. After a pause, a jump or any other move, it's sounded afresh, since it may have faded. **Add one handful** holds a note as playing does, so a step can be silent.
- A voice follows a pile that's added later, even if it had been narrowed to one, unless **all** was used to clear its piles. If a pile is removed and added again, the voice remembers whether it followed it.

### Drums

There are eight drums, from the shaker up to the gong, and you choose the first.

These rules are proved:

- While the drums are on, a beat has one strike for each carry, on that pile's drum, and no others.
- The coins have the first drum, and each pile above has the next bigger one. If that would go past the gong, they all move down until the highest pile that carries has the gong. So Pocket money starts no higher than the tom, and Binary stairs always starts at the shaker.
- Choosing a drum changes no pile, carry, note or score. It keeps your place in the phrase, and puts no find of a wide search out of date.

These are only tested:

- The first drum is the shaker to begin with, and in all six songs.
- A choice is heard from the next beat, and a running search and the cards carry on. It stays through other changes, a jump and switching the drums off.
- If the drums have had to move down, the page says which one the coins have. Your choice is heard once enough piles have been removed.
- A drum has its own size in the cave and on the score, whichever pile strikes it. The score's dots are smaller on a phone.

### Scoring a phrase

These rules are proved:

- A phrase is judged in the highest voice that's on.
- It scores the share of five-note figures whose shape has been heard before, times the share of moves that are no wider than a fourth. One note over and over has no shape.
- A line with fewer than four different notes scores 0. Otherwise, more repeats or fewer leaps never lower its score.
- Rhythm doesn't count. A held note counts once, and one that's held over into a phrase counts as its first. So a slow line of a few notes can score well, and two lines that differ only in how long they hold have the same notes.

### Shapely tunes nearby

The page surveys the settings near yours, and recommends some of them on cards.

These rules are proved:

- The survey tries just the handfuls within 12 of yours, and each pile one larger or smaller with the handfuls within 2. It tries each setting once. The number tried leaves out your own, and there's a bar for each setting that has your piles.
- Each is scored on its first phrase from the starting count. So is "Yours", wherever the dragon has got to.
- There are at most six cards, best first, and all were tried. None scores 0 or has your tune's notes, and no two share a handful or their notes.
- Any other setting that scores and sounds new is left out only for a card that's at least as good and has its handful or its notes, or for six that are at least as good.
- The tune of a card or a bar keeps your tempo and drums, and has the notes that were scored. Left to play, the dragon goes through all 64 of those beats.

These are only tested:

- The cards and bars are of the tune that's open, and a click plays one from the starting count.
- A card that doesn't beat your tune has a gray score.

### The wide search

When you ask, the dragon tries a range of handfuls with your piles. It can try all of them, the odd ones, or those that share no factor with any pile's size.

These rules are proved:

- A search tries just the handfuls of its range and kind, once each, from the smallest up. A valid range is refused just when it has no such handful, or every voice is off.
- It hears from one to four phrases from the starting count. Each is scored by itself, and a handful scores as its weakest.
- At every point there are at most twelve finds, all of them tried, best first, with the smaller handful first in a tie. None scores 0, or has the same notes in every phrase as a smaller handful that was tried.
- Any other handful that was tried and scores, including your own, is left out only for a smaller find with the same notes, or for twelve that rank higher.
- A stopped search has the same finds and number tried as one whose range ends at its last handful.
- The finds belong to the piles' sizes, the scale, the starting count, which voice is judged, and that voice's piles and holding. Whether it would follow a pile that's added later doesn't count. A find can be played just when your tune has those settings.
- Playing a find changes only the handful. Each phrase then has the score that was found, whatever your key, tempo, drums and other voices.

These are only tested:

- The notes that a search compares and draws are the ones that you'd hear. It's only proved that they score the same.
- The form is read correctly, and a bad or backwards range is refused. A refusal gives the right reason, and leaves the earlier search alone, even if that's still running.
- A search runs to its end while the music plays on, unless it's stopped or a new one replaces it. **Stop** names the last handful that it tried.
- If a setting that the finds belong to changes, they're marked as out of date, and a running search stops. It stays stopped even once the settings are back.
- A find plays from the starting count, and the finds stay where they are. Your own handful is marked as yours.

### Undo

These rules are only tested:

- Undo brings back both the tune and the count, for up to 200 steps. A reload empties it.
- A change of a setting, a jump, and playing a song, a card, a bar or a find are each one step, unless they change nothing. So are slides of the tempo with no other change between them, however far apart they are.
- A search, **Back to the start**, the score and the step buttons aren't steps, so they don't wipe out Redo.

### Links

**Copy link** shares the tune, and the page's address keeps it through a reload. A link doesn't have a search or the count that you've reached. So a link or a reload begins from the starting count, and may not play the beats that you were hearing. The first drum is written as in `drums-tom` or `quiet-tom`.

These rules are proved:

- If a copied link opens, each pile has the same drum as before, and the drums are on or off as they were.
- A tune with the shaker names no drum, just as old links don't, and that reads back as the shaker.

These are only tested:

- Every copied link does open, and with the same sizes, handful, starting count and other settings. So it's only tested that the drums strike on the same beats, and that an old link sounds as it did.
- The address takes each change at once. After some thirty in quick succession, it can be half a second behind.
- A damaged link is left in the address until the tune is changed. One that's only cut short within the bass's piles still opens, with the piles that are left.

### When there's no sound

These rules are only tested:

- If the sound stops or falls behind while the tune plays, the dragon waits for it, and says so after a second.
- A beat that went unheard is never sounded later. While the sound has stalled, only the latest beat waits for it, and unless the tune is playing, that beat is dropped after a second.
- A browser allows no sound until a finger has lifted, so a first drag on a phone may be silent. A first tap is heard.
- A browser that has no Web Audio counts in silence.

### Touching and clicking

These rules are only tested:

- Scrolling never changes the count or the music, whichever control a swipe begins on. A touch that stops the page from gliding only stops it.
- A finger on the score or the tempo does nothing until it lifts, which is a tap, or goes 16 pixels sideways, which is a drag. The mouse and the keys act at once.
- A card, a bar or a find plays only if it's the one that was pressed, and is still there and up to date when you let go. So pressing a card or a bar with a new number typed only enters the number.
- The second click of a double click plays nothing. Nor does another in the same place within half a second.
- A switch stays where it is until your next press, key or scroll, so clicking it twice in the same place leaves the tune as it was. The page scrolls to make up for what comes and goes around it. Where it can't scroll that far, it leaves a gap above the voices or at its foot, until a switch is next used. What's off keeps an empty lane on the score.

## Limits

- The outer halves of the score's first and last beats can't be clicked.
- In a crowded cave, the biggest drums shrink to fit, and may then be the same size.
- The page has only been tried in Chromium, with the phone emulated, and nobody has judged it by ear.

## Checking it

    stet prove --thorough
    stet test --thorough --scripts    # the scripts need Python 3.10 or later

Most page tests listen at a fake speaker. session.tests works the counting controls in random orders, and compares the piles, notes and drums with a plain model. recording.tests saves the real synthesizer's sound, and measures its pitches, drums and peaks, and how it begins and ends.

The scripts in test/ work the built page in Chromium, with the tools in test/shared.

- speaker.py checks every sound that the real speaker starts against plain division. It presses the controls at random, with a sound card that stops, drags and races.
- phone.py touches the page, with the real clocks and the browser's usual rule on when sound may start.
- dots.py measures the dots on the score, and no_recorder.py tries to save in a browser that can't.

slow/search.py checks that no beat is late during the largest search, at the fastest tempo. It goes by the real clock and takes a few minutes, so it's run by hand: `stet build && SITE=site/tmp/site slow/search.py`.

## The code

The program is in site/src. The rules are in files that have no vars or views, and the longer lemmas of `line` and `search` are in site/src/proofs.

- **Counting** is in `piles` and `tally`, and `playhead` keeps the place. `tune`, `music` and `drums` turn a count into a beat.
- **Scoring** is in `line`, which says which notes are judged, and `rating`.
- **The survey** is in `survey`. It makes a `trial` of each of a tune's `neighbors`, and `picks` chooses the cards.
- **The wide search** is in `request`, `subject`, `find` and `search`. `searching` has the latest search, and runs it in a worker.
- **The open tune** and Undo are in `session`, and the songs are in `songbook`. `address` keeps the tune in the form that `link` gives it. `entry` reads counts, and `words` writes them.
- **Playing** is in `playback`, which alone decides whether a beat is sent, waits or is dropped. It sends beats to `speaker`, which uses `stall` to tell when the sound has stopped.
- **The sound** is made in `instruments` and mixed in `synth`. `recording` and `wav` save it.
- **The views** are in views/, with their styles beside them. A new control should use what's there for the rules on touching and clicking: `Slider` for a slider, `OfferButton` for a button whose tune can be replaced, and `steady.hold` for one that moves the page.

Tests are beside the file that they're about, as slider.tests is beside slider.stet. A file that has none is tested through the code that uses it. app.tests has the tests of the whole page, and helpers.tests has what the page tests share.

A spec function or a test's model may look just like the code that it checks. Keep them apart, so that one slip can't change both.
