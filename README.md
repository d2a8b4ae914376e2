# The Dragon Counts Aloud

A dragon adds a handful of coins to its hoard on every beat, and sorts them into stacks, bags, chests and on up to kingdoms. The piles are the digits of the count. Three voices sing their sums, and each carry strikes a drum. The page makes all its own sound.

    stet run --watch    # serves it at http://127.0.0.1:8080, and needs Node 22.15 or later
    stet release        # writes the site to site/dist

It's written in Stet, whose pages are experimental. It has only been tried in Chromium.

## A question for the owner

**What should happen when the first drum leaves too few for the piles above it?** There are eight drums, and Pocket money has five piles that carry, so from the kick they'd run out. Sharing the gong, going round to the shaker or leaving a pile silent would each break the brief, where every carry has its own drum and they get bigger. So for now the drums move down just far enough for the highest to be the gong, and the page says so. Pocket money starts no higher than the tom, and Binary stairs always starts at the shaker.

## Using it

- Press **Play**, or try one of the six songs. Click the score to go to any beat.
- Choose the **handful**, from 1 to 9,999 coins, and the **sizes** of up to eight piles, from 2 to 16. There's one more pile on top, which never fills. Changing these keeps the coins that have been counted.
- **Jump** to a count of up to 1,000 digits, such as `1,000,000` or `10^100`. The tune then starts from there.
- Pick the piles that each **voice** adds up, and the key, the scale and the tempo.
- Choose the **first drum**, to give a tune with few piles some bigger drums.
- Play one of the **shapely tunes nearby**. It goes back to your starting count, since that's where it was scored. **Undo** brings back your tune and your count.
- Send the dragon on a **wide search** for the best handfuls for your piles, and play what it finds.
- **Copy link** shares the tune, and **Save sound** downloads the 64 beats on the score. **How it works** lists the keys.

## How it behaves

The brief left these open, and the owner has accepted them.

- **A carry is that of a sum on paper.** The handful is sorted into piles before it's added, so a pile carries at most once on a beat. With stacks of 4, a handful of 9 is two ready-made stacks and a coin, and only that coin can set off the coins' drum. A handful of 8 never strikes it.
- **A count is a number of coins,** and needn't be a whole number of handfuls. Its drums are the carries of the handful that would have reached it.
- **The count isn't kept with the tune.** A reload or a copied link begins again from the starting count, and a reload empties Undo.
- **Back to the start,** the score and the step buttons aren't steps for Undo, so they don't wipe out Redo.
- **Slides of the tempo** with no other change between them are one step for Undo, however far apart.
- **A jump** is refused if it has more than 1,000 digits, or an exponent above 4,000. The piles themselves have no limit.
- **A voice turns back at the top of its range,** and doesn't wrap round.
- **A voice follows a pile that's added later,** even if it had been narrowed to one, unless **all** was used to clear its piles.
- **A held note** is only held from the beat that was heard just before it. After a pause or any move, it's sounded afresh, since it may have faded.
- **If the sound stops or falls behind,** the dragon waits for it, and says so after a second. A browser that has no Web Audio counts in silence.
- **The address** takes each change at once. After some thirty in quick succession it can be half a second behind. A damaged link is left there until the tune is changed.
- **The survey** tries the handfuls within 12 of yours, and each pile one larger or smaller with the handfuls within 2. It judges the first 64 beats of the highest voice that's on.
- **A score** is the share of five-note figures whose shape has been heard before, times the share of moves that are no wider than a fourth. One note over and over has no shape. A line with fewer than four different notes scores 0. No two recommendations have the same handful or the same notes, and those that don't beat your tune have a gray score.
- **Rhythm doesn't count in a score.** A held note counts once, so a slow line of a few notes can score well, and two lines that differ only in how long they hold have the same notes.

## The first drum

- **The coins strike the drum that's chosen,** and each pile above takes the next bigger one. It's the shaker at first, and in all six songs.
- **If that would go past the gong,** the highest pile that carries has the gong, and each below it the next smaller drum. The choice is still kept, and is heard once enough piles have been removed.
- **A choice is heard from the next beat.** It keeps the count, and is one step for Undo.
- **It stays** through other changes, a jump and switching the drums off, and when a card, a bar or a find is played. It doesn't stop a search, or put cards or finds out of date.
- **A drum has its own size** in the cave and on the score, whichever pile strikes it.
- **The link has it,** as in `drums-tom` or `quiet-tom`. The shaker is left out, so old links open with it, and its links are as they were.

## The wide search

The owner has accepted these too.

- **It runs only when asked,** and tries a range of handfuls with your piles: all of them, the odd ones, or those that share no factor with any pile's size. It refuses a bad or backwards range, a range with no such handful, and a tune with every voice off. A refusal leaves the earlier search alone, even if that's still running.
- **A handful scores as its weakest phrase.** One to four phrases are heard from the starting count, in the voice that the survey judges. Each is scored by itself, so a note that's held over into it counts as its first.
- **The finds** are the best twelve at most, with the smaller handful first in a tie. None scores 0. Of handfuls with the same notes in every phrase heard, only the smallest that was tried is shown. Your own handful competes if the search covers it, and is marked as yours.
- **It goes from the smallest handful up,** while the music plays on. **Stop** leaves the best so far, and names the last handful that it tried. A new search replaces the old one.
- **Playing a find** changes only the handful, and goes back to the starting count. One Undo brings back your tune and your count, and the finds stay where they are.
- **The finds belong to** the piles' sizes, the scale, the starting count, which voice is judged, and that voice's piles and holding. If one of those changes, a running search stops, and the finds are out of date. Once the settings are back they can be played again, but the search stays stopped. Only the piles that the hoard has count here, and not whether the voice would follow one that's added later.
- **A search isn't kept** in the link, and isn't a step for Undo.

## The rules that it keeps

### The piles always represent the exact total

- **Proved:** Any hoard's piles are worth exactly its total, and no pile is left full. A beat adds exactly one handful. Changing a setting other than the starting count keeps every coin.
- **Only tested:** Reading a typed count, writing and drawing the piles, and that each control asks for the right change.

### Each carry makes one strike on its own drum

- **Proved:** A pile carries just when it and those below it overflow. While the drums are on, a beat has one strike for each carry, on that pile's drum, and no others. The coins have the chosen drum whenever that leaves enough for the piles above, and otherwise the highest that carries has the gong. Each pile has the next bigger drum after the one below it, which is set deeper and longer, so no two share one.
- **Only tested:** All that happens to a beat after that: it goes to the speaker once and in time, each strike starts its own drum once, and each drum sounds at its own pitch. So are the drums' names and sizes in the cave and on the score.

### Jumping to a count gives the same notes as counting there

- **Proved:** For the same settings, a beat's notes and strikes depend only on the total, however it was reached. A voice that's on has one note, at the step that its piles add up to. Its pitch is that step of the scale, in the key and within the voice's range. It's marked as held just when the voice holds its notes, had the same step a handful ago, and the hoard wasn't empty then.
- **Only tested:** The tables of scales and keys, the controls, the pitch at which each voice really sounds, and when the synthesizer holds, restarts or damps a note.

### Recommendations are scored on the notes they'd play

- **Proved about a score:** The line that's scored is the highest voice that's on, in its own tune's first phrase, with a held note counted once. The repeats and leaps are counted from that line, and the score follows from them, as described above. The formula never punishes more repetition or fewer leaps.
- **Proved about the survey:** It tries just the settings described above, once each. The number tried counts them, apart from yours, the bars are those with your piles, and every pick is one of them. There are at most six picks, best first. None scores 0 or has your tune's notes, and no two share a handful or their notes. A setting that scores above 0 is only left out if it has your tune's notes, if a pick that's at least as good has its handful or its notes, or if six picks are at least as good.
- **Proved about playing one:** The tune that a pick gives to be played has the notes of the one that was scored, whatever the tempo and drums. The playhead plays just the beats of its phrase, and reaches the 64th before it begins another.
- **Only tested:** That the survey on the page is of the tune that's open, what the cards and bars show, and that a click plays the one that's shown from its start.

### A wide search misses nothing

- **Proved:** A search covers just the handfuls of its range and kind, and tries each once, from the smallest up. At every point its finds are at most twelve of those tried, best first, with the smaller first in a tie. None scores 0 or has the notes of a smaller one that was tried. A handful that was tried and scores above 0 is only left out for a smaller find with the same notes, or for twelve that rank higher. A stopped search has the same finds and number tried as one that ends at its last handful. Once its range has been read, a search is refused just when there's no voice or no handful.
- **Only tested:** Reading the form, the reason that a refusal gives, that the page runs a search to its end or stops it, and what it says and draws. The finds are also compared with a slow model.

### A find has the scores of the notes that it plays

- **Proved:** Each phrase of a find is scored by itself, and the find's score is the lowest of those. It gives a tune to be played just when the open one has the settings that it belongs to, and that's the open tune with only the handful changed. Each phrase that was heard has the same score in that tune, whatever its key, tempo, drums and other voices.
- **Only tested:** That a click plays that tune from its start, as one step for Undo, and that the page stops a search and marks its finds when they're out of date.

### Choosing a drum never changes the count, a voice's notes or a score

- **Proved:** Changing the first drum leaves the piles, their carries and the place in the phrase as they were. Every beat has the same notes, every phrase has the same score, and the settings that a search belongs to are the same. The tune that a card, a bar or a find gives to be played has your first drum.
- **Only tested:** That the control changes just that, as one step for Undo, and that a running search and the cards carry on.

### A link brings back the drums that you heard

- **Proved:** If a tune's link opens, it has all that gives the piles their drums: the switch, the first drum and the number of piles. With the shaker, the drums are written as they are in old links, and those words read back as the shaker.
- **Only tested:** That every tune's link opens, with the rest of its settings, that an old link is written back as it was, and that the page copies the link and opens it.

### How far that goes

The proofs are about calls that return, and rely on the claims of Stet's `big` library. They stop at the files that have vars, views or sound. The tests of those listen in three places:

- **At a fake speaker.** Most page tests do. One works the counting controls in random orders, and compares the piles, notes and drums with a plain model.
- **In the saved sound.** These record the real synthesizer in Chromium, and measure each voice's pitches, each drum, the peaks, and how the sound begins and ends.
- **At the real speaker.** test/speaker.py works the built page in Chromium, and checks every sound that it starts against plain division. It presses the controls at random, and supplies the clocks, with a sound card that stops, drags and races.

Nobody has judged it by ear.

To check it all, run `stet prove --thorough` and `stet test --thorough --scripts`. The script needs Python 3.10 or later.

That the music keeps time during a search is checked by the real clock, so it's kept apart, and takes a few minutes: `stet build && SITE=site/tmp/site slow/search.py`. It searches all 9,999 handfuls from a count of 1,000 digits, at the fastest tempo. Each search took under 20 seconds here, or about 50 in a browser with no workers, and no beat was late.

## The code

It's all in site/src, with each file's tests beside it, apart from the scripts in test/ and slow/.

- **The rules** have no vars or views. `piles` and `tally` count, `tune`, `music` and `drums` turn a count into a beat, `playhead` keeps the place, and `rating` and `survey` recommend. `request`, `subject`, `find` and `search` are the wide search, whose longer lemmas are in `proofs/`.
- **The sound** is made in `instruments`, mixed in `synth`, and sent out by `speaker` or `recording`.
- **The state** is in `session`, and `address` keeps it in the link. `searching` has the latest search, and runs it in a worker. The views are in `views/`, each with its styles.

Of Stet's parts it uses the look, icons, dialog, toasts, tooltips, shortcuts and undo. It leaves out extra/data_table, since the recommendations and the finds are a few cards to play, with nothing to sort or filter. It also leaves out widgets/range_slider, since a search's ends are typed exactly, as a handful is. The first drum is a plain select, like the key and the scale, since eight names don't need widgets/combobox's typing.
