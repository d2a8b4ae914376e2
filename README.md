# The Dragon Counts Aloud

A dragon adds a handful of coins to its hoard on every beat, and sorts them into stacks, bags, chests and on up to kingdoms. The piles are the digits of the count. Three voices sing their sums, and each carry strikes a drum. The page makes all its own sound.

    stet run --watch    # serves it at http://127.0.0.1:8080, and needs Node 22.15 or later
    stet release        # writes the site to site/dist

It's written in Stet, whose pages are experimental. It has only been tried in Chromium.

## Using it

- Press **Play**, or try one of the six songs. Click, tap or drag along the score to go to any beat.
- Choose the **handful**, from 1 to 9,999 coins, and the **sizes** of up to eight piles, from 2 to 16. There's one more pile on top, which never fills. Changing these keeps the coins that have been counted.
- **Jump** to a count of up to 1,000 digits, such as `1,000,000` or `10^100`. The tune then starts from there.
- Pick the piles that each **voice** adds up, and the key, the scale and the tempo.
- Choose the **first drum**, to give a tune with few piles some bigger drums.
- Play one of the **shapely tunes nearby**. It goes back to your starting count, since that's where it was scored. **Undo** brings back your tune and your count.
- Send the dragon on a **wide search** for the best handfuls for your piles, and play what it finds.
- **Copy link** shares the tune, and **Save sound** downloads the 64 beats on the score. **How it works** lists the keys.

## How it behaves

The brief left these open, and the owner has accepted them.

- **A carry is that of a sum on paper.** The handful is sorted into piles before it's added, so a pile carries at most once on a beat. With stacks of 4, a handful of 9 is two ready-made stacks and a coin, and only that coin can set off the coins' drum. A handful of 8 never strikes it.
- **A count is a number of coins,** and needn't be a whole number of handfuls. Its drums are the carries of the handful that would have reached it.
- **The count isn't kept with the tune.** A reload or a copied link begins again from the starting count, and a reload empties Undo. The score of "Yours" is from the starting count too, wherever the dragon has got to.
- **Back to the start,** the score and the step buttons aren't steps for Undo, so they don't wipe out Redo.
- **Slides of the tempo** with no other change between them are one step for Undo, however far apart.
- **A jump** is refused if it has more than 1,000 digits, or an exponent above 4,000. The piles themselves have no limit.
- **A voice turns back at the top of its range,** and doesn't wrap round.
- **A voice follows a pile that's added later,** even if it had been narrowed to one, unless **all** was used to clear its piles. But if a pile is removed and added again, the voice remembers whether it followed it.
- **A held note** is only held from the beat that was heard just before it. After a pause or any other move, it's sounded afresh, since it may have faded. **Add one handful** holds a note as playing does, so a step can be silent.
- **If the sound stops or falls behind,** the dragon waits for it, and says so after a second. A browser that has no Web Audio counts in silence.
- **The address** takes each change at once. After some thirty in quick succession it can be half a second behind. A damaged link is left there until the tune is changed. One that's only cut short within the bass's piles still opens, with the piles that are left.
- **The survey** tries the handfuls within 12 of yours, and each pile one larger or smaller with the handfuls within 2. It judges the first 64 beats of the highest voice that's on.
- **A score** is the share of five-note figures whose shape has been heard before, times the share of moves that are no wider than a fourth. One note over and over has no shape. A line with fewer than four different notes scores 0. No two recommendations have the same handful or the same notes, and those that don't beat your tune have a gray score.
- **Rhythm doesn't count in a score.** A held note counts once, so a slow line of a few notes can score well, and two lines that differ only in how long they hold have the same notes.

## Touching and clicking

- **A finger on the score or the tempo** does nothing until it lifts, which is a tap, or goes 16 pixels sideways, which is a drag. A swipe up or down only scrolls, and a touch that stops the page from gliding only stops it. The mouse and the keys act at once.
- **A first drag on a phone may be silent,** since the browser allows no sound until a finger has lifted. A first tap is heard.
- **If the sound has stalled,** only the latest beat waits for it. Unless the tune is playing, that beat is dropped after a second.
- **A switch stays where it is** until your next press, key or scroll, and the page scrolls to make up for what comes and goes around it. Where it can't scroll that far, it leaves a gap above the voices or at its foot, until a switch is next used. What's off keeps an empty lane on the score.
- **A card, a bar or a find plays** only if it's still there and up to date when you let go. So pressing a card or a bar with a new number typed only enters the number.
- **The second click of a double click** plays nothing. Nor does another in the same place within half a second.

## The first drum

- **The coins strike the drum that's chosen,** and each pile above takes the next bigger one. It's the shaker at first, and in all six songs.
- **If that would go past the gong,** the highest pile that carries has the gong, and each below it the next smaller drum. The choice is still kept, and is heard once enough piles have been removed. The page says which drum the coins have meanwhile. So Pocket money starts no higher than the tom, and Binary stairs always starts at the shaker.
- **A choice is heard from the next beat.** It keeps the count, and is one step for Undo.
- **It stays** through other changes, a jump and switching the drums off, and when a card, a bar or a find is played. It doesn't stop a search, or put cards or finds out of date.
- **A drum has its own size** in the cave and on the score, whichever pile strikes it. The dots are smaller on a phone. In a crowded cave, the biggest drums shrink to fit, and may then be the same size.
- **The link has it,** as in `drums-tom` or `quiet-tom`. The shaker is left out, so old links open with it, and its links are as they were.

## The wide search

The owner has accepted these too.

- **It runs only when asked,** and tries a range of handfuls with your piles: all of them, the odd ones, or those that share no factor with any pile's size. It refuses a bad or backwards range, a range with no such handful, and a tune with every voice off. A refusal leaves the earlier search alone, even if that's still running.
- **A handful scores as its weakest phrase.** One to four phrases are heard from the starting count, in the voice that the survey judges. Each is scored by itself, so a note that's held over into it counts as its first.
- **The finds** are the best twelve at most, with the smaller handful first in a tie. None scores 0. Of handfuls with the same notes in every phrase heard, only the smallest that was tried is shown. Your own handful competes if the search covers it, and is marked as yours.
- **It goes from the smallest handful up,** while the music plays on. **Stop** leaves the best so far, and names the last handful that it tried. A new search replaces the old one.
- **Playing a find** changes only the handful, and goes back to the starting count. One Undo brings back your tune and your count, and the finds stay where they are.
- **The finds belong to** the piles' sizes, the scale, the starting count, which voice is judged, and that voice's piles and holding. If one of those changes, a running search stops, and the finds are out of date. Once the settings are back they can be played again, but the search stays stopped. Only the piles that the hoard has count here, and not whether the voice would follow one that's added later.
- **A search isn't kept** in the link, and isn't a step for Undo.

## The rules that it keeps

The proofs cover the working out of piles, notes, strikes and scores. **The page around that is only tested:** that each control asks for the right change, that what's shown is what was worked out, and all of the sound. Each rule below names any other gap.

### The piles always represent the exact total

- **Proved:** Any hoard's piles are worth exactly its total, and no pile is left full. A beat adds exactly one handful. Changing a setting other than the starting count keeps every coin.
- **Only tested:** Reading a typed count, and writing a count out.

### Each carry makes one strike on its own drum

- **Proved about carries:** They're those of a sum on paper, with the handful sorted into piles first.
- **Proved about strikes:** While the drums are on, a beat has one strike for each carry, on that pile's drum, and no others.
- **Proved about the drums:** Each pile has the next bigger drum after the one below it, so no two share one. The coins have the drum that you chose, unless that leaves too few. Then the highest pile that carries has the gong.

### Jumping to a count gives the same notes as counting there

- **Proved:** With the same settings, a count has the same notes and strikes however it was reached.
- **Proved about a note:** A voice that's on has one note a beat. It climbs as many steps of the scale as its piles add up to, in your key, and turns back at the ends of its range. The note is marked as held just when the voice holds repeats and had that note a handful ago. Nothing is held from an empty hoard.
- **Only tested:** That each scale and key has the notes that its name says, and that a held note is sounded afresh after a jump or a pause.

### Recommendations are scored on the notes they'd play

- **Proved about a score:** It follows the rule under "How it behaves", for the first 64 beats from the starting count, in the highest voice that's on. A held note counts once. More repeats or fewer leaps never lower it, so long as there are four different notes.
- **Proved about what's tried:** The survey tries just the settings listed there, once each. The number tried leaves out your own, and there's a bar for each that has your piles.
- **Proved about the cards:** There are at most six, best first, and all were tried. None scores 0 or has your tune's notes, and no two share a handful or their notes. Any other setting that scores and sounds new is left out only for a card that's at least as good and has its handful or its notes, or for six that are at least as good.
- **Proved about playing one:** Its tune has the notes that were scored, whatever your tempo and drums. Left to play, the dragon goes through all 64 of those beats.
- **Only tested:** That the cards and bars are of the tune that's open, and that a click plays its tune from the start.

### A wide search misses nothing

- **Proved about what's tried:** A search tries just the handfuls of its range and kind, once each, from the smallest up. A valid range is refused just when it has no such handful, or every voice is off.
- **Proved about the finds:** At every point there are at most twelve, all of them tried, best first, with the smaller first in a tie. None scores 0 or has the notes of a smaller handful that was tried. Any other that was tried and scores is left out only for a smaller find with the same notes, or for twelve that rank higher.
- **Proved about stopping:** A stopped search has the same finds and number tried as one whose range ends at its last handful.
- **Only tested:** Reading the form, the reason that a refusal gives, and that a search runs to its end unless it's stopped. The notes that it compares and draws are proved to score the same as those that you'd hear, but it's only tested that they're the same notes.

### A find has the scores of the notes that it plays

- **Proved:** Each phrase is scored by itself, and the find's score is the lowest of those. A find can be played just when your tune has the settings that it belongs to, and it changes only the handful. Each phrase then has the score that was found, whatever your key, tempo, drums and other voices.
- **Only tested:** That it plays from the start, as one step for Undo, and that a search stops and is marked when it's out of date.

### Choosing a drum never changes the count, a voice's notes or a score

- **Proved:** The piles, their carries and your place in the phrase stay as they were. Every beat has the same notes, every phrase has the same score, and no find goes out of date. The tune of a card, a bar or a find keeps your first drum.
- **Only tested:** That it's one step for Undo, and that a running search and the cards carry on.

### A link brings back the drums that you heard

A link begins from the starting count, so it may not play the beats that you were hearing.

- **Proved:** If a copied link opens, each pile has the same drum as before, and the drums are on or off as they were. A tune with the shaker writes its drums as old links do, and those words read back as the shaker.
- **Only tested:** That every copied link does open, and with the same sizes, handful, starting count and other settings. So it's only tested that the drums strike on the same beats, and that an old link sounds as it did.

### Touching and clicking do only what was meant

None of this is proved. It's tested in Chromium, with the phone emulated.

- **Scrolling never changes the count or the music.** The tests swipe from each kind of control.
- **A beat that went unheard is never sounded later.** The tests touch a page that isn't allowed sound yet, and press controls at random while the sound is stopped.
- **A click never plays a card, a bar or a find other than the one that was pressed.** The tests replace each under a mouse, a finger and the space bar.
- **Clicking a switch twice in the same place leaves the tune as it was.** The tests measure all four, in six windows and at three heights in each.

### How far that goes

A proof says that an answer is right, and not that one always comes. The proofs rely on the claims of Stet's `big` library, which does the large sums.

The tests listen to the sound in three places:

- **At a fake speaker.** Most page tests do. One works the counting controls in random orders, and compares the piles, notes and drums with a plain model.
- **In the saved sound.** These record the real synthesizer in Chromium, and measure each voice's pitches, each drum, the peaks, and how the sound begins and ends.
- **At the real speaker.** test/speaker.py works the built page in Chromium, and checks every sound that it starts against plain division. It presses the controls at random, and supplies the clocks, with a sound card that stops, drags and races. test/phone.py touches it with the real clocks, and the browser's usual rule on when sound may start.

Nobody has judged it by ear.

To check it all, run `stet prove --thorough` and `stet test --thorough --scripts`. The scripts need Python 3.10 or later.

That the music keeps time during a search is checked by the real clock, so it's kept apart, and takes a few minutes: `stet build && SITE=site/tmp/site slow/search.py`. It searches all 9,999 handfuls from a count of 1,000 digits, at the fastest tempo. Each search took under 20 seconds here, or about 50 in a browser with no workers, and no beat was late.

## The code

It's all in site/src, with each file's tests beside it, apart from the scripts in test/ and slow/.

- **The rules** have no vars or views. `piles` and `tally` count, `tune`, `music` and `drums` turn a count into a beat, `playhead` keeps the place, and `rating` and `survey` recommend. `request`, `subject`, `find` and `search` are the wide search, whose longer lemmas are in `proofs/`.
- **The sound** is made in `instruments`, mixed in `synth`, and sent out by `speaker` or `recording`.
- **The state** is in `session`, and `address` keeps it in the link. `searching` has the latest search, and runs it in a worker. The views are in `views/`, each with its styles.
- **A new control** should use what's there for the rules on touching and clicking: `Slider` for a slider, `OfferButton` for a button whose tune can be replaced, and `steady.hold` for one that moves the page.

Of Stet's parts it uses the look, icons, dialog, toasts, tooltips, shortcuts and undo. It leaves out extra/data_table, since the recommendations and the finds are a few cards to play, with nothing to sort or filter. It also leaves out widgets/range_slider, since a search's ends are typed exactly, as a handful is. The first drum is a plain select, like the key and the scale, since eight names don't need widgets/combobox's typing.
