# The Dragon Counts Aloud

A dragon adds a handful of coins to its hoard on every beat, and sorts them into stacks, bags, chests and on up to kingdoms. The piles are the digits of the count. Three voices sing their sums, and each carry strikes a drum. The page makes all its own sound.

    stet run --watch    # serves it at http://127.0.0.1:8080, and needs Node 22.15 or later
    stet release        # writes the site to site/dist

It's written in Stet, whose pages are experimental. It has only been tried in Chromium.

## Using it

- Press **Play**, or try one of the six songs. Click the score to go to any beat.
- Choose the **handful**, from 1 to 9,999 coins, and the **sizes** of up to eight piles, from 2 to 16. There's one more pile on top, which never fills. Changing these keeps the coins that have been counted.
- **Jump** to a count of up to 1,000 digits, such as `1,000,000` or `10^100`. The tune then starts from there.
- Pick the piles that each **voice** adds up, and the key, the scale and the tempo.
- Play one of the **shapely tunes nearby**. It goes back to your starting count, since that's where it was scored. **Undo** brings back your tune and your count.
- **Copy link** shares the tune, and **Save sound** downloads the 64 beats on the score. **How it works** lists the keys.

## What the brief left open

- **A carry is that of a sum on paper.** The handful is sorted into piles before it's added, so a pile carries at most once on a beat. With stacks of 4, a handful of 9 is two ready-made stacks and a coin, and only that coin can set off the first drum.
- **A count is a number of coins,** and needn't be a whole number of handfuls. Its drums are the carries of the handful that would have reached it.
- **A voice turns back at the top of its range,** and doesn't wrap round.
- **The survey** tries the handfuls within 12 of yours, and each pile one larger or smaller with the handfuls within 2. It judges the first 64 beats of the highest voice that's on.
- **A score** is the share of five-note figures whose shape has been heard before, times the share of moves that are no wider than a fourth. A line with fewer than four different notes scores 0. No two recommendations have the same handful or the same notes, and those that don't beat your tune have a gray score.

## The rules that it keeps

| Rule | Proved | Only tested |
|-|-|-|
| The piles always represent the exact total. | Any hoard's piles are worth exactly its total, and no pile is left full. A beat adds exactly one handful. Changing a setting other than the starting count keeps every coin. | Reading a typed count, and writing and drawing the piles. |
| Each carry makes one strike on its own drum. | A pile carries just when it and those below it overflow. While the drums are on, a beat has one strike for each carry, on that pile's drum, and no others. A higher pile's drum is set deeper and longer. | That each beat goes to the speaker once and in time, and the sound that comes out. |
| Jumping to a count gives the same notes as counting there. | For the same settings, a beat's notes and strikes depend only on the total, however it was reached. A voice sings if it's on, at the step of the scale that its piles add up to, and stays in its range. | Turning a step into a pitch, when a note is held, and the controls. |
| Recommendations are scored on the notes they'd play. | A rating is always that of the line taken from its own tune's first phrase, and the playhead plays just the beats of its phrase. The picks are in order, and nothing better that was tried is passed over, except for sounding like your tune or being like a pick that's at least as good. The formula for a score never punishes more repetition or fewer leaps. | Taking the lead voice's line from the phrase, counting its repeats and leaps, which settings are tried, and that a card plays the tune that it shows. |

The proofs are about calls that return, and rely on the claims of Stet's `big` library. The sound tests record the real synthesizer in Chromium, and measure its pitches, strikes and peaks. Nobody has judged it by ear.

To check it all, run `stet prove --thorough` and `stet test --thorough --scripts`.

## The code

It's all in site/src, with each file's tests beside it.

- **The rules** have no vars or views. `piles` and `tally` count, `tune`, `music` and `drums` turn a count into a beat, `playhead` keeps the place, and `rating` and `survey` recommend.
- **The sound** is made in `instruments`, mixed in `synth`, and sent out by `speaker` or `recording`.
- **The state** is in `session`, and `address` keeps it in the link. The views are in `views/`, each with its styles.

Of Stet's parts it uses the look, icons, dialog, toasts, tooltips, shortcuts and undo. It leaves out extra/data_table, since the recommendations are six cards to play, with nothing to sort or filter.
