# Reviews

The five bugs below are fixed. The owner has settled each gap and question, and the game stays as it is on all of them.

## 2027-01-08, at ff3af09
Two small bugs, both in what a page says. No panic, lost reading, or wrong height, doubt, time or fuel turned up. Each list of keys begins after Space, which closes the commission.

### Bugs, worst first
1. **A second boiling at the Station in one hour is counted as another measure of the drift.**
   - Input: range 1, `bbn`. The readings are at 06:00 and 06:30.
   - Right answer: "2 readings, with 1 measure of the drift." NOTES.md says that a second boiling at a camp in the same hour isn't called a measure of the drift, and the commission says that wherever she boils becomes a camp. One square away, after `lbbn`, the second boiling rightly adds none.
   - The program said: "2 readings, with 2 measures of the drift. A return in a later hour adds one."
2. **A full plan gives the wrong reason for refusing a letter that has no camp.**
   - Input: range 1, `prrrrrrrrA`.
   - Right answer: "Not added. A plan holds no more than 8 stops." NOTES.md lists a full plan before a missing camp, and says that the page gives the first reason that applies. With `1` in place of `A`, it does.
   - The program said: "Not added. You have no camp with that letter."

### Known gaps, for the owner to decide
- **`u` often can't mend a slip on scree,** which is what its ticket was for (question 1 in NOTES.md). In range 1000, `lllkkkkkkk` ends with a step onto scree from 07:30 to 08:00, and `u` is refused because the hour has turned. So is `u` after the step onto The Notch, two squares on.
- **"Clearly above" can cost her the game, though rarely.** In range 9860, the scripted surveyor who returns to the foot of each pass has every other pass clearly above Raven Col, which is 24 m above the lowest. It was her only such range in the first 10,000, as README.md says.
- **The proofs don't stop a page from showing the truth by way of a copy of the survey,** though README.md said that they did. In a scratch copy, a helper in src/app.stet staked a copy, and the commission drew its verdict, with all five true heights. Every claim and limit still passed, and src/secrecy.tests caught it. The committed program has no such helper.
- **The proofs don't tie a typed key to the key that the game gets, or `g` and `r` to gathering and resting.** Every claim still passed in a scratch copy where `z` boiled, `g` rested and `r` did nothing.

### What was tried
- 200 whole games on the built program, through a terminal, against a model written for this review: about 54,000 inputs and 2,445 readings. They mixed steps, `u`, travel, plans, nights and the deadline. Place, time, fuel, sky, the map after `u`, times of arrival, each plan's first row and the verdict all agreed. Every reading was within 0.02 °C.
- In those games, the stake page's heights, differences and doubts matched a separate least-squares fit to the metre. Of 2,002 differences, 98% were within their doubt of the truth, and none of the 928 that counted as clear pointed the wrong way.
- All 100,000 ranges that can be picked at random. Each has 16 bundles and five passes within reach, and gaps of 15 to 28 m between the passes.
- The ticket's cases for `u` and Ctrl-H, all 20 bundles burnt at 20 camps, a plan on the last evening, and the lowest and highest range numbers with `a` after them.
- Alt with Enter, arrows, `é` and the keys that begin escape sequences, a paste, Ctrl-C, and windows from 1 by 1 to 500 by 200.

## 2027-01-09, at 8b3c844
A second look, where the review above didn't go. Three bugs, all in what the screen shows, and none in a height, a time or the fuel. Each list of keys begins after Space.

### Bugs, worst first
1. **On the last night, a refused key replaces the warning with advice to sleep, which ends the survey.**
   - Input: range 1, `r` 73 times, which is day 5 at 19:00, and then `l` seven times, as when an arrow is held. The sixth `l` ends at 20:05 and gives the warning. The seventh is refused. `t` and `g` do the same as the seventh.
   - Right answer: a refusal that still says that sleeping ends the survey. NOTES.md says that she's warned of that from dusk on the fifth day.
   - The program said: "It's too dark for that. You can still boil (b), or sleep until dawn (r)." That's what it says on any other night, and no warning is left on the screen. `r` then gives "Coach day, 06:00" without asking, and her 4 bundles can never be burnt.
2. **On a terminal with 16 colors, forests and crags are drawn in the color of their background.**
   - Input: `env -u COLORTERM TERM=xterm tmp/main 1`, and no keys. `TERM=screen` hides them too.
   - Right answer: a map on which the kinds of ground can be told apart, as they can with 256 colors or with `NO_COLOR`. README.md asks only for UTF-8 and 80 by 24, and the game tells her to look for deadwood in the forests.
   - The program drew all 19 `♠` green on green, so forest looks like meadow. That's so by day under every sky but a storm. After `r` 45 times it's overcast, and all 6 crags are plain grey blocks, with their `/\` grey on grey. In rain, it's scree that is a plain grey block. Deadwood, streams and landmarks can still be read.
3. **She's told to gather or to boil when she never can again.**
   - Input: range 1, `bbbb`, `r` 72 times, which is day 5 at 20:00, and `b`. Or `r` 75 times and `n`, on coach day. Or `s`, Enter and `n`, after the verdict.
   - Right answer: that she has no fuel, or that the pages are blank, with no advice. README.md says that the game's advice stops when there's no time to follow it.
   - The program said, to the first: "You have no fuel. Gather a bundle of deadwood (g) in the forests." That also replaces the last night's warning, and `g` then answers "You can still boil (b)", with no fuel. To the other two it said: "The pages are blank. Boil the kettle (b) to take a reading."

### For the owner to decide
- **The widest doubts miss twice as often as the stake page says.** For a surveyor who boils on one pass a day and never goes back, 91% of the differences were within their doubt, in the first 2,000 ranges. Of those with a doubt of 280 m or more, 90% were (10,727 of 11,960). The page says about 19 times in 20, and the lowest such figure in README.md is 93%. Bars that wide are always yellow, so they never make her name.
- **She doesn't look around after a boiling, though NOTES.md says that the sky sets how far she sees.** In range 76, `bb` and `r` both leave her at the Station at 07:00, under a sky that has turned from fair to clear. She has seen 56 squares after `bb`, and 73 after `r`.

### What was tried
- The end of a survey on the built program: refused keys on the last night, with and without fuel, and the notebook on coach day and after the verdict.
- Seven new scripted surveyors in a scratch copy, on 2,000 ranges each. They dawdle, boil before and after a night, boil twice on each pass, go back to the Station after each, or wander at random. Apart from the one above, each had 94% or more of her differences within their doubt. "Clearly above" was said 1,561 times and was never wrong, and 18 of about 41,000 green or red differences pointed the wrong way.
- The map with true color, 256 colors, 16 colors, `NO_COLOR`, `TERM=dumb` and no `TERM`. With 256 colors, no ground's mark was lost under any sky, by day or night.
- Shrinking the window on every page, typing, and enlarging it again. Ctrl-L, Ctrl-Z and `fg` with a plan open, four signals, and a terminal that's closed. The screen came back unchanged, or the program ended.
- Arrows and Enter as a keypad sends them, arrows with Shift or Ctrl, Caps Lock, 1,000 keys at once, and arguments that aren't a range.
- The three whole games in the earlier ticket on the stake page, whose figures and advice still match it.
