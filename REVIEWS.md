# Reviews

## 2027-01-08, at ff3af09
Two small bugs, both in what a page says. No panic, lost reading, or wrong height, doubt, time or fuel turned up. Each list of keys begins after Space, which closes the commission.

### Bugs, worst first
1. **A second boiling at the Station in one hour is counted as another measure of the drift.**
   - Input: range 1, `bbn`. The readings are at 06:00 and 06:30.
   - Right answer: "2 readings, with 1 measure of the drift." NOTES.md says that a second boiling at a camp in the same hour isn't called a measure of the drift, and the commission says that wherever she boils becomes a camp. One square away, after `lbbn`, the second boiling rightly adds none.
   - The program said: "2 readings, with 2 measures of the drift. A return in a later hour adds one."
2. **A full plan gives the wrong reason for refusing a letter that has no camp.**
   - Input: range 1, `prrrrrrrrA`.
   - Right answer: "Not added. A plan holds no more than 8 stops." NOTES.md lists a full plan before a missing camp, and says that the page gives the first reason that applies. With `1` in place of `A`, it does.
   - The program said: "Not added. You have no camp with that letter."

### Known gaps, for the owner to decide
- **`u` often can't mend a slip on scree,** which is what its ticket was for (question 1 in NOTES.md). In range 1000, `lllkkkkkkk` ends with a step onto scree from 07:30 to 08:00, and `u` is refused because the hour has turned. So is `u` after the step onto The Notch, two squares on.
- **"Clearly above" can cost her the game, though rarely.** In range 9860, the scripted surveyor who returns to the foot of each pass has every other pass clearly above Raven Col, which is 24 m above the lowest. It was her only such range in the first 10,000, as README.md says.
- **The proofs don't stop a page from showing the truth by way of a copy of the survey,** though README.md said that they did. In a scratch copy, a helper in src/app.stet staked a copy, and the commission drew its verdict, with all five true heights. Every claim and limit still passed, and src/secrecy.tests caught it. The committed program has no such helper.
- **The proofs don't tie a typed key to the key that the game gets, or `g` and `r` to gathering and resting.** Every claim still passed in a scratch copy where `z` boiled, `g` rested and `r` did nothing.

### What was tried
- 200 whole games on the built program, through a terminal, against a model written for this review: about 54,000 inputs and 2,445 readings. They mixed steps, `u`, travel, plans, nights and the deadline. Place, time, fuel, sky, the map after `u`, times of arrival, each plan's first row and the verdict all agreed. Every reading was within 0.02 °C.
- In those games, the stake page's heights, differences and doubts matched a separate least-squares fit to the metre. Of 2,002 differences, 98% were within their doubt of the truth, and none of the 928 that counted as clear pointed the wrong way.
- All 100,000 ranges that can be picked at random. Each has 16 bundles and five passes within reach, and gaps of 15 to 28 m between the passes.
- The ticket's cases for `u` and Ctrl-H, all 20 bundles burnt at 20 camps, a plan on the last evening, and the lowest and highest range numbers with `a` after them.
- Alt with Enter, arrows, `é` and the keys that begin escape sequences, a paste, Ctrl-C, and windows from 1 by 1 to 500 by 200.
