# Notes

## Rules that must always hold
1. Every reading follows from the true height of where I stood and that hour's pressure, within the stated error of the thermometer.
2. Each boiling uses one whole bundle, and I only have the bundles that I set out with or gathered.
3. A reading, once written, is never changed or lost.
4. The notebook's corrections use only the readings that I took, and nothing tells me the true heights before I stake.
5. I stake once, and I'm told that I was right exactly when my pass is the lowest.
6. Every range is fair: I can walk to every pass, and just one of them is the lowest.
7. Returning to earlier camps pays, and the notebook is honest about how unsure it is.
8. A bar is green exactly when that pass counts as clearly above mine for making my name, and the advice names exactly the others.
9. A key pressed with Alt never burns fuel, passes time or stakes.
10. Until I stake, nothing on the screen depends on weather that hasn't come yet.
11. The first stop of a plan gives exactly the time, fuel and doubts on its row. So do the later ones, if I see no new ground and don't act by hand.
12. A stop leaves the survey just as the same steps by hand would.
13. Planning is free, and tells me nothing of true heights, unseen ground or weather to come.
14. When a step is taken back, I'm exactly where and when I was before it.
15. All through the last night, the map tells me that sleeping ends the survey, and nothing tells me to do what I never can again.
16. No mark on the map is ever drawn in the color of its background, with 16 colors, 256 or true color.

## Other rules that a player would notice
### The range and the weather
- Water boils by the straight-line rule that surveyors used: at 100 °C at sea level under 1013 hPa, and 0.03 °C lower for each hPa that the weather takes away.
- The pressure is the same all over the range. The sky hints at it, and sets how far she sees. She looks around when she sets out, steps or rests, and not after boiling or gathering.
- Crags hide the ground behind them, but not other crags or passes. Nothing on the map hints at the order of the passes' heights.

### Time and fuel
- She sets out at 06:00. From 20:00 to 06:00 she can boil, but not walk or gather. At 06:00 after the fifth day her time is up, and she can only read her notebook and stake.
- A step takes 10 minutes along a stream, 15 in a meadow, 20 in a forest, and 30 on scree or a pass. She can't step onto crags or off the map.
- Boiling and gathering each take 30 minutes. She gathers the deadwood that she stands on, if her pack has room. It lies in the forests. A rest takes an hour by day, and lasts until dawn by night.
- Travel (`t`) only crosses ground that she has seen, and nightfall stops it where it is.
- Pages, and keys that are refused, make no difference to what `u` can take back. A planned stop that needed the ground that she first saw on that step becomes impossible. If no step can be taken back, `u` says why, and once her time is up that's the mail coach.
- Advice, unlike the lists of keys and the commission, follows what she can still do. On a night with no fuel, she isn't told that she can still boil, or to boil before and after sleeping. On the last night she isn't told of deadwood, to sleep until dawn, to come back or to boil in the morning, and the notebook only advises a return if her fuel would last to one where she stands. If she has no fuel that night, she's invited neither to boil nor to plan a stop. Once her time is up or she has staked, the notebook gives no advice. Before the last dusk, advice for a later day doesn't ask whether she could reach the wood or the camp in time.

### The notebook
- The Station's height is the only figure about the range that the notebook uses and she didn't measure. It records the sky and doesn't use it.
- A reading has the pressure of the hour in which the fire was lit. So a second boiling at a camp in the same hour is averaged with the first, and isn't called a measure of the drift. Each hour in which she boiled at the Station counts as one measure.
- The notebook assumes how large and how slow weather's swings usually are, which is the same in every game. Before any return or Station reading it corrects nothing, and long after one its correction fades to nothing.

### Plans
- She can plan by day or night, until her time is up or she has staked.
- Each stop starts where the one before leaves her, and takes the quickest way. After a night on the way she goes on by the same way. A gathering waits for dawn too, but a boiling doesn't. A stop for deadwood takes the nearest that she has seen and that no earlier stop takes, even on the spot.
- A stop isn't added if the plan is full, one of its stops has become impossible, there's no such camp yet, she knows no way there or to any deadwood, she'd have no fuel to boil or no room to gather, or it would mean sleeping through the last night. The page gives the first of those reasons that applies.
- The page opens on the same pass as the stake page, with today's differences at the top. A row says what and where, and its time is when the boiling, gathering or rest begins. A place that has no name is given in squares from where she stands, such as `2N 3E`. A doubt is a dash if either pass would have no reading, and no row guesses a reading or a difference.
- The rows are always worked out afresh. So after she acts by hand or sees new ground, "on the spot" and "the nearest deadwood" may be other places, and a stop may come sooner.
- The first stop that has become impossible stays, and shows why. It and those after it show no figures.
- After Enter has carried out a stop, the map shows that action's usual message.

### Staking and quitting
- She may stake at any time, on any pass, even one that she never found.
- The stake page only names the passes that aren't ruled out once she has boiled on her choice, and they include those that have no reading. If there are none, it says that every other pass is "clearly above" hers. It warns that the weather alone could have made the lead just when a yellow difference is larger than its doubt, either way.
- A game isn't saved, so quitting a survey asks first, though Ctrl-C doesn't. A window that's too small shows only a request to enlarge it.
