# Notes

## Open questions about the spec
None.

## Rules that must always hold
1. Every reading follows from the true height of where I stood and that hour's pressure, within the stated error of the thermometer.
2. Each boiling uses one whole bundle, and I only have the bundles that I set out with or gathered.
3. A reading, once written, is never changed or lost.
4. The notebook's corrections use only the readings that I took, and nothing tells me the true heights before I stake.
5. I stake once, and I'm told that I was right exactly when my pass is the lowest.
6. Every range is fair: I can walk to every pass, and just one of them is the lowest.
7. Returning to earlier camps pays, and the notebook is honest about how unsure it is.
8. A bar is green exactly when that pass counts as clearly above mine for making my name, and the advice names exactly the others.
9. A key pressed with Alt never burns fuel, passes time or stakes.
10. Until I stake, nothing on the screen depends on weather that hasn't come yet.
11. The first stop of a plan gives exactly the time, fuel and doubts on its row. So do the later ones, if I see no new ground and don't act by hand.
12. A stop leaves the survey just as the same steps by hand would.
13. Planning is free, and tells me nothing of true heights, unseen ground or weather to come.
14. When a step is taken back, I'm exactly where and when I was before it.
15. All through the last night, the map tells me that sleeping ends the survey, and nothing tells me to do what I never can again.
16. No mark on the map is ever drawn in the color of its background, with 16 colors, 256 or true color.

## Other rules that a player would notice
- Water boils by the straight-line rule that surveyors used: at 100 °C at sea level under 1013 hPa, 1 °C lower for each 300 m, and 0.03 °C lower for each hPa that the weather takes away.
- She knows the Station's height. It's the only figure about the range that the notebook uses and she didn't measure.
- She sets out at 06:00 with 4 bundles, and her pack holds 5. A range has 16 more, in its forests, and they don't grow back.
- Boiling and gathering each take 30 minutes. A reading has the pressure of the hour in which the fire was lit. So a second boiling at a camp in the same hour is averaged with the first, and isn't called a measure of the drift. Each hour in which she boiled at the Station counts as one measure.
- A step takes 10 minutes along a stream, 15 in a meadow, 20 in a forest, and 30 on scree or a pass. Crags can't be climbed.
- `u` on the map takes back her last step, for nothing, and then the one before. A step is one square walked with an arrow or `h`, `j`, `k` or `l`. Only her last three are remembered, and each range begins with none.
- Travel, a stop of a plan, a boiling, a gathering and a rest can't be taken back, and nor can any step before them. Pages, and keys that are refused, make no difference.
- The clock never goes back into an earlier hour, so a step that reached the next hour, or nightfall, can't be taken back.
- Ground that she first saw on a step is unseen again once it's taken back. Her plan is kept, so a stop that needed that ground becomes impossible.
- If no step can be taken back, `u` only says why. Once her time is up, that's the mail coach, as for `t`.
- From 20:00 to 06:00 she can boil, but not walk or gather, and resting sleeps until dawn. Nightfall stops travel (`t`) where it is.
- At 06:00 after the fifth day she can only read her notebook and stake. From dusk on the fifth day until then, every message on the map ends with the warning that sleeping ends the survey, and none tells her to sleep until dawn, to come back or to boil in the morning. `r` doesn't ask first. The question that `q` asks has no warning, since `r` there only carries on.
- On a night with no fuel, she isn't told that she can still boil, or to boil before and after sleeping. On the last night the map's message never mentions deadwood. If she has no fuel then, it offers no boiling, and the plan page doesn't invite a stop.
- The notebook advises neither a boiling nor a return once her time is up or she has staked. On the last night it only advises a return if her fuel would last to one where she stands.
- Advice for a later day stays until the last dusk, without asking whether she could reach the wood or the camp in time. The lists of keys and the commission never change.
- The pressure is the same all over the range. The sky hints at it, and sets how far she sees. The notebook records the sky and doesn't use it.
- She looks around when she sets out, steps or rests, and not after boiling or gathering.
- Crags hide the ground behind them, but not other crags or passes. Travel only crosses ground that she has seen.
- Each pass is 15 to 28 m above the next lower one. Nothing on the map hints at their order.
- The notebook assumes how large and how slow weather's swings usually are, which is the same in every game. Before any return or Station reading it corrects nothing, and long after one its correction fades to nothing.
- The doubts on the heights are cautious: after many returns to camps, they cover the truth far more often than the stated 19 times in 20. The widest doubts on the differences may cover it only about 9 times in 10, and "clearly above" may rarely be wrong.
- She can plan by day or night, until her time is up or she has staked. A plan has up to eight stops, and each range begins with none. Closing the page keeps it.
- Each stop starts where the one before leaves her, and takes the quickest way over ground that she has seen. If night stops its walk or its gathering, she sleeps there until dawn and goes on by the same way. Boiling doesn't wait for dawn.
- A stop for deadwood takes the nearest that she has seen and that no earlier stop takes, even on the spot.
- A stop isn't added if the plan is full, one of its stops has become impossible, there's no such camp yet, she knows no way there or to any deadwood, she'd have no fuel to boil or no room to gather, or it would mean sleeping through the last night. The page gives the first of those reasons that applies.
- The plan page compares the passes with one choice, and opens on the same one as the stake page. Today's differences are at the top. Each row has what and where, when the boiling, gathering or rest begins, the fuel left after it, and the doubt that each difference would then have, or a dash if either pass would have no reading. It never guesses a reading or a difference.
- A stop's place that has no name is given in squares from where she stands, such as `2N 3E`.
- The rows are always worked out afresh. So after she acts by hand or sees new ground, "on the spot" and "the nearest deadwood" may be other places, and a stop may come sooner.
- The first stop that has become impossible stays, and shows why. It and those after it show no figures, nothing can be added after them, and Enter won't start it.
- Enter carries out the first stop alone, takes it off the plan, and shows the map with that action's usual message. It uses or gains one bundle at most, and with no stops it does nothing.
- Ctrl-H is Backspace on the plan page, and is ignored everywhere else.
- She may stake at any time, on any pass, even one that she never found.
- A pass is clearly above hers if its lead is larger than its doubt, and the doubt is 100 m or less. On the stake page its difference and its bar are then green. They're red by the same rule the other way, and otherwise yellow.
- Once she has boiled on her choice, the advice names the other passes that aren't green, with those that have no reading, as not ruled out. If there are none, it says that every other pass is "clearly above" hers. It warns that the weather alone could have made the lead just when a yellow difference is larger than its doubt, either way.
- The right pass makes her name if every other pass was clearly above it, and otherwise she was merely right. A miss by up to 30 m is a near miss, and a larger one ruins her.
- After a verdict, the next range is the one with the next number.
- A game isn't saved, so quitting a survey asks first.
- Ctrl-C quits without asking. A window smaller than 80 by 24 shows only a request to enlarge it, and ignores the game's keys.
