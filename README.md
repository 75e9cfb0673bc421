# Heights from a Kettle

A game for the terminal. You have five days to find the lowest of five mountain passes, and your only height gauge is the temperature at which water boils. It falls 1 °C for every 300 m that you climb, but it also falls when foul weather lowers the pressure. Boil again at an earlier camp, and your notebook can tell the two apart. Each boiling burns a bundle of fuel, and there isn't much.

    stet build
    tmp/main        # a range picked at random
    tmp/main 1      # range 1, with the same mountains and weather each time

It needs a UTF-8 terminal of at least 80 by 24.

| Key | What it does |
|-|-|
| Arrows, or h j k l | Walk |
| u | Take back your last step, up to three times |
| b | Boil the kettle, which makes a camp |
| g | Gather deadwood |
| r | Rest for an hour, or sleep until dawn |
| t | Travel to a camp, a pass, the Station or the nearest deadwood |
| p | Plan the next boilings, and see the doubts that they would leave |
| n | Read the notebook: each reading, its correction, and a chart of the drift |
| s | Compare the passes, and stake your reputation on one |
| ?, q | Help, and quit |
| Esc | Close a page |

`u` is free, and puts you back where and when you were, with the same ground unseen. It can't take back travel, a stop of a plan, a boiling, a gathering or a rest, or any step before one. Nor can it take back a step during which the hour turned, since you've seen that hour's sky.

A terminal can't tell Alt from an Esc that arrives together with the next key, so any key with Alt, or within 50 ms of Esc, counts as Esc alone. It does nothing on the map or the verdict, and closes any other page. Esc and then a key, typed at an ordinary pace, are two keys.

A figure such as `2414 ±12` covers the truth about 19 times in 20, and more often once you have returned to several camps. The very widest doubts cover it about 9 times in 10. Two passes can be compared closely even while both their heights are in doubt, so look at the differences under `s`. One is green or red only if it's larger than its doubt, and the doubt is 100 m or less. Boiling once on each pass wins about half of all games, and going back to the closest rivals wins about nine in ten.

A doubt depends only on where and when you boil, so `p` can show it before you walk. A plan has up to eight stops, and each row has its stop's time, the fuel left and the doubt on each difference. Planning is free. Walks keep to ground that you have seen, and you sleep wherever night stops one.

| Key on the plan page | What it does |
|-|-|
| 1 to 5, 0, or a camp's capital letter | Add a walk to that pass, the Station or that camp, and a boiling there |
| b, g, r | Add a boiling on the spot, a fetch of the nearest deadwood, or a rest |
| Backspace, or Ctrl-H | Remove the last stop |
| x | Remove all the stops |
| Left and right, or h l | Choose the pass that the others are compared with |
| Enter | Carry out the first stop |
| Esc, p, q | Close the page, and keep the plan |

## What's proved
- Every reading is within 0.02 °C of the boiling point for its place's true height and its hour's pressure, and nothing that you do in a survey changes the heights or the weather.
- `b` on the map burns exactly one bundle and adds exactly one reading, for where and when you lit the fire. It's only refused if you have no fuel, the time is up or you have staked. Apart from Enter on the plan page, no other key takes a reading or uses fuel.
- You only have the 4 bundles that you set out with and those that you gathered, 5 at most. Only `g` on the map and Enter on the plan page gather, one bundle at a time, and no deadwood is gathered twice.
- No key changes or removes a reading, and the notebook holds the same readings. A survey is only replaced by `a` after its verdict, and then by a fresh one in the next range.
- The same readings and the same Station always get the same corrections, whatever the true heights and weather are. The notebook has the Station's true height.
- The sky is always that of the present hour, and no key looks at a sky that's still to come.
- Only Enter on the stake page stakes, on the pass that's chosen there. There's no verdict until then, and staking is final.
- A key that the terminal reports with Alt can only count as Esc, and Esc changes nothing but the page. So it never burns fuel, passes time or stakes.
- In every range there's a way from the Station to each pass that crosses no crags, and any two passes differ in height by at least 15 m. So just one is the lowest, and the verdict counts you right exactly when you named it.
- A miss by up to 30 m is a near miss. The right pass makes your name exactly when the notebook put every other above it by more than the doubt, and none of those doubts is over 100 m.
- Each bar on the stake page is given green exactly when its pass is above yours by that same rule, red when it's below by it, and otherwise yellow. The list of passes that aren't ruled out holds exactly the other passes that aren't above by it.
- You can only walk and gather by day, and can't climb crags. A step takes 10 to 30 minutes, as NOTES.md lists for each kind of ground. Boiling and gathering take 30 minutes, and a rest takes an hour by day and lasts until dawn by night. None of them is refused unless NOTES.md says so.
- When `u` takes back a step, you're exactly where and when you were before it, with the same ground seen and the same fuel and readings. `u` on the map always does so if your last remembered step began in the present hour, unless your time is up or you have staked. Otherwise it leaves the survey as it was, and either way it keeps your plan.
- A step with an arrow or `h`, `j`, `k` or `l` is remembered with the two before it, and each range begins with none. Any other key that passes time forgets them all, and only `u` on the map takes one back.
- Within a survey, only `u` turns the clock back, and never into an earlier hour or to before the end of a boiling.
- Enter on the plan page carries out just the first stop, and takes it off the plan. The stop happens at the place and time on its row, and leaves the fuel on its row: a boiling burns one bundle for one reading, a gathering adds one bundle, and a rest does neither. It never sleeps through the last night. If the first row has no figures, Enter changes nothing. Which place a stop leads to, its doubts, and when it's refused are only tested.
- From dusk on the fifth day until your time is up, the message that the map is given ends with "Sleeping (r) now ends the survey." Only the question that `q` asks takes its place. That it fits the screen is only tested.
- `p` on the map, and every key on the plan page but Enter, leaves the survey as it was. A plan has eight stops at most, and each range begins with none.
- Whichever key would add a stop, a full plan is the first reason for refusing it, and a stop that has become impossible is the second. The order of the other reasons, and showing them, are only tested.

The compiler also checks that only src/app.stet can boil, stake or make a range, that no key can read a verdict, and that drawing a page can't press a key, walk, rest or gather. That doesn't prove that the truth stays hidden, since src/app.stet or src/expedition.stet could still hand it to a page. That they don't is only tested.

Each key that you type reaches the game at most once, but that it arrives as the same key is only tested. The proofs stop before anything is drawn, so apart from the last night's warning they don't cover the words and figures on the screen. They say what the notebook's figures depend on, and not that they're right. They assume the claims of Stet's libraries, and don't rule out a panic: indexes and the ranges of numbers are checked at run time.

## What's only tested
- That nothing on the screen gives the truth away before you stake. The same keys are pressed in pairs of ranges whose heights and pressures differ but whose readings agree, and every screen has to match.
- That nothing on the screen depends on weather that hasn't come. The same keys are pressed under five other skies and pressures for all later hours, and every screen has to match. Those are swapped in after a range is made, so this wouldn't notice a forecast that was worked out while making it.
- That `u` gives the right reason when it's refused, and that Ctrl-H removes a plan's last stop. Generated games also compare `u` with a model that keeps the whole survey from before each step.
- That the plan page tells you nothing of ground that you haven't seen. All of that is changed, with its deadwood and its passes, and every screen of the page has to match. The two tests above also make and follow plans.
- That a plan's doubts and its later rows come true, that a stop leaves the survey as the same steps by hand would, and that a stop is refused just when it couldn't be made. Generated plans are followed both with Enter and by hand.
- That the corrections and doubts are right. They agree to the metre with a model that works them out another way, from the same assumptions about the weather.
- That returning to camps pays, and that the doubts are neither too narrow nor too wide. Scripted surveyors play whole games for this.
- How far you can trust the stake page when it says that every other pass is "clearly above" yours. It can be wrong.
- That the stake page's advice prints that list, warns about the weather just when it should, and fits the screen.
- That a range has 16 bundles, all within reach, and that each pass is at most 28 m above the next lower one.
- That the game takes no keys while the window is too small, and that a boiling is only called a measure of the drift if it is one.
- That the last night's messages only offer what you can still do, that a night with no fuel doesn't suggest boiling at once, and that the notebook's advice stops when the survey ends.
- That Esc and a key that arrive together are reported as that key with Alt, and close the page.
- That no mark on the map has the color of its background, under any sky, by day or night, with 16 colors, 256 or true color.
- That five days are enough to reach every pass.
- That `g` gathers and `r` rests, which key walks which way or opens which page, what you can see, the routes and their times of arrival, and the figures, bars and charts on the pages.

The tests play a few hundred ranges. These figures were measured once, on the first 3,000 ranges, and the last column on the first 10,000.

| A surveyor who | Wins | Differences within their doubt | Heights within theirs | "Clearly above" was wrong |
|-|-|-|-|-|
| never goes back | 47% | 93% | 96% | never said |
| also boils at the Station, first and last | 62% | 97% | 95% | never said in 3,000 |
| returns to the foot of each pass | 81% | 97% | nearly all | 1 time in 1,444 |
| returns to the closest rivals | 93% | 98% | nearly all | 0 times in 4,602 |

## Where things are in src/
| Files | What they have |
|-|-|
| expedition | One survey, its actions and most of the claims. It keeps the truth private |
| thermometer, weather, calendar | The physics, and time |
| grid, land, landscape, relief, sight | The range: its map, how it's made, its heights and what can be seen |
| walks | What it means that a place can be reached, for the proofs |
| reading, notebook, standings, verdict | Readings, their corrections, how the passes compare, and who was right |
| routes, travel | The quickest ways to known places |
| plan | The stops of a plan, and when each would happen |
| prospects | What she may yet do, which decides the advice that she's given |
| main, app, view, narration | The terminal, the keys and the messages |
| page, *_page, map_view, chart | Drawing |

Most tests are beside their modules. secrecy, forecasts, following, taking_back, notebook_model, fairness, advice and nights are tests of the whole game, and surveyors has the scripted players.
