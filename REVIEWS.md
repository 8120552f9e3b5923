# Reviews

## 2027-01-09, at e6a87dc
I found two bugs. Keys are given between quotes, a space is Space, and they're typed after closing the guide, at 80 by 24.

### Bugs
**1. A journey can pace between two cells for days.** On floodplain 6859, type `"g2 gfe  g5g5gfeg3 g4gfeg5g2gfgfe   g2gfeg8g"`. It's the first hour of the rains, and she has 96 hours in her belly. Huld, who has forgotten her, is listed at "8 hours", with no warning. Press `8`.
- *The right answer:* she reaches Huld, or stops and says why, in something like those 8 hours. The list is there so that a player can "choose a place, see what it costs, and go", and README.md says that a journey takes the quickest way. No rule in NOTES.md stops her here, but no owner would want this.
- *What it did:* "You walk for 72 hours. You stop for news: Your belly rumbles." She took about eight steps, and then went back and forth between two cells, four cells from Huld. Nothing says so. Huld is then listed at "5 hours", still with no warning. `g8` paces for 24 hours more, until she's starving, and `g8` again for 23. That's half a season and all her food, and it can't be undone.
- *Again:* on floodplain 4283, `"g1gfeg6gfeg7g7 gfegfgfe g7g4g4g4g4gfgfgfegfgfe g3g3"` ends with a row of 5 hours that takes 66. On floodplain 1065, a row of 8 hours took the last 50 of the year, and ended it.
- *How often:* in 4 of 7,200 generated years, which had 465,000 journeys. Each time, she was going to one who had forgotten her.

**2. On a terminal of 16 colors, a call's light is mostly missing in summer and autumn.** Set `TERM=xterm` (or `screen`, or `linux`), with `COLORTERM` and `TMUX` unset. On floodplain 1, type `"gewe"` 24 times, which reaches summer, and call. Then press `m`.
- *The right answer:* the cells that the call reached are set apart. README.md says "The light shows how far it carried", and asks only for a UTF-8 terminal of 80 by 24. The owner has had the same fault mended for `NO_COLOR`.
- *What it did:* lit ground and unlit meadow are the same yellow. Of the 453 cells that the call reached in the close-up, 280 look just as they do without a call. On the whole map that's 352 of 498 characters, so its edge can't be found. In autumn (38 times) it's 226 of 455 cells, and in the rains (12 times) 68 of 449. Spring is fine, and so are 256 colors.

### Gaps for the owner to decide
README.md or NOTES.md names each of these, or allows it.
- **A journey's call can reach the next season with no warning,** since the list leaves the call out. On floodplain 1308, `"g1 g3geegeegeegeegeeg5geegeeg"` lists Gale at 38 hours, unwarned. `7` takes 40, and the rains come during the call. Gale answers, but her mark is wiped in the same turn, and the voice drops a note. Should a row warn when a call could do that?
- **An answer can lead to fruit that has no safe way to it.** On floodplain 276, the first call leads to fruit 13 W, beyond one river, and to a ford 12 E, on the other. A player who follows that lead by hand has to swim. It happened in 3 of 1,500 first calls.
- **A year isn't saved.** `q` asks first, but Ctrl-C or a closed terminal loses the year at once.

### What I tried, and found right
- In the built program, on a terminal: the ticket's cases 1 to 6; keys typed all at once against the same keys one by one, through the list, the guide and both dialogs; Esc with a key close behind it; starving, and then `r` and `n`; the largest seed and the one after it; a paste and stray bytes; resizing with the list open, down to 1 by 1; 500 by 200; Ctrl-Z, Ctrl-C and a hang-up; and 3,000 keys at once, which took 3 seconds.
- Through the view, 400 years of random keys, with 41,000 journeys and 665 calls by them. None panicked. The latest log entry and the herd's list were always whole, no journey to food or the pass took longer than its row said, and none said that she couldn't see one that she could.
- 98,000 journeys from the scripted player's years. In autumn a few doubled back for up to seven steps, on the way to a relative, and then went on.

## 2027-01-09, a second look, at 5e8c77e
I found one more bug, a small one, and none in the rules. The code is as it was for the review above, and keys are given in the same way.

### Bug
**3. On a terminal of 16 colors, the close-up loses the rivers in the rains.** Set `TERM=xterm` (or `screen`, or `linux`), with `COLORTERM` and `TMUX` unset. On floodplain 1, type `"gewe"` 12 times, and then `"gp"`. It's the first day of the rains, and both rivers are in the window.
- *The right answer:* a river looks different from dry ground, as it does in spring, in 256 colors and with `NO_COLOR`. The owner asked for that of the whole map without color, and README.md asks only for a UTF-8 terminal of 80 by 24.
- *What it did:* all 55 cells of river are plain cyan, since their `~` is cyan on cyan. So are all 174 cells of meadow, and 47 of the 147 cells of woods. Neither river can be seen. A river shows only once it's within her sight, or on the whole map.
- This takes no call, so it's apart from bug 2. In summer, a call's light also hides the woods, thickets and ferns under it, as yellow on yellow.

### Gaps for the owner to decide
- **A row of 1 hour can take more than a day, with no call and no pacing.** README.md says that it can take far longer, and the ticket had her follow a mark that moves. But nothing stops her when the way suddenly grows, as when a relative wades off across a river. On floodplain 653, `"g1gfffg1g2 g5geeg4geeg"` lists Amma at "1 hour". `1` walks for 35 hours, and stops for her belly with Amma 20 cells off. In autumn she follows one that has set out all the way to the pass, which on floodplain 4745 made 1 hour into 56. In 219 of 6,000 generated years, such a journey ran at least 25 hours over its row. Should she stop and say so?
- **The text assumes a dark terminal.** The guide's keys are near white, and the warnings pale gold, on the terminal's own background. On white, that's a contrast of about 1.3 to 1, and with `TERM=xterm` the keys are white itself. I read this from the colors that the built program sends, and had no light terminal to look at. Should it paint its own background, or README.md ask for a dark one?
- **Hunger takes hearts without a word, and the whole map doesn't show them.** On floodplain 7, press `m`, and rest with `.`. The log says "You're starving" at hour 96, with what that will cost. Nothing tells of the hearts that go at hours 120 and 144, and she dies at 168.
- **Near one who has forgotten her, `w` can last only two hours.** It backs away and comes back, and each "shies from you" is news. At the pass in autumn, that made a day's wait take 12 presses or more in 111 of 2,800 generated years.
- **On the whole map, a name can hide the lead that it has just given.** On floodplain 2, `" m"` says "The reply leads to fruit: 4 SE", and the map has no fruit, since "Amma" covers it. On floodplain 5375, `"g1m"` hides the only ford that she knows in the same way.

### What I tried, and found right
- In the built program, on a terminal: marks drawn in their background's color, in both views from spring to summer; `TERM=vt100` and `dumb`; the arrows' other encoding, and Ctrl-L; an offer to swim across the guide, the list and the question of quitting, where Enter doesn't swim; drowning, and then `r`, which gave the same screen for the same keys; and bad arguments, and no terminal.
- 6,000 generated years of journeys, calls, meals and escorts, with both maps drawn after each move. None panicked, and the close-up always showed her. A meal's advice was always right about her voice, and about whether anyone would forget her, but for one warning that didn't come true. Bug 1 came up again, in four autumns.
- The balance, on 4,000 floodplains in place of the tests' 40 and 10. The scripted player that only eats won none, and nor did one that eats by `g` on 1,500. The one that plans won all but six by its usual two routes, and won those six once it was kept from swimming.
