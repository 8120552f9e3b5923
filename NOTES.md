# Notes
"She" is the player's dinosaur. README.md explains the game's words, and has the rules that aren't here.

## Open questions about the spec
None.

## Rules that must always hold
1. A relative answers her exactly when her call reaches it and is within three notes of the voice that it remembers.
2. A relative's memory of her voice changes only when they meet face to face, and then it's the voice that she has now.
3. A deeper call never carries less far through the same forest.
4. Her voice never rises. It deepens every season, and sooner if she eats well.
5. An answer never misleads her: the food that it leads to is there, and the crossing is safe.
6. She migrates only when she has grown twelve notes, and with at least five of the eight relatives, who still know her voice. She's never refused when she has them and is grown.
7. Planning can win the year, and only eating or only visiting doesn't.
8. A relative that sets out gets to the pass, however far it is from her, and the herd's list says "pass" only of one that's there.
9. A relative that agrees to walk with her becomes her escort in that turn, and introduces any stranger who is beside her when it ends.
10. The same floodplain and keys always give the same year, with color or without.
11. A journey or a wait leaves the year exactly as the same steps, rests and call would, taken by hand. It never costs her a heart, and never takes her into deep water.
12. The list of places and the way use only what she knows. They never give away a hidden ford, fruit or relative.
13. A journey calls at most once, never in autumn, and never for one that has forgotten her. Without a call, it never takes more than 8 hours longer than its row said.
14. With 16 colors, she can always tell river from dry ground, and where her call reached.
15. Hunger never takes a heart without her being told.

## Other rules

### Time, food and hearts
- A step takes an hour, or two into a thicket, or three in deep water. Calling and eating take two, and asking for an escort takes one. An action that's refused takes none.
- Her belly holds 144 hours of food. Ferns give 36 hours, and fruit gives 48. She can eat what she's standing on whenever it fits.
- A bite comes at one stroke in four through deep water.
- When hunger takes a heart, the news gives the hearts that she has as the turn ends, even if a new season heals one or winter comes in that turn. If she starves, the ending tells her instead.

### Calls and relatives
- A call's range is 22 cells plus 2 for each note. Each cell of woods on the straight line takes 1.2 cells off it, and a thicket twice that. That loss falls by 0.1 for every two notes, down to 0.4.
- Every relative starts out knowing her hatching voice.
- Within three cells, one that has forgotten her backs away, unless she has an escort. It doesn't back into a river, and if it's wading, it finishes that first.
- A relative is free to escort her if it knows her, isn't her escort already, and has neither agreed nor been won back this season. An escort that runs into a new season doesn't use up that season's.
- An escort marks on her map all who have forgotten her.
- Relatives move to new feeding grounds each season, which clears their marks. They wade rivers unharmed.
- One that has set out still greets her, escorts her or backs away from her, so she can hold it up. Unless it's her escort or in her sight, the herd's list says "pass" whenever it's there, whether or not she has seen it there.
- If she's ready when winter comes, she migrates without Enter. Just those at the pass who know her go with her.

### The list of places
- It opens from either map and takes no time. Any key but its rows' and Esc does nothing there, even `q`. In deep water, `g` and `w` are refused.
- A row gives the hours of the quickest safe way, or "no safe way", or "none known" for food. A row of an hour or more warns if its hours would leave her belly empty, and if they'd reach the next season or winter. A warning forbids nothing, and leaves out a call, as the hours do.
- A relative's place is its mark. Unmarked, it's the pass once it has set out, and otherwise the middle of its range. She goes beside that place or onto it, onto whichever known fruit or fern takes the fewest hours, or onto the middle of the pass's sign.
- Among equally quick ways, even to different food, each step is the first that serves of north, east, south and west. Her place and way are worked out afresh after each step.

### Journeys and waits
- After each turn, a journey ends for the first of these reasons that applies. Before its first turn, only the last three can.
  1. The year is over.
  2. She has arrived, which for a relative means beside it.
  3. She called for a relative, and it didn't answer. The log names it.
  4. Her step ended beside the place that she was making for, and she can't see that relative from there.
  5. The turn had news, apart from a call's answers and their leads, or else her step found new fruit.
  6. She's at the place already, has no safe way to it, or knows of no such food.
  7. Hunger would cost a heart in the next turn, even if a new season would heal it in that turn.
  8. The hours taken and the hours left come to more than 8 over her row. The log names the relative. After a call, they count afresh from the hours to the new mark.
- Where the fourth or the sixth reason would leave her at a relative's place without it, she calls instead, just as Space does. She doesn't if rule 13 forbids it, or this journey's step to there had news or found fruit. Hunger stops a call as it does a step. A call that starts in summer's last two hours is summer's, and sends nobody to the pass.
- A wait stops for the year's end, for news, for hunger as a journey does, and after 24 hours. It stops for room to eat, or for being able to migrate, only in the hour when that becomes so.
- Until her next turn, the close-up has tracks on all the ground that a journey crossed, apart from cells that show food, a ford, a relative or the pass. A journey's call leaves its light only if it was her last turn.
- A journey or a wait that takes no time isn't a turn, so it ends neither her tracks, a call's light nor an offer to swim. The log says why she stayed, and repeats that offer to keep it in view.

### The log
- For a journey or a wait, it gives the hours, with a call's included, and then that call's answers and leads, why it ended, any fruit that she found, and the rest of its last turn's news.
- A lead, or fruit that a journey found, points from where she is now, and a fruit's goes once she has eaten it. An offer to swim goes at her next turn, when Enter stops swimming.
- The same news twice in a row, or the same wait, refusal or journey of only a call, is one entry, with a count, as in "(2 times)".
- It grows to show a crowded turn in full. To make room, the panel drops its portrait, and the whole map is squeezed.

### The screen
- With 16 colors or none, the maps are flat. A call's light is then reverse video, and her sign on the whole map stops being reversed while it shows. There a character is `~` if either of its two cells is river, or else `♠` for a thicket, `♣` for woods and `.` for meadow. With 16 colors, a flat map is in color on black, and shows neither the season nor what's in her sight.
- Good news is green, a warning amber and bad news red, or with 16 colors blue, magenta and red. The guide's keys and a dialog's frame have the terminal's own color, and a sign in the legend or the panel has its own dark background. Contrast is counted before any dimming.
- The game pauses while the terminal is smaller than 80 by 24, though `q` still quits.
