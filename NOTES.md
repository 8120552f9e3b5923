# Notes

## Open questions about the spec
None.

## Rules that must always hold
1. A relative answers me exactly when my call reaches it and is within three notes of the voice it remembers.
2. A relative's memory of my voice changes only when we meet face to face, and then it's the voice I have now.
3. A deeper call never carries less far through the same forest.
4. My voice never rises. It deepens every season, and sooner if I eat well.
5. An answer never misleads me: the food it leads to is there, and the crossing is safe.
6. I migrate only when I've grown twelve notes, and with at least five of the eight relatives, who still know my voice. I'm never refused when I have them and am grown.
7. Planning can win the year, and only eating or only visiting doesn't.
8. The list says "pass" only of a relative who is at the pass.
9. A relative that sets out gets to the pass, however far it is from me.
10. A relative who agrees to walk with me becomes my escort in that turn, and introduces any stranger who is beside me when it ends.
11. The same floodplain and keys always give the same year, with color or without.
12. A journey or a wait never costs me a heart, and never takes me into deep water.
13. A journey or a wait leaves the year exactly as the same steps, rests and call would, taken by hand.
14. The list of places and the way use only what I know. They never give away a hidden ford, fruit or relative.
15. A journey calls at most once, never in autumn, and never for one who has forgotten me.
16. A journey without a call never takes more than 8 hours longer than its row said.
17. With 16 colors, I can always tell river from dry ground, and where my call reached.
18. Hunger never takes a heart without my being told.

## Other rules
- A call's range is 22 cells plus 2 for each note. Each cell of woods on the straight line takes 1.2 cells off it, and a thicket twice that. That loss falls by 0.1 for every two notes, down to 0.4.
- Face to face means on the same cell or one of the eight around it, when a turn ends. Every relative starts out knowing her hatching voice.
- A relative who no longer knows her voice won't come face to face with her, unless one who does is walking with her. That's an introduction, and the memory changes only at that meeting.
- Within four cells, a relative who knows her comes to greet a changed voice, even across a river. Within three, one who has forgotten her backs away, unless she has an escort. It doesn't back into a river, and if it's wading, it finishes that first.
- Each relative agrees to escort her at most once a season, and not in the season that it was won back. An escort that runs into a new season doesn't use up that season's. She has one escort at a time. An escort shows where all who have forgotten her are.
- Relatives move to new feeding grounds each season, which clears their marks on the map. They wade rivers unharmed.
- An answer reveals the fruit and the ford nearest to that relative. Fords stay known, and food stays until it's eaten. Without an answer, she finds fruit only from two cells away, and never finds a ford.
- A step takes an hour, or two into a thicket, or three in deep water. Calling and eating take two, and asking for an escort takes one. An action that's refused takes none.
- Her belly holds 144 hours of food. Ferns give 36 hours and a tenth of a note, and fruit gives 48 hours and seven tenths. She can't eat what doesn't fit.
- She has three hearts. A day on an empty belly costs one, and so does a bite, which comes at one stroke in four through deep water. Each new season heals one.
- When hunger takes a heart, that turn's news says so, with the hearts that she has as the turn ends. It does even if a new season heals one, or winter comes, in that turn. If she starves, the ending tells her instead.
- In autumn, meeting a relative sends it to the pass, as its answer does. "At the pass" is within five cells. On its way it still greets her, escorts her or backs away from her, so she can hold it up. If she's ready when winter comes, she migrates without Enter.
- One that has set out, is out of her sight and isn't her escort is listed as "pass" while it's at the pass, whether or not she has seen it there, and otherwise as "to pass".
- The list of places opens from either map and takes no time. Any key but its rows' and Esc does nothing there, even `q`. A row gives the hours of the quickest safe way, or "no safe way", or "none known" for food.
- A relative's place is its mark on the map. Unmarked, it's the pass once it has set out, and otherwise the middle of its range. She goes beside that place or onto it, onto whichever known fruit or fern takes the fewest hours, or onto the middle of the pass's sign.
- A safe way uses only dry ground and fords that she knows. Among equally quick ways, even to different food, each step is the first that serves of north, east, south and west. Her place and way are worked out afresh after each step.
- A row of an hour or more warns if its hours would leave her belly empty, and if they'd reach the next season or winter. It can still be chosen.
- A journey stops on arriving (beside a relative), beside the place that she was making for if she can't see that relative from there and doesn't call, after a step that has news or finds new fruit, when there's no longer a safe way, and when the year ends. It stops for taking longer than expected only if it has no other reason to, hunger included, and the log then names the relative.
- Beside that place, or on choosing a row of 0 hours, she calls for a relative that she can't see, just as Space does. She doesn't where rule 15 forbids it, or if this journey's step to there had news or found fruit. A call that starts in summer's last two hours is summer's, and sends nobody to the pass.
- If the call ends with her beside that relative, she has arrived. Otherwise the journey ends if that one didn't answer, or if the turn has any news but the answers and their leads. If not, it goes on to the new mark. The list's hours and warnings leave a call out.
- A wait stops for news and the year's end, and after 24 hours. It stops for room to eat, or for being able to migrate, only in the hour when that becomes so.
- Both stop before a turn in which hunger would cost a heart, even the first, even a journey's call, and even if a new season would heal it in that turn. In deep water, `g` and `w` are refused.
- The log gives the hours of a journey or a wait, why it ended, any fruit that she found, and its last turn's news. If she called, the hours include that, and it tells the answers and their leads once, before why it ended. It names the one that she called for if that one didn't answer. The call's light shows only if the call was her last turn.
- Until her next turn, the close-up marks the ground that a journey crossed, before a call and after it, apart from cells that show food, a ford, a relative or the pass.
- A journey or a wait that takes no time isn't a turn. The log says why, and her tracks, a call's light and an offer to swim all stay. The log repeats that offer, so that it stays in view.
- A lead in the log, or fruit that a journey found, points from where she is now, and a fruit's goes once she has eaten it. The warning of deep water goes at her next turn, when Enter stops swimming.
- The same news twice in a row, or the same wait, refusal or journey of only a call, is one entry in the log, with a count, as in "(2 times)".
- The log grows to show a crowded turn in full. To make room, the panel drops its portrait, and the whole map is squeezed.
- Without color, a call's light is reverse video, and her sign on the whole map stops being reversed while it shows. There a character is `~` if either of its two cells is river, or else `♠` for a thicket, `♣` for woods and `.` for meadow.
- With 16 colors, both maps have the marks and the reverse video that they have without color, in color on black. The colors don't turn with the seasons, and don't show what's in her sight.
- Outside the maps and the portrait, whatever is colored has a contrast of at least 3 to 1 on white and on black, before any dimming, with xterm's 16 colors, 256 or full color. Good news is green, a warning amber and bad news red, or with 16 colors blue, magenta and red. The guide's keys and a dialog's frame have the terminal's own color, and a sign in the legend or the panel has its own dark background.
- The game pauses while the terminal is smaller than 80 by 24.
