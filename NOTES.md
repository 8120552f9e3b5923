# Notes

## Open questions about the spec
- **What is an introduction?** The spec names them but doesn't define them. Here a relative who no longer knows your voice won't come face to face with you, unless one who does know it is walking with you. The memory still changes only at that meeting.
- **How many is "a fixed number of notes", and "enough of the herd"?** Three notes, and five of eight relatives.
- **Why eat well, if it loses you relatives?** Here she has to grow big enough for the migration, and a deeper call carries farther.
- **Should the list tell "on the way" from "at the pass"?** Here it says "pass" for any relative that has set out and is out of sight, though it may be 40 cells away. Only the top line, once she's there, counts who has come. The list could say "to pass" until she has seen it there.
- **Does an escort that runs into a new season use up that season's?** Here it doesn't, so a relative asked just before the season turns can make two introductions in the new one. Counting it would make the year a little harder.

## Rules that must always hold
1. A relative answers me exactly when my call reaches it and is within three notes of the voice it remembers.
2. A relative's memory of my voice changes only when we meet face to face, and then it's the voice I have now.
3. A deeper call never carries less far through the same forest.
4. My voice never rises. It deepens every season, and sooner if I eat well.
5. An answer never misleads me: the food it leads to is there, and the crossing is safe.
6. I migrate only with enough relatives who still know my voice, and I'm never refused when I have them and am grown.
7. Planning can win the year, and only eating or only visiting doesn't.

## Other rules
- A call's range is 22 cells plus 2 for each note. Each cell of woods on the straight line takes 1.2 cells off it, and a thicket twice that. That loss falls by 0.1 for every two notes, down to 0.4.
- Face to face means on the same cell or one of the eight around it, when a turn ends. Every relative starts out knowing her hatching voice.
- Within four cells, a relative who knows her comes to greet a changed voice, even across a river. Within three, one who has forgotten her backs away, unless she has an escort. It doesn't back into a river, and if it's wading, it finishes that first.
- Each relative agrees to escort her at most once a season, and not in the season that it was won back. She has one escort at a time. An escort shows where all who have forgotten her are.
- Relatives move to new feeding grounds each season, which clears their marks on the map. They wade rivers unharmed.
- An answer reveals the fruit and the ford nearest to that relative. Fords stay known, and food stays until it's eaten. Without an answer, she finds fruit only from two cells away, and never finds a ford.
- A step takes an hour, or two into a thicket, or three in deep water. Calling and eating take two, and asking for an escort takes one. An action that's refused takes none.
- Her belly holds 144 hours of food. Ferns give 36 hours and a tenth of a note, and fruit gives 48 hours and seven tenths. She can't eat what doesn't fit.
- She has three hearts. A day on an empty belly costs one, and so does a bite, which comes at one stroke in four through deep water. Each new season heals one.
- In autumn, meeting a relative sends it to the pass, as its answer does. "At the pass" is within five cells. If she's ready when winter comes, she migrates without Enter.
- A lead in the log points from where she is now, and a fruit's goes once she has eaten it. The warning of deep water goes at her next turn, when Enter stops swimming.
- The same news twice in a row is one entry in the log, with a count, as in "(2 times)".
- The log grows to show a crowded turn in full. To make room, the panel drops its portrait, and the whole map is squeezed.
- The game pauses while the terminal is smaller than 80 by 24.
