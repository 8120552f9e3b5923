# Notes

## Open questions about the spec
- **What is an introduction?** The spec names them but doesn't define them. Here a relative who no longer knows your voice won't come face to face with you, unless one who does know it is walking with you. The memory still changes only at that meeting.
- **How many is "a fixed number of notes", and "enough of the herd"?** Three notes, and five of eight relatives.
- **Why eat well, if it loses you relatives?** Here she has to grow big enough for the migration, and a deeper call carries farther.

## Rules that must always hold
1. A relative answers me exactly when my call reaches it and is within three notes of the voice it remembers.
2. A relative's memory of my voice changes only when we meet face to face, and then it's the voice I have now.
3. A deeper call never carries less far through the same forest.
4. My voice never rises. It deepens every season, and sooner if I eat well.
5. An answer never misleads me: the food it leads to is there, and the crossing is safe.
6. I migrate only with enough relatives who still know my voice, and I'm never refused when I have them and am grown.
7. Every floodplain can be won by planning, and none by only eating or only visiting.
