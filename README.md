# A Voice That Keeps Changing

A terminal game. You're a young duck-billed dinosaur, and your call deepens as your crest grows. Eight relatives are scattered over a forested floodplain. Call, and their answers lead you to them, to fruit and to safe crossings. But each remembers your voice as it was when you last met, and stops answering once it has dropped more than three notes.

You have four seasons of ten days. By the end of autumn, grow twelve notes, call five relatives who still know you to the pass in the south, and leave with them. Keeping all eight is much harder.

## Playing
It needs a UTF-8 terminal of at least 80 by 24, light or dark. Time passes only when you act, and a year isn't saved. With 16 colors the maps are plainer, and with `NO_COLOR=1` it plays without color.

    stet build
    tmp/main             # a random floodplain
    tmp/main --seed 7    # the same one each time

| Key | What it does |
|-|-|
| arrows, or `h` `j` `k` `l` | Walk. Step beside a relative to meet it. |
| `g` | Go somewhere. The list gives the hours to each place: `1` to `8` for a relative, `f` for fruit, `e` for ferns and `p` for the pass. Esc closes it. |
| Space | Call. The light shows how far it carried. |
| `e` | Eat what you're standing on. Ferns keep you alive, and fruit makes you grow. |
| `f` | Ask the relative beside you to follow, for four days or one introduction. |
| `.` | Rest for an hour. |
| `w` | Wait for up to a day, or until the food you're on fits, or you can migrate. |
| Enter | Migrate from the pass. Just after a warning of deep water, swim. |
| `m`, `?`, `q` | Show the whole map, show the guide, and quit. |

The list beside the map has a ♪ for each note that a relative will still answer to. Visit it before the last one goes, or live on ferns until you can. One that has forgotten you shies away, until you bring another to introduce you. In autumn the list says "to pass" for one that's on its way out of your sight, and "pass" once it's there.

A journey takes the quickest way over dry ground and the fords that you know, and leaves tracks (`::`) until your next turn. It stops when you arrive, hear news or find fruit. A wait stops for news too. Both stop before hunger costs a heart, and the log says how long they took and why they ended.

A relative may move while you walk. Before each step, a journey adds the hours that it has taken to those that its row would give now, and stops if that's more than 8 hours over the row that you chose. Choosing the row again starts a new count. So does a journey's call, from the hours to the new mark.

If you can't see a relative where you expected it, the journey calls, just as Space does, for two hours that the list doesn't count. So does choosing its row of 0 hours. If it answers, you go on to its new mark, unless something else happened during the call. If it doesn't, you stop. A journey calls only once, and stops without calling in autumn, for one that has forgotten you, if the step to the place had news or found fruit, or if hunger would cost a heart.

## What's proved
These hold on every floodplain, at every turn. They're about what happens in the game. Which key does what, and how things are worded and drawn, are only tested. A relative *knows* you while your voice is within three notes of the one that it remembers.

Starting a year and taking a single turn always finish, and never crash, as long as memory doesn't run out.

**Your voice and your calls**
- Your voice never rises. It deepens by a note at each new season, by seven tenths of a note for fruit, by a tenth for ferns, and by nothing else.
- A call is answered by exactly the relatives that it reaches and that know you. How far it reaches is only tested.
- Between the same two places, a deeper call reaches whenever a higher one does.

**Food and fords**
- An answer reveals the fruit and the ford that are nearest to that relative. You learn of no other ford, and of other fruit only from within two cells.
- That fruit is really there, on dry ground, though you may know no safe way to it.
- Food stays until you eat it. You can eat it whenever you stand on it, know of it and have room.
- A ford that you learn of spans its river from bank to bank, and stays known.
- A step onto a known ford or dry ground is never refused, and can't cost a heart unless your belly is empty.

**Your hearts**
- You never lose a heart without that turn's news telling of hunger or a bite, unless you die in that turn.
- If you live through a turn, its news tells of a heart lost to hunger exactly when you ate nothing and it outlasted the hours that you could spare, even if a new season healed that heart. It gives the hearts that you end the turn with.

**Meetings and escorts**
- A relative's memory changes only when you end a turn beside it, and then to your present voice. One that knows you always learns it then. One that has forgotten you learns it exactly when your escort, who knows you, is beside you too.
- One that knows you, and hasn't met your present voice, comes to greet you from within four cells, a step each hour, even across a river.
- When you ask for an escort, you get one exactly if a relative beside you knows you, isn't your escort already, and is still free this season. It stops being free only by agreeing, or by being won back, and each new season frees it again, even while it's your escort.
- The news names the one that agrees. It's your escort from that turn, and stays beside you for four days, or until an introduction or your next escort. You never have two. If it had your present voice, it introduces every stranger who ends that same turn beside you.

**The migration**
- In autumn, a relative sets out for the pass exactly when it answers you or meets you. None sets out earlier, not even by answering a call that starts in summer and ends in autumn.
- It then comes a step nearer to the pass each hour, however far it is from you, and stays once it's within three steps. That isn't proved while you could be holding it up: when it's your escort, when it's beside you as you ask for one, or when it hasn't met your present voice and starts a turn within four steps of you (six, for the longest turn). That it still gets there after greeting you is only tested.
- A relative never stands still on its way somewhere, unless it's beside you, or has forgotten you and is on dry ground within three cells of you.
- You migrate only in autumn, twelve notes grown, when you and at least five who know you are within five cells of the pass. Just those go with you. When all of that is so, you're never refused, and winter doesn't leave you behind.
- The herd's list chooses the word "pass" only for a relative within five cells of the pass. That it does say "pass" or "to pass" when it should is only tested.

**Journeys and waits**
- Neither ever leaves you a heart worse off. A wait only rests. A journey only calls, and steps onto dry ground or a ford that you know by then.
- A journey calls at most once, never starts a call in autumn, and calls only on the way to a relative who knows you.
- The hours to a place, and the next step toward it, give away nothing that's hidden. They depend only on where you are, the terrain, the fords and food that you know, the relatives' marks, and which relatives have set out.
- A journey without a call never takes more than 8 hours longer than the hours that were worked out for its row. That a call starts a new count is only tested.
- A journey or a wait always ends, if only when the year does. It isn't proved that a journey gets you there, or that it doesn't give up too soon.
- The rest is only tested: that the way is the quickest, when a journey calls, where a journey or a wait stops, and that neither crashes.

## What's only tested
- How far a call carries, and which trees are in its way, against a separate model at every turn of whole years.
- All that's on the screen, and that drawing it doesn't panic. Both maps are compared with the game cell by cell, for the light of a call and for what they show of food, fords and relatives. The panel's pointers, the herd's list and the log's directions are read at every turn of a year, and both views are tried under a crowded log. Without color, both maps are compared with the game as the terminal shows them, and the close-up has to read the same as it does in color. With 16 colors, both have to show the same marks as without color, at a contrast of 3 to 1, and set the same cells apart.
- That all but the maps and the portrait has a contrast of 3 to 1 on a white terminal and on a black one, with xterm's 16 colors, 256 and full color.
- The keys, how long each action takes, how fast hunger comes, the odds of a bite, which relative agrees when several could, the rest of how relatives move, how they're marked on the map, and the rest of the making of the floodplain.
- The quickest way and its ties, against a separate model. Journeys and waits are compared with the same turns taken one at a time, for where they call and stop, and for the whole state of the year. The list's rows and warnings, the log's account and the tracks are read from the screen.
- That the same floodplain and keys give the same year.
- The balance. A scripted player that plans its visits wins each of 40 floodplains by one of two routes. One that only eats, or only visits, loses each of 10.
