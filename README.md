# A Voice That Keeps Changing

A terminal game. You're a young duck-billed dinosaur, and your call deepens as your crest grows. Eight relatives are scattered over a forested floodplain. Call, and their answers lead you to them, to fruit and to safe crossings. But each remembers your voice as it was when you last met, and stops answering once it has dropped more than three notes.

You have four seasons of ten days. By the end of autumn, grow twelve notes, call five relatives who still know you to the pass in the south, and leave with them. Keeping all eight is much harder.

## Playing
It needs a UTF-8 terminal of at least 80 by 24. Time passes only when you act, and a year isn't saved. With `NO_COLOR=1` it plays without color.

    stet build
    tmp/main             # a random floodplain
    tmp/main --seed 7    # the same one each time

| Key | What it does |
|-|-|
| arrows, or `h` `j` `k` `l` | Walk. Step beside a relative to meet it. |
| `g` | Go somewhere. The list gives the hours to each place: `1` to `8` for a relative, `f` for fruit, `e` for ferns and `p` for the pass. Esc closes it. |
| Space | Call. The light shows how far it carried. |
| `e` | Eat what you're standing on. Ferns keep you alive, and fruit makes you grow. |
| `f` | Ask the relative beside you to follow, for four days or one introduction. |
| `.` | Rest for an hour. |
| `w` | Wait for up to a day, or until the food you're on fits, or you can migrate. |
| Enter | Migrate from the pass. Just after a warning of deep water, swim. |
| `m`, `?`, `q` | Show the whole map, show the guide, and quit. |

The list beside the map has a ♪ for each note that a relative will still answer to. Visit it before the last one goes, or live on ferns until you can. One that has forgotten you shies away, until you bring another to introduce you. In autumn the list says "to pass" for one that's on its way out of your sight, and "pass" once it's there.

A journey takes the quickest way over dry ground and the fords that you know, and leaves tracks (`::`) until your next turn. It stops when you arrive, hear news or find fruit. A wait stops for news too. Both stop before hunger costs a heart, and the log says how long they took and why they ended.

If you can't see a relative where you expected it, the journey calls, just as Space does, for two hours that the list doesn't count. So does choosing its row of 0 hours. If it answers, you go on to its new mark, unless something else happened during the call. If it doesn't, you stop. A journey calls only once, and stops without calling in autumn, for one that has forgotten you, if the step to the place had news or found fruit, or if hunger would cost a heart.

## What's proved
These hold on every floodplain, for every turn. Apart from the last, they're about the game's state and its news, and stop before those are put into words or drawn.
- Starting a year and taking a turn always finish, and never panic, as long as memory doesn't run out.
- A call is answered by exactly the relatives that it reaches and whose memory is within three notes of it. How far it reaches is only tested.
- A relative's memory changes only when you end a turn beside it, and then to your present voice. That always happens if it still knows you. If it doesn't, it happens exactly when your escort knows you and is beside you too, and you never have two escorts.
- When you ask, a relative agrees exactly if one beside you knows you, isn't your escort already, and has this season's escort left. The news names it. It's your escort from that turn, for four days or until an introduction or your next escort, and stays beside you as the hours pass. If it had your present voice, it introduces every stranger that ends that turn beside you.
- A relative's escort for a season is used up only by agreeing in that season, or by being won back in it. One that runs into a new season doesn't use up that season's.
- Between the same two places on the same floodplain, a deeper call reaches whenever a higher one does.
- Your voice never rises. It deepens by a note each season, by seven tenths for fruit, by a tenth for ferns, and by nothing else.
- An answer reveals the fruit and the ford nearest to that relative. You learn of no other ford, and of other fruit only from within two cells.
- The fruit that an answer leads to is there, on dry ground. Food stays until you eat it, which you can whenever you stand on it, know of it and have room.
- A ford that an answer leads to spans its river from bank to bank, and stays known. A step onto it or onto dry ground is never refused, and can't cost a heart unless your belly is empty.
- A relative sets out for the pass exactly when it answers you or meets you in autumn. From then on it comes a step nearer each hour, however far it is from you, until it's within three steps, and there it stays. That leaves out your escort, one that's beside you as you ask for an escort, and one that lacks your present voice and starts a turn within four steps of you, or six for the longest turn. That one who stops to greet you still gets there is only tested.
- In every hour, a relative that knows you comes a step nearer to greet a changed voice, from within four cells, even across a river. None stands still on its way somewhere, unless it's beside you, or has forgotten you and is on dry ground within three cells.
- You migrate only from the pass, in autumn, twelve notes grown, with at least five there who know your voice, and just those go with you. When all of that is so, the order to migrate is never refused, and winter doesn't leave you behind.
- A journey or a wait never runs forever, and leaves you with all your hearts and any that a new season heals. The only turns that a journey takes are a call, and steps on foot onto dry ground or a ford that you know by then. A wait only rests. Where they stop, and that they don't panic, are only tested.
- A journey calls at most once, never starts a call in autumn, and calls only on the way to a relative who hasn't forgotten you. That it does call when it should, and what it does next, are only tested.
- The hours to a place and the next step toward it depend only on where you are, the terrain, the fords and food that you know, the relatives' marks, and which of them have set out. That the way is the quickest is only tested.
- The word that's chosen for the herd's list is "pass" only for a relative within five cells of the pass. When it's "to pass", and how it's drawn, are only tested.

## What's only tested
- How far a call carries, and which trees are in its way, against a separate model at every turn of whole years.
- All that's on the screen, and that drawing it doesn't panic. Both maps are compared with the game cell by cell, for the light of a call and for what they show of food, fords and relatives. The panel's pointers, the herd's list and the log's directions are read at every turn of a year, and both views are tried under a crowded log. Without color, both maps are compared with the game as the terminal shows them, and the close-up has to read the same as it does in color.
- The keys, how long each action takes, hunger, the odds of a bite, which relative agrees when several could, the rest of how relatives move, how they're marked on the map, and the rest of the making of the floodplain.
- The quickest way and its ties, against a separate model. Journeys and waits are compared with the same turns taken one at a time, for where they call and stop, and for the whole state of the year. The list's rows and warnings, the log's account and the tracks are read from the screen.
- That the same floodplain and keys give the same year.
- The balance. A scripted player that plans its visits wins each of 40 floodplains by one of two routes. One that only eats, or only visits, loses each of 10.
