# A Voice That Keeps Changing

This is a game for the terminal. You're a young duck-billed dinosaur, and your call deepens as your crest grows. Eight relatives are scattered over a forested floodplain. When you call, their answers lead you to them, to fruit and to safe river crossings. But each one remembers your voice as it was when you last met, and stops answering once it has dropped more than three notes.

You have four seasons of ten days each. To win, you have to grow by twelve notes, gather five relatives who still know you at the pass in the south, and migrate with them before autumn ends. So you have to eat well enough to grow, and visit often enough to be remembered. Keeping all eight is much harder.

## Starting the game
You need a UTF-8 terminal of at least 80 columns by 24 rows, light or dark. With 16 colors the maps are plainer, and with `NO_COLOR=1` there's no color at all.

    stet build
    tmp/main             # a random floodplain
    tmp/main --seed 1    # floodplain 1, which is the same each time

The build writes the program to tmp/main, but it calls itself `crest` in its help and its error messages. Time passes only when you act, and a year isn't saved.

## Your first day
Run `tmp/main --seed 1`, and press Space to close the guide. You're the `@)` on the map. Now press these keys, and read the log under the map.

| Press | The log says |
|-|-|
| Space | You call, and Amma answers. The reply leads to fruit: 4 S. You learn where to cross safely: 17 SE. |
| `g`, then `f` | You walk for 5 hours. You reach the fruit. |
| `e` | You feast on the fruit, and feel your crest stretch. |
| `g`, then `1` | You walk for 10 hours. You reach Amma. |
| `f` | Amma will walk with you for four days, or one introduction. |

The map is made of cells, and "4 S" means four cells to the south. Your next fruit will drop your voice by a note, and then you'll want to start visiting the others.

## How to play
**Eat to live and to grow.** Ferns deepen your voice by a tenth of a note, fruit by seven tenths, and each new season by a whole note. You have three hearts, and each new season heals one. Every day on an empty belly costs a heart, so the *hours that you can spare* are those that you can go without food before you'd lose one.

**Cross rivers at fords.** A *ford* is a safe crossing that an answer has shown you. The rest of a river is deep water, where a crocodile's bite costs a heart.

**Call to find your relatives.** Your map shows a relative at its *mark*, which is where you last saw it or heard it. It may have moved since then.

**Visit them before they forget you.** A relative *knows* you while your voice is within three notes of the one that it remembers. The herd's list, beside the map, has a ♪ for each note that it will still answer to. Visit it before the last one goes, or live on ferns until you can. You *meet* it by ending a turn beside it, which means on its cell or on one of the eight around it, and it then learns your present voice.

**Bring an escort to win one back.** One that has forgotten you shies away. Ask a relative who knows you to come along, and it becomes your *escort*. When you both reach the one that forgot, your escort *introduces* you, and that one knows you again.

**Gather the herd in autumn.** A relative that answers you or meets you in autumn sets out for the pass. While it's out of your sight, the herd's list says "to pass", and then "pass" once it's there. Anywhere within five cells counts as being at the pass.

| Key | What it does |
|-|-|
| arrows, or `h` `j` `k` `l` | Walk one cell. |
| `g` | List the places that you can go to. Press `1` to `8` for a relative, `f` for fruit, `e` for ferns, `p` for the pass, or Esc to stay. |
| Space | Call. The light on the map shows how far it carried. |
| `e` | Eat what you're standing on. |
| `f` | Ask the relative beside you to be your escort. |
| `.` | Rest for an hour. |
| `w` | Wait for up to a day. |
| Enter | Migrate from the pass. Just after a warning of deep water, swim instead. |
| `m` | Switch between the close-up and the whole map. |
| `?` | Show the guide. |
| `q` | Quit. |

### Journeys and waits
Each row of the list under `g` gives the hours to a place. Choosing one starts a *journey*, which takes many turns for you. It goes the quickest safe way, over dry ground and the fords that you know, and leaves tracks (`::`) behind it. If a relative isn't where you expected, the journey may call once, and go on to the new mark.

A journey stops when you arrive, when you find fruit, and when there's *news*, which is anything that the log would tell you about a turn. It also stops if it's going to take more than 8 hours longer than its row said, as it can when a relative walks away. A call starts that count again. A *wait*, which `w` starts, stops for news too, and as soon as you have room for the food that you're on or can migrate. Both stop before hunger costs a heart, and the log says why they ended.

## What's proved, and what's only tested
What's *proved* holds on every floodplain, whatever you do. What's *only tested* has been tried on chosen and random examples. The proofs are about what happens in the game, and not about the keys or the screen. They show that starting a year and taking a turn always finish without a crash, unless memory runs out, and they show the rules below.

### Your voice and your calls
- Your voice never rises. Only meals and seasons deepen it, by the amounts above.
- A call is answered by exactly the relatives that it reaches and that know you.
- A deeper call reaches wherever a higher one would.

How far a call reaches is only tested.

### Food and fords
- An answer reveals the fruit and the ford that are nearest to that relative, and both are really there. You may still know no safe way to that fruit.
- You find no ford by yourself, and you find fruit only from within two cells.
- Food stays until you eat it. A ford goes from bank to bank, and you never forget it.

### Your hearts
- Only hunger and swimming cost hearts. A step onto dry ground or a ford is never refused.
- If you lose a heart and live, that turn's news tells you.
- That news blames hunger exactly when you ate nothing and the turn outlasted the hours that you could spare.

How fast hunger comes, and the odds of a bite, are only tested.

### Meetings and escorts
- A relative's memory changes only when you meet, and then to your present voice.
- One that knows you always learns your voice when you meet. One that has forgotten you learns it exactly when an escort who knows you is beside you too.
- One that knows you comes to greet a changed voice from within four cells, even across a river.
- When you ask, you get an escort if any relative beside you is free to come. NOTES.md says when one is.
- Your escort stays beside you for four days, or until an introduction or your next escort. You never have two.

Which relative agrees when several could, how relatives graze and shy away, and where they're marked are only tested.

### The migration
- A relative sets out for the pass exactly when it answers an autumn call or meets you in autumn.
- As long as you stay well clear of it, it then comes nearer every hour until it's there.
- You migrate only in autumn, twelve notes grown, and at the pass with five or more who know you. You're never refused then, and winter doesn't leave you behind.
- The herd's list never chooses the word "pass" for a relative that isn't there.

That a relative still gets to the pass after greeting you is only tested. So is the rest of what the herd's list says.

### Journeys and waits
- Both always end, and neither costs you a heart. A journey never takes you into deep water.
- A journey calls at most once, never starts a call in autumn, and calls only for a relative who knows you.
- A journey without a call takes at most 8 hours longer than the hours that were worked out for its row.
- Those hours and the way there depend only on what you know, so they give away no hidden ford, food or relative.

It's only tested that the way is the quickest, that a journey gets you there, that journeys and waits call and stop when they should, and that neither crashes.

### The rest is only tested
- The keys do what this page says, and the first day above goes as it's shown.
- The maps, the panel and the log agree with the game, and drawing them doesn't crash. With 16 colors or none, the maps still show the rivers and how far a call carried.
- All but the maps and your portrait has a contrast of at least 3 to 1 on a white terminal and on a black one, with xterm's 16 colors, 256 or full color.
- Each action takes the time that it should, a floodplain has both forest and meadow, and the same floodplain and keys give the same year.
- Planning wins. A scripted player that plans its visits wins each of 40 floodplains by one of two routes, and one that only eats, or only visits, loses each of 10.

## Changing the game
AGENTS.md has a tour of the code and its tests, and NOTES.md has the finer rules.
