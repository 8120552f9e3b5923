# A Voice That Keeps Changing

A terminal game. You're a young duck-billed dinosaur, and your call deepens as your crest grows. Eight relatives are scattered over a forested floodplain. Call, and their answers lead you to them, to fruit and to safe crossings. But each remembers your voice as it was when you last met, and stops answering once it has dropped more than three notes.

You have four seasons of ten days. By the end of autumn, grow twelve notes, call five relatives who still know you to the pass in the south, and leave with them. Keeping all eight is much harder.

## Playing
It needs a UTF-8 terminal of at least 80 by 24. Time passes only when you act, and a year isn't saved.

    stet build
    tmp/main             # a random floodplain
    tmp/main --seed 7    # the same one each time

| Key | What it does |
|-|-|
| arrows, or `h` `j` `k` `l` | Walk. Step beside a relative to meet it. |
| Space | Call. The light shows how far it carried. |
| `e` | Eat what you're standing on. Ferns keep you alive, and fruit makes you grow. |
| `f` | Ask the relative beside you to follow, for four days or one introduction. |
| `.` | Rest for an hour. |
| Enter | Migrate from the pass. Just after a warning of deep water, swim. |
| `m`, `?`, `q` | Show the whole map, show the guide, and quit. |

The list beside the map has a ♪ for each note that a relative will still answer to. Visit it before the last one goes, or live on ferns until you can. One that has forgotten you shies away, until you bring another to introduce you.

## What's proved
These hold for every turn that finishes. That no turn panics is only tested.
- A call is answered by exactly the relatives that it reaches and whose memory is within three notes of it.
- A relative's memory changes only when you end a turn beside it, and then to your present voice. That always happens if it still knows you. If it doesn't, it happens only when one who does is beside you too.
- Between the same two places on the same floodplain, a deeper call reaches whenever a higher one does.
- Your voice never rises, and each new season deepens it. Fruit deepens it at least as much as ferns.
- You migrate only from the pass, in autumn, twelve notes grown, with at least five there who know your voice. When all of that is so, the order to migrate is never refused.

## What's only tested
- How far a call carries, and which trees are in its way, against a separate model at every turn of whole years.
- That answers lead to real fruit and safe fords, and that an escort's introduction works.
- Hunger, crocodiles, how relatives move, the making of the floodplain, the keys and all that's on the screen.
- The balance. A scripted player that plans its visits wins each of 40 floodplains by one of two routes. One that only eats, or only visits, loses each of 10.
