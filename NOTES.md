# Notes

## Open questions
There are none.

## Rules that always hold

### Who may see and do what
Nobody is in charge of the whole site. Friends play in a *party*, and each party has one host.

| Who | May see | May do |
|-|-|-|
| A visitor | How to play | Create an account, and sign in |
| Anyone signed in | Their own parties, and the name, host and size of one whose invitation they have | Start a party, join one by its invitation, and change their own name |
| A member of a party | Its people, invitation, code, expedition, talk and logbook | Change the code in camp, talk, call off a descent, and leave |
| The host | No more than any member | Name the explorer, choose the cave, begin a descent, start or abandon an expedition, remove a member, and make a new invitation |
| The explorer, underground | The ledges nearby, what they sent, and what the crew did | Send one pattern each turn |
| The crew, during a descent | What arrived, each other's picks, the depth and the bumps | Pick an action each turn |

### The game
1. A descent has exactly one explorer, whom the host named, and everyone else in the party is its crew. There's always at least one of them.
2. The code locks when the descent begins, and so do the explorer, the cave and the waterfall.
3. The crew sees neither the shaft nor the original signals until the descent ends. Then, and not before, the party can see every pattern that was sent and how it arrived.
4. A received pattern always has four tugs, and differs from the sent one in at most one place. A waterfall only makes a flip that the party was shown it could make before the code locked.
5. Only the explorer sends a pattern, and only the crew picks an action. A pattern can't be taken back, and each leads to one action, which the crew picked. The shaft and the lamp alone decide what that action does.
6. The party wins by reaching the bottom with fewer than three bumps. The third bump ends the descent, even at the bottom.
7. Every shaft can be descended without a bump.
8. The rope is the only way to reach the crew: underground, the explorer can't read or write the party's talk, change the party, or change their own name. So a host who is exploring can't remove anyone or make a new invitation until the descent ends.
9. A descent begins at the top of the planned cave, which on an expedition is the leg's. Nobody rewrites it, either on the way down or in the logbook, which has only descents that really took place.
10. The rope moves as soon as more than half of the crew pick the same action. Anyone whose pick has as many hands as any other may haul on it, so a tie or an absent friend can't stall the descent. But nobody hauls, or is offered a haul, until the crew has had 20 seconds since the signal arrived, and since its picks were last dropped.
11. On the way down, the crew knows what arrived, what it did, how many ledges the rope has passed, and which turns were bumps. It isn't told what was hit. The signal that it's shown or played is the one that arrived this turn, and a sound that the browser won't play in its own turn is never played later.

### The party
12. Nobody outside a party sees anything in it or changes what it shows, even by changing their name.
13. Only the host names the explorer, chooses the cave, begins a descent or removes someone.
14. Only the host changes the invitation. Once it has changed, the old one lets nobody in and shows nothing of the party: it's answered just as one that never existed.
15. Nobody is put in a party, or quoted in its talk, by someone else. Nobody picks or calls off in another's name.
16. Nobody is shown another person's email address.

### Expeditions
17. Only the host starts or abandons an expedition, and only in camp. A party is on one at most. It belongs to the party, whoever joins, leaves or hosts, and is deleted with it.
18. While an expedition is under way, nobody chooses the cave, and every descent is its next leg. There are three, in order, and none is played twice.
19. A leg's waterfall treats each of a pattern's four places in one way. A *steady* place never flips, one that *stretches* can only turn short into long, one that *clips* can only turn long into short, and a *wild* one can do either. Outside an expedition, all four are wild.
20. A waterfall is drawn evenly from all that fit its leg in the table below, where each other place stretches or clips. Nobody learns it until its leg comes up, and it's never redrawn.
21. A leg never begins with whoever explored the leg before it in the same expedition, even if they've left and come back.
22. A leg that's won earns 3 stars less its bumps, and one that's lost or called off earns none. Either way the expedition goes on.
23. A party's best is the highest total of the expeditions that it has finished. One that's abandoned never counts.

| Leg | Cave | Wild places | Steady places |
|-|-|-|-|
| 1 | Dripstone Pot | 1 | 1 |
| 2 | Thunder Well | 2 | 0 |
| 3 | The Maelstrom | 3 | 0 |

### Names
24. Nobody changes anyone else's name.
25. A name is only a label. Taking someone's gives you nothing of theirs, and changing yours loses you nothing of your own: you stay signed in, with the same email address, password and place in every party.
26. A person has one name, in all the parties that they're in. A new one replaces the old wherever those name them, even for what they said and did before. The words of a message stay as they were written.
27. A party knows someone who left or was removed by the name that they had at that moment, wherever it names them. If they come back, their present name replaces it.

## Other rules that a player would notice
- A party has up to 8 people, and a person can be in up to 30 parties.
- An invitation has 12 letters and digits, and doesn't expire. A party that was saved with one of 8 keeps it until the host makes a new one or removes someone.
- The Invitation field takes a bare invitation or a whole link. It ignores whatever comes before "/join/", a closing slash, and anything from the next "?" or "#" on. Case, spaces and hyphens don't matter.
- "New invitation" asks first, and then changes nothing but the invitation: nobody leaves, and the picks and the wait stay as they are.
- A full party doesn't show its invitation. Its host can still make a new one, which shows once there's room.
- A name can have up to 40 characters, and a message up to 300. Names needn't differ, or be made of characters that show.
- "Your account" changes a name, with no password and no mail, and friends see it without reloading. A name that's refused stays in the field, with the reason beside it.
- Someone who is exploring in any party is refused a new name, and told which party that is. Saving the name that they already have is always fine. The crew's names aren't locked, since a second party would get round that anyway.
- Someone who left a party under a release that didn't keep their name is known there by the name that they had when the server was upgraded.
- A new party's four patterns are all the same, so that the code is theirs to invent. A descent can't begin until all four differ.
- A descent doesn't begin if the code, the explorer, the cave, the leg or its waterfall has changed since the host saw it. Leg 1 of another expedition is another leg, even if it drew the same waterfall.
- A waterfall garbles signals as often as its cave says, and chooses evenly among the sent tugs that it can flip.
- A leg's waterfall is shown in a picture and in words, on the code board, at both ends of the rope and in its report. A single descent's isn't, since the forecast says that any tug can flip.
- The forecast, its map and the crew's hints count only the flips that the waterfall can make. The verdict says whether the code survives every flip, and otherwise, if no flip misleads, whether another such code has fewer doubtful ones. It never names a code.
- The host may still name the last leg's explorer, and camp then says why the leg can't begin.
- An expedition can start before the plan is ready. Once it's finished or abandoned, the cave is the one that the host last chose.
- Abandoning asks first, and is refused if the party is no longer at the leg that the host saw. The legs that were played stay in the logbook.
- A finished expedition's ending stays in camp until the next descent or expedition starts. The first to be finished sets the party's best, even with no stars, and a tie doesn't beat it.
- One person can begin up to 120 descents in any hour, across all of their parties. A try that's refused for another reason counts too, and a restart forgets the count.
- The explorer may send any four tugs, whether or not they're in the code.
- Bats bump an explorer who doesn't hold, and loose rock bumps one who does. The lamp lasts only so many turns, and every turn in the dark is a bump. Bumps are the only way to lose.
- A pattern or a pick that arrives after its turn is refused, and never counts for a later one.
- A tab at the rope, or on any of the party's reports, says in its title when it's that person's move, and otherwise has its own title. A hidden one is up to 3 seconds late, or more if the browser slows it down. A tab on a report stays there.
- A signal's sound stops when the rope moves or the descent ends, and one that repeats the turn before's is played again. A bump's thud is dropped if the browser holds it back for a second, or until the next signal.
- With forced colors, light or dark, every tug shows as short or long, a flipped one is hollow, and whatever is chosen is framed or filled in the theme's highlight. The forecast has its counts, and no colored meter.
- The explorer learns what arrived only when the descent ends.
- Anyone in the party may call a descent off, so that nobody is left waiting for a friend who has gone. It goes in the logbook with their name.
- If a signal was waiting when a descent was called off, the report shows it after the turns, and says that the rope never moved on it. It counts in both numbers of "Signals garbled", and in neither of "Understood anyway", which shows only if the crew acted on a garbled signal. It isn't a turn.
- Someone may join during a descent, and joins the crew. That could be the explorer under a second account, which can't be told from a late friend.
- If one of the crew leaves or is removed while a pattern is waiting, every pick is dropped and the 20 seconds start again, even if nobody had picked. Joining does neither.
- The explorer and the last of the crew can't leave until the descent ends.
- Removing someone changes the invitation, so that they can't come back by the old one.
- If the host leaves, the member who has been there longest takes over. When the last one leaves, the party is deleted with its talk and its logbook. They're warned first, and a departure is refused if someone has come or gone so that its warning, or the lack of one, is no longer true.
- The talk keeps its latest 100 messages, and the logbook lists its latest 200 descents.
- The site keeps every descent for as long as its party lasts, and anyone may make an account.
