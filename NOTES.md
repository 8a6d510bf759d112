# Notes

## Rules that always hold

### Who may see and do what
Nobody is in charge of the whole site. Friends play in a *party*, which has one host, and is *in camp* between descents. Each of these is allowed only to those whom the table names, and a host, an explorer and a crew are all members.

| Who | May see | May do |
|-|-|-|
| A visitor | How to play | Create an account, and sign in |
| Anyone signed in | Their own parties, and the name, host and size of one whose invitation they have | Start a party, join one by its invitation, and change their own name |
| A member of a party | Its people, invitation, code, expedition, talk and logbook | Change the code in camp, talk, call off a descent, and leave |
| The host | No more than any member | Remove a member, and make a new invitation. In camp, also name the explorer, choose the cave, begin a descent, and start or abandon an expedition |
| The explorer, underground | The ledges nearby, what they sent, and what the crew did | Send one pattern each turn |
| The crew, during a descent | What arrived, each other's picks, what it did, how many ledges the rope has passed, and which turns were bumps | Pick an action each turn, and haul |

1. Nobody acts in another's name, whether to join a party, speak, pick, call off or change a name.
2. Someone outside a party sees no more of it than its invitation shows, and changes nothing that it shows, even by changing their name. An invitation that has been replaced is answered just as one that never existed.
3. Nobody is shown another person's email address.

### A descent
4. A descent has exactly one explorer, whom the host named, and everyone else in the party is its crew. There's always at least one of them.
5. It begins at the top of the planned cave, in a shaft that can be descended without a bump. The code, the explorer, the cave and the waterfall then lock.
6. Until it ends, the crew sees neither the shaft, nor the original signals, nor what was hit, and the explorer doesn't learn what arrived. Then the party can see every pattern that was sent and how it arrived.
7. The rope is the only way to reach the crew. Underground, the explorer can't read or write the party's talk or change the party, even as its host. Nor can they take a new name: the refusal says which of their parties they're exploring with, and saving the name that they already have is fine.
8. A received pattern always has four tugs, and differs from the sent one in at most one place. A waterfall only makes a flip that the party was shown it could make before the code locked.
9. The signal that the crew is shown or played is the one that arrived this turn. A sound that the browser won't play in its own turn is never played later.
10. A pattern can't be taken back, and leads to at most one action, which the crew picked. The shaft and the lamp alone decide what that action does.
11. The rope moves as soon as more than half of the crew pick the same action. Anyone whose pick has as many hands as any other may *haul* on it, but nobody hauls, or is offered a haul, until 20 seconds after the signal arrived. If one of the crew leaves or is removed while a pattern is waiting, every pick is dropped and the 20 seconds start again, even if nobody had picked. Nothing else restarts them.
12. The party wins by reaching the bottom with fewer than three bumps. The third bump ends the descent, even at the bottom.
13. Nobody rewrites a descent, either on the way down or in the logbook, which has only descents that really took place.

### Expeditions
14. A party is on one expedition at most. It belongs to the party, whoever joins, leaves or hosts.
15. While it's under way, nobody chooses the cave, and every descent is its next leg. There are three, in the order of the table below, and none is played twice.
16. A leg's waterfall treats each of a pattern's four places in one way. A *steady* place never flips, one that *stretches* can only turn short into long, one that *clips* can only turn long into short, and a *wild* one can do either. Outside an expedition, all four are wild.
17. A waterfall is drawn evenly from all that fit its leg in the table, where each other place stretches or clips. Nobody learns it until its leg comes up, and it's never redrawn.
18. A leg never begins with whoever explored the leg before it in the same expedition, even if they've left and come back.
19. A leg that's won earns 3 stars less its bumps, and one that's lost or called off earns none. Either way the expedition goes on.
20. A party's best is the highest total of the expeditions that it has finished. One that's abandoned never counts.

| Leg | Cave | Wild places | Steady places |
|-|-|-|-|
| 1 | Dripstone Pot | 1 | 1 |
| 2 | Thunder Well | 2 | 0 |
| 3 | The Maelstrom | 3 | 0 |

### Names
21. A name is only a label. Taking someone's gives you nothing of theirs, and changing yours loses you nothing of your own, such as your session, your password or your place in a party.
22. A person has one name in all the parties that they're in. A new one replaces the old wherever those name them, even for what they said and did before, but not in the words of a message.
23. A party knows someone who left or was removed by the name that they had at that moment, until they come back. If they left under a release that didn't keep it, that's the name that they had when the server was upgraded.

## Other rules that a player would notice

### Parties and names
- A person can be in up to 30 parties. A name can have up to 40 characters, and needn't differ from another's.
- "Your account" changes a name, with no password and no mail, and friends see it without reloading. A name that's refused stays in the field, with the reason beside it.
- A message can have up to 300 characters. The talk keeps its latest 100 messages, and the logbook lists its latest 200 descents.
- An invitation has 12 letters and digits, or 8 if an earlier release made it, and doesn't expire. It's replaced when the host removes someone, or presses "New invitation", which asks first. Until then, someone who left can come back by it, even with a new name.
- The Invitation field takes a bare invitation or a whole link. It ignores whatever comes before "/join/", a closing slash, and anything from the next "?" or "#" on. Case, plain spaces and plain hyphens don't matter.
- A full party doesn't show its invitation. Its host can still make a new one, which shows once there's room.
- Someone who joins during a descent joins the crew. The explorer and the last of the crew can't leave until it ends.
- If the host leaves, the member who has been there longest takes over. When the last one leaves, the party is deleted with its talk, its logbook and its expedition. They're warned first, and a departure is refused if someone has come or gone so that its warning, or the lack of one, is no longer true.

### In camp
- The forecast, its map and the crew's hints count only the flips that the waterfall can make. The verdict says whether the code survives every flip, and otherwise, if no flip misleads, whether another such code has fewer doubtful ones. It never names a code.
- A descent doesn't begin if the code, the explorer, the cave, the leg or its waterfall has changed since the host saw it. Leg 1 of another expedition is another leg, even if it drew the same waterfall.
- One person can begin up to 120 descents in any hour, across all of their parties. A try that's refused for another reason counts too, and a restart forgets the count.
- An expedition can start before the plan is ready. Once it's finished or abandoned, the cave is the one that the host last chose.
- Only a leg's waterfall is shown, in a picture and in words, on the code board, at both ends of the rope and in its report.
- If the host names the last leg's explorer, camp says why the leg can't begin.
- Abandoning asks first, and is refused if the party is no longer at the leg that the host saw. The legs that were played stay in the logbook.
- A finished expedition's ending stays in camp until the next descent or expedition starts. The first to be finished sets the party's best, even with no stars, and a tie doesn't beat it.

### On the rope
- The explorer may send any four tugs, whether or not they're in the code. A waterfall garbles them as often as its cave says, and chooses evenly among the tugs that it can flip.
- A pattern or a pick that arrives after its turn is refused, and never counts for a later one.
- A descent that's called off goes in the logbook with the name of whoever did so. If a signal was waiting, the report shows it after the turns, and says that the rope never moved on it. It counts in both numbers of "Signals garbled", and in neither of "Understood anyway", which shows only if the crew acted on a garbled signal.
- A tab at the rope, or on any of the party's reports, says in its title when it's that person's move, and otherwise has its own title. A hidden one is up to 3 seconds late, or more if the browser slows it down. Only a tab at the rope moves to the report when the descent ends.
- A signal's sound stops when the rope moves or the descent ends, and one that repeats the turn before's is played again. A bump's thud is dropped if the browser holds it back for a second, or until the next signal.
- With forced colors, light or dark, every tug shows as short or long, a flipped one is hollow, and whatever is chosen is framed or filled in the theme's highlight. The forecast has its counts, and no colored meter.
