# Tugs on the Rope

Tugs on the Rope is a cooperative game for 2 to 8 friends, each in their own browser. One of them, the *explorer*, is lowered down a cave shaft that nobody else can see. The others are the *crew*, who work the rope from the top.

The explorer can reach the crew only by tugging the rope. So the friends first invent a *code*, which gives a pattern of four short or long tugs to each thing that the crew can do: lower, hold, swing left and swing right. Each turn the explorer sends a pattern, but a waterfall sometimes flips one of its tugs, and the crew has to pick an action from what arrives.

You win by reaching the bottom with fewer than three bumps, and bumps are the only way to lose. Ledges and walls are bumps. Bats pass in one turn, and bump an explorer who doesn't hold for it. Loose rock bumps one who does hold. The lamp lasts only so many turns, and every turn in the dark is a bump too.

## Running it
The game is a web app with its own server, written in Stet. It needs Stet and Node 22.15 or later.

    stet run --watch    # serves the game at http://127.0.0.1:8081, with no settings and no data
    stet test           # checks the code and runs its tests
    stet prove          # proves the claims. After a change, a few may need --thorough

## Your first descent
You can try it alone, as Ann in one window and Bo in another.

1. Start the server with `stet run --watch`, and open http://127.0.0.1:8081.
2. Press "Create an account". Enter `ann@example.com`, the name `Ann` and the password `a-password`, and press "Join". No mail is sent, so copy the code that the server prints in your terminal into "Code", and press "Join" again.
3. Enter `Moles` as the party's name, and press "Start a party". Ann is now its *host*, and is *in camp*, where a party gets ready. Press "Copy link".
4. Open that link in a private window. Create an account for `bo@example.com` and `Bo` in the same way, and press "Join the party".
5. A new party's tugs are all short, and a descent can't begin until its four patterns differ. In either window, press the tugs under "Your code" until they match this table. No flip can turn one of these patterns into another.

   | Action | Tug 1 | Tug 2 | Tug 3 | Tug 4 |
   |-|-|-|-|-|
   | Lower | short | short | short | short |
   | Hold | short | long | long | long |
   | Swing left | long | long | long | short |
   | Swing right | long | short | short | long |

6. In Ann's window, press "Bo" under "The descent" to make him the explorer, and then press "Begin the descent". The code is now locked.
7. Bo's window shows the shaft, and says where the gaps in the next ledge are. If it warns of bats, press "Hold". Otherwise press "Lower" if a gap is right below him, or else swing toward the nearest one. Then press "Tug the rope".
8. Ann's window shows the pattern that arrived, and how far it is from each one in the code. About one in three has a flipped tug, and may leave a real crew guessing between two actions. Press the action that Bo meant.
9. Repeat steps 7 and 8 until Bo has passed all four ledges. Both windows then go to the report, which is headed "To the bottom, without a scratch!". It shows the whole shaft, what was sent and what arrived, and lets you replay each turn.

With more friends, the rope moves when more than half of the crew agree. After 20 seconds, someone whose pick has as many hands as any other may *haul*, which moves it without them.

When you want more, the host can choose a deeper cave or start an *expedition*. That's three descents, called *legs*, each with its own waterfall to invent a code for, and up to nine stars to earn. [NOTES.md](NOTES.md) has the full rules.

## What's proved
These are the main things that are proved of the server, whatever anyone sends it.
- **Each person keeps to their part.** Only the host names the explorer, chooses the cave, begins a descent, starts or abandons an expedition, removes someone or changes the invitation. Only the explorer sends, only the crew picks or hauls, and nobody acts in another's name. Underground, the explorer can't change the party, its talk or their own name.
- **A descent is fair.** Its code, explorer, cave and waterfall lock when it begins, and its shaft can be descended without a bump. Bumps and wins follow the rules above exactly, and the rope moves only on a majority or a haul.
- **A signal gets through.** On the explorer's move, any four tugs are accepted. The crew is sent four that differ in at most one place, in a way that the waterfall allows.
- **A descent keeps its secrets until it ends.** No reply or refusal tells the crew the shaft or what was sent, beyond what arrived, the depth and which turns were bumps. None tells the explorer what arrived or who picked what, beyond the action that was taken. None gives away the next leg's waterfall.
- **The record is true.** A descent goes in the logbook only when it ends, and is never rewritten. Its report has every pattern that was sent and how it arrived. Each leg is scored once, by its bumps, nobody explores two legs of an expedition in a row, and a party's best never falls.
- **Outsiders stay out.** They're refused a party's details, descent, talk and logbook, and a new name of theirs changes none of those. A request to join is refused unless it has the current invitation.

The rules on what's saved are `State.rules` in src/state.stet, and are also checked at every save. The other claims are beside their code, or in secrecy.stet, delivery.stet, outsiders.stet and way_down.stet.

The proofs trust Stet's store and its word on who is signed in. They say nothing of a call that panics, of how long one takes, or of rows that another release saved. Those about secrets cover today's calls, one at a time, and don't show that a shaft or a waterfall can't be guessed. Nothing stops friends from shouting, or from signalling by a second party, a second account, their timing or a crew member's name.

## What's only tested
Whatever has no claim is only tested.
- All that the page shows or plays is tested. Its sound and its forced colors are tried only in Chromium, by scripts that need Python 3 and run with `stet test --scripts`.
- Tests check that most fair requests are accepted and saved as they were asked for, such as beginning a descent, joining or hauling.
- They check that no call lets someone in without an invitation, keeps the old invitation after a removal, deletes a party that still has members, or leaves a deleted party's rows behind.
- They check that no call copies a secret to where it can be read, and that nobody is shown another's email address or another party's data.
- They check that the waterfall's luck is even, that an invitation is too long to guess, and that the forecast of what a waterfall does to a code agrees with a plain model.
- They check that someone who has gone is called by the name that was kept for them, and that the rest of a report, such as what was meant and understood, is right.
- They try late moves, lost replies, people acting at once, crashes, data from two earlier releases, and the first descent above.

## Known problems
These are known, and stay unfixed.
- The S and L keys stop after a press on "Sound" or "How to play".
- A name can be invisible, or turn a sentence backwards. A long one is cut short in the choice of explorer, and can overflow an 800-pixel window.
- An invitation is refused with a no-break space, a tab, a non-breaking hyphen or a closing full stop.
- "Your pick!" stays after picking, and lost replies can leave the last pattern filled in.
- Any member can wipe the talk with 100 messages, call off a leg, or put off a haul by leaving and rejoining.
- An absent member still counts toward a majority, and nobody can begin without the host.

## Finding your way
- share/ has the tugs, the code, the caves, the legs and what a waterfall can flip, which both the server and the page use.
- src/ is the server. Start at descent.stet and expedition.stet for the game, state.stet for what's saved and its rules, and access.stet for who may see and do what. The tests are there too, and friends.tests has the steps that their scenes share.
- site/src/ is the page, which starts in app.stet.

The page uses Stet's look, data tables, dialogs, toasts, shortcuts, avatars and icons. It leaves widgets/tabs and widgets/menus, since the party should see its code, its forecast and every choice of explorer and cave at once. An expedition's three legs are cards and not a data table, since there's nothing to sort or page, and a report's last signal is a card below its table, since it isn't a turn.

## Putting it online
**Many accounts together can fill the server's memory,** and then nobody can save anything. Anyone who can reach the site may make an account, and every descent is kept in memory for as long as its party lasts. The limit of 120 descents an hour is for each account, so watch the memory if strangers can reach it.

For a hosting service, run `stet release --verify --target x86_64-linux-gnu` and then `stet deploy docker`, which adds a Dockerfile and out/backup. Ship everything in out/, and give it these settings. `stet doc DEPLOY BACKUPS` has the rest.
- HOST=0.0.0.0 serves other machines, and PORT is 8080 by default. HOSTS lists the names that people call it by, separated by commas, such as tugs.example.com or a router's nas.lan or nas.fritz.box. The server refuses any other, apart from an address or a local name such as localhost.
- STET_BEHIND_PROXY=https says that a proxy in front of it handles TLS. With no proxy, as on a local network, set it to `none`. Passwords and cookies then travel unencrypted.
- DATA is the folder that it saves in, which has to be on a disk that lasts. After the first start, set DATA_THERE=1, so that it won't start empty if that disk is missing. Back it up with `out/backup --from FOLDER --to NEW_FOLDER`, and never with cp.
- SMTP is the mail relay's HOST:PORT, and SMTP_LOGIN is user:password@HOST if it needs a login. MAIL_FROM is the sender's address, and SITE_URL is where a mail's links lead.
