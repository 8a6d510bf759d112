# Tugs on the Rope

A cooperative cave descent for 2 to 8 friends, written in Stet. The party invents a code of four-tug patterns, and one explorer goes down a shaft that only they can see. A waterfall sometimes flips a tug on its way up, and the crew has to work the rope from what arrives. Reach the bottom with fewer than three bumps, and then replay the descent to see what was really sent. An expedition is three descents, each with its own waterfall to invent a code for, and a score to beat.

    stet run --watch    # serves it at http://127.0.0.1:8081, with no settings and no data
    stet test           # checks the code and runs its tests
    stet prove          # proves the claims below. After a change, a few may need --thorough

It needs Node 22.15 or later. Create an account with the code that the server prints in place of mail, start a party, and open its invitation as someone else in a private window. [NOTES.md](NOTES.md) has the rules.

## What's proved
These rules are about the server. What the page draws is only tested.

A party is *in camp* between descents. To *haul* is to move the rope without a majority. A *leg* is one of an expedition's three descents, and its waterfall treats each of a pattern's four *places* in its own way: a *wild* one can flip either way, a *steady* one never flips, and the others flip one way only.

### Of everything that's saved
No call to the server can break these, and each is also checked whenever something is saved. They're `State.rules`, in src/state.stet.
- **Beginning.** Only the host begins a descent, names the explorer or chooses the cave. A descent begins with no turns, in the planned cave or its leg's, with that cave's number of ledges, four different patterns, the explorer who was named and at least one other person. It's never left without that explorer or without a crew, and its code, explorer, cave and waterfall don't change.
- **Who acts.** Only the explorer sends a pattern. Only the crew picks or hauls, each has at most one pick, and nobody makes or changes another's. The picks of others are only dropped when the rope moves, someone leaves or the descent ends. Only a member calls off, in their own name.
- **Each turn.** The rope moves only on a majority of the crew, or on a haul. A haul takes the hauler's own pick, which has to have as many hands as any other. It comes at least 20 seconds after the signal, and after anyone last left. Only the shaft, the lamp and where the explorer hangs decide what the action does.
- **The wait.** If someone leaves or is removed while a pattern is waiting, every pick is dropped and the 20 seconds start again. Nothing else restarts them.
- **No rewriting.** A shaft, a past turn and a pattern that has been sent never change, and each pattern becomes at most one turn.
- **Ending.** A descent stops as soon as it has ended, and only then goes in the logbook. The entry has that descent's shaft and turns, the code and the explorer that it had, and the crew at its end. It's never edited, and is only removed with its party.
- **Expeditions.** Only the host starts or abandons one, in camp, and none starts while another is under way. While it lasts, nobody chooses the cave, every descent is its next leg, and no leg begins with whoever explored the one before. A leg that ends is scored once, with 3 stars less its bumps if it was won and otherwise none, and the next comes up. Nothing else changes an expedition while its party lasts, whoever comes or goes.
- **Waterfalls.** A leg's waterfall has as many wild and steady places as that leg should, is never redrawn, and only flips a tug in a way that its place allows.
- **The best score.** It's the highest total of the expeditions that the party has finished, and never falls.
- **Names.** Nobody sets or changes anyone else's, and an explorer's doesn't change while they're underground in any of their parties. When someone leaves or is removed, the name that they have is saved for that party. It stays until they go again, or the party is deleted.
- **The party.** It has its host and up to seven others. An outsider can't change it, its descent, its logbook or its talk, except by joining. Only the host removes someone else, or changes the invitation. Nobody is added or quoted by someone else, and the explorer can't change the party or its talk from underground, even as its host.

### Of the game
- A turn is a bump exactly when the explorer meets bats, loose rock, a ledge or a wall, or the lamp is out. Unless they've run into something, they go one step in the way that the crew chose.
- A descent counts as won exactly when the explorer is past the last ledge with fewer than three bumps, and as lost exactly when there are three or more.
- Every shaft that a descent can begin in can be descended without a bump, before the lamp goes out (src/way_down.stet).
- Whatever the waterfall does to a pattern of the code, the forecast counts its action among those that could have been meant. That it rules out the impossible ones is only tested.
- Every code has two patterns that are at most two tugs apart, so none survives every flip of four wild places.

### Of what people ask for
- **A pattern.** On the explorer's move, any four tugs are accepted. The crew is then sent four that differ in at most one place, in a way that a leg's waterfall allows. The crew's first pick is accepted, whatever it is (src/delivery.stet).
- **A new name.** One of up to 40 characters that isn't blank is accepted, unless the person is exploring in any party. The name that they already have is always accepted. They get that name, and no other name, party, descent, expedition, logbook or talk changes.
- **An outsider's new name.** It changes nothing in a party's details, its descent, its talk, its logbook or its reports, as anyone is sent them. That holds whenever they left, even under an earlier release (src/outsiders.stet).
- **A new invitation.** It's made exactly when the host asks and isn't that party's explorer underground. Nothing else changes.
- **An expedition.** One starts exactly when the host asks, in camp, with none under way. It's abandoned exactly when the host asks, in camp, naming the leg that the party is at.
- **A leg.** Members are sent the party's true leg, waterfall and best score. A descent begins only if the host's request names that leg and waterfall.
- **A report.** It has every pattern that was sent in that descent and how it arrived, in order, even one that the rope never moved on. It counts them all, and those that were garbled. That a member who asks is given it is only tested.
- **Joining.** A request to join, or to see a party's name, host and size from outside, is refused unless it has a party's current invitation. That there's no other way in is only tested.

### Of what people are told
- The crew may know what arrived, the depth and which turns were bumps. Beyond that, no reply or refusal tells them anything of the shaft, the sent patterns, the explorer's place across the shaft or what they hit.
- The explorer may know which action the crew took. Beyond that, no reply or refusal tells them what arrived, who picked what, or anything of the ledges past the next three. If they ask for the talk, they're refused.
- While a leg is under way, no reply or refusal gives away the draw for the next leg's waterfall.
- An outsider who asks for a party's details, its descent, its talk or its logbook is refused, and the party isn't in their list.

The first three are in src/secrecy.stet, which has a proof for each of today's queries and mutations about a party. The compiler checks that no other call can open a descent that's under way.

### Where the proofs stop
- They trust Stet's store, and its word on who is signed in. They say nothing of a call that panics, or of how long one takes.
- The rules on what's saved are about changes. Nothing tests rows that another release saved.
- The rules on what's saved would let an outsider join with no invitation, a host delete a party that others are still in, a member wipe the talk, a deleted party leave its expedition or the names that it kept behind, or a removal keep the old invitation. That no call does so is only tested.
- A request to begin a descent, start an expedition or make an invitation first draws its random numbers, and the proofs begin after that. So it isn't proved that such a request is handed on as it came, or that a shaft, a waterfall or an invitation can't be guessed.
- That a reply about one party holds nothing of another's, and that no other reply gives the explorer the talk, are only tested.
- The proofs about replies cover one call at a time, while the descent is under way. That a mutation doesn't copy a secret to somewhere that can be read is only tested, and a new call isn't covered until it's added.
- Nothing stops friends from shouting across the room, talking in a second party or by a second account, or signalling by how long they take. One of the crew could also tell the explorer something by changing their own name.
- Someone who has left can come back with a new name for as long as their invitation works, and the party keeps that name if they leave again.

## What's only tested
Everything else, including:
- That a stranger can't tell what a party is doing from a refusal, and that nobody is shown another's email address. The tests in src/secrecy.tests also play whole scenes twice, with a different shaft, sent pattern, flip or pick, and find any new call by themselves.
- That the fair requests which aren't listed above are accepted, such as beginning a descent, joining or hauling, and that the pick which is saved is the one that was asked for.
- That a party is shown the name that it saved for someone who has gone, and their present one if they come back.
- That a new name shows wherever the old one did in the person's own parties, with no reload, that a blank or long one is refused, and that the person keeps their session, address and password.
- That someone with another's name isn't shown that person's messages or place as their own.
- That a waterfall is drawn evenly from all that fit, and chooses evenly among the tugs that it can flip.
- The forecast's counts and its verdict, which are compared with a plain model for every set of four patterns under every waterfall that can come up.
- What camp says of each leg and of the ending, how long the ending stays, and that a leg can begin with anyone but the last leg's explorer.
- That older data still opens. test/before_expeditions/ and test/before_parting_names/ are data folders that earlier releases wrote.
- How often the waterfall flips a tug, which kind of bump a turn is called, and that the explorer's view and the rest of a report show what was saved, such as what was meant and understood.
- That the invitation is read rightly from what was typed or from a link, that a new one differs from the old, and that an old one is refused in the same words as one that never existed.
- That an invitation is too long to guess, that a host can begin only so many descents, and that leaving does what its dialog said.
- What each screen shows, such as when it offers a haul, and that the page sends back the leg and waterfall that it drew.
- That a tab at the rope or on a report says in its title whose move it is, hidden or not.
- That the tugs, the words and whatever is chosen can be read with forced colors, light and dark. test/contrast.py reads the screens' pixels.
- That the sound plays the signal that arrived this turn, whole even on a busy page, and nothing left over from another. test/sound.py records what the browser plays.
- What happens with a late move, a lost reply, two people acting at once, or a crash.

The colors and the sound are only tested in Chromium, and the sound isn't checked by ear. Those two scripts need Python 3, and run with `stet test --scripts`.

## Finding your way
- share/ has the tugs, the code, the caves, the legs and what a waterfall can flip, which both the server and the page use.
- src/ is the server. Start at descent.stet and expedition.stet for the game, state.stet for what's saved and its rules, and access.stet for who may see and do what.
- site/src/ is the page, which starts in app.stet.

The page uses Stet's look, data tables, dialogs, toasts, shortcuts, avatars and icons. It leaves widgets/tabs and widgets/menus, since the party should see its code, its forecast and every choice of explorer and cave at once. An expedition's three legs are cards and not a data table, since there's nothing to sort or page, and a report's last signal is a card below its table, since it isn't a turn.

## Putting it online
**Many accounts together can fill the server's memory,** and then nobody can save anything. Anyone who can reach the site may make an account, and every descent is kept in memory for as long as its party lasts. The limit of 120 descents an hour is for each account, so watch the memory if strangers can reach it.

For a hosting service, run `stet release --verify --target x86_64-linux-gnu` and then `stet deploy docker`, which adds a Dockerfile and out/backup. Ship everything in out/, and give it these settings. `stet doc DEPLOY BACKUPS` has the rest.
- HOST=0.0.0.0 serves other machines, and PORT is 8080 by default. HOSTS lists the names that people call it by, separated by commas, such as tugs.example.com or a router's nas.lan or nas.fritz.box. The server refuses any other, apart from an address or a local name such as localhost.
- STET_BEHIND_PROXY=https says that a proxy in front of it handles TLS. With no proxy, as on a local network, set it to `none`. Passwords and cookies then travel unencrypted.
- DATA is the folder that it saves in, which has to be on a disk that lasts. After the first start, set DATA_THERE=1, so that it won't start empty if that disk is missing. Back it up with `out/backup --from FOLDER --to NEW_FOLDER`, and never with cp.
- SMTP is the mail relay's HOST:PORT, and SMTP_LOGIN is user:password@HOST if it needs a login. MAIL_FROM is the sender's address, and SITE_URL is where a mail's links lead.
