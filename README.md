# Tugs on the Rope

A cooperative cave descent for 2 to 8 friends, written in Stet. The party invents a code of four-tug patterns, and one explorer goes down a shaft that only they can see. A waterfall sometimes flips a tug on its way up, and the crew has to work the rope from what arrives. Reach the bottom with fewer than three bumps, and then replay the descent to see what was really sent.

    stet run --watch    # serves it at http://127.0.0.1:8081, with no settings and no data
    stet test           # checks the code and runs its tests
    stet prove          # proves the claims below

It needs Node 22.15 or later. Create an account with the code that the server prints in place of mail, start a party, and open its invitation as someone else in a private window. [NOTES.md](NOTES.md) has the rules.

## What's proved
No call to the server can break these, and each is also checked whenever something is saved:
- The code, the explorer and the cave don't change during a descent.
- Only the host begins a descent, names the explorer, chooses the cave or removes someone. A descent begins with the explorer who was named and at least one other person, and is never left without that explorer or without a crew.
- Nobody but the explorer sends a pattern, and the explorer never takes an action.
- A descent's shaft, its past turns and a pattern that has been sent are never rewritten, and each pattern becomes at most one turn.
- A descent goes in the logbook only once it has ended, and is never edited there.
- An outsider can't change a party's people or its plan, except by joining. Nobody is added to a party or quoted by someone else, and the explorer can't write in the talk from underground.

These are proved of the functions that decide them:
- What arrives differs from what was sent in at most one place. A pattern's type has exactly four tugs.
- The query that shows the crew a descent gives the same reply whatever the shaft, the sent patterns and the explorer's place across the shaft are. The crew does learn the depth, and which turns were bumps. The compiler also checks that only that query's helper, the function that saves a move, and the rules can open a descent that's under way.
- A descent counts as won exactly when the explorer is past the last ledge with fewer than three bumps, and as lost exactly when there are three or more. Nobody goes down except by being lowered through a gap.
- Every code has two patterns that are at most two tugs apart, so none survives every flip.

## What's only tested
Everything else, including:
- That no other reply gives away the shaft, that the explorer can't learn the crew's talk or picks, that a stranger sees nothing of a party, and that joining takes an invitation.
- What counts as a bump, keeping track of where the explorer is, how a crew comes to one action, and that every shaft can be descended without a bump.
- What each screen shows, and what happens with a late move, a lost reply, two people acting at once, or a crash.

Nothing stops friends from shouting across the room. The sound isn't checked by ear.

## Finding your way
- share/ has the tugs, the code and the caves, which both the server and the page use.
- src/ is the server. Start at descent.stet for the game, state.stet for what's saved and its rules, and access.stet for who may see and do what.
- site/src/ is the page, which starts in app.stet.

The page uses Stet's look, data tables, dialogs, toasts, shortcuts, avatars and icons. It leaves widgets/tabs and widgets/menus, since the party should see its code, its forecast and every choice of explorer and cave at once.

## Putting it online
For a hosting service, run `stet release --verify --target x86_64-linux-gnu` and then `stet deploy docker`, which adds a Dockerfile and out/backup. Ship everything in out/, and give it these settings. `stet doc DEPLOY BACKUPS` has the rest.
- HOST=0.0.0.0 serves other machines, and PORT is 8080 by default. HOSTS lists the names that people call it by, separated by commas, such as tugs.example.com or a router's nas.lan or nas.fritz.box. The server refuses any other, apart from an address or a local name such as localhost.
- STET_BEHIND_PROXY=https says that a proxy in front of it handles TLS. With no proxy, as on a local network, set it to `none`. Passwords and cookies then travel unencrypted.
- DATA is the folder that it saves in, which has to be on a disk that lasts. After the first start, set DATA_THERE=1, so that it won't start empty if that disk is missing. Back it up with `out/backup --from FOLDER --to NEW_FOLDER`, and never with cp.
- SMTP is the mail relay's HOST:PORT, and SMTP_LOGIN is user:password@HOST if it needs a login. MAIL_FROM is the sender's address, and SITE_URL is where a mail's links lead.
