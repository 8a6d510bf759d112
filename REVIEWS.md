# Reviews

## 2027-01-09, at 7e66695

### What was tried
- **The built server:** a visitor and a stranger, a repeated request, seven of the crew picking at once, four sends at once, a kill in mid-turn, the limits on names, talk and descents, and deleting a party that had 121 descents.
- **The page, in scenes and pictures:** odd names, a late or repeated change of name, an unsaved name across a sign-out, a "Call off" question left open into the next descent, hidden and offline tabs, Back, the keyboard, and widths from 320 to 1280.

None of that lost data, broke a rule of the game, or showed the crew the shaft or a sent pattern. The three bugs are all in what the page shows or hears.

### Bugs, worst first
1. **After one descent, a tab no longer says when it's that person's move.**
   - Input: Ann, Bo and Cy play leg 1 with the party's page open, and Bo's tab is hidden. The leg ends, and the page takes each tab to the report by itself. Those tabs are left alone. From other devices, Ann names Bo and begins leg 2, and later Bo sends a pattern.
   - Right answer: Bo's title becomes "Your signal!", and then Ann's "Your pick!", as in the first descent. NOTES.md says "A party's tab says in its title when it's that person's move, even while it's hidden."
   - What it did: both titles were still "Descent 1" five minutes after each step. The only sign is "Another descent has begun" inside the page, which nobody sees in a hidden tab. So the party waits on a friend who is relying on the title. It's the same after a single descent that was called off.
2. **One person's name can turn the page's sentences, and other people's names, backwards.**
   - Input: Cy explores leg 1, and then changes their name to U+202E (right-to-left override) followed by "Cy". Ann opens camp and the report.
   - Right answer: the name is refused, or else affects only how that name is drawn. The words around it aren't Cy's to change.
   - What it did: camp told Ann ".nrut s'esle enoemos s'ti os ,gel tsal eht derolpxe yC". The report's line on who explored and who was on the rope was backwards too, with Ann's own name in it.
3. **The explorer's S and L keys stop working after a press at the top of the page.**
   - Input: the explorer presses S, opens "How to play", presses "Got it", and presses L. Pressing "Sound" has the same effect.
   - Right answer: the pattern is "short long", since the buttons still show those keys and nothing covers them.
   - What it did: the pattern stayed "short", with no word of why.

### For the owner to decide
README.md or NOTES.md already names each of these. Each was tried, and could hurt someone.
- **Someone who was removed can still write to the party, through their name.** Ann removed Bo, who became "Ann is a cheat". That then showed on his old message and in the report of a descent that he'd called off. The host can't hide it, and a report lasts as long as the party.
- **The crew can write to the explorer, through a name.** In mid-descent Bo became "It arrived as Hold", and the explorer's list of parties had that at once.
- **The explorer can get round the rope with a second account.** They're sent the invitation even underground. An account that joined by it in mid-descent said "Swing left" in the crew's talk, and saw what arrived.
- **Anyone who has the invitation can cost the party a leg.** A newcomer joined in mid-leg and called it off, which scored 0 stars for good. The host was exploring, so she was refused a new invitation.
- **One of the crew can put off a haul again and again.** With a leave and a rejoin every 12 seconds, a haul was still refused 24 seconds after the signal. A majority can still move the rope.
- **A name can be invisible.** U+200E alone, or U+3164 alone, is accepted, though the ticket says that a name isn't blank.
- **An explorer is refused a new name,** though the ticket makes no exception. The refusal says why, and the rope is safer for it.
- **Accounts can fill the memory.** 840 descents that were begun and called off added about 3 MB. At the hourly limit, that's roughly 10 MB a day for each account.

### Smaller things
- The choice of explorer cuts names short, so Samantha Brown and Samantha Baker are both "Samantha B…", with the same initials. Telling such friends apart was the ticket's aim. The party's list does show them in full.
- In a window 800 or 900 pixels wide, a name of 40 "W"s makes its owner's page scroll sideways. At 800, "Sign out" is past the edge.

## 2027-01-09, a second look, at 1712a18
The code is the same as above, so those findings stand and aren't repeated.

### What was tried
- **The built program in Chromium:** what its sound really plays, a high-contrast theme, plain HTTP under a local network's name, the first screen as the server draws it for each end of the rope, markup and control characters in names and talk, and sorting a logbook of 91 descents.
- **Accounts:** joining twice or with a taken address, a password changed in mid-descent, the explorer signing in over one of the crew's tabs, Back after signing out, and a request from another site.
- **30 expeditions against a separate model,** with random patterns, mistakes, burnt-out lamps and a restart. All 1,678 turns agreed with it, and so did the reports, the stars and the best score. Each cave garbled about as often as it says.
- **In scenes:** typing as a descent begins or ends, a five-minute outage, lost replies, a late change to the code, being removed with the page open, and odd addresses.

None of that lost saved data or gave away a secret. The three bugs are in what people are shown or played.

### Bugs, worst first
1. **With a high-contrast theme, the tugs are invisible.**
   - Input: open camp, and then both ends of the rope, in a browser that forces its colors, as it does under a Windows contrast theme. This was seen in Chromium with `forced-colors: active` emulated: every screen named here in the light theme, and the crew's in the dark one too.
   - Right answer: short and long tugs can be told apart. SPEC.md has the party assign patterns, and the crew pick "from what arrives".
   - What it did: the code board was 16 empty buttons, and the explorer's four slots were blank. The crew had "That isn't in your code. What did they mean?" under an empty space, and only the hints such as "1 tug off" to go by. In the light theme, the chosen explorer's name and the chosen cave were also white on cream.
2. **After a reload, the sound plays the wrong pattern.**
   - Input: Bo has Sound on, and reloads the crew's screen while "long long long short" is waiting. He picks, the rope moves, and "long short short short" arrives. This was Chromium, with its rule that a page makes no sound before a press.
   - Right answer: he hears long, short, short, short, which is what arrived and what his screen shows.
   - What it did: the recorded output was long, long, long, short. That's the turn before's signal, and in this party's code it was exactly Swing left, when the explorer had asked for Lower. Nothing warned him, and the signal after that was right again.
3. **A descent that's called off while a pattern is waiting never reveals that pattern.**
   - Input: Cy sends "short short short short", and it arrives as "long short short short". Before the crew agrees, Ann calls the descent off.
   - Right answer: the report shows what was sent and what arrived, and counts 1 of 1 signals garbled. README.md says to replay the descent "to see what was really sent", NOTES.md that the explorer learns what arrived when it ends, and the dialog that it goes in the logbook "as it stands".
   - What it did: the report said "Signals garbled 0 of 0", and had neither pattern. So a party that gives up over a puzzling signal can't look that one up.

### For the owner to decide
README.md or NOTES.md names both of these, and the first review didn't list them.
- **The explorer can talk to the crew in a second party, with no second account.** While underground in Moles, Cy said "Swing left" in Voles, and Bo had it at once. The explorer can also start a party from underground, with a name such as "Gap is two left".
- **Any member can wipe the talk.** Bo sent 100 messages, and Ann's "If in doubt, hold" was gone for good. Nothing slowed him.

### Smaller things
- If the replies to a send are lost for two minutes, the explorer's next turn begins with the last pattern already filled in and ready to send. The page does say that it may not have been saved.
- A tab's title stays "Your pick!" after that person has picked, while the crew is waiting for someone else.
- An invitation is refused as unknown if it's pasted with a no-break space, a tab or a non-breaking hyphen, or with a full stop after it. NOTES.md says that spaces and hyphens don't matter.
