# Reviews

## 2027-01-09, at 7e66695

### What was tried
- **The built server:** a visitor and a stranger, a repeated request, seven of the crew picking at once, four sends at once, a kill in mid-turn, the limits on names, talk and descents, and deleting a party that had 121 descents.
- **The page, in scenes and pictures:** odd names, a late or repeated change of name, an unsaved name across a sign-out, a "Call off" question left open into the next descent, hidden and offline tabs, Back, the keyboard, and widths from 320 to 1280.

None of that lost data, broke a rule of the game, or showed the crew the shaft or a sent pattern. The three bugs are all in what the page shows or hears.

### Bugs, worst first
1. **After one descent, a tab no longer says when it's that person's move.**
   - Input: Ann, Bo and Cy play leg 1 with the party's page open, and Bo's tab is hidden. The leg ends, and the page takes each tab to the report by itself. Those tabs are left alone. From other devices, Ann names Bo and begins leg 2, and later Bo sends a pattern.
   - Right answer: Bo's title becomes "Your signal!", and then Ann's "Your pick!", as in the first descent. NOTES.md says "A party's tab says in its title when it's that person's move, even while it's hidden."
   - What it did: both titles were still "Descent 1" five minutes after each step. The only sign is "Another descent has begun" inside the page, which nobody sees in a hidden tab. So the party waits on a friend who is relying on the title. It's the same after a single descent that was called off.
2. **One person's name can turn the page's sentences, and other people's names, backwards.**
   - Input: Cy explores leg 1, and then changes their name to U+202E (right-to-left override) followed by "Cy". Ann opens camp and the report.
   - Right answer: the name is refused, or else affects only how that name is drawn. The words around it aren't Cy's to change.
   - What it did: camp told Ann ".nrut s'esle enoemos s'ti os ,gel tsal eht derolpxe yC". The report's line on who explored and who was on the rope was backwards too, with Ann's own name in it.
3. **The explorer's S and L keys stop working after a press at the top of the page.**
   - Input: the explorer presses S, opens "How to play", presses "Got it", and presses L. Pressing "Sound" has the same effect.
   - Right answer: the pattern is "short long", since the buttons still show those keys and nothing covers them.
   - What it did: the pattern stayed "short", with no word of why.

### For the owner to decide
README.md or NOTES.md already names each of these. Each was tried, and could hurt someone.
- **Someone who was removed can still write to the party, through their name.** Ann removed Bo, who became "Ann is a cheat". That then showed on his old message and in the report of a descent that he'd called off. The host can't hide it, and a report lasts as long as the party.
- **The crew can write to the explorer, through a name.** In mid-descent Bo became "It arrived as Hold", and the explorer's list of parties had that at once.
- **The explorer can get round the rope with a second account.** They're sent the invitation even underground. An account that joined by it in mid-descent said "Swing left" in the crew's talk, and saw what arrived.
- **Anyone who has the invitation can cost the party a leg.** A newcomer joined in mid-leg and called it off, which scored 0 stars for good. The host was exploring, so she was refused a new invitation.
- **One of the crew can put off a haul again and again.** With a leave and a rejoin every 12 seconds, a haul was still refused 24 seconds after the signal. A majority can still move the rope.
- **A name can be invisible.** U+200E alone, or U+3164 alone, is accepted, though the ticket says that a name isn't blank.
- **An explorer is refused a new name,** though the ticket makes no exception. The refusal says why, and the rope is safer for it.
- **Accounts can fill the memory.** 840 descents that were begun and called off added about 3 MB. At the hourly limit, that's roughly 10 MB a day for each account.

### Smaller things
- The choice of explorer cuts names short, so Samantha Brown and Samantha Baker are both "Samantha B…", with the same initials. Telling such friends apart was the ticket's aim. The party's list does show them in full.
- In a window 800 or 900 pixels wide, a name of 40 "W"s makes its owner's page scroll sideways. At 800, "Sign out" is past the edge.
