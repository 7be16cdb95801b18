# Reviews

## 2027-01-08, of commit 4a81c72

**No bug found.**

### What I tried

All of it was on the built page, in Chromium, with a mouse, keys and touch.

- The six cases of "No prize blooms for coarse words".
- 96 drives in random streets and lanes, with right, wrong and missing letters, clues and reloads. The lit holes, words, plants, notice, album and rosettes all matched a model that I wrote from README.md.
- A separate solver, on every street and lane. Each is won by its answer, no lane by more than 12 drums, and 41 drums in 30 lanes win with a coarse word, as README.md says.
- Double clicks, fast typing on a slowed processor, typing behind a dialog, leaving or reloading during a drive, Back, two tabs, and a dozen odd addresses.
- Damaged and hand-edited saves, a second damaged save after the first, blocked storage, and a save with nearly every lane played and 7,996 packets.
- Ten window sizes from 320 by 568 to 2560 by 1440, dark mode, forced colours, and every stock clue at 360 by 640.

### For the owner to decide

None of these breaks a written rule. The ones that matter most come first.

1. **The notice repeats words far worse than the twelve.** In Vicarage Walk, TSLACBI gets "The word list has no BITCH or ACORT or BIAN", and nothing about language. The same goes for EATARS in Teapot Terrace (TWAT), NNONCA in Gentle Lane 2 (CUNT), HYTDEL in Gentle Lane 22 (SHIT) and KAPPUC in Gentle Lane 80 (FUCK). Should these count as coarse?
2. **Other listed words that a family might mind still get a plant and a packet.** Each of these also wins first prize: SIAKEP in Gentle Lane 434 (PRICK), TSESRI in Gentle Lane 536 (TITS), HRICKS in Gentle Lane 634 (COCK) and HANKMORC in Middling Lane 63 (CHINK). All four have an innocent meaning too.
3. **A coarse word can still win.** BACOOO in Gentle Lane 58 prints BOOB and earns first prize, though the ticket is called "No prize blooms for coarse words". README.md already asks about this. A coarse packet in an older save stays on show in the album, too.
4. **Wins can be lost without a message,** in the two ways that README.md gives and that you've accepted before. I won High Street and killed the browser at once, and the win was gone. When a script started winning drives in two tabs at the same instant, one tab lost its rosette and last packet in 5 tries of 10. Its letters stayed on the drum.
5. **A reload in the town can land in another tab's lane.** Open Potting Lane, open Stiff Lane 42's address in a second tab, and close that tab. Win Potting Lane and reload, and Stiff Lane 42 shows. Nothing is lost. Should "the last street or lane" be the last one played, and not the last one opened?
6. **The empty album promises too much.** Roll \_MOR\_\_ in Potting Lane, which prints MORON. The album is rightly empty, but says "Every real word that you print leaves a packet here", and counts 8,008 such words where 7,996 do.
7. **On a very small phone held sideways, a slot and its holes don't always fit together.** At 568 by 320, slot 3 of Stiff Lane 83 and its lit holes span 357 pixels, so the player has to scroll. That lane fits at 667 by 375.

## 2027-01-08, a second review, of commit def37b4

**Two small bugs found.** Neither loses progress or gets a word or a prize wrong.

### Bugs

1. **The game gives LAB an obscene name.**
   - Input: open Gentle Lane 716, set LSBALL and roll. LAB also fits a poster in 83 other lanes, though none in the town.
   - Right answer: LAB grows a plant whose label is fit for a child. No written rule covers labels, but the ticket wants a game that a family can give to a ten-year-old, and the player typed nothing rude.
   - What it did: the plant is labelled "Labia magnifica", in the street and on its packet, which stays in the album for good.
2. **With the browser's largest text, some letter keys pull the whistle.**
   - Input: set Chromium's font size to 24 pixels, which is "Very large", and the window to 900 by 700. In High Street, click the middle of the P key.
   - Right answer: P goes in slot 1, since README.md says to type "or use the keys on the screen".
   - What it did: the drum stayed empty, and a drive started. The whistle lies over O, P and L there, and over some keys at each width that I tried from 860 to 920. No key was covered with text of 16 or 20 pixels.

### What I tried

I looked where the first review didn't, on the built page in Chromium.

- Text that the game makes up by itself: every listed word's Latin name and every answer's drum, against about 50 rude words. I also looked for gaps in the word list that would cost a win.
- Text of 16, 20 and 24 pixels in 13 window sizes, checking that each control is on top at its own middle.
- The rows of words in all 999 Stiff lanes at 1280 by 800 and all 999 Middling ones at 1024 by 768, which were even. Every Stiff lane also fitted 390 by 800 with the notice for a drum of Ws.
- Storage that fills up during play, which gets a message, and storage that's cleared from another tab. A page that Back restores after later wins, and a tab that's frozen during a drive.
- 442 random actions across two tabs, some during drives. No rosette, packet or clue was lost, and the drums stayed in step.
- Playing by the keyboard alone, a held Enter, typing once a focused button has gone or been disabled, and what lies under a second tap on a street, a clue, the whistle or "Next street".
- That muting starts no tones and outlasts a reload. I didn't listen to the sound, or try another browser, a real phone or a screen reader.

### For the owner to decide

The first review's seven points are still open. These are new.

1. **Three lanes' own answers spell something offensive on the drum,** which a phone shows as a line of letters. They're WOGDONIE in Middling Lane 673, STTWOGTA in Middling Lane 741 and FANNYHANCH in Stiff Lane 614. The first two have a racial slur, and so does every drum that wins lane 673. Mending them would need an exception to the rule that a lane never changes.
2. **A missing word can refuse a fair win.** NETAMA in Gentle Lane 552 prints MAZE, TACK, BET, SMILE and NANA, and gets "The word list has no NANA", though it has GRAN and PAPA. CAVER, AFORE, NAANS and HEBE are missing too, and my solver finds a lane that each would win. README.md allows for "rarer words".
3. **A slow double tap in the town's list can spend a clue.** At 360 by 640, tap the middle of Teapot Terrace twice, about half a second apart. The second tap opens poster 2's clue, so first prize is gone for good. A quick double tap does no harm.
4. **The list's Close button is out of sight while a lane is open.** At 390 by 800, the list opens with Close about 800 pixels above the screen, and only a 12-pixel margin at each side to tap instead. Should Close stay in view?
5. **A paused drive can wipe a newer one's plants.** Start PEXBAR in High Street, and freeze that tab during the drive. Win with PEYBAR in a second tab, and go back to the first. Once its drive ends, POPPY's plant has gone in both tabs, and the notice asks for the whistle again. The rosette and packets stay.
