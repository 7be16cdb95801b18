# Reviews

## 2027-01-08, of commit 4a81c72

**No bug found.**

### What I tried

All of it was on the built page, in Chromium, with a mouse, keys and touch.

- The six cases of "No prize blooms for coarse words".
- 96 drives in random streets and lanes, with right, wrong and missing letters, clues and reloads. The lit holes, words, plants, notice, album and rosettes all matched a model that I wrote from README.md.
- A separate solver, on every street and lane. Each is won by its answer, no lane by more than 12 drums, and 41 drums in 30 lanes win with a coarse word, as README.md says.
- Double clicks, fast typing on a slowed processor, typing behind a dialog, leaving or reloading during a drive, Back, two tabs, and a dozen odd addresses.
- Damaged and hand-edited saves, a second damaged save after the first, blocked storage, and a save with nearly every lane played and 7,996 packets.
- Ten window sizes from 320 by 568 to 2560 by 1440, dark mode, forced colours, and every stock clue at 360 by 640.

### For the owner to decide

None of these breaks a written rule. The ones that matter most come first.

1. **The notice repeats words far worse than the twelve.** In Vicarage Walk, TSLACBI gets "The word list has no BITCH or ACORT or BIAN", and nothing about language. The same goes for EATARS in Teapot Terrace (TWAT), NNONCA in Gentle Lane 2 (CUNT), HYTDEL in Gentle Lane 22 (SHIT) and KAPPUC in Gentle Lane 80 (FUCK). Should these count as coarse?
2. **Other listed words that a family might mind still get a plant and a packet.** Each of these also wins first prize: SIAKEP in Gentle Lane 434 (PRICK), TSESRI in Gentle Lane 536 (TITS), HRICKS in Gentle Lane 634 (COCK) and HANKMORC in Middling Lane 63 (CHINK). All four have an innocent meaning too.
3. **A coarse word can still win.** BACOOO in Gentle Lane 58 prints BOOB and earns first prize, though the ticket is called "No prize blooms for coarse words". README.md already asks about this. A coarse packet in an older save stays on show in the album, too.
4. **Wins can be lost without a message,** in the two ways that README.md gives and that you've accepted before. I won High Street and killed the browser at once, and the win was gone. When a script started winning drives in two tabs at the same instant, one tab lost its rosette and last packet in 5 tries of 10. Its letters stayed on the drum.
5. **A reload in the town can land in another tab's lane.** Open Potting Lane, open Stiff Lane 42's address in a second tab, and close that tab. Win Potting Lane and reload, and Stiff Lane 42 shows. Nothing is lost. Should "the last street or lane" be the last one played, and not the last one opened?
6. **The empty album promises too much.** Roll \_MOR\_\_ in Potting Lane, which prints MORON. The album is rightly empty, but says "Every real word that you print leaves a packet here", and counts 8,008 such words where 7,996 do.
7. **On a very small phone held sideways, a slot and its holes don't always fit together.** At 568 by 320, slot 3 of Stiff Lane 83 and its lit holes span 357 pixels, so the player has to scroll. That lane fits at 667 by 375.
