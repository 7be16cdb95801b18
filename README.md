# The Letters Come Round Again

A word puzzle with a steamroller. Posters for the flower show lie end to end along a street, and each has a word with holes in it. Set one ring of letters on the drum, pull the whistle, and see whether a single drive finishes them all. Real words sprout paper plants, while nonsense and coarse words come up as labelled weeds. There are twelve streets, in which the drum grows from six letters to ten and drain covers begin to appear, and 2,997 country lanes beyond them.

It's a web page of HTML and SVG, written in Stet. Stet's pages are experimental, and this one has only been tried in Chromium.

    stet run --watch          # serves the page
    stet test                 # needs Node 22.15 or later, and Chromium
    stet test --scripts       # also reads the lit holes' pixels, and tries large text
    stet prove
    slow/every_lane.sh        # measures every lane on both phones, in about 13 minutes
    slow/every_text_size.sh   # tries each size of text from 17 to 24 pixels, in about 6 minutes

## How to play

- Touch a slot on the drum, or any hole, to light up every hole that shares its letter. A lit hole is filled with its slot's colour and has a dark arrow over it, and in the picture it has a frame too. The kerbstones show which slot meets each square. A drain cover is a square that uses up one slot.
- Type a letter, or use the keys on the screen. Left and Right move on, Backspace erases, and Clear empties the drum, with no undo.
- Pull the whistle, or press Enter. Pull it again for full steam. The notice then names each weed that has all its letters, in street order, and asks for a full drum if a slot is empty.
- 44 words are coarse. Twelve are in the word list: BOOB, BOOBS, DAMN, DAMNS, FART, FARTS, MORON, PIMP, PIMPS, SEXY, SHAG and SHAGS. The rest stay out of it: ARSE, BITCH, COON, CRAP, CUNT, FUCK, GOOK, PAKI, PISS, PORN, SHIT, SLUT, TURD, TWAT, WANK, WHORE and WOG, and each of these that has three or four letters, with an S on the end.
- No list catches everything, and this one is fixed. Other words are treated as before, however rude: a listed one, such as PRICK or COCK, is a plant, and any other is a weed that's named after it. Only a poster's whole word is judged, so that goes for a coarse word with another letter or an empty hole beside it, too.
- A poster whose word is coarse still shows what was printed. It comes up as a weed labelled "Common Blushwort", and leaves no packet, though a packet from an older save stays. The notice doesn't name it. Once the drive is over, and for as long as such a weed is up, the notice says "Mind your language, please." once, after "Weeds!" and any names.
- A drum whose words are all listed wins, even if one is coarse. The notice then goes on to say that the lane "is won all the same". 41 drums, in 30 lanes, win like that, such as BACOOO in Gentle Lane 58, and none in the town. A coarse word that isn't listed never helps to win.
- A plant's Latin name is made from its word, as in "Poppia", and isn't saved. LAB's is "Labradoria magnifica", since the usual ending would make it obscene.
- On an upright phone the drum is a strip of slots, and Clear is beside the whistle. At the ordinary text size, and with no clues open, a whole street fits 390 by 800, and all but its picture fits 360 by 640. The whistle brings the picture into view. Slots, holes and keys take a touch over at least 24 pixels each way, which for a hole in the picture is a little more than its outline.
- Text that's larger than the ordinary 16 pixels gets a narrower window's layout, and the page may then scroll up and down.
- Where a wide window needs two rows for the words, they're shared evenly.
- A poster's clue points to one solution, and every street in the town has at least one other. Winning with no clues earns first prize, with one or two second, and with more third. The first win settles it.
- The street's nameplate lists the town, and no street is locked. Every plant goes in the seed album as it comes up, and a street is won as soon as a listed word has come up on every poster. All of this is kept in the browser, whose tabs share each street's drum.
- The empty album says how many packets there are to collect, which is the number of listed words that aren't coarse.
- If the saved progress can't be read, even for one bad field, the game starts afresh and says so above the picture, until the player dismisses that or leaves the page. The next save keeps the old text under "progress.unread". Until then, each visit shows the message again. A page that's already open keeps the progress that it has, so it shows no message.
- Progress may not outlast a browser's crash, which can lose the last minute of saves. If two tabs save in the same instant, one of those saves may be lost.

## Country lanes

Beyond the town are three grades of lane, each numbered from 1 to 999. None is locked, and they play just as the streets do.

| Grade | Slots | Posters | Drain covers |
|-|-|-|-|
| Gentle | 6 | 4 or 5 | none |
| Middling | 8 | 5 or 6 | 1 |
| Stiff | 10 | 7 | 2 or 3 |

- A lane's answer is made of different words from a stock of everyday ones, each with its own clue. No two lanes have the same set of words, and each grade's first 50 use at least 150. Any listed word still counts, and at most 20 drums win a lane.
- Each poster has two or three holes and a printed letter, and shares a slot with another poster. A drain cover lies alone between two posters. Every slot reaches a hole, and at most two reach only one.
- The town's list shows how many lanes of each grade are won, offers the lowest that isn't, and takes a number. That's digits only, though spaces round them and zeros before them are ignored. Anything else gets a sentence about 1 to 999.
- While a lane is open, the list opens at the lanes' section, with the focus on its heading. In the town, it opens at the top.
- The list's header, with Close, stays in view wherever the list is scrolled to, and the focus never moves to anything underneath it. The album's does the same.
- The list also offers every unfinished lane, by grade and then number. That's one that isn't won, and has a letter set or a clue read.
- "Next lane" opens the next of the same grade that isn't won, going round from 999 to 1, or the notice says that there's none. "Best in show" has a button for the lanes.
- An open lane's address names it, as in `/?lane=stiff-42`, and carries nothing else. In the town the address is plain, and the plain address resumes the last street or lane. So does the address of a lane that doesn't exist, with a message that lasts until it's dismissed or the player moves on. Moving about adds nothing to the browser's history.
- Each lane keeps its own drum, clues and rosette, and shares the album. Lanes never count towards the town's twelve or "Best in show", and "Next street" stays in the town.

## The rules, and how they're kept

**These must always hold:**

- Touching a slot visibly marks every hole that it will reach, and no other, on any screen.
- A save that could once be read keeps all its letters, clues, rosettes and packets.
- A drum that could once win a street still wins it, so words are only ever added to the list.
- Neither the notice nor a weed's label ever repeats a coarse word.
- With text of 16 to 24 pixels, in a window at least 360 wide, every key types its own letter, and no key, slot, hole or button on the bench covers another.
- Every word that isn't coarse comes up as a plant if it's listed, and as a weed if it isn't.
- Every lane is won by the everyday words that its clues point to.
- A grade and number always give the same posters, drain covers and answer, for everyone, whatever they've played and whatever words the game learns later.
- A save from before the lanes keeps all its letters, clues, rosettes and packets, and playing one street or lane never changes another.

**Proved,** for any street or lane, any drum that fits it, and any saved progress. Here a "listed" word is one in the game's word list, and "coarse" means that a poster's whole word is one of the 44 above.

The drum and the posters (road.stet, street.stet, drum.stet):

- Letters land exactly where the turning drum puts them. It turns a notch for each printed letter, hole and drain cover, and a hole gets the slot that's then underneath. A printed letter never changes, and a drain cover takes no ink.
- The posters lie end to end, in order, with only drain covers between them. Every hole and printed letter is on exactly one poster, and no drain cover is on any.
- A poster's word is exactly the letters on its own squares, with a blank for an empty slot.
- A new letter in a slot changes every hole that the slot is said to reach, and the words that those holes are in. It changes no other square or word.
- A drum that's written as text, as it is for a save, reads back with every letter in its own slot.

Setting letters and driving (attempt.stet, botany.stet):

- A typed letter goes in the chosen slot and no other, and one that's typed at a hole lands in that hole. Erasing empties one slot, and clearing empties them all. None of these changes the drum during a drive.
- The steamroller starts before the first square, and doesn't park before the road's end.
- During a drive, a hole is inked just when the drum has reached it, and a plant or weed comes up just when the drum has reached its poster's last letter. Afterwards, a poster shows its ink and its plant or weed whenever its word is the one that was last printed there.
- A listed word that isn't coarse comes up as a plant. Anything else comes up as a weed.
- After a drive, the street is in bloom if, and only if, all of its words are listed, coarse ones included. The right letters aren't enough until they've been printed.
- The notice is given exactly the weeds that are up, have all their letters and aren't coarse. It's also told whether a coarse weed is up.
- A coarse word's weed is given the name "Common Blushwort". Any other weed's name begins with its word.

Packets and rosettes (harvest.stet, progress.stet, lane_progress.stet):

- Whenever the game takes stock of a street, even during a drive, every plant that's up gets a packet, and nothing else does. The street is won if a listed word has come up on every poster, and not before.
- A street's first win earns first prize with no clues, second with one or two, and third with more. Asking for a clue again doesn't count it again.
- Recording a drive, a clue or the drum's letters leaves every other street as it was. It never takes away or swaps a rosette, and never loses or moves a packet. A new packet is always for a listed word that isn't coarse and has no packet yet.
- A grade's count of wins is the number of its lanes that have a rosette.
- The lane that the list offers is the grade's lowest that isn't won. "Next lane" is the next one that isn't won, going round from 999 to 1. There's none just when all 999 are won.
- A grade's unfinished lanes are exactly those that aren't won and have a letter or a clue, lowest first.

**Where the proofs stop.** They're about the game's rules, and not about the page that shows them or the browser that stores them. Most don't rule out a panic, which is the page stopping with an error. These jobs are only tested:

- Drawing what the rules say, including the lit holes, the weeds' labels, and the notice's wording and the order of its names.
- Passing clicks and keys to the rules, moving the cursor, and choosing which letter to erase.
- Running a drive to its end, and taking stock whenever something comes up. Every page test checks, after each event, that the plants on show have their packets and their rosette. (game.stet)
- Counting the town's wins, choosing "Next street", saying "Best in show", and putting the grades in order.
- Turning the words and clues in town.stet, lanes/ and stock.txt into those particular squares and posters.
- Reading the word list, and looking a word up in it.
- Which words are coarse. The 44 are written out again, and every listed word is tried, of which just those twelve don't grow. (words.tests)
- Giving each street and lane a name of its own, which its progress is saved under. All the names are tried. (lane.tests)
- Reading a lane's address or number, and keeping the address in step.
- Saving the progress, reading it back, and keeping two tabs in step. So a rosette or packet can still be lost to a browser's crash, or to two tabs saving in the same instant. A save that can be read is trusted, so a word stays in the album even if it later leaves the list.

**Checked on every build:** each street in town.stet is solved by the answer that's written beside it, or the build stops. That those are everyday words is a judgement, and town.tests spells them all out.

**Tested in all 2,997 lanes:** each is won by the words that its clues point to, and keeps each rule of a fair puzzle above, with its winning drums counted by the test's own solver. A digest of each grade fails if any lane's posters, drain covers or answer change. Every winning drum that prints a coarse word, in a lane or the town, is found, and has to win with no packet for that word. (country.tests) The stock is tested for its size, for plurals, and for clues that are shared or contain their word. (stock.tests) That its words suit a ten-year-old, and that each clue points to its word, are judgements.

**Only tested:** what the page draws and how it responds.

- In all twelve streets, the tests read back every slot's lit holes and arrows, the pencilled letters, and where the posters and drain covers are drawn. They're compared with the streets as they're written out in plans.tests, where a new street needs a line. (scene.tests)
- In the last street, screenshots of a wide window and of a phone are compared in grey, before and after a drive. Each hole that's in view must change its fill and gain a mark just when it's lit, on the sheet and in the picture. Stet's tests can't read a screenshot, so site/read_screenshots.mjs does that for them. (marks.tests, run by test/marks.sh)
- All twelve streets are measured at 390 by 800 and 360 by 640, and their rows of words are counted in three wide windows. That's with the fonts of the machine that runs the tests. (phone.tests, sheet.tests)
- Seven lanes, among them the longest and the widest, are measured on both phones, with the longest messages. (lane_phone.tests) slow/every_lane.sh measures them all, and the gate doesn't run it.
- Coarse weeds, their notices and the album are read back in the town and in lanes, and with an older save that has a coarse packet. Each of the 44 is printed in a lane, and the whole page is searched for it. (coarse.tests) The longest of those notices that a search found are measured on both phones. (lane_phone.tests)
- Every listed word's Latin name is checked, as whole words, against the coarse words and a short list of obscene ones. (botany.tests) LAB's is read back in the street and the album, and from an older save. (album.tests)
- The empty album's number is compared with the packets that printing the whole list leaves. (album.tests)
- The lanes' list, where it opens, addresses, "Next lane" and "Best in show" are read back, as are a save from before the lanes, three tabs at once, and a list of 2,997 unfinished lanes with no network. (place.tests, lane_list.tests, lane_progress.tests) No test times a lane's opening. By hand, on a busy machine, the page loaded one in under 0.7 seconds and moved to another in under 0.2, even with every lane played, which is a save of 470 KB.
- Every key is clicked in five windows, in a street and a lane. Three streets' benches are measured at every 30 pixels of width from 360 to 1440, upright and sideways, for anything that's covered or off the side. (bench.tests) test/large_text.sh repeats the clicks and one bench with text of 24 pixels. slow/every_text_size.sh repeats it all at each size from 17 to 24, with the dialogs' tests at 20 and 24, and the gate doesn't run it.
- The list and the album are scrolled, and gone through with Tab and Shift+Tab, in four windows. Close and whatever has the focus must stay in view. (dialogs.tests)
- The turning of the steamroller's drum and of the dial is measured on the screen at every square of five streets, which have drums of each size and up to three drain covers. (roller.tests)
- The whole town is won twice, first with its own answers, and then with a different drum in every street. (directory.tests)
- Other tests cover typing, clues, rosettes, the album, the weeds that the notice names, reloading, damaged saves, the focus, two tabs at once, a street that scrolls and a phone's screen either way round. Each slot's colour in style.css is tested for a contrast of 4.5:1 on white. The sounds are run, but nobody has listened to them.

The word list, site/src/words.txt, has about 8,000 words of three to five letters, with plurals and both British and American spellings. It was written for this game and not taken from a dictionary, so it will lack some rarer words. To add one, put it anywhere in the file in capitals. The coarse words are named in words.stet. Twelve have to stay in the list, and the rest out of it.

The lanes are in site/src/lanes, a line each, and ship with the page. **Never edit, reorder or remake them,** whatever an answer happens to spell along the drum, since saves and links depend on them. tools/lane_maker found them, and is kept for the record and for any new grade. None had more than 12 winning drums, which leaves the word list room to grow before country.tests finds one with over 20. The stock, site/src/stock.txt, has 676 words. A clue can be reworded, but a word that a lane uses has to stay.

## The code, in site/src

| Files | What they have |
|-|-|
| drum, road, street, cursor, attempt, progress, harvest, words, lane, place, lane_progress | The rules, with no vars or views |
| town, country, stock, botany, layout | The streets, the lanes and their words, what each word grows into, and the picture's measurements |
| game, sound | The state, the drive and its noises |
| scene, scenery, poster, roller, plant, weed, rosette | The picture |
| app, dial, sheet, keyboard, whistle, notice, directory, lane_list, album | The page and its controls |

The page uses Stet's look, icons and dialog. It leaves out these parts:

- shortcuts, since nearly every key types a letter and there are no commands to list.
- tabs and menus, since the town's twelve nameplates and rosettes need a dialog's room.
- toasts, since a drive's result should stay until the letters change. The messages about a lost save and a lane that doesn't exist could be lasting toasts, but on a phone those would cover the keys, the holes or the town's list.
- tooltips, since a finger can't hover. The cost of a clue is a plain `title`, and is also written in the town's list.
- combobox, since a lane's number is typed whole, and anything else has to get a sentence.
- extra/data_table, since the unfinished lanes are a plain row of buttons in a fixed order.
- extra/sortable, since letters are typed into fixed slots and never reordered.
