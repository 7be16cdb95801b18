# The Letters Come Round Again

This is a word puzzle with a steamroller. Posters for the flower show lie end to end along a street, and each has a word with holes in it. You set one ring of letters on the steamroller's drum, and a single drive has to finish every word. The drum keeps turning, so each letter lands again a full turn later, perhaps in another word.

The town has twelve streets, and there are 2,997 country lanes beyond it. The game is a web page of HTML and SVG, written in Stet.

## Your first street

You need Stet, and Node 22.15 or later. Run this in the project's folder, and open http://127.0.0.1:8080.

    stet run

The game starts in High Street, whose drum has six slots. Here are its four posters, with the slot that meets each hole.

    _ _ A S    P O _ P _    _ _ S I L    P E _ _
    1 2            1   3    4 5              5 6

1. Type `P`. It goes in slot 1, and is pencilled into both the first word and the second.
2. Type `EYBAR` to fill the other five slots. The posters now read PEAS, POPPY, BASIL and PEAR.
3. Press Enter to pull the whistle. The steamroller prints the words, a paper plant comes up on each, and the notice says "High Street is in full bloom!"

You've won first prize, and "Next street" takes you on. If you get stuck there, press "Clue" under a word, though that costs you first prize.

## The rules

A rule in **bold** must always hold, whatever else changes.

### The drum

- The drum turns a notch for each printed letter, hole and drain cover, and a hole gets the letter in the slot that's then underneath, if there is one. Nothing else takes ink. The kerbstones show which slot meets each square. Along the town, the drum grows from six slots to ten, and drain covers begin to appear.
- **Touching a slot visibly marks every hole that it will reach, and no other, on any screen.** Touching a hole does the same for its slot. A lit hole has its slot's colour and a dark arrow, and in the picture a frame too.
- You type a letter, or use the keys on the screen. Left and Right move on, Backspace or Delete erases, and Clear empties the drum, with no undo. The letters can't change during a drive.
- The whistle or Enter starts a drive, and a second pull gives full steam.

### Plants and weeds

- A word is *listed* if it's among the game's 8,000 or so, which have three to five letters, and include plurals and both British and American spellings. The page calls it a real word.
- **Every word that isn't coarse comes up as a plant if it's listed, and as a weed if it isn't.** Each hole is inked as the drum reaches it, and the plant or weed comes up at the poster's last letter. They show whenever the poster's word is the one that was last printed there.
- A plant's Latin name is made from its word, as in "Poppia", and isn't saved. LAB's is "Labradoria magnifica", since the usual ending would make it obscene. A weed's label is made from its word too.
- After a drive, the notice names each weed that has all its letters, in street order, and asks for a full drum if a slot is empty.
- Each plant leaves a packet in the seed album as it comes up, unless it has one already. The empty album says how many there are to collect, which is the number of listed words that aren't coarse.

### Clues and winning

- A drum *solves* a street if all its words are listed. The street is *won*, for good, as soon as those words have all come up. It's *in bloom* from the end of that drive until a word changes, though the town's list uses that phrase for any street that's won.
- A poster's clue points to one solution, and every street in the town has at least one other.
- A win with no clues earns first prize, with one or two second, and with more third. The first win settles the rosette.
- **A drum that could once win a street still wins it,** so words are only ever added to the list.
- The street's nameplate opens the town's list, and no street or lane is locked. "Next street" opens the next in the town that isn't won, and winning all twelve is "Best in show", which has a button for the lanes.

### Country lanes

There are three grades of lane, each numbered from 1 to 999. They play just as the streets do, and share the album, but never count towards the town's twelve.

| Grade | Slots | Posters | Drain covers |
|-|-|-|-|
| Gentle | 6 | 4 or 5 | none |
| Middling | 8 | 5 or 6 | 1 |
| Stiff | 10 | 7 | 2 or 3 |

- **A grade and number always give the same posters, drain covers and answer,** for everyone, whatever they've played and whatever words the game learns later.
- **Every lane is won by the everyday words that its clues point to.** They're different words from a stock of 676. No two lanes have the same set, and each grade's first 50 use at least 150 words. Any listed word still counts, and at most 20 drums win a lane.
- Each stock word has its own clue, which doesn't contain it, and none is another's plural.
- Each poster has two or three holes and a printed letter, and shares a slot with another poster. A drain cover lies alone between two posters. Every slot reaches a hole, and at most two reach only one.
- "Next lane" opens the next of the same grade that isn't won, going round from 999 to 1, or the notice says that there's none.
- The town's list shows how many lanes of each grade are won, and offers the lowest that isn't. It also offers, by grade and then number, every lane that isn't won and has a letter set or a clue read.
- The list takes a lane's number in digits, and ignores spaces round them and zeros before them. Anything else gets a sentence about 1 to 999.
- While a lane is open, the list opens at the lanes' section, with the focus on its heading. In the town, it opens at the top.

### Addresses

- An open lane's address names it, as in `/?lane=stiff-42`, and carries nothing else. In the town the address is plain. Moving about adds nothing to the browser's history.
- The plain address resumes the last street or lane. So does the address of a lane that doesn't exist, with a message that lasts until it's dismissed or the player moves on.

### Saving

- The browser keeps the album, and each street's or lane's own drum, clues and rosette. Its tabs share them. **Playing one street or lane never changes another.**
- **A save that could once be read, however old, keeps all its letters, clues, rosettes and packets.** That includes a packet whose word is coarse or isn't listed.
- If the save can't be read, even for one bad field, the game starts afresh. It says so above the picture, until the player dismisses that or leaves the page. The next save keeps the old text under "progress.unread", and until then each visit shows the message again. A page that's already open keeps the progress that it has, and shows no message.

### Screens

- On an upright phone the drum is a strip of slots, and Clear is beside the whistle. With ordinary text and no clues open, a whole street fits 390 by 800, and all but its picture fits 360 by 640. The whistle brings the picture into view.
- Slots, holes and keys take a touch over at least 24 pixels each way, which for a hole in the picture is a little more than its outline.
- Each slot's colour has a contrast of at least 4.5:1 on white.
- Where a wide window needs two rows for the words, they're shared evenly.
- Text that's larger than the ordinary 16 pixels gets a narrower window's layout, and the page may then scroll up and down. **With text of 16 to 24 pixels, in a window at least 360 wide, every key types its own letter, and no key, slot, hole or button on the bench covers another.**
- In the town's list and the album, the header with Close stays in view, and the focus never moves to anything underneath it.

### Coarse words

- A fixed set of 44 words is coarse. Twelve are listed, and stay so: BOOB, BOOBS, DAMN, DAMNS, FART, FARTS, MORON, PIMP, PIMPS, SEXY, SHAG and SHAGS. The rest stay out of the list, so they never help to win: ARSE, BITCH, COON, CRAP, CUNT, FUCK, GOOK, PAKI, PISS, PORN, SHIT, SLUT, TURD, TWAT, WANK, WHORE and WOG, and each of these seventeen that has three or four letters, with an S on the end.
- Only a poster's whole word is judged, so one with another letter or an empty hole beside it isn't coarse. Any word outside the 44, such as SEXYS, is an ordinary one, however rude.
- A coarse word shows on its poster, but comes up as a weed labelled "Common Blushwort", and leaves no packet. **Neither the notice nor a weed's label ever repeats a coarse word.**
- Once the drive is over, and for as long as such a weed is up, the notice says "Mind your language, please." once, after "Weeds!" and any names.
- A listed coarse word still helps to win, and the notice then adds that the lane "is won all the same". 41 drums in 30 lanes win like that, such as BACOOO in Gentle Lane 58, and none in the town.

## Known limits

- A slow second tap on a street in the town's list can land on a clue, and spend it.
- A drive that's paused in one tab can, when it ends, take down a plant that another tab grew later. The rosette and packets stay.
- A reload in the town can land in a lane that another tab has opened since.
- At 568 by 320, a slot and its lit holes don't always fit on the screen together.
- A browser's crash can lose the last minute of saves. If two tabs save in the same instant, one of those saves may be lost.
- The word list was written for this game, and lacks some rarer words.
- Stet's pages are experimental, and this one has only been tried in Chromium.

## What is proved

These hold for any street or lane, any drum that fits it, and any saved progress.

- **The posters** lie end to end, in order, with only drain covers between them. Each one's word is exactly the letters on its own squares.
- **Letters land** exactly where the turning drum puts them. A new letter in a slot changes every hole that the slot is said to reach, and those holes' words, and nothing else.
- **Typing** fills the chosen slot or hole, erasing empties one slot, and clearing empties them all. None of these works during a drive. A drum that's written as text reads back the same.
- **A drive** starts before the first square, and doesn't park before the road's end. The ink, plants and weeds that the page is given are just those that are due, and a word is a plant just when it's listed and isn't coarse. After a drive, the street is in bloom just when all its printed words are listed.
- **The notice is given** exactly the weeds that are up, have all their letters and aren't coarse, and is told whether a coarse one is up. A coarse word's weed is named "Common Blushwort", and any other weed's name begins with its word.
- **When the game records what has come up,** every plant gets a packet, and nothing else does. The street is won if a listed word is up on every poster, and not before. Its prize goes by the clues, each counted once.
- **Recording** a drive, a clue or the drum's letters changes no other street. It never takes away or swaps a rosette, and never loses, moves or repeats a packet.
- **For each grade of lane,** the count of wins, the lowest to win, the next to win and the unfinished lanes are as the rules say.

The proofs are about the game's rules, and not about the page that shows them or the browser that stores them. Most don't rule out a panic, which is the page stopping with an error. That each street in the town is solved by its own answer is checked on every build.

## What is only tested

- **The page:** all that it draws and says, passing clicks and keys to the rules, moving the cursor, and running a drive to its end. Every page test also checks, after each event, that the plants on show have their packets and their rosette.
- **The town:** counting its wins, "Next street" and "Best in show".
- **Saving:** writing the progress, reading it back, damaged saves, keeping tabs in step, and giving each street and lane a name of its own to be saved under.
- **Addresses,** and the lane numbers that are typed.
- **The words:** looking one up, which are coarse, and that no listed word's Latin name is coarse or on a short list of obscene ones.
- **The streets and lanes:** turning their written forms into squares and posters. All 2,997 lanes are held to the rules for a lane, and to a digest that fails if any changes.
- **The layout,** with the fonts of the machine that runs the tests. The gate measures every street and the hardest lanes on both phones, and tries text of 16 and 24 pixels. The scripts in slow/ do the other lanes and sizes.

That the answers are everyday words which suit a ten-year-old, and that each clue points to its word, are judgements. No test times the page. The sounds are run, but nobody has listened to them.

## Working on it

    stet run --watch          # serves the page, and follows your changes
    stet prove
    stet test --scripts       # needs Chromium, and also runs the scripts in test/
    slow/every_lane.sh        # measures every lane on both phones, in about 13 minutes
    slow/every_text_size.sh   # tries text of 17 to 24 pixels, in about 6 minutes

| Files in site/src | What they have |
|-|-|
| drum, road, street, cursor, attempt, words, progress, harvest, lane, place, town_progress, lane_progress | The rules, with no vars or views |
| town, country, stock, botany, layout | The streets, the lanes and their words, what each word grows into, and the picture's measurements |
| game, save, address, highlight, drive, sound | The page's state |
| player | The moves that the views make |
| scene, scenery, poster, roller, plant, weed, rosette | The picture |
| app, dial, sheet, keyboard, whistle, notice, dialogs, directory, lane_list, album | The page and its controls |

A .tests file is named for the file or the subject that it tests, and shared steps are in helpers.tests. plans.tests, solver.tests and coarse_list.tests work things out for themselves, as the claims do, so don't merge them with the code that they check. The four layouts are explained at the top of site/style.css.

- To add a word, put it anywhere in words.txt in capitals. The coarse ones are named in words.stet.
- A new street goes in town.stet, and needs a line in plans.tests.
- **Never edit, reorder or remake the lanes** in site/src/lanes, whatever an answer happens to spell along the drum, since saves and links depend on them. tools/lane_maker found them, and is kept for the record and for any new grade. None had more than 12 winning drums, which leaves the word list room to grow.
- A clue in stock.txt can be reworded, but a word that a lane uses has to stay.

The page uses Stet's look, icons and dialog. It leaves out these parts:

- shortcuts, since nearly every key types a letter.
- tabs and menus, since the town's twelve nameplates need a dialog's room.
- toasts, since a drive's result should stay, and on a phone a lasting one would cover the keys or holes.
- tooltips, since a finger can't hover. A clue's cost is a plain `title`, and is also in the town's list.
- combobox, since a lane's number is typed whole.
- extra/data_table and extra/sortable, since the unfinished lanes and the slots have a fixed order.
