# The Letters Come Round Again

A word puzzle with a steamroller. Posters for the flower show lie end to end along a street, and each has a word with holes in it. Set one ring of letters on the drum, pull the whistle, and see whether a single drive finishes them all. Real words sprout paper plants, and nonsense comes up as labelled weeds. There are twelve streets, in which the drum grows from six letters to ten and drain covers begin to appear.

It's a web page of HTML and SVG, written in Stet. Stet's pages are experimental, and this one has only been tried in Chromium.

    stet run --watch    # serves the page
    stet test           # needs Node 22.15 or later, and Chromium
    stet prove

## How to play

- Touch a slot on the drum, or any hole, to light up every hole that shares its letter. The kerbstones show which slot meets each square.
- Type a letter, or use the keys on the screen. Left and Right move on, Backspace erases, and the drum's hub clears it.
- Pull the whistle, or press Enter. Pull it again for full steam.
- A poster's clue points to one solution, and there are usually others. Winning with no clues earns first prize, with one or two second, and with more third. The first win settles it.
- The street's nameplate lists the town, and no street is locked. Every real word from a finished drive goes in the seed album. All of this is kept in the browser.

## The rules, and how they're kept

**Proved,** for any road and any drum:

- Letters land exactly where the turning drum puts them. It turns a notch for each letter, hole and drain cover, a hole gets the slot that's then underneath, and a printed letter never changes. A drain cover takes no ink, so it skips a slot. (road.stet)
- The holes that a slot is said to reach are exactly the squares that a new letter in that slot would change. (road.stet)
- A plant only comes from a word that the list accepts, and a weed only from one that it doesn't. After a drive, the street is in bloom if, and only if, the list accepts all of its words, whichever words they are. Cutting the printed road into words, and looking them up, are only tested. (attempt.stet)
- Typing, erasing and clearing can't change the drum during a drive. (attempt.stet)
- Judging a drive never changes a prize that's been won, and otherwise gives one just when the street is in bloom. Which prize it gives, and saving it, are only tested. (progress.stet)

**Checked on every build:** each street in town.stet is solved by the answer that's written beside it, or the build stops. That those are everyday words is a judgement, and town.tests spells them all out.

**Only tested:** what the page draws and how it responds. That includes the lit holes, the drum's turning, typing, clues, the album, reloading, two tabs at once, a phone's screen, and a game played through the whole town. The sounds are run by the tests, but nobody has listened to them.

The word list, site/src/words.txt, has about 7,900 words of three to five letters, with plurals and both British and American spellings. It was written for this game and not taken from a dictionary, so it will lack some rarer words. To add one, put it anywhere in the file in capitals.

## The code, in site/src

| Files | What they have |
|-|-|
| drum, road, street, cursor, attempt, progress, words | The rules, with no vars or views |
| town, botany, layout | The streets, what each word grows into, and the picture's measurements |
| game, sound | The state, the drive and its noises |
| scene, scenery, poster, roller, plant, weed, rosette | The picture |
| app, dial, sheet, keyboard, whistle, notice, directory, album | The page and its controls |

The page uses Stet's look, icons and dialog. It leaves out these parts:

- shortcuts, since nearly every key types a letter and there are no commands to list.
- tabs and menus, since the town's twelve nameplates and rosettes need a dialog's room.
- toasts, since a drive's result should stay until the letters change.
- tooltips, since a finger can't hover. The cost of a clue is a plain `title`, and is also written in the town's list.
- extra/sortable, since letters are typed into fixed slots and never reordered.
