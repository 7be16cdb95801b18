AAH ABS ACE ACT ADD ADO ADS ADZ AFT AGE AGO AHA AID AIL AIM AIR ALB ALE ALL ALP ALT AMP AND ANT ANY APE
APP APT ARC ARE ARK ARM ART ASH ASK ASP ASS ATE AUK AWE AWL AXE AYE
BAA BAD BAG BAH BAM BAN BAP BAR BAT BAY BED BEE BEG BET BEY BIB BID BIG BIN BIO BIT BIZ BOA BOB BOD
BOG BOO BOP BOT BOW BOX BOY BRA BRO BRR BUB BUD BUG BUM BUN BUR BUS BUT BUY BYE
CAB CAD CAM CAN CAP CAR CAT CAW CAY CHI CIG COB COD COG COL CON COO COP COS COT COW COX COY CRY CUB
CUD CUE CUP CUR CUT
DAB DAD DAL DAM DAY DEB DEF DEN DEW DIB DID DIE DIG DIM DIN DIP DIS DOC DOE DOG DOH DON DOS DOT DRY
DUB DUD DUE DUG DUH DUN DUO DYE
EAR EAT EBB EEK EEL EFT EGG EGO EKE ELF ELK ELL ELM EMS EMU END ENS EON ERA ERE ERG ERR ETA EVE EWE
EYE
FAB FAD FAN FAR FAT FAX FAY FED FEE FEN FEW FEY FEZ FIB FIE FIG FIN FIR FIT FIX FLU FLY FOB FOE FOG
FOP FOR FOX FRO FRY FUG FUN FUR
GAB GAD GAG GAL GAP GAR GAS GAY GEE GEL GEM GEN GET GIG GIN GIT GNU GOB GOD GOO GOT GUM GUN GUT GUV
GUY GYM
HAD HAG HAH HAM HAP HAS HAT HAW HAY HEM HEN HEP HER HEW HEX HEY HIC HID HIE HIM HIP HIS HIT HMM HOB
HOD HOE HOG HOP HOT HOW HUB HUE HUG HUH HUM HUT
ICE ICK ICY ILK ILL IMP INK INN ION IRE IRK ITS IVY
JAB JAG JAM JAR JAW JAY JET JIB JIG JOB JOG JOT JOY JUG JUS JUT
KEG KEN KEY KID KIN KIP KIT KOI
LAB LAD LAG LAM LAP LAV LAW LAX LAY LEA LED LEE LEG LEI LET LEY LID LIE LIP LIT LOB LOG LOO LOP LOT
LOW LOX LUG LUX LYE
MAC MAD MAG MAN MAP MAR MAT MAW MAX MAY MED MEH MEN MET MEW MIC MID MIL MIX MOA MOB MOD MOM MOO MOP
MOW MUD MUG MUM
NAB NAG NAH NAN NAP NAY NEE NET NEW NIB NIL NIP NIT NIX NOD NOR NOT NOW NTH NUB NUN NUT
OAF OAK OAR OAT ODD ODE OFF OFT OHM OHO OIK OIL OLD OLE ONE OOH OPS OPT ORB ORC ORE OUR OUT OVA OWE
OWL OWN OWT
PAD PAH PAL PAN PAP PAR PAS PAT PAW PAX PAY PEA PEC PEE PEG PEN PEP PER PET PEW PHI PHO PIC PIE PIG
PIN PIP PIT PIX PLY POD POI POO POP POT POW POX PRO PRY PSI PUB PUG PUN PUP PUS PUT
QUA
RAD RAG RAH RAJ RAM RAN RAP RAT RAW RAY RED REF REP REV RHO RIB RID RIG RIM RIP ROB ROC ROD ROE ROO
ROT ROW RUB RUE RUG RUM RUN RUT RYE
SAC SAD SAG SAP SAT SAW SAX SAY SEA SEE SET SEW SEX SHE SHY SIC SIM SIN SIP SIR SIS SIT SIX SKA SKI
SKY SLY SOB SOD SOL SON SOP SOT SOU SOW SOX SOY SPA SPY STY SUB SUE SUM SUN SUP
TAB TAD TAG TAM TAN TAP TAR TAT TAU TAX TEA TEE TEN THE THY TIC TIE TIN TIP TIS TIT TOE TOG TOM TON
TOO TOP TOR TOT TOW TOY TRY TSK TUB TUG TUN TUP TUT TUX TWO
UGH UKE UMP UNI UPS URN USE UTE
VAC VAN VAT VEE VEG VET VEX VIA VID VIE VIM VOW
WAD WAG WAN WAR WAS WAX WAY WEB WED WEE WET WHO WHY WIG WIN WIT WIZ WOE WOK WON WOO WOT WOW WRY
YAH YAK YAM YAP YAW YAY YEA YEN YEP YES YET YEW YIN YIP YOB YON YOU YUM YUP
ZAG ZAP ZED ZEE ZEN ZIG ZIP ZIT ZOO

ABED ABET ABLE ABLY ABUT ACED ACER ACES ACHE ACHY ACID ACME ACNE ACRE ACTS ADDS ADZE AEON AFAR AFRO
AGAR AGED AGES AGOG AGUE AHEM AHOY AIDE AIDS AILS AIMS AIRS AIRY AJAR AKIN ALAS ALBS ALES ALLY ALMS
ALOE ALPS ALSO ALTO ALUM AMEN AMID AMOK AMPS ANEW ANKH ANON ANTE ANTI ANTS APED APES APEX APPS APSE
AQUA ARCH ARCS AREA ARIA ARID ARKS ARMS ARMY ARTS ARTY ARUM ASHY ASKS ASPS ATOM ATOP AUKS AUNT AURA
AUTO AVER AVID AVOW AWAY AWED AWES AWLS AWRY AXED AXES AXIS AXLE AXON AYES
BAAS BABA BABE BABY BACK BADE BAGS BAHT BAIL BAIT BAKE BALD BALE BALK BALL BALM BAND BANE BANG BANK
BANS BAPS BARB BARD BARE BARF BARK BARN BARS BASE BASH BASK BASS BAST BATE BATH BATS BAUD BAWD BAWL
BAYS BEAD BEAK BEAM BEAN BEAR BEAT BEAU BECK BEDS BEEF BEEN BEEP BEER BEES BEET BEGS BELL BELT BEND
BENT BERG BERK BERM BEST BETA BETS BEVY BIAS BIBS BIDE BIDS BIER BIFF BIKE BILE BILK BILL BIND BINS
BIOS BIRD BIRO BITE BITS BLAB BLAG BLAH BLAM BLED BLEW BLIP BLOB BLOC BLOG BLOT BLOW BLUB BLUE BLUR
BOAR BOAS BOAT BOBS BOCK BODE BODS BODY BOGS BOGY BOHO BOIL BOLD BOLE BOLL BOLO BOLT BOMB BOND BONE
BONG BONK BONY BOOB BOOK BOOM BOON BOOR BOOS BOOT BOPS BORE BORN BOSH BOSS BOTH BOTS BOUT BOWL BOWS
BOXY BOYS BOZO BRAD BRAE BRAG BRAN BRAS BRAT BRAY BRED BREW BRIE BRIG BRIM BROS BROW BRUT BUBO BUCK
BUDS BUFF BUGS BULB BULK BULL BUMF BUMP BUMS BUND BUNG BUNK BUNS BUNT BUOY BURG BURL BURN BURP BURR
BURS BURY BUSH BUSK BUST BUSY BUTS BUTT BUYS BUZZ BYES BYRE BYTE
CABS CADS CAFE CAGE CAKE CALF CALK CALL CALM CAME CAMI CAMP CAMS CANE CANS CANT CAPE CAPS CARB CARD
CARE CARP CARS CART CASE CASH CASK CAST CATS CAVA CAVE CAWS CAYS CEDE CELL CENT CERT CHAD CHAI CHAP
CHAR CHAT CHEF CHEW CHIA CHIC CHIN CHIP CHIT CHOC CHOP CHOW CHUB CHUG CHUM CIAO CITE CITY CLAD CLAM
CLAN CLAP CLAW CLAY CLEF CLEW CLIP CLOD CLOG CLOP CLOT CLOY CLUB CLUE COAL COAT COAX COBS COCK COCO
CODA CODE CODS COED COGS COIF COIL COIN COIR COKE COLA COLD COLS COLT COMA COMB COME CONE CONK CONS
CONY COOK COOL COOP COOS COOT COPE COPS COPY CORD CORE CORK CORM CORN COSH COST COSY COTE COTS COUP
COVE COWL COWS COZY CRAB CRAG CRAM CRAW CRED CREW CRIB CROC CROP CROW CRUD CRUX CUBE CUBS CUDS CUED
CUES CUFF CULL CULT CUPS CURB CURD CURE CURL CURS CURT CUSP CUSS CUTE CUTS CYAN CYST CZAR
DABS DACE DADO DADS DAFT DAHL DAIS DALE DALS DAME DAMN DAMP DAMS DANK DARE DARK DARN DART DASH DATA
DATE DAUB DAWN DAYS DAZE DEAD DEAF DEAL DEAN DEAR DEBS DEBT DECK DEED DEEM DEEP DEER DEFT DEFY DELI
DELL DEMO DENS DENT DENY DESK DEWS DEWY DHAL DHOW DIAL DIBS DICE DIED DIES DIET DIGS DIKE DILL DIME
DIMS DINE DING DINO DINS DINT DIPS DIRE DIRK DIRT DISC DISH DISK DITZ DIVA DIVE DOCK DOCS DODO DOER
DOES DOFF DOGE DOGS DOJO DOLE DOLL DOLT DOME DONE DONG DONS DOOM DOOR DOPE DOPY DORK DORM DORY DOSE
DOSH DOSS DOST DOTE DOTH DOTS DOUR DOVE DOWN DOZE DOZY DRAB DRAG DRAM DRAT DRAW DRAY DREG DREW DREY
DRIP DROP DRUB DRUG DRUM DUAL DUBS DUCK DUCT DUDE DUDS DUEL DUES DUET DUFF DUKE DULL DULY DUMB DUMP
DUNE DUNG DUNK DUNS DUOS DUPE DUSK DUST DUTY DYAD DYED DYER DYES DYKE DYNE
EACH EARL EARN EARS EASE EAST EASY EATS EAVE EBBS ECHO ECRU EDDY EDGE EDGY EDIT EELS EFTS EGGS EGGY
EGOS EKED EKES ELAN ELKS ELLS ELMS ELSE EMIR EMIT EMUS ENDS ENVY EONS EPEE EPIC ERAS ERGO ERGS ERRS
ESPY ETAS ETCH EURO EVEN EVER EVES EVIL EWER EWES EXAM EXEC EXIT EXPO EYED EYES
FACE FACT FADE FADS FAFF FAIL FAIN FAIR FAKE FALL FAME FANG FANS FARE FARM FART FAST FATE FATS FAUN
FAUX FAVA FAVE FAWN FAZE FEAR FEAT FEDS FEED FEEL FEES FEET FELL FELT FEND FENS FERN FESS FEST FETA
FETE FEUD FIAT FIBS FIEF FIFE FIGS FILE FILL FILM FILO FIND FINE FINS FIRE FIRM FIRS FISH FIST FITS
FIVE FIZZ FLAB FLAG FLAK FLAN FLAP FLAT FLAW FLAX FLAY FLEA FLED FLEE FLEW FLEX FLIP FLIT FLOE FLOG
FLOP FLOW FLUB FLUE FLUX FOAL FOAM FOBS FOCI FOES FOGS FOGY FOIL FOLD FOLK FOND FONT FOOD FOOL FOOT
FOPS FORA FORD FORE FORK FORM FORT FOUL FOUR FOWL FOXY FRAT FRAY FREE FRET FROG FROM FUEL FUGS FULL
FUME FUND FUNK FURL FURS FURY FUSE FUSS FUZZ
GABS GADS GAFF GAGA GAGE GAGS GAIN GAIT GALA GALE GALL GALS GAME GAMY GANG GAOL GAPE GAPS GARB GARS GASH
GASP GATE GAVE GAWK GAWP GAYS GAZE GEAR GEEK GELD GELS GELT GEMS GENE GENT GERM GETS GHAT GHEE GIBE
GIFT GIGS GILD GILL GILT GINS GIRD GIRL GIRT GIST GITS GIVE GLAD GLAM GLEE GLEN GLIB GLOB GLOM GLOP
GLOW GLUE GLUG GLUM GLUT GNAT GNAW GNUS GOAD GOAL GOAT GOBS GODS GOER GOES GOLD GOLF GONE GONG GOOD
GOOF GOON GOOP GOOS GORE GORY GOSH GOTH GOUT GOWN GRAB GRAD GRAM GRAN GRAY GREW GREY GRID GRIM GRIN
GRIP GRIT GROG GROK GROW GRUB GUAR GUFF GULF GULL GULP GUMS GUNK GUNS GURU GUSH GUST GUTS GUYS GYBE GYMS
GYRE GYRO
HACK HAFT HAGS HAIL HAIR HAJJ HAKE HALE HALF HALL HALO HALT HAMS HAND HANG HANK HARD HARE HARK HARM
HARP HART HASH HASP HATE HATH HATS HAUL HAVE HAWK HAWS HAYS HAZE HAZY HEAD HEAL HEAP HEAR HEAT HECK
HEED HEEL HEFT HEIR HELD HELL HELM HELP HEMP HEMS HENS HERB HERD HERE HERO HERS HEWN HEWS HICK HIDE
HIGH HIKE HILL HILT HIND HINT HIPS HIRE HISS HITS HIVE HIYA HOAR HOAX HOBO HOBS HOCK HODS HOED HOER
HOES HOGS HOLD HOLE HOLM HOLT HOLY HOME HOMY HONE HONK HOOD HOOF HOOK HOOP HOOT HOPE HOPS HORN HOSE
HOST HOUR HOVE HOWL HOWS HUBS HUED HUES HUFF HUGE HUGS HULA HULK HULL HUMP HUMS HUNG HUNK HUNT HURL
HURT HUSH HUSK HUTS HYMN HYPE
IBEX IBIS ICED ICER ICES ICKY ICON IDEA IDLE IDLY IDOL IDYL IFFY ILEX ILKS ILLS IMAM IMPS INCH INFO
INKS INKY INNS INTO IONS IOTA IRIS IRKS IRON ISLE ITCH ITEM
JABS JACK JADE JAGS JAIL JAMB JAMS JAPE JARS JAWS JAYS JAZZ JEAN JEEP JEER JERK JEST JETS JIBE JIBS
JIGS JILT JINK JINX JIVE JOBS JOCK JOEY JOGS JOIN JOKE JOLT JOTS JOWL JOYS JUDO JUGS JUMP JUNK JURY
JUST JUTE JUTS
KALE KART KEEL KEEN KEEP KEGS KELP KENS KEPT KERB KETO KEYS KHAN KICK KIDS KILL KILN KILO KILT KIND
KINE KING KINK KIPS KIRK KISS KITE KITH KITS KIWI KNAP KNEE KNEW KNIT KNOB KNOT KNOW KOHL KOLA KORA
LABS LACE LACK LACY LADE LADS LADY LAGS LAID LAIN LAIR LAKE LAMA LAMB LAME LAMP LAMS LAND LANE LANK
LAPS LARD LARK LASH LASS LAST LATE LATH LAUD LAVA LAVE LAWN LAWS LAYS LAZE LAZY LEAD LEAF LEAK LEAN
LEAP LEAS LEAT LECH LEEK LEER LEES LEFT LEGS LEIS LEND LENS LENT LESS LEST LETS LEVY LEWD LEYS LIAR
LICE LICK LIDO LIDS LIED LIEN LIES LIEU LIFE LIFT LIKE LILO LILT LILY LIMB LIME LIMN LIMO LIMP LIMY
LINE LING LINK LINT LION LIPS LIRA LISP LIST LITE LIVE LOAD LOAF LOAM LOAN LOBE LOBS LOCH LOCI LOCK
LOCO LODE LOFT LOGE LOGO LOGS LOIN LOLL LONE LONG LOOK LOOM LOON LOOP LOOS LOOT LOPE LOPS LORD LORE
LORN LOSE LOSS LOST LOTH LOTS LOUD LOUT LOVE LOWS LUAU LUCK LUFF LUGE LUGS LULL LUMP LUNE LUNG LURE
LURK LUSH LUST LUTE LUTZ LUXE LYNX LYRE
MACE MACS MADE MAGE MAGI MAGS MAID MAIL MAIM MAIN MAKE MALE MALL MALT MAMA MANA MANE MANS MANY MAPS
MARE MARK MARL MARS MART MASH MASK MASS MAST MATE MATH MATS MATT MAUL MAWS MAXI MAYO MAZE MAZY MEAD
MEAL MEAN MEAT MEEK MEET MEGA MELD MELT MEME MEMO MEND MENU MEOW MERE MESA MESH MESS META METE MEWL
MEWS MICA MICE MICS MIDI MIEN MIFF MIKE MILD MILE MILK MILL MILS MILT MIME MIND MINE MINI MINK MINT
MINX MIRE MIRY MISO MISS MIST MITE MITT MOAN MOAS MOAT MOBS MOCK MODE MODS MOJO MOLD MOLE MOLL MOLT
MOMS MONK MONO MOOD MOON MOOR MOOS MOOT MOPE MOPS MORE MORN MOSH MOSS MOST MOTE MOTH MOUE MOVE MOWN
MOWS MUCH MUCK MUDS MUFF MUGS MULE MULL MUMS MUNG MURK MUSE MUSH MUSK MUST MUTE MUTT MYTH
NAAN NABS NAFF NAGS NAIL NAME NANS NAPE NAPS NARC NARK NARY NAVE NAVY NAYS NEAP NEAR NEAT NECK NEED
NEEP NEON NERD NEST NETS NEWS NEWT NEXT NIBS NICE NICK NIGH NILS NINE NIPS NITE NITS NOCK NODE NODS
NOEL NONE NOOK NOON NOPE NORI NORM NOSE NOSH NOSY NOTE NOUN NOUS NOVA NOWT NUBS NUDE NUKE NULL NUMB
NUNS NUTS
OAFS OAKS OARS OAST OATH OATS OBEY OBIT OBOE ODDS ODES ODOR OFFS OGEE OGLE OGRE OHMS OILS OILY OINK
OKAY OKRA OMEN OMIT ONCE ONES ONLY ONTO ONUS ONYX OOHS OOPS OOZE OOZY OPAL OPEN OPTS OPUS ORAL ORBS
ORCA ORCS ORES ORYX ORZO OUCH OURS OUST OUTS OUZO OVAL OVEN OVER OVUM OWED OWES OWLS OWNS OXEN
PACE PACK PACT PACY PADS PAGE PAID PAIL PAIN PAIR PALE PALL PALM PALS PANE PANG PANS PANT PAPA PARA
PARE PARK PARR PARS PART PASS PAST PATE PATH PATS PAVE PAWL PAWN PAWS PAYS PEAK PEAL PEAR PEAS PEAT
PECK PECS PEED PEEK PEEL PEEN PEEP PEER PEES PEGS PEKE PELF PELT PENS PENT PEON PEPS PERK PERM PERP
PERT PESO PEST PETS PEWS PHEW PICA PICK PICS PIED PIER PIES PIGS PIKE PILE PILL PIMP PINE PING PINK
PINS PINT PIPE PIPS PISH PITA PITH PITS PITY PIXY PLAN PLAY PLEA PLEB PLED PLIE PLOD PLOP PLOT PLOW
PLOY PLUG PLUM PLUS POCK PODS POEM POET POKE POKY POLE POLL POLO POME POMP POND PONG PONY POOH POOL
POOP POOR POOS POPE POPS PORE PORK PORT POSE POSH POST POSY POTS POUF POUR POUT POXY PRAM PRAT PRAY
PREP PREY PRIG PRIM PROD PROF PROG PROM PROP PROS PROW PSST PUBS PUCE PUCK PUFF PUGS PUKE PULL PULP
PUMA PUMP PUNK PUNS PUNT PUNY PUPA PUPS PURE PURL PURR PUSH PUTS PUTT PYRE
QUAD QUAY QUID QUIN QUIP QUIT QUIZ
RACE RACK RACY RAFT RAGA RAGE RAGS RAID RAIL RAIN RAKE RAMP RAMS RAND RANG RANK RANT RAPS RAPT RARE
RASH RASP RATE RATS RAVE RAYS RAZE RAZZ READ REAL REAM REAP REAR REDO REDS REED REEF REEK REEL REFS
REIN RELY REND RENT REPS REST REVS RHEA RIAL RIBS RICE RICH RICK RIDE RIDS RIFE RIFF RIFT RIGS RILE
RILL RIME RIMS RIND RING RINK RIOT RIPE RIPS RISE RISK RITE RIVE ROAD ROAM ROAN ROAR ROBE ROBS ROCK
ROCS RODE RODS ROES ROIL ROLE ROLL ROMP ROOD ROOF ROOK ROOM ROOS ROOT ROPE ROPY ROSE ROSY ROTA ROTE
ROTI ROTS ROUE ROUT ROUX ROVE ROWS RUBE RUBS RUBY RUCK RUDD RUDE RUED RUES RUFF RUGS RUIN RULE RUMP
RUMS RUNE RUNG RUNS RUNT RUSE RUSH RUSK RUST RUTS RYES
SACK SACS SAFE SAGA SAGE SAGO SAGS SAID SAIL SAKE SAKI SALE SALT SAME SAND SANE SANG SANK SAPS SARI
SASH SASS SATE SAVE SAWN SAWS SAYS SCAB SCAM SCAN SCAR SCAT SCOT SCOW SCRY SCUD SCUM SCUT SEAL SEAM
SEAR SEAS SEAT SECT SEED SEEK SEEM SEEN SEEP SEER SEES SELF SELL SEMI SEND SENT SERE SERF SETS SETT
SEWN SEWS SEXY SHAD SHAG SHAH SHAM SHED SHIM SHIN SHIP SHIV SHOD SHOE SHOO SHOP SHOT SHOW SHUN SHUT
SICK SIDE SIFT SIGH SIGN SIKA SILK SILL SILO SILT SIMS SINE SING SINK SINS SIPS SIRE SIRS SITE SITS
SIZE SKEW SKID SKIM SKIN SKIP SKIS SKIT SKUA SLAB SLAG SLAM SLAP SLAT SLAW SLAY SLED SLEW SLID SLIM
SLIP SLIT SLOB SLOE SLOG SLOP SLOT SLOW SLUB SLUG SLUM SLUR SMEW SMOG SMUG SMUT SNAG SNAP SNIP SNIT
SNOB SNOG SNOT SNOW SNUB SNUG SOAK SOAP SOAR SOBA SOBS SOCK SODA SODS SOFA SOFT SOIL SOLD SOLE SOLO
SOME SONG SONS SOON SOOT SOPS SORE SORT SOTS SOUK SOUL SOUP SOUR SOWN SOWS SOYA SPAM SPAN SPAR SPAS
SPAT SPAY SPEC SPED SPEW SPIN SPIT SPIV SPOT SPRY SPUD SPUN SPUR STAB STAG STAR STAT STAY STEM STEP
STET STEW STIR STOP STOW STUB STUD STUN STYE SUBS SUCH SUCK SUDS SUED SUES SUET SUIT SULK SUMO SUMP
SUMS SUNG SUNK SUNS SUPS SURD SURE SURF SUSS SWAB SWAG SWAM SWAN SWAP SWAT SWAY SWIG SWIM SWOP SWOT SWUM
SYNC
TABS TACK TACO TACT TAGS TAIL TAKE TALC TALE TALK TALL TAME TAMP TAMS TANG TANK TANS TAPA TAPE TAPS
TARE TARN TARO TARP TARS TART TASK TATS TAUT TAXI TEAK TEAL TEAM TEAR TEAS TEAT TECH TEED TEEM TEEN
TEES TELL TEMP TEND TENS TENT TERM TERN TEST TEXT THAN THAT THAW THEE THEM THEN THEY THIN THIS THOU
THRU THUD THUG THUS TICK TICS TIDE TIDY TIED TIER TIES TIFF TIKI TILE TILL TILT TIME TINE TINS TINT
TINY TIPS TIRE TITS TOAD TOED TOES TOFF TOFU TOGA TOGS TOIL TOLD TOLL TOMB TOME TOMS TONE TONG TONS
TOOK TOOL TOOT TOPE TOPS TORC TORE TORI TORN TORS TORT TOSH TOSS TOTE TOTS TOUR TOUT TOWN TOWS TOYS
TRAD TRAM TRAP TRAY TREE TREK TRIG TRIM TRIO TRIP TROD TROT TRUE TRUG TSAR TUBA TUBE TUBS TUCK TUFA
TUFF TUFT TUGS TUNA TUNE TUNS TUPS TURF TURN TUSK TUTS TUTU TWAS TWEE TWIG TWIN TWIT TWOS TYKE TYPE
TYPO TYRE TYRO TZAR
UDON UGLY ULNA UNDO UNIS UNIT UNTO UPON UREA URGE URNS USED USER USES
VACS VAIN VALE VAMP VANE VANS VAPE VARY VASE VAST VATS VEAL VEER VEIL VEIN VELD VEND VENT VERB VERY
VEST VETO VETS VIAL VIBE VICE VIED VIES VIEW VILE VINE VINY VIOL VISA VISE VIVA VLOG VOID VOLE VOLT VOTE VOWS
WACK WADE WADI WADS WAFT WAGE WAGS WAIF WAIL WAIN WAIT WAKE WALK WALL WAND WANE WANT WARD WARE WARM
WARN WARP WARS WART WARY WASH WASP WATT WAVE WAVY WAXY WAYS WEAK WEAL WEAN WEAR WEBS WEDS WEED WEEK
WEEN WEEP WEES WEFT WEIR WELD WELL WELT WEND WENT WEPT WERE WEST WETS WHAM WHAT WHEN WHET WHEW WHEY
WHIM WHIN WHIP WHIR WHIT WHIZ WHOA WHOM WHOP WHUP WHYS WICK WIDE WIFE WIFI WIGS WIKI WILD WILE WILL WILT
WILY WIMP WIND WINE WING WINK WINO WINS WIPE WIRE WIRY WISE WISH WISP WITH WITS WOAD WOES WOKE WOKS
WOLD WOLF WOMB WONK WONT WOOD WOOF WOOL WOOS WORD WORE WORK WORM WORN WORT WOVE WOWS WRAP WREN WRIT
WUSS
YACK YAKS YAMS YANK YAPS YARD YARN YAWL YAWN YAWS YEAH YEAR YEAS YELL YELP YENS YETI YEWS YIPS YOBS
YOGA YOGI YOKE YOLK YORE YOUR YOWL YUAN YUCK YULE YURT YUZU
ZANY ZAPS ZEAL ZEBU ZEDS ZEES ZERO ZEST ZETA ZINC ZING ZIPS ZITI ZITS ZONE ZONK ZOOM ZOOS

ABACK ABASE ABASH ABATE ABBEY ABBOT ABEAM ABETS ABHOR ABIDE ABLER ABODE ABORT ABOUT ABOVE ABUSE
ABUTS ABUZZ ABYSS ACERS ACHED ACHES ACHOO ACIDS ACING ACMES ACORN ACRES ACRID ACTED ACTOR ACUTE
ADAGE ADAPT ADDED ADDER ADDLE ADEPT ADIEU ADMIN ADMIT ADOBE ADOPT ADORE ADORN ADULT AEGIS AEONS AERIE
AFFIX AFIRE AFOOT AFOUL AFROS AFTER AGAIN AGAPE AGATE AGAVE AGENT AGILE AGING AGLOW AGONY AGREE
AHEAD AIDED AIDES AILED AIMED AIOLI AIRED AISLE ALARM ALBUM ALDER ALERT ALGAE ALGAL ALIAS ALIBI
ALIEN ALIGN ALIKE ALIVE ALLAY ALLEY ALLOT ALLOW ALLOY ALOES ALOFT ALOHA ALONE ALONG ALOOF ALOUD
ALPHA ALTAR ALTER ALTOS ALUMS AMASS AMAZE AMBER AMBIT AMBLE AMEBA AMEND AMENS AMIGO AMINO AMISS AMITY
AMONG AMOUR AMPED AMPLE AMPLY AMUSE ANGEL ANGER ANGLE ANGRY ANGST ANIME ANION ANISE ANKHS ANKLE
ANNEX ANNOY ANNUL ANODE ANTES ANTIC ANTSY ANVIL AORTA APACE APART APHID APING APPAL APPLE APPLY APRON
APTLY ARBOR ARCED ARDOR AREAS ARENA ARGON ARGOT ARGUE ARIAS ARISE ARMED ARMOR AROMA AROSE ARRAY
ARROW ARSON ARTSY ARUMS ASCOT ASHED ASHEN ASHES ASIDE ASKED ASKEW ASPEN ASPIC ASSAY ASSES ASSET
ASTER ASTIR ATLAS ATOLL ATOMS ATONE ATTIC AUDIO AUDIT AUGER AUGUR AUNTS AUNTY AURAL AURAS AUTOS
AVAIL AVAST AVERS AVERT AVIAN AVOID AVOWS AWAIT AWAKE AWARD AWARE AWASH AWFUL AWING AWOKE AXIAL
AXING AXIOM AXLES AXONS AZURE
BAAED BABEL BABES BACKS BACON BADDY BADGE BADLY BAGEL BAGGY BAILS BAIRN BAITS BAIZE BAKED BAKER
BAKES BALED BALER BALES BALKS BALLS BALLY BALMS BALMY BALSA BALTI BANAL BANDS BANDY BANES BANGS
BANJO BANKS BARBS BARDS BARED BARES BARGE BARKS BARMY BARNS BARON BASAL BASED BASER BASES BASIC
BASIL BASIN BASIS BASKS BASTE BATCH BATED BATES BATHE BATHS BATIK BATON BATTY BAULK BAWDY BAWLS
BAYED BAYOU BEACH BEADS BEADY BEAKS BEAMS BEANO BEANS BEARD BEARS BEAST BEATS BEAUS BEAUT BEBOP
BECKS BEECH BEEFS BEEFY BEEPS BEERS BEERY BEETS BEFIT BEGAN BEGAT BEGET BEGIN BEGOT BEGUN BEIGE
BEING BELAY BELCH BELIE BELLE BELLS BELLY BELOW BELTS BENCH BENDS BENDY BENTS BERET BERGS BERKS
BERMS BERRY BERTH BERYL BESET BESOM BESTS BETAS BETEL BEVEL BEVVY BEZEL BHAJI BIBLE BICEP BIDDY
BIDED BIDER BIDES BIDET BIERS BIFFS BIGGY BIGHT BIGOT BIJOU BIKED BIKER BIKES BILES BILGE BILKS
BILLS BILLY BINDS BINGE BINGO BIOME BIOTA BIPED BIRCH BIRDS BIROS BIRTH BISON BITER BITES BITSY
BITTY BLABS BLACK BLADE BLAGS BLAME BLAND BLANK BLARE BLASE BLAST BLAZE BLEAK BLEAR BLEAT BLEED
BLEEP BLEND BLESS BLEST BLIMP BLIND BLING BLINI BLINK BLIPS BLISS BLITZ BLOAT BLOBS BLOCK BLOCS
BLOGS BLOKE BLOND BLOOD BLOOM BLOOP BLOTS BLOWN BLOWS BLOWY BLUED BLUER BLUES BLUEY BLUFF BLUNT
BLURB BLURS BLURT BLUSH BOARD BOARS BOAST BOATS BOBBY BOCCE BODED BODES BODGE BOFFO BOGEY BOGGY
BOGIE BOGUS BOILS BOLES BOLLS BOLTS BOLUS BOMBS BONDS BONED BONES BONEY BONGO BONGS BONKS BONNY
BONUS BOOBS BOOBY BOOED BOOKS BOOMS BOONS BOORS BOOST BOOTH BOOTS BOOTY BOOZE BOOZY BORAX BORED
BORER BORES BORNE BORON BOSKY BOSOM BOSON BOSSY BOSUN BOTCH BOTHY BOUGH BOULE BOUND BOUTS BOWED
BOWEL BOWER BOWLS BOXED BOXER BOXES BOZOS BRACE BRACT BRADS BRAES BRAGS BRAID BRAIN BRAKE BRAND
BRANS BRANT BRASH BRASS BRATS BRAVE BRAVO BRAWL BRAWN BRAYS BRAZE BREAD BREAK BREAM BREED BREVE
BREWS BRIAR BRIBE BRICK BRIDE BRIEF BRIER BRIES BRIGS BRILL BRIMS BRINE BRING BRINK BRINY BRISK
BROAD BROIL BROKE BROOD BROOK BROOM BROTH BROWN BROWS BRUNT BRUSH BRUTE BUCKS BUDDY BUDGE BUFFS
BUGGY BUGLE BUILD BUILT BULBS BULGE BULGY BULKS BULKY BULLS BULLY BUMPS BUMPY BUNCH BUNDS BUNDT
BUNGS BUNKS BUNNY BUNTS BUOYS BURBS BURGH BURLY BURNS BURNT BURPS BURRO BURRS BURRY BURST BUSED
BUSES BUSHY BUSKS BUSTS BUSTY BUTCH BUTTE BUTTS BUTTY BUXOM BUYER BYLAW BYRES BYTES BYWAY
CABAL CABBY CABER CABIN CABLE CACAO CACHE CACTI CADDY CADET CADGE CADRE CAFES CAGED CAGES CAGEY
CAIRN CAKED CAKES CALKS CALLS CALMS CALVE CALYX CAMEL CAMEO CAMPS CANAL CANDY CANED CANES CANNY
CANOE CANON CANTO CANTS CAPED CAPER CAPES CAPON CARAT CARBS CARDS CARED CARER CARES CARET CARGO
CAROB CAROL CARPS CARRY CARTS CARVE CASED CASES CASKS CASTE CASTS CATCH CATER CATTY CAULK CAUSE
CAVED CAVES CAVIL CAWED CEASE CEDAR CEDED CEDES CELLO CELLS CENTS CHAFE CHAFF CHAIN CHAIR CHALK
CHAMP CHANA CHANT CHAOS CHAPS CHARD CHARM CHARS CHART CHARY CHASE CHASM CHATS CHEAP CHEAT CHECK
CHEEK CHEEP CHEER CHEFS CHERT CHESS CHEST CHEWS CHEWY CHIAS CHICK CHIDE CHIEF CHILD CHILI CHILL
CHIME CHIMP CHINA CHINE CHINK CHINO CHINS CHIPS CHIRP CHITS CHIVE CHOCK CHOCS CHOIR CHOKE CHOMP
CHOOK CHOPS CHORD CHORE CHOSE CHOWS CHUBS CHUCK CHUFF CHUGS CHUMP CHUMS CHUNK CHURL CHURN CHUTE
CIDER CIGAR CINCH CIRCA CISSY CITED CITES CIVET CIVIC CIVIL CLACK CLAIM CLAMP CLAMS CLANG CLANK
CLANS CLAPS CLARY CLASH CLASP CLASS CLAWS CLAYS CLEAN CLEAR CLEAT CLEFS CLEFT CLERK CLICK CLIFF
CLIMB CLIME CLING CLINK CLIPS CLOAK CLOCK CLODS CLOGS CLOMP CLONE CLONK CLOPS CLOSE CLOTH CLOTS
CLOUD CLOUT CLOVE CLOWN CLOYS CLUBS CLUCK CLUED CLUES CLUMP CLUNG CLUNK COACH COALS COAST COATI
COATS COBRA COCKS COCKY COCOA CODAS CODED CODER CODES CODEX CODON COIFS COILS COINS COKES COLAS
COLDS COLIC COLON COLOR COLTS COMAS COMBO COMBS COMER COMES COMET COMFY COMIC COMMA CONCH CONDO
CONED CONES CONEY CONGA CONIC CONKS COOED COOKS COOLS COOPS COOTS COPAY COPED COPER COPES COPRA
COPSE CORAL CORDS CORED CORER CORES CORGI CORKS CORKY CORMS CORNS CORNY CORPS COSTS COTES COUCH
COUGH COULD COUNT COUPE COUPS COURT COVEN COVER COVES COVET COVEY COWED COWER COWLS COYLY COYPU
CRABS CRACK CRAFT CRAGS CRAKE CRAMP CRAMS CRANE CRANK CRAPE CRASH CRASS CRATE CRAVE CRAWL CRAWS
CRAZE CRAZY CREAK CREAM CREDO CREED CREEK CREEL CREEP CREPE CREPT CRESS CREST CREWS CRIBS CRICK
CRIED CRIER CRIES CRIME CRIMP CRISP CROAK CROCK CROCS CROFT CRONE CRONY CROOK CROON CROPS CROSS
CROUP CROWD CROWN CROWS CRUCK CRUDE CRUEL CRUET CRUMB CRUSH CRUST CRYPT CUBBY CUBED CUBER CUBES
CUBIC CUBIT CUFFS CUING CULLS CULTS CUMIN CUPID CUPPA CURBS CURDS CURED CURER CURES CURIO CURLS
CURLY CURRY CURSE CURVE CURVY CUSHY CUSPS CUTER CUTIE CUTUP CYCAD CYCLE CYNIC CYSTS CZARS
DACHA DADDY DAFFY DAILY DAIRY DAISY DALES DALLY DAMES DAMNS DAMPS DANCE DANDY DARED DARER DARES
DARNS DARTS DATED DATER DATES DATUM DAUBS DAUNT DAWNS DAZED DAZES DEALS DEALT DEANS DEARS DEATH
DEBAR DEBIT DEBTS DEBUG DEBUT DECAF DECAL DECAY DECKS DECOR DECOY DECRY DEEDS DEEMS DEEPS DEFER
DEICE DEIFY DEIGN DEITY DELAY DELIS DELLS DELTA DELVE DEMON DEMOS DEMUR DENIM DENSE DENTS DEPOT
DEPTH DERBY DESKS DETER DETOX DEUCE DEVIL DEWED DHOWS DIALS DIARY DICED DICER DICES DICEY DIETS
DIGIT DIKES DILLS DILLY DIMES DIMLY DINAR DINED DINER DINES DINGO DINGS DINGY DINKY DINTS DIODE
DIPPY DIRGE DIRKS DIRTY DISCO DISCS DISHY DISKS DITCH DITTO DITTY DIVAN DIVAS DIVED DIVER DIVES
DIVOT DIVVY DIZZY DOCKS DODGE DODGY DODOS DOERS DOFFS DOGGO DOGGY DOGMA DOILY DOING DOJOS DOLED
DOLES DOLLS DOLLY DOLOR DOLTS DOMED DOMES DONOR DONUT DOOMS DOORS DOPED DOPER DOPES DOPEY DORKS
DORMS DOSED DOSES DOTED DOTES DOTTY DOUBT DOUGH DOUSE DOVES DOVEY DOWDY DOWEL DOWNS DOWNY DOWRY
DOWSE DOYEN DOZED DOZEN DOZER DOZES DRAFT DRAGS DRAIN DRAKE DRAMA DRAMS DRANK DRAPE DRAWL DRAWN
DRAWS DRAYS DREAD DREAM DREAR DREGS DRESS DREYS DRIED DRIER DRIES DRIFT DRILL DRILY DRINK DRIPS
DRIVE DROID DROLL DRONE DROOL DROOP DROPS DROSS DROVE DROWN DRUBS DRUGS DRUID DRUMS DRUNK DRUPE
DRYAD DRYER DRYLY DUCAL DUCAT DUCHY DUCKS DUCKY DUCTS DUDES DUELS DUETS DUFFS DUKES DULLS DULLY
DUMMY DUMPS DUMPY DUNCE DUNES DUNKS DUPED DUPER DUPES DUSKS DUSKY DUSTS DUSTY DUTCH DUVET DWARF
DWEEB DWELL DWELT DYERS DYING DYKES
EAGER EAGLE EARED EARLS EARLY EARNS EARTH EASED EASEL EASES EATEN EATER EAVES EBBED EBONY ECLAT EDEMA
EDGED EDGER EDGES EDICT EDIFY EDITS EERIE EGGED EGRET EIDER EIGHT EJECT EKING ELAND ELATE ELBOW
ELDER ELECT ELEGY ELFIN ELIDE ELITE ELOPE ELUDE ELVEN ELVER ELVES EMAIL EMBED EMBER EMCEE EMEND
EMERY EMIRS EMITS EMMER EMOJI EMOTE EMPTY ENACT ENDED ENDOW ENEMY ENJOY ENNUI ENROL ENSUE ENTER
ENTRY ENVOY EPICS EPOCH EPOXY EQUAL EQUIP ERASE ERECT ERODE ERRED ERROR ERUPT ESSAY ESTER ETHER
ETHIC ETHOS ETUDE EUROS EVADE EVENS EVENT EVERT EVERY EVICT EVILS EVOKE EWERS EXACT EXALT EXAMS
EXCEL EXERT EXILE EXIST EXITS EXPAT EXPEL EXPOS EXTOL EXTRA EXUDE EXULT EYING EYRIE
FABLE FACED FACES FACET FACTS FADDY FADED FADER FADES FAERY FAFFS FAILS FAINT FAIRS FAIRY FAITH
FAKED FAKER FAKES FAKIR FALLS FALSE FAMED FANCY FANGS FARAD FARCE FARED FARES FARMS FARTS FASTS
FATAL FATED FATES FATTY FAULT FAUNA FAUNS FAVOR FAWNS FAXED FAXES FAYRE FAZED FAZES FEARS FEAST
FEATS FECAL FECES FEEDS FEELS FEIGN FEINT FEIST FELLA FELLS FELON FELTS FEMUR FENCE FENDS FENNY FERAL FERNS
FERNY FERRY FETAL FETCH FETED FETES FETID FETUS FEUDS FEVER FEWER FIATS FIBER FIBRE FICHE FICUS
FIEFS FIELD FIEND FIERY FIFES FIFTH FIFTY FIGHT FILCH FILED FILER FILES FILET FILLS FILLY FILMS
FILMY FILTH FINAL FINCH FINDS FINED FINER FINES FIRED FIRER FIRES FIRMS FIRST FIRTH FISHY FISTS
FITLY FIVER FIVES FIXED FIXER FIXES FIZZY FJORD FLABS FLACK FLAGS FLAIL FLAIR FLAKE FLAKY FLAME
FLANK FLANS FLAPS FLARE FLASH FLASK FLATS FLAWS FLAYS FLEAS FLECK FLEES FLEET FLESH FLICK FLIER
FLIES FLING FLINT FLIPS FLIRT FLITS FLOAT FLOCK FLOES FLOGS FLOOD FLOOF FLOOR FLOPS FLORA FLOSS
FLOUR FLOUT FLOWN FLOWS FLUES FLUFF FLUID FLUKE FLUKY FLUME FLUMP FLUNG FLUNK FLUSH FLUTE FLYER
FOALS FOAMS FOAMY FOCAL FOCUS FOGEY FOGGY FOILS FOIST FOLDS FOLIC FOLIO FOLKS FOLLY FONTS FOODS
FOOLS FOOTS FORAY FORCE FORDS FORGE FORGO FORKS FORMS FORTE FORTH FORTS FORTY FORUM FOSSA FOULS
FOUND FOUNT FOURS FOWLS FOXED FOXES FOYER FRACK FRAIL FRAME FRANC FRANK FRASS FRATS FRAUD FRAYS
FREAK FREED FREER FREES FRESH FRETS FRIAR FRIED FRIER FRIES FRILL FRISK FRIZZ FROCK FROGS FROND
FRONT FROST FROTH FROWN FROZE FRUIT FRUMP FRYER FUDGE FUELS FUGUE FULLY FUMED FUMES FUNDS FUNGI
FUNKS FUNKY FUNNY FURLS FUROR FURRY FURZE FUSED FUSES FUSSY FUSTY FUTON FUZZY
GABBY GABLE GAFFE GAFFS GAGES GAILY GAINS GAITS GALAS GALES GALLS GAMED GAMER GAMES GAMEY GAMIN GAMMA
GAMUT GANGS GAOLS GAPED GAPES GARBS GARTH GASES GASPS GASSY GATED GATES GAUDY GAUGE GAUNT GAUZE
GAUZY GAVEL GAWKS GAWKY GAWPS GAZED GAZER GAZES GEARS GECKO GEEKS GEEKY GEESE GELDS GENES GENIE
GENRE GENTS GENUS GEODE GERMS GETUP GHATS GHOST GHOUL GIANT GIBED GIBES GIDDY GIFTS GILDS GILLS
GILTS GIMME GINNY GIRDS GIRLS GIRLY GIRTH GISTS GIVEN GIVER GIVES GIZMO GLACE GLADE GLAMP GLAMS
GLAND GLARE GLARY GLASS GLAZE GLEAM GLEAN GLEBE GLENS GLIDE GLINT GLITZ GLOAT GLOBE GLOBS GLOOM
GLOOP GLORY GLOSS GLOVE GLOWS GLUED GLUES GLUEY GLUGS GLUON GLUTE GLUTS GLYPH GNARL GNASH GNATS
GNAWS GNOME GOADS GOALS GOATS GODLY GOERS GOFER GOING GOLDS GOLEM GOLFS GOLLY GONAD GONER GONGS
GONNA GOODS GOODY GOOEY GOOFS GOOFY GOONS GOOPY GOOSE GORED GORES GORGE GORSE GORSY GOTHS GOUGE
GOURD GOUTY GOWNS GRABS GRACE GRADE GRADS GRAFT GRAIL GRAIN GRAMP GRAMS GRAND GRANS GRANT GRAPE
GRAPH GRASP GRASS GRATE GRAVE GRAVY GRAYS GRAZE GREAT GREBE GREED GREEN GREET GREYS GRIDS GRIEF
GRIFT GRILL GRIME GRIMY GRIND GRINS GRIPE GRIPS GRIST GRITS GROAN GROAT GROGS GROIN GROKS GROOM
GROPE GROSS GROUP GROUT GROVE GROWL GROWN GROWS GRUBS GRUEL GRUFF GRUMP GRUNT GUANO GUARD GUAVA
GUESS GUEST GUIDE GUILD GUILE GUILT GUISE GULAG GULCH GULFS GULLS GULLY GULPS GUMBO GUMMY GUNGE
GUNKY GUNNY GUPPY GURUS GUSHY GUSTO GUSTS GUSTY GUTSY GYBED GYBES GYRES GYROS
HABIT HACKS HAFTS HAIKU HAILS HAIRS HAIRY HAKES HALAL HALLO HALLS HALOS HALTS HALVE HAMMY HANDS
HANDY HANGS HANKS HANKY HAPLY HAPPY HARDY HARED HAREM HARES HARKS HARMS HARPS HARPY HARRY HARSH
HARTS HASPS HASTE HASTY HATCH HATED HATER HATES HAULS HAUNT HAVEN HAVOC HAWKS HAZED HAZEL HAZER
HAZES HEADS HEADY HEALS HEAPS HEARD HEARS HEART HEATH HEATS HEAVE HEAVY HEDGE HEEDS HEELS HEFTS
HEFTY HEIRS HEIST HELIX HELLO HELLS HELMS HELOT HELPS HEMPS HENCE HENGE HENNA HERBS HERBY HERDS
HERON HERTZ HEWED HEWER HEXED HEXES HICKS HIDER HIDES HIGHS HIKED HIKER HIKES HILLS HILLY HILTS
HINDS HINGE HINNY HINTS HIPPO HIPPY HIRED HIRER HIRES HITCH HIVED HIVES HOARD HOARY HOBBY HOBOS
HOCKS HOERS HOGAN HOIST HOKEY HOKUM HOLDS HOLED HOLES HOLEY HOLLY HOLMS HOLTS HOMED HOMER HOMES
HOMEY HONED HONES HONEY HONKS HONOR HOOCH HOODS HOOEY HOOFS HOOKS HOOPS HOOTS HOPED HOPER HOPES
HOPPY HORDE HORNS HORSE HORSY HOSED HOSES HOSTA HOSTS HOTEL HOTLY HOUND HOURS HOUSE HOVEL HOVER
HOWDY HOWLS HUBBY HUFFS HUFFY HUGER HULAS HULKS HULLO HULLS HUMAN HUMID HUMOR HUMPH HUMPS HUMPY
HUMUS HUNCH HUNKS HUNKY HUNTS HURLS HURRY HURTS HUSKS HUSKY HUTCH HYDRA HYENA HYMNS HYPED HYPER
HYPES
ICERS ICIER ICILY ICING ICONS IDEAL IDEAS IDIOM IDIOT IDLED IDLER IDLES IDOLS IDYLL IGLOO ILIAC
IMAGE IMAGO IMAMS IMBUE IMPEL IMPLY INANE INAPT INBOX INCUR INDEX INDIE INDRI INEPT INERT INFER
INGOT INKED INKER INLAY INLET INNER INPUT INSET INTER INTRO INURE IONIC IOTAS IRATE IRKED IRONS
IRONY ISLES ISLET ISSUE ITCHY ITEMS IVIED IVIES IVORY
JABOT JACKS JADED JADES JAILS JAMBS JAMMY JAPAN JAPES JAUNT JAWED JAZZY JEANS JEEPS JEERS JELLY
JEMMY JENNY JERKS JERKY JESTS JETTY JEWEL JIBED JIBES JIFFY JILTS JINKS JIVED JIVER JIVES JOCKS
JOEYS JOINS JOINT JOIST JOKED JOKER JOKES JOKEY JOLLY JOLTS JOULE JOUST JOWLS JOWLY JUDGE JUICE
JUICY JULEP JUMBO JUMPS JUMPY JUNKS JUNTA JUROR
KALES KANJI KAPPA KAPUT KARMA KARST KARTS KAYAK KAZOO KEBAB KEELS KEENS KEEPS KELPS KELPY KENDO
KERBS KETCH KEYED KHAKI KHANS KICKS KIDDO KIDDY KILLS KILNS KILOS KILTS KINDS KINGS KINKS KINKY
KIOSK KIRKS KITES KITTY KIWIS KNACK KNAVE KNEAD KNEED KNEEL KNEES KNELL KNELT KNIFE KNITS KNOBS
KNOCK KNOLL KNOTS KNOWN KNOWS KNURL KOALA KOOKY KORMA KRAAL KRILL KRONA KRONE KUDOS
LABEL LABOR LACED LACES LACKS LADEN LADLE LAGER LAIRD LAIRS LAITY LAKES LAMAS LAMBS LAMED LAMER
LAMES LAMPS LANCE LANDS LANES LANKY LAPEL LAPSE LARCH LARDS LARDY LARGE LARGO LARKS LARVA LASER
LASSO LASTS LATCH LATER LATEX LATHE LATHS LATKE LATTE LAUDS LAUGH LAVER LAWNS LAXLY LAYER LAZED
LAZES LEACH LEADS LEAFS LEAFY LEAKS LEAKY LEANS LEANT LEAPS LEAPT LEARN LEASE LEASH LEAST LEAVE
LEDGE LEECH LEEKS LEERS LEERY LEFTS LEFTY LEGAL LEGGY LEMMA LEMON LEMUR LENDS LEPER LETUP LEVEE
LEVEL LEVER LIANA LIARS LIBEL LICKS LIDAR LIDOS LIEGE LIENS LIFER LIFTS LIGER LIGHT LIKED LIKEN
LIKES LILAC LILOS LILTS LIMBO LIMBS LIMED LIMES LIMIT LIMNS LIMOS LIMPS LINED LINEN LINER LINES
LINGO LINGS LINKS LINTS LINTY LIONS LIPID LIPPY LIRAS LISLE LISPS LISTS LITER LITHE LITRE LIVED
LIVEN LIVER LIVES LIVID LLAMA LOACH LOADS LOAFS LOAMS LOAMY LOANS LOATH LOBBY LOBED LOBES LOCAL
LOCHS LOCKS LOCUM LOCUS LODES LODGE LOFTS LOFTY LOGIC LOGIN LOGON LOGOS LOINS LOLLS LOLLY LONER
LONGS LOOKS LOOMS LOONS LOONY LOOPS LOOPY LOOSE LOOTS LOPED LOPER LOPES LORDS LORRY LOSER LOSES
LOSSY LOTTO LOTUS LOUSE LOUSY LOUTS LOVED LOVER LOVES LOVEY LOWED LOWER LOWLY LOYAL LUAUS LUCID
LUCKS LUCKY LUCRE LUGES LULLS LUMEN LUMPS LUMPY LUNAR LUNCH LUNGE LUNGS LUPIN LUPUS LURCH LURED
LURES LUREX LURID LURKS LUSTS LUSTY LUTES LYCRA LYING LYMPH LYRES LYRIC
MACAW MACES MACHO MACRO MADAM MADLY MAFIA MAGES MAGIC MAGMA MAIDS MAILS MAIMS MAINS MAIZE MAJOR
MAKER MAKES MALES MALLS MALTS MALTY MAMAS MAMBA MAMBO MAMMA MANED MANES MANGA MANGE MANGO MANGY
MANIA MANIC MANKY MANLY MANNA MANOR MANSE MANTA MAPLE MARCH MARES MARGE MARKS MARLS MARLY MARRY
MARSH MARTS MASKS MASON MASTS MATCH MATED MATES MATEY MATHS MATTE MAULS MAUVE MAVEN MAXED MAXES
MAXIM MAXIS MAYBE MAYOR MAZES MEADS MEALS MEALY MEANS MEANT MEATS MEATY MEDAL MEDIA MEDIC MEETS
MELDS MELEE MELON MELTS MEMES MEMOS MENDS MENUS MEOWS MERCY MERES MERGE MERIT MERLE MERRY MESON
MESSY METAL METED METER METES METRE METRO MEWED MEWLS MEZZO MIAOW MICRO MIDGE MIDST MIFFS MIGHT
MIKED MIKES MILCH MILES MILKS MILKY MILLS MIMED MIMES MIMIC MINCE MINDS MINED MINER MINES MINIM
MINIS MINKE MINKS MINOR MINTS MINTY MINUS MIRED MIRES MIRTH MISER MISSY MISTS MISTY MITER MITES
MITRE MITTS MIXED MIXER MIXES MIXUP MOANS MOATS MOCHA MOCKS MODAL MODEL MODEM MODES MOGGY MOGUL
MOIST MOLAR MOLDS MOLDY MOLES MOLLS MOLLY MOLTS MOMMY MONAD MONEY MONKS MONTH MOOCH MOODS MOODY
MOOED MOONS MOORS MOOSE MOOTS MOPED MOPER MOPES MOPEY MORAL MORAY MOREL MORON MORPH MOSEY MOSSY
MOTEL MOTES MOTET MOTHS MOTIF MOTOR MOTTO MOULD MOULT MOUND MOUNT MOURN MOUSE MOUSY MOUTH MOVED
MOVER MOVES MOVIE MOWED MOWER MUCKS MUCKY MUCUS MUDDY MUFFS MUFTI MUGGY MULCH MULES MULLS MUMMY
MUMPS MUNCH MURAL MURKY MUSED MUSER MUSES MUSHY MUSIC MUSKS MUSKY MUSTS MUSTY MUTED MUTES MUTTS
MUZZY MYNAH MYRRH MYTHS
NABOB NACHO NACRE NADIR NAIAD NAILS NAIVE NAKED NAMED NAMER NAMES NANNY NAPES NAPPY NARKS NARKY
NASAL NASTY NATAL NATCH NATTY NAVAL NAVEL NAVES NAVVY NEATH NECKS NEEDS NEEDY NEEPS NEIGH NEONS
NERDS NERDY NERVE NERVY NESTS NEVER NEWEL NEWER NEWLY NEWSY NEWTS NEXUS NICER NICHE NICKS NIECE
NIFFY NIFTY NIGHT NIMBY NINES NINJA NINNY NINTH NIPPY NITER NITRE NOBBY NOBLE NOBLY NODAL NODDY
NODES NOISE NOISY NOMAD NONET NOOKS NOONS NOOSE NORMS NORTH NOSED NOSES NOSEY NOTCH NOTED NOTES
NOUNS NOVAS NOVEL NUBBY NUDES NUDGE NUKED NUKES NUMBS NURSE NUTTY NYLON NYMPH
OAKEN OAKUM OARED OASES OASIS OASTS OATEN OATHS OBESE OBEYS OBOES OCCUR OCEAN OCHER OCHRE OCTAL
OCTET ODDER ODDLY ODIUM ODORS ODOUR OFFAL OFFED OFFER OFTEN OGLED OGLER OGLES OGRES OILED OILER
OINKS OKAPI OKAYS OKRAS OLDEN OLDER OLDIE OLIVE OMBRE OMEGA OMENS OMITS ONION ONSET OOMPH OOZED
OOZES OPALS OPENS OPERA OPINE OPIUM OPTED OPTIC ORALS ORATE ORBIT ORCAS ORDER ORGAN ORRIS OSIER
OTHER OTTER OUGHT OUNCE OUSTS OUTDO OUTED OUTER OUTGO OUZEL OVALS OVARY OVATE OVENS OVERS OVERT
OVOID OVULE OWING OWLET OWNED OWNER OXBOW OXIDE OXLIP OZONE
PACED PACER PACES PACKS PACTS PADDY PADRE PAEAN PAGAN PAGED PAGER PAGES PAILS PAINS PAINT PAIRS
PALED PALER PALES PALLS PALLY PALMS PALMY PALSY PANDA PANEL PANES PANGS PANIC PANSY PANTO PANTS
PAPAL PAPAS PAPER PAPPY PARCH PARED PARER PARES PARKA PARKS PARRY PARSE PARTS PARTY PASHA PASSE
PASTA PASTE PASTS PASTY PATCH PATER PATES PATHS PATIO PATSY PATTY PAUSE PAVED PAVER PAVES PAWED
PAWLS PAWNS PAYEE PAYER PEACE PEACH PEAKS PEAKY PEALS PEARL PEARS PEATS PEATY PECAN PECKS PEDAL
PEEKS PEELS PEEPS PEERS PEEVE PEKES PEKOE PELTS PENAL PENCE PENNE PENNY PEONS PEONY PEPPY PERCH
PERIL PERKS PERKY PERMS PERRY PESKY PESOS PESTO PESTS PETAL PETER PETIT PETTY PEWIT PHAGE PHASE
PHIAL PHLOX PHONE PHONY PHOTO PIANO PICKS PICKY PICOT PIECE PIERS PIETY PIGGY PIGMY PIKES PILAF
PILAU PILED PILES PILLS PILOT PIMPS PINCH PINED PINES PINEY PINGS PINKS PINKY PINNY PINTO PINTS
PINUP PIOUS PIPED PIPER PIPES PIPET PIPIT PIQUE PISTE PITAS PITCH PITHY PITON PITTA PIVOT PIXEL
PIXIE PIZZA PLACE PLAID PLAIN PLAIT PLANE PLANK PLANS PLANT PLASH PLATE PLAYS PLAZA PLEAD PLEAS
PLEAT PLEBS PLIED PLIER PLIES PLINK PLODS PLONK PLOPS PLOTS PLOWS PLOYS PLUCK PLUGS PLUMB PLUME
PLUMP PLUMS PLUMY PLUNK PLUSH POACH POCKS POCKY PODGY POEMS POESY POETS POINT POISE POKED POKER
POKES POKEY POLAR POLED POLER POLES POLIO POLKA POLLS POLOS POLYP POMES PONDS PONGS PONGY POOCH
POOED POOLS POOPS POOPY POPES POPPA POPPY POPUP PORCH PORED PORES PORGY PORKY PORTS POSED POSER
POSES POSIT POSSE POSTS POTTO POTTY POUCH POUFS POUND POURS POUTS POUTY POWER PRAMS PRANG PRANK
PRATE PRATS PRAWN PRAYS PREEN PREPS PRESS PREYS PRICE PRICK PRICY PRIDE PRIED PRIES PRIGS PRIME
PRIMP PRINT PRION PRIOR PRISE PRISM PRIVY PRIZE PROBE PRODS PROFS PROLE PROMO PROMS PRONE PRONG
PROOF PROPS PROSE PROUD PROVE PROWL PROWS PROXY PRUDE PRUNE PSALM PSYCH PUBIC PUCKS PUDGY PUFFS
PUFFY PUKED PUKES PUKKA PULLS PULPS PULPY PULSE PUMAS PUMPS PUNCH PUNKS PUNKY PUNNY PUNTS PUPAE
PUPAL PUPIL PUPPY PUREE PURER PURGE PURLS PURRS PURSE PUSHY PUTTS PUTTY PYGMY PYLON PYRES
QUACK QUADS QUAFF QUAIL QUAKE QUALM QUARK QUART QUASH QUASI QUAYS QUEEN QUEER QUELL QUERY QUEST
QUEUE QUICK QUIDS QUIET QUIFF QUILL QUILT QUINS QUIPS QUIRE QUIRK QUITE QUITS QUOIN QUOIT QUOTA
QUOTE QUOTH
RABBI RABID RACED RACER RACES RACKS RADAR RADII RADIO RADIX RADON RAFTS RAGED RAGES RAIDS RAILS
RAINS RAINY RAISE RAITA RAJAH RAKED RAKER RAKES RALLY RAMEN RAMPS RANCH RANDS RANDY RANGE RANGY
RANKS RANTS RAPID RARER RASPS RASPY RATED RATES RATIO RATTY RAVED RAVEL RAVEN RAVER RAVES RAWER
RAYON RAZED RAZES RAZOR REACH REACT READS READY REALM REAMS REAPS REARM REARS REBAR REBEL REBID
REBUS REBUT RECAP RECCE RECUR RECUT REDID REDLY REDUX REEDS REEDY REEFS REEKS REELS REEVE REFER
REFIT REGAL REHAB REIFY REIGN REINS REJIG RELAX RELAY RELIC RELIT REMAP REMIT REMIX RENAL RENDS
RENEW RENTS REPAY REPEL REPLY REPOT RERAN RERUN RESAT RESET RESEW RESIN RESIT RESOW RESTS RETCH
RETIE RETRO RETRY REUSE REVEL REVET REVUE REWED RHEAS RHEUM RHINO RHYME RIBBY RICER RICES RICKS
RIDER RIDES RIDGE RIFFS RIFLE RIFTS RIGHT RIGID RIGOR RILED RILES RILLS RIMED RIMES RINDS RINGS
RINKS RINSE RIOTS RIPEN RIPER RISEN RISER RISES RISKS RISKY RITES RITZY RIVAL RIVEN RIVER RIVET
ROACH ROADS ROAMS ROANS ROARS ROAST ROBED ROBES ROBIN ROBOT ROCKS ROCKY RODEO ROGER ROGUE ROILS
ROLES ROLLS ROMAN ROMPS RONDO ROODS ROOFS ROOKS ROOMS ROOMY ROOST ROOTS ROPED ROPER ROPES ROPEY
ROSES ROSIN ROSTI ROTAS ROTIS ROTOR ROUGE ROUGH ROUND ROUSE ROUST ROUTE ROUTS ROVED ROVER ROVES
ROWAN ROWDY ROWED ROWEL ROWER ROYAL RUBLE RUCHE RUCKS RUDDY RUDER RUFFS RUGBY RUING RUINS RULED
RULER RULES RUMBA RUMEN RUMMY RUMOR RUMPS RUNES RUNGS RUNIC RUNNY RUNTS RUNTY RUPEE RURAL RUSES
RUSKS RUSTS RUSTY RUTTY
SABER SABLE SABOT SABRE SACKS SADLY SAFER SAFES SAGAS SAGER SAGES SAGGY SAHIB SAILS SAINT SAKES
SALAD SALES SALLY SALON SALSA SALTS SALTY SALVE SALVO SAMBA SAMEY SANDS SANDY SANER SAPPY SARIS
SASSY SATAY SATED SATES SATIN SATYR SAUCE SAUCY SAUNA SAUTE SAVED SAVER SAVES SAVOR SAVOY SAVVY
SAWED SAXES SAYER SCABS SCADS SCALD SCALE SCALP SCALY SCAMP SCAMS SCANS SCANT SCARE SCARF SCARP
SCARS SCART SCARY SCATS SCAUP SCENE SCENT SCHWA SCION SCOFF SCOLD SCONE SCOOP SCOOT SCOPE SCORE
SCORN SCOUR SCOUT SCOWL SCOWS SCRAG SCRAM SCRAP SCREE SCREW SCRIM SCRIP SCROD SCRUB SCRUM SCUBA
SCUDS SCUFF SCULL SCUMS SCUTE SCUTS SEALS SEAMS SEAMY SEARS SEATS SEBUM SECTS SEDAN SEDGE SEDGY
SEDUM SEEDS SEEDY SEEKS SEEMS SEEPS SEERS SEGUE SEIZE SELLS SEMIS SENDS SENNA SENOR SENSE SEPAL
SEPIA SERFS SERGE SERIF SERUM SERVE SERVO SETTS SETUP SEVEN SEVER SEWED SEWER SEXES SHACK SHADE
SHADY SHAFT SHAGS SHAHS SHAKE SHAKO SHAKY SHALE SHALL SHALT SHAME SHAMS SHANK SHAPE SHARD SHARE
SHARK SHARP SHAVE SHAWL SHEAF SHEAR SHEDS SHEEN SHEEP SHEER SHEET SHEIK SHELF SHELL SHIED SHIER
SHIES SHIFT SHILL SHIMS SHINE SHINS SHINY SHIPS SHIRE SHIRK SHIRT SHOAL SHOCK SHOED SHOES SHONE
SHOOK SHOOS SHOOT SHOPS SHORE SHORN SHORT SHOTS SHOUT SHOVE SHOWN SHOWS SHOWY SHRED SHREW SHRUB
SHRUG SHUCK SHUNS SHUNT SHUSH SHUTS SHYER SHYLY SIBYL SIDED SIDES SIDLE SIEGE SIEVE SIFTS SIGHS
SIGHT SIGIL SIGMA SIGNS SILKS SILKY SILLS SILLY SILOS SILTS SILTY SINCE SINES SINEW SINGE SINGS
SINKS SINUS SIRED SIREN SIRES SISAL SISSY SITAR SITED SITES SIXES SIXTH SIXTY SIZED SIZER SIZES
SKATE SKEIN SKEWS SKIDS SKIED SKIER SKIES SKIFF SKILL SKIMP SKIMS SKINK SKINS SKINT SKIPS SKIRL
SKIRT SKITS SKIVE SKUAS SKULK SKULL SKUNK SLABS SLACK SLAGS SLAIN SLAKE SLAMS SLANG SLANT SLAPS
SLASH SLATE SLATS SLATY SLAVE SLAWS SLAYS SLEDS SLEEK SLEEP SLEET SLEPT SLEWS SLICE SLICK SLIDE
SLIER SLIME SLIMS SLIMY SLING SLINK SLIPS SLITS SLOBS SLOES SLOGS SLOOP SLOPE SLOPS SLOSH SLOTH
SLOTS SLOWS SLUGS SLUMP SLUMS SLUNG SLUNK SLURP SLURS SLUSH SLYER SLYLY SMACK SMALL SMARM SMART
SMASH SMEAR SMELL SMELT SMILE SMIRK SMITE SMITH SMOCK SMOGS SMOKE SMOKY SMOLT SMOTE SMUTS SNACK
SNAFU SNAGS SNAIL SNAKE SNAKY SNAPS SNARE SNARK SNARL SNEAK SNEER SNICK SNIDE SNIFF SNIPE SNIPS
SNOBS SNOGS SNOOD SNOOP SNOOT SNORE SNORT SNOTS SNOUT SNOWS SNOWY SNUBS SNUCK SNUFF SNUGS SOAKS
SOAPS SOAPY SOARS SOBER SOCKS SODAS SOFAS SOFTY SOGGY SOILS SOLAR SOLED SOLES SOLID SOLOS SOLVE
SONAR SONGS SONIC SONNY SOOTH SOOTS SOOTY SOPPY SORES SORRY SORTA SORTS SOUKS SOULS SOUND SOUPS
SOUPY SOURS SOUSE SOUTH SOWED SOWER SPACE SPACY SPADE SPAMS SPANK SPANS SPARE SPARK SPARS SPASM
SPATE SPATS SPAWN SPAYS SPEAK SPEAR SPECK SPECS SPEED SPELL SPELT SPEND SPENT SPERM SPEWS SPICE
SPICY SPIED SPIEL SPIES SPIFF SPIKE SPIKY SPILL SPILT SPINE SPINS SPINY SPIRE SPITE SPITS SPITZ
SPIVS SPLAT SPLAY SPLIT SPOIL SPOKE SPOOF SPOOK SPOOL SPOON SPOOR SPORE SPORK SPORT SPOTS SPOUT
SPRAT SPRAY SPREE SPRIG SPROG SPRUE SPUDS SPUME SPURN SPURS SPURT SQUAB SQUAD SQUAT SQUIB SQUID
STABS STACK STAFF STAGE STAGS STAGY STAID STAIN STAIR STAKE STALE STALK STALL STAMP STAND STANK
STARE STARK STARS START STASH STATE STATS STAVE STAYS STEAD STEAK STEAL STEAM STEED STEEL STEEP
STEER STEIN STELE STEMS STENT STEPS STERN STEWS STICK STIES STIFF STILE STILL STILT STING STINK
STINT STIRS STOAT STOCK STOIC STOKE STOLE STOMP STONE STONY STOOD STOOK STOOL STOOP STOPS STORE
STORK STORM STORY STOUP STOUT STOVE STOWS STRAP STRAW STRAY STREW STRIA STRIP STROP STRUM STRUT
STUBS STUCK STUDS STUDY STUFF STUMP STUNG STUNK STUNS STUNT STUPA STYLE SUAVE SUCKS SUDSY SUEDE
SUETS SUETY SUGAR SUING SUITE SUITS SULKS SULKY SULLY SUMAC SUMOS SUMPS SUNNY SUNUP SUPER SUPRA
SURDS SURER SURFS SURFY SURGE SURLY SUSHI SUTRA SWABS SWAGS SWAIN SWALE SWAMI SWAMP SWANG SWANK
SWANS SWAPS SWARD SWARM SWASH SWATH SWATS SWAYS SWEAR SWEAT SWEDE SWEEP SWEET SWELL SWEPT SWIFT
SWIGS SWILL SWIMS SWINE SWING SWIPE SWIRL SWISH SWIZZ SWOON SWOOP SWOPS SWORD SWORE SWORN SWOTS SWUNG
SYLPH SYNCH SYNCS SYNOD SYNTH SYRUP
TABBY TABLE TABOO TABOR TACIT TACKS TACKY TACOS TAFFY TAIGA TAILS TAINT TAKEN TAKER TAKES TALES
TALKS TALKY TALLY TALON TAMED TAMER TAMES TAMPS TANGO TANGS TANGY TANKA TANKS TANSY TAPAS TAPED
TAPER TAPES TAPIR TARDY TARES TARNS TAROT TARPS TARRY TARTS TASKS TASTE TASTY TATER TATTY TAUNT
TAUPE TAWNY TAXED TAXES TAXIS TEACH TEAKS TEALS TEAMS TEARS TEARY TEASE TEATS TECHS TECHY TEDDY
TEEMS TEENS TEENY TEETH TELEX TELLS TELLY TEMPO TEMPS TEMPT TENCH TENDS TENET TENON TENOR TENSE
TENTH TENTS TEPEE TEPID TERMS TERNS TERRA TERRY TERSE TESTS TESTY TETRA TEXTS THANE THANK THAWS
THEFT THEIR THEME THERE THERM THESE THETA THICK THIEF THIGH THINE THING THINK THINS THIRD THONG
THORN THOSE THREE THREW THRIP THROB THROE THROW THRUM THUDS THUGS THUMB THUMP THYME TIARA TIBIA
TICKS TIDAL TIDED TIDES TIERS TIFFS TIGER TIGHT TILDE TILED TILER TILES TILLS TILTH TILTS TIMED
TIMER TIMES TIMID TINED TINES TINGE TINNY TINTS TIPPY TIPSY TIRED TIRES TITAN TITCH TITER TITHE TITLE TITRE
TIZZY TOADS TOADY TOAST TODAY TODDY TOFFS TOGAS TOILS TOKEN TOLLS TOMBS TOMES TONAL TONED TONER
TONES TONGS TONIC TONNE TOOLS TOOTH TOOTS TOPAZ TOPED TOPEE TOPER TOPES TOPIC TOQUE TORCH TORCS
TORSO TORTE TORTS TORUS TOTAL TOTED TOTEM TOTES TOUCH TOUGH TOURS TOUTS TOWED TOWEL TOWER TOWNS
TOXIC TOXIN TOYED TRACE TRACK TRACT TRADE TRAIL TRAIN TRAIT TRAMP TRAMS TRAPS TRASH TRAWL TRAYS
TREAD TREAT TREES TREKS TREND TRESS TREWS TRIAD TRIAL TRIBE TRICE TRICK TRIED TRIER TRIES TRIKE
TRILL TRIMS TRIOS TRIPE TRIPS TRITE TROLL TROOP TROPE TROTH TROTS TROUT TROVE TRUCE TRUCK TRUED
TRUER TRUES TRUGS TRULY TRUMP TRUNK TRUSS TRUST TRUTH TRYST TSARS TUBAL TUBAS TUBBY TUBED TUBER
TUBES TUCKS TUFTS TUFTY TULIP TULLE TUMMY TUMOR TUNAS TUNED TUNER TUNES TUNIC TUNNY TURBO TURFS
TURFY TURNS TURPS TUSKS TUTEE TUTOR TUTTI TUTUS TWAIN TWANG TWEAK TWEED TWEEN TWEET TWERK TWERP
TWICE TWIGS TWILL TWINE TWINS TWIRL TWIST TWITS TWIXT TYING TYKES TYPED TYPES TYPOS TYRES TYROS
TZARS
UDDER ULCER ULNAR ULNAS ULTRA UMAMI UMBEL UMBER UMBRA UNAPT UNARM UNARY UNBAR UNBOX UNCAP UNCLE
UNCUT UNDER UNDID UNDUE UNFED UNFIT UNHIP UNIFY UNION UNITE UNITS UNITY UNJAM UNLIT UNMAN UNMET
UNPEG UNPIN UNSAY UNSET UNTIE UNTIL UNWED UNZIP UPEND UPPED UPPER UPSET URBAN URGED URGES URINE
USAGE USERS USHER USING USUAL USURP USURY UTTER UVULA
VAGUE VALES VALET VALID VALOR VALUE VALVE VAMPS VANES VAPED VAPER VAPES VAPID VAPOR VASES VAULT
VAUNT VEERS VEERY VEGAN VEILS VEINS VEINY VELDT VENAL VENDS VENOM VENTS VENUE VERBS VERGE VERSE
VERSO VERVE VESTS VETCH VEXED VEXES VIALS VIBES VICAR VICES VIDEO VIEWS VIGIL VIGOR VILER VILLA
VINCA VINED VINES VINYL VIOLA VIOLS VIPER VIRAL VIREO VIRUS VISAS VISES VISIT VISOR VISTA VITAL VIVAS
VIVID VIXEN VLOGS VOCAL VODKA VOGUE VOICE VOIDS VOILA VOILE VOLES VOLTS VOMIT VOTED VOTER VOTES VOUCH
VOWED VOWEL VROOM VYING
WACKS WACKY WADED WADER WADES WAFER WAFTS WAGED WAGER WAGES WAGON WAHOO WAIFS WAILS WAINS WAIST
WAITS WAIVE WAKED WAKEN WAKER WAKES WALKS WALLS WALLY WALTZ WANDS WANED WANES WANLY WANNA WANTS
WARDS WARES WARMS WARNS WARPS WARTS WARTY WASPS WASTE WATCH WATER WATTS WAVED WAVER WAVES WAXED
WAXEN WAXES WEALS WEANS WEARS WEARY WEAVE WEDGE WEEDS WEEDY WEEKS WEENY WEEPS WEEPY WEIGH WEIRD
WEIRS WELCH WELDS WELLS WELLY WELTS WENCH WENDS WETLY WHACK WHALE WHARF WHEAL WHEAT WHEEL WHELK
WHELM WHELP WHERE WHETS WHICH WHIFF WHILE WHIMS WHINE WHINS WHINY WHIPS WHIRL WHIRR WHIRS WHISK
WHIST WHITE WHIZZ WHOLE WHOOP WHORL WHOSE WHOSO WICKS WIDEN WIDER WIDOW WIDTH WIELD WIFEY WIGHT
WIKIS WILDS WILES WILLS WILTS WIMPS WIMPY WINCE WINCH WINDS WINDY WINED WINES WINGS WINKS WIPED
WIPER WIPES WIRED WIRES WISER WISPS WISPY WITCH WITHY WITTY WIVES WODGE WOKEN WOLDS WOLFS WOMAN
WOMBS WOMEN WONKS WONKY WOODS WOODY WOOED WOOER WOOFS WOOLS WOOLY WOOPS WOOZY WORDS WORDY WORKS
WORLD WORMS WORMY WORRY WORSE WORST WORTH WORTS WOULD WOUND WOVEN WOWED WRACK WRAPS WRATH WREAK
WRECK WRENS WREST WRING WRIST WRITE WRITS WRONG WROTE WRUNG WRYLY WURST
XENON XYLEM
YACHT YAHOO YANKS YAPPY YARDS YARNS YAWED YAWLS YAWNS YEARN YEARS YEAST YELLS YELPS YESES YETIS
YIELD YIKES YOBBO YODEL YOGIC YOGIS YOKED YOKEL YOKES YOLKS YONKS YOUNG YOURS YOUTH YOWLS YUCCA
YUCKY YUMMY YUPPY YURTS
ZAPPY ZEBRA ZEROS ZESTS ZESTY ZILCH ZINCS ZINGS ZINGY ZIPPY ZONAL ZONED ZONES ZOOMS
