ACE ACT ADD ADO AFT AGE AGO AHA AID AIL AIM AIR ALB ALE ALL ALP AMP AND ANT ANY APE APP APT ARC ARE
ARK ARM ART ASH ASK ASP ASS ATE AUK AWE AWL AXE AYE
BAA BAD BAG BAH BAN BAP BAR BAT BAY BED BEE BEG BET BIB BID BIG BIN BIO BIT BIZ BOA BOB BOD BOG BOO
BOP BOT BOW BOX BOY BRA BRO BUD BUG BUM BUN BUR BUS BUT BUY BYE
CAB CAD CAM CAN CAP CAR CAT CAW CAY COB COD COG COL CON COO COP COS COT COW COX COY CRY CUB CUD CUE
CUP CUR CUT
DAB DAD DAL DAM DAY DEB DEN DEW DIB DID DIE DIG DIM DIN DIP DOC DOE DOG DON DOT DRY DUB DUD DUE DUG
DUH DUN DUO DYE
EAR EAT EBB EEK EEL EFT EGG EGO EKE ELF ELK ELL ELM EMU END EON ERA ERE ERG ERR EVE EWE EYE
FAD FAN FAR FAT FAX FAY FED FEE FEN FEW FEY FEZ FIB FIE FIG FIN FIR FIT FIX FLU FLY FOB FOE FOG FOP
FOR FOX FRO FRY FUG FUN FUR
GAB GAD GAG GAL GAP GAS GAY GEE GEL GEM GEN GET GIG GIN GIT GNU GOB GOD GOO GOT GUM GUN GUT GUV GUY
GYM
HAD HAG HAH HAM HAS HAT HAW HAY HEM HEN HEP HER HEW HEX HEY HID HIM HIP HIS HIT HMM HOB HOD HOE HOG
HOP HOT HOW HUB HUE HUG HUH HUM HUT
ICE ICY ILK ILL IMP INK INN ION IRE IRK ITS IVY
JAB JAG JAM JAR JAW JAY JET JIB JIG JOB JOG JOT JOY JUG JUS JUT
KEG KEN KEY KID KIN KIP KIT KOI
LAB LAD LAG LAM LAP LAW LAX LAY LEA LED LEE LEG LEI LET LEY LID LIE LIP LIT LOB LOG LOO LOP LOT LOW
LOX LUG LUX LYE
MAC MAD MAG MAN MAP MAR MAT MAW MAX MAY MEH MEN MET MEW MID MIL MIX MOB MOD MOM MOO MOP MOW MUD MUG
MUM
NAB NAG NAH NAN NAP NAY NEE NET NEW NIB NIL NIP NIT NIX NOD NOR NOT NOW NTH NUB NUN NUT
OAF OAK OAR OAT ODD ODE OFF OFT OHM OHO OIL OLD ONE OOH OPT ORB ORC ORE OUR OUT OVA OWE OWL OWN
PAD PAL PAN PAP PAR PAT PAW PAX PAY PEA PEE PEG PEN PEP PER PET PEW PIC PIE PIG PIN PIP PIT PLY POD
POO POP POT POW POX PRO PRY PUB PUG PUN PUP PUS PUT
RAG RAM RAN RAP RAT RAW RAY RED REF REP REV RIB RID RIG RIM RIP ROB ROD ROE ROT ROW RUB RUE RUG RUM
RUN RUT RYE
SAC SAD SAG SAP SAT SAW SAX SAY SEA SEE SET SEW SEX SHE SHY SIC SIM SIN SIP SIR SIS SIT SIX SKI SKY
SLY SOB SOD SOL SON SOP SOT SOW SOY SPA SPY STY SUB SUE SUM SUN SUP
TAB TAD TAG TAM TAN TAP TAR TAT TAX TEA TEE TEN THE THY TIC TIE TIN TIP TIT TOE TOG TOM TON TOO TOP
TOR TOT TOW TOY TRY TUB TUG TUN TUP TUT TUX TWO
UGH UNI URN USE
VAN VAT VEG VET VEX VIA VIE VIM VOW
WAD WAG WAN WAR WAS WAX WAY WEB WED WEE WET WHO WHY WIG WIN WIT WIZ WOE WOK WON WOO WOW WRY
YAK YAM YAP YAW YAY YEA YEN YEP YES YET YEW YIN YIP YOB YON YOU YUM YUP
ZAP ZED ZEN ZIP ZIT ZOO

ABED ABET ABLE ABLY ABUT ACED ACES ACHE ACHY ACID ACME ACNE ACRE ACTS ADDS AEON AFAR AGAR AGED AGES
AGOG AGUE AHEM AHOY AIDE AIDS AILS AIMS AIRS AIRY AJAR AKIN ALAS ALBS ALES ALLY ALMS ALOE ALPS ALSO
ALTO ALUM AMEN AMID AMOK AMPS ANEW ANKH ANON ANTE ANTI ANTS APED APES APEX APPS APSE AQUA ARCH ARCS
AREA ARIA ARID ARKS ARMS ARMY ARTS ARTY ARUM ASHY ASKS ASPS ATOM ATOP AUKS AUNT AURA AUTO AVER AVID
AVOW AWAY AWED AWES AWLS AWRY AXED AXES AXIS AXLE AXON AYES
BAAS BABE BABY BACK BADE BAGS BAIL BAIT BAKE BALD BALE BALK BALL BALM BAND BANE BANG BANK BANS BAPS
BARB BARD BARE BARK BARN BARS BASE BASH BASK BASS BAST BATH BATS BAWL BAYS BEAD BEAK BEAM BEAN BEAR
BEAT BEAU BECK BEDS BEEF BEEN BEEP BEER BEES BEET BEGS BELL BELT BEND BENT BERG BERM BEST BETA BETS
BEVY BIAS BIBS BIDE BIDS BIER BIFF BIKE BILE BILK BILL BIND BINS BIOS BIRD BITE BITS BLAB BLED BLEW
BLIP BLOB BLOC BLOG BLOT BLOW BLUE BLUR BOAR BOAS BOAT BOBS BODE BODS BODY BOGS BOGY BOIL BOLD BOLE
BOLL BOLT BOMB BOND BONE BONG BONK BONY BOOB BOOK BOOM BOON BOOR BOOS BOOT BOPS BORE BORN BOSH BOSS
BOTH BOTS BOUT BOWL BOWS BOXY BOYS BOZO BRAD BRAE BRAG BRAN BRAS BRAT BRAY BRED BREW BRIE BRIG BRIM
BROS BROW BUCK BUDS BUFF BUGS BULB BULK BULL BUMF BUMP BUMS BUND BUNG BUNK BUNS BUNT BUOY BURL BURN
BURP BURR BURS BURY BUSH BUSK BUST BUSY BUTS BUTT BUYS BUZZ BYES BYRE BYTE
CABS CADS CAFE CAGE CAKE CALF CALL CALM CAME CAMP CAMS CANE CANS CANT CAPE CAPS CARB CARD CARE CARP
CARS CART CASE CASH CASK CAST CATS CAVE CAWS CAYS CEDE CELL CENT CHAI CHAP CHAR CHAT CHEF CHEW CHIA
CHIC CHIN CHIP CHIT CHOP CHOW CHUB CHUG CHUM CIAO CITE CITY CLAD CLAM CLAN CLAP CLAW CLAY CLEF CLIP
CLOD CLOG CLOP CLOT CLOY CLUB CLUE COAL COAT COAX COBS COCK COCO CODA CODE CODS COGS COIF COIL COIN
COIR COKE COLA COLD COLS COLT COMA COMB COME CONE CONK CONS COOK COOL COOP COOS COOT COPE COPS COPY
CORD CORE CORK CORM CORN COSH COST COSY COTE COTS COUP COVE COWL COWS COZY CRAB CRAG CRAM CRAW CREW
CRIB CROC CROP CROW CRUD CRUX CUBE CUBS CUDS CUES CUFF CULL CULT CUPS CURB CURD CURE CURL CURS CURT
CUSP CUSS CUTE CUTS CYAN CYST CZAR
DABS DACE DADS DAFT DAIS DALE DALS DAME DAMN DAMP DAMS DANK DARE DARK DARN DART DASH DATA DATE DAUB
DAWN DAYS DAZE DEAD DEAF DEAL DEAN DEAR DEBS DEBT DECK DEED DEEM DEEP DEER DEFT DEFY DELI DELL DEMO
DENS DENT DENY DESK DEWS DEWY DHAL DHOW DIAL DIBS DICE DIED DIES DIET DIGS DIKE DILL DIME DIMS DINE
DING DINS DINT DIPS DIRE DIRK DIRT DISC DISH DISK DIVA DIVE DOCK DOCS DODO DOER DOES DOFF DOGS DOJO
DOLE DOLL DOLT DOME DONE DONS DOOM DOOR DOPE DOPY DORK DORM DORY DOSE DOSS DOTE DOTH DOTS DOUR DOVE
DOWN DOZE DOZY DRAB DRAG DRAM DRAT DRAW DRAY DREW DREY DRIP DROP DRUB DRUG DRUM DUAL DUBS DUCK DUCT
DUDE DUDS DUEL DUES DUET DUKE DULL DULY DUMB DUMP DUNE DUNG DUNK DUNS DUOS DUPE DUSK DUST DUTY DYED
DYER DYES DYKE
EACH EARL EARN EARS EASE EAST EASY EATS EAVE EBBS ECHO ECRU EDDY EDGE EDGY EDIT EELS EFTS EGGS EGGY
EGOS EKED EKES ELAN ELKS ELLS ELMS ELSE EMIR EMIT EMUS ENDS ENVY EONS EPEE EPIC ERAS ERGO ERGS ERRS
ESPY ETCH EURO EVEN EVER EVES EVIL EWER EWES EXAM EXIT EXPO EYED EYES
FACE FACT FADE FADS FAFF FAIL FAIR FAKE FALL FAME FANG FANS FARE FARM FART FAST FATE FATS FAUN FAUX
FAWN FAZE FEAR FEAT FEDS FEED FEEL FEES FEET FELL FELT FEND FENS FERN FETA FETE FEUD FIAT FIBS FIEF
FIFE FIGS FILE FILL FILM FIND FINE FINS FIRE FIRM FIRS FISH FIST FITS FIVE FIZZ FLAB FLAG FLAK FLAN
FLAP FLAT FLAW FLAX FLAY FLEA FLED FLEE FLEW FLEX FLIP FLIT FLOE FLOG FLOP FLOW FLUE FLUX FOAL FOAM
FOBS FOES FOGS FOGY FOIL FOLD FOLK FOND FONT FOOD FOOL FOOT FOPS FORD FORE FORK FORM FORT FOUL FOUR
FOWL FOXY FRAT FRAY FREE FRET FROG FROM FUEL FUGS FULL FUME FUND FUNK FURL FURS FURY FUSE FUSS FUZZ
GABS GADS GAFF GAGA GAGS GAIN GAIT GALA GALE GALL GALS GAME GAMY GANG GAOL GAPE GAPS GARB GASH GASP
GATE GAVE GAWK GAWP GAYS GAZE GEAR GEEK GELD GELS GEMS GENE GENT GERM GETS GHEE GIBE GIFT GIGS GILD
GILL GILT GINS GIRD GIRL GIST GITS GIVE GLAD GLEE GLEN GLIB GLOB GLOW GLUE GLUG GLUM GLUT GNAT GNAW
GNUS GOAD GOAL GOAT GOBS GODS GOER GOLD GOLF GONE GONG GOOD GOOF GOON GORE GORY GOSH GOTH GOUT GOWN
GRAB GRAD GRAM GRAN GRAY GREW GREY GRID GRIM GRIN GRIP GRIT GROG GROW GRUB GUFF GULF GULL GULP GUMS
GUNK GUNS GURU GUSH GUST GUTS GUYS GYMS
HACK HAFT HAGS HAIL HAIR HAKE HALE HALF HALL HALO HALT HAMS HAND HANG HANK HARD HARE HARK HARM HARP
HART HASH HASP HATE HATH HATS HAUL HAVE HAWK HAWS HAYS HAZE HAZY HEAD HEAL HEAP HEAR HEAT HECK HEED
HEEL HEFT HEIR HELD HELL HELM HELP HEMP HEMS HENS HERB HERD HERE HERO HERS HEWN HEWS HICK HIDE HIGH
HIKE HILL HILT HIND HINT HIPS HIRE HISS HITS HIVE HIYA HOAR HOAX HOBO HOBS HOCK HODS HOED HOER HOES
HOGS HOLD HOLE HOLY HOME HONE HONK HOOD HOOF HOOK HOOP HOOT HOPE HOPS HORN HOSE HOST HOUR HOWL HOWS
HUBS HUES HUFF HUGE HUGS HULA HULK HULL HUMP HUMS HUNG HUNK HUNT HURL HURT HUSH HUSK HUTS HYMN HYPE
IBEX IBIS ICED ICER ICES ICKY ICON IDEA IDLE IDLY IDOL IFFY ILEX ILLS IMAM IMPS INCH INFO INKS INKY
INNS INTO IONS IOTA IRIS IRKS IRON ISLE ITCH ITEM
JABS JACK JADE JAGS JAIL JAMB JAMS JAPE JARS JAWS JAYS JAZZ JEAN JEEP JEER JERK JEST JETS JIBE JIBS
JIGS JILT JINK JINX JIVE JOBS JOCK JOEY JOGS JOIN JOKE JOLT JOTS JOWL JOYS JUDO JUGS JUMP JUNK JURY
JUST JUTE JUTS
KALE KEEL KEEN KEEP KEGS KELP KENS KEPT KERB KEYS KHAN KICK KIDS KILL KILN KILO KILT KIND KING KINK
KIPS KIRK KISS KITE KITH KITS KIWI KNEE KNEW KNIT KNOB KNOT KNOW KOHL
LABS LACE LACK LACY LADS LADY LAGS LAID LAIN LAIR LAKE LAMA LAMB LAME LAMP LAMS LAND LANE LANK LAPS
LARD LARK LASH LASS LAST LATE LATH LAUD LAVA LAWN LAWS LAYS LAZE LAZY LEAD LEAF LEAK LEAN LEAP LEAS
LECH LEEK LEER LEES LEFT LEGS LEIS LEND LENS LENT LESS LEST LETS LEVY LEWD LIAR LICE LICK LIDO LIDS
LIED LIEN LIES LIEU LIFE LIFT LIKE LILO LILT LILY LIMB LIME LIMN LIMO LIMP LIMY LINE LING LINK LINT
LION LIPS LIRA LISP LIST LIVE LOAD LOAF LOAM LOAN LOBE LOBS LOCH LOCI LOCK LOCO LODE LOFT LOGO LOGS
LOIN LOLL LONE LONG LOOK LOOM LOON LOOP LOOS LOOT LOPE LOPS LORD LORE LOSE LOSS LOST LOTH LOTS LOUD
LOUT LOVE LOWS LUAU LUCK LUGE LUGS LULL LUMP LUNG LURE LURK LUSH LUST LUTE LYNX LYRE
MACE MACS MADE MAGE MAGI MAGS MAID MAIL MAIM MAIN MAKE MALE MALL MALT MAMA MANE MANS MANY MAPS MARE
MARK MARL MARS MART MASH MASK MASS MAST MATE MATH MATS MATT MAUL MAWS MAYO MAZE MEAD MEAL MEAN MEAT
MEEK MEET MEGA MELD MELT MEME MEMO MEND MENU MEOW MERE MESA MESH MESS METE MEWL MEWS MICA MICE MIDI
MIKE MILD MILE MILK MILL MILS MIME MIND MINE MINI MINK MINT MINX MIRE MIRY MISO MISS MIST MITE MITT
MOAN MOAT MOBS MOCK MODE MODS MOJO MOLD MOLE MOLL MOLT MOMS MONK MONO MOOD MOON MOOR MOOS MOOT MOPE
MOPS MORE MORN MOSH MOSS MOST MOTE MOTH MOUE MOVE MOWN MOWS MUCH MUCK MUDS MUFF MUGS MULE MULL MUMS
MURK MUSE MUSH MUSK MUST MUTE MUTT MYTH
NAAN NABS NAFF NAGS NAIL NAME NANS NAPE NAPS NARY NAVE NAVY NAYS NEAP NEAR NEAT NECK NEED NEON NERD
NEST NETS NEWS NEWT NEXT NIBS NICE NICK NIGH NINE NIPS NITS NODE NODS NOEL NONE NOOK NOON NOPE NORM
NOSE NOSH NOSY NOTE NOUN NOUS NOVA NOWT NUBS NUDE NUKE NULL NUMB NUNS NUTS
OAFS OAKS OARS OATH OATS OBEY OBOE ODDS ODES ODOR OGLE OGRE OHMS OILS OILY OINK OKAY OKRA OMEN OMIT
ONCE ONES ONLY ONTO ONUS ONYX OOHS OOPS OOZE OOZY OPAL OPEN OPTS OPUS ORAL ORBS ORCA ORCS ORES ORYX
ORZO OUCH OURS OUST OUTS OUZO OVAL OVEN OVER OVUM OWED OWES OWLS OWNS OXEN
PACE PACK PACT PACY PADS PAGE PAID PAIL PAIN PAIR PALE PALL PALM PALS PANE PANG PANS PANT PAPA PARE
PARK PARS PART PASS PAST PATE PATH PATS PAVE PAWL PAWN PAWS PAYS PEAK PEAL PEAR PEAS PEAT PECK PEED
PEEK PEEL PEEP PEER PEES PEGS PELT PENS PENT PEPS PERK PERM PERP PERT PESO PEST PETS PEWS PHEW PICK
PICS PIED PIER PIES PIGS PIKE PILE PILL PIMP PINE PING PINK PINS PINT PIPE PIPS PITA PITH PITS PITY
PIXY PLAN PLAY PLEA PLEB PLOD PLOP PLOT PLOW PLOY PLUG PLUM PLUS PODS POEM POET POKE POKY POLE POLL
POLO POME POMP POND PONG PONY POOH POOL POOP POOS POPE POPS PORE PORK PORT POSE POSH POST POSY POTS
POUF POUR POUT PRAM PRAT PRAY PREP PREY PRIM PROD PROF PROM PROP PROS PROW PUBS PUCE PUCK PUFF PUGS
PUKE PULL PULP PUMA PUMP PUNK PUNS PUNT PUNY PUPA PUPS PURE PURL PURR PUSH PUTS PUTT PYRE
QUAD QUAY QUID QUIP QUIT QUIZ
RACE RACK RACY RAFT RAGE RAGS RAID RAIL RAIN RAKE RAMP RAMS RAND RANG RANK RANT RAPS RAPT RARE RASH
RASP RATE RATS RAVE RAYS RAZE READ REAL REAM REAP REAR REDO REDS REED REEF REEK REEL REFS REIN RELY
REND RENT REPS REST REVS RIBS RICE RICH RICK RIDE RIDS RIFE RIFF RIFT RIGS RILE RILL RIME RIMS RIND
RING RINK RIOT RIPE RIPS RISE RISK RITE ROAD ROAM ROAN ROAR ROBE ROBS ROCK RODE RODS ROES ROIL ROLE
ROLL ROMP ROOD ROOF ROOK ROOM ROOT ROPE ROPY ROSE ROSY ROTA ROTE ROTS ROUT ROVE ROWS RUBS RUBY RUCK
RUDD RUDE RUED RUES RUFF RUGS RUIN RULE RUMP RUMS RUNE RUNG RUNS RUNT RUSE RUSH RUSK RUST RUTS RYES
SACK SACS SAFE SAGA SAGE SAGO SAGS SAID SAIL SAKE SALE SALT SAME SAND SANE SANG SANK SAPS SARI SASH
SASS SATE SAVE SAWN SAWS SAYS SCAB SCAM SCAN SCAR SCAT SCRY SCUD SCUM SEAL SEAM SEAR SEAS SEAT SECT
SEED SEEK SEEM SEEN SEEP SEER SEES SELF SELL SEMI SEND SENT SERE SERF SETS SEWN SEWS SEXY SHAD SHAG
SHAH SHAM SHED SHIM SHIN SHIP SHOD SHOE SHOO SHOP SHOT SHOW SHUN SHUT SICK SIDE SIFT SIGH SIGN SILK
SILL SILO SILT SIMS SINE SING SINK SINS SIPS SIRE SIRS SITE SITS SIZE SKEW SKID SKIM SKIN SKIP SKIS
SKIT SKUA SLAB SLAG SLAM SLAP SLAT SLAW SLAY SLED SLEW SLID SLIM SLIP SLIT SLOB SLOE SLOG SLOP SLOT
SLOW SLUG SLUM SLUR SMOG SMUG SMUT SNAG SNAP SNIP SNOB SNOG SNOT SNOW SNUB SNUG SOAK SOAP SOAR SOBS
SOCK SODA SODS SOFA SOFT SOIL SOLD SOLE SOLO SOME SONG SONS SOON SOOT SOPS SORE SORT SOTS SOUK SOUL
SOUP SOUR SOWN SOWS SOYA SPAM SPAN SPAR SPAS SPAT SPAY SPEC SPED SPEW SPIN SPIT SPIV SPOT SPRY SPUD
SPUN SPUR STAB STAG STAR STAT STAY STEM STEP STEW STIR STOP STOW STUB STUD STUN SUBS SUCH SUCK SUDS
SUED SUES SUET SUIT SULK SUMO SUMP SUMS SUNG SUNK SUNS SUPS SURE SURF SUSS SWAB SWAG SWAM SWAN SWAP
SWAT SWAY SWIG SWIM SWOT SWUM SYNC
TABS TACK TACO TACT TAGS TAIL TAKE TALC TALE TALK TALL TAME TAMP TAMS TANG TANK TANS TAPE TAPS TARE
TARN TARO TARP TARS TART TASK TATS TAUT TAXI TEAK TEAL TEAM TEAR TEAS TEAT TECH TEED TEEM TEEN TEES
TELL TEMP TEND TENS TENT TERM TERN TEST TEXT THAN THAT THAW THEE THEM THEN THEY THIN THIS THOU THUD
THUG THUS TICK TICS TIDE TIDY TIED TIER TIES TIFF TILE TILL TILT TIME TINE TINS TINT TINY TIPS TIRE
TITS TOAD TOED TOES TOFF TOFU TOGA TOGS TOIL TOLD TOLL TOMB TOME TOMS TONE TONG TONS TOOK TOOL TOOT
TOPS TORE TORN TORS TORT TOSH TOSS TOTE TOTS TOUR TOUT TOWN TOWS TOYS TRAM TRAP TRAY TREE TREK TRIM
TRIO TRIP TROD TROT TRUE TRUG TSAR TUBA TUBE TUBS TUCK TUFT TUGS TUNA TUNE TUNS TUPS TURF TURN TUSK
TUTS TUTU TWAS TWEE TWIG TWIN TWIT TWOS TYKE TYPE TYPO TYRE TYRO
UGLY UNDO UNIS UNIT UNTO UPON UREA URGE URNS USED USER USES
VAIN VALE VAMP VANE VANS VAPE VARY VASE VAST VATS VEAL VEER VEIL VEIN VEND VENT VERB VERY VEST VETO
VETS VIAL VIBE VICE VIED VIES VIEW VILE VINE VIOL VISA VOID VOLE VOLT VOTE VOWS
WADE WADI WADS WAFT WAGE WAGS WAIF WAIL WAIT WAKE WALK WALL WAND WANE WANT WARD WARE WARM WARN WARP
WARS WART WARY WASH WASP WATT WAVE WAVY WAXY WAYS WEAK WEAL WEAN WEAR WEBS WEDS WEED WEEK WEEP WEES
WEFT WEIR WELD WELL WELT WEND WENT WEPT WERE WEST WETS WHAM WHAT WHEN WHET WHEW WHEY WHIM WHIP WHIR
WHIT WHIZ WHOA WHOM WHYS WICK WIDE WIFE WIGS WILD WILE WILL WILT WILY WIMP WIND WINE WING WINK WINO
WINS WIPE WIRE WIRY WISE WISH WISP WITH WITS WOAD WOES WOKE WOKS WOLD WOLF WOMB WONT WOOD WOOF WOOL
WOOS WORD WORE WORK WORM WORN WORT WOVE WRAP WREN WRIT
YAKS YAMS YANK YAPS YARD YARN YAWL YAWN YAWS YEAH YEAR YEAS YELL YELP YENS YETI YEWS YIPS YOBS YOGA
YOGI YOKE YOLK YORE YOUR YOWL YUCK YULE YURT
ZANY ZAPS ZEAL ZEBU ZEDS ZERO ZEST ZINC ZING ZIPS ZITS ZONE ZOOM ZOOS

ABACK ABASE ABASH ABATE ABBEY ABBOT ABETS ABHOR ABIDE ABLER ABODE ABORT ABOUT ABOVE ABUSE ABUTS
ABUZZ ABYSS ACHED ACHES ACIDS ACORN ACRES ACRID ACTOR ACUTE ADAGE ADAPT ADDED ADDER ADDLE ADEPT
ADIEU ADMIN ADMIT ADOBE ADOPT ADORE ADORN ADULT AEGIS AEONS AFFIX AFIRE AFOOT AFOUL AFTER AGAIN
AGAPE AGATE AGAVE AGENT AGILE AGING AGLOW AGONY AGREE AHEAD AIDED AIDES AILED AIMED AIOLI AIRED
AISLE ALARM ALBUM ALDER ALERT ALGAE ALGAL ALIAS ALIBI ALIEN ALIGN ALIKE ALIVE ALLAY ALLEY ALLOT
ALLOW ALLOY ALOES ALOFT ALOHA ALONE ALONG ALOOF ALOUD ALPHA ALTAR ALTER ALTOS ALUMS AMASS AMAZE
AMBER AMBIT AMBLE AMEND AMENS AMIGO AMINO AMISS AMITY AMONG AMOUR AMPLE AMPLY AMUSE ANGEL ANGER
ANGLE ANGRY ANGST ANIME ANISE ANKHS ANKLE ANNEX ANNOY ANNUL ANODE ANTIC ANTSY ANVIL AORTA APACE
APART APHID APING APPLE APPLY APRON APTLY ARBOR ARDOR AREAS ARENA ARGON ARGOT ARGUE ARIAS ARISE
ARMED ARMOR AROMA AROSE ARRAY ARROW ARSON ARTSY ASCOT ASHEN ASHES ASIDE ASKED ASKEW ASPEN ASPIC
ASSAY ASSES ASSET ASTER ASTIR ATLAS ATOLL ATOMS ATONE ATTIC AUDIO AUDIT AUGER AUGUR AUNTS AUNTY
AURAL AURAS AUTOS AVAIL AVAST AVERT AVIAN AVOID AVOWS AWAIT AWAKE AWARD AWARE AWASH AWFUL AWOKE
AXIAL AXING AXIOM AXLES AXONS AZURE
BABEL BABES BACKS BACON BADDY BADGE BADLY BAGEL BAGGY BAILS BAIRN BAITS BAIZE BAKED BAKER BAKES
BALED BALER BALES BALKS BALLS BALMS BALMY BALSA BALTI BANAL BANDS BANDY BANES BANGS BANJO BANKS
BARBS BARDS BARED BARES BARGE BARKS BARMY BARNS BARON BASAL BASED BASER BASES BASIC BASIL BASIN
BASIS BASKS BASTE BATCH BATHE BATHS BATIK BATON BATTY BAULK BAWDY BAWLS BAYED BAYOU BEACH BEADS
BEADY BEAKS BEAMS BEANS BEARD BEARS BEAST BEATS BEAUS BEAUT BEBOP BECKS BEECH BEEFS BEEFY BEEPS
BEERS BEERY BEETS BEFIT BEGAN BEGAT BEGET BEGIN BEGOT BEGUN BEIGE BEING BELAY BELCH BELIE BELLE
BELLS BELLY BELOW BELTS BENCH BENDS BENDY BENTS BERET BERGS BERMS BERRY BERTH BERYL BESET BESOM
BESTS BETAS BETEL BEVEL BEZEL BHAJI BIBLE BICEP BIDDY BIDED BIDES BIDET BIERS BIFFS BIGHT BIGOT
BIJOU BIKED BIKER BIKES BILES BILGE BILKS BILLS BILLY BINDS BINGE BINGO BIOME BIPED BIRCH BIRDS
BIRTH BISON BITER BITES BITTY BLABS BLACK BLADE BLAME BLAND BLANK BLARE BLASE BLAST BLAZE BLEAK
BLEAR BLEAT BLEED BLEEP BLEND BLESS BLEST BLIMP BLIND BLING BLINI BLINK BLIPS BLISS BLITZ BLOAT
BLOBS BLOCK BLOCS BLOGS BLOKE BLOND BLOOD BLOOM BLOOP BLOTS BLOWN BLOWS BLOWY BLUER BLUES BLUFF
BLUNT BLURB BLURS BLURT BLUSH BOARD BOARS BOAST BOATS BOBBY BODED BODES BODGE BOGEY BOGGY BOGIE
BOGUS BOILS BOLLS BOLTS BOLUS BOMBS BONDS BONED BONES BONGO BONGS BONKS BONNY BONUS BOOBS BOOBY
BOOED BOOKS BOOMS BOONS BOORS BOOST BOOTH BOOTS BOOTY BOOZE BOOZY BORAX BORED BORER BORES BORNE
BORON BOSOM BOSSY BOSUN BOTCH BOTHY BOUGH BOULE BOUND BOUTS BOWED BOWEL BOWER BOWLS BOXED BOXER
BOXES BOZOS BRACE BRACT BRADS BRAES BRAGS BRAID BRAIN BRAKE BRAND BRANS BRASH BRASS BRATS BRAVE
BRAVO BRAWL BRAWN BRAYS BREAD BREAK BREAM BREED BREVE BREWS BRIAR BRIBE BRICK BRIDE BRIEF BRIER
BRIES BRIGS BRILL BRIMS BRINE BRING BRINK BRINY BRISK BROAD BROIL BROKE BROOD BROOK BROOM BROTH
BROWN BROWS BRUNT BRUSH BRUTE BUCKS BUDDY BUDGE BUFFS BUGGY BUGLE BUILD BUILT BULBS BULGE BULGY
BULKS BULKY BULLS BULLY BUMPS BUMPY BUNCH BUNDS BUNGS BUNKS BUNNY BUNTS BUOYS BURLY BURNS BURNT
BURPS BURRO BURRS BURST BUSED BUSES BUSHY BUSKS BUSTS BUSTY BUTCH BUTTE BUTTS BUTTY BUXOM BUYER
BYLAW BYRES BYTES BYWAY
CABAL CABBY CABER CABIN CABLE CACAO CACHE CACTI CADDY CADET CADGE CADRE CAFES CAGED CAGES CAGEY
CAIRN CAKED CAKES CALLS CALMS CALVE CALYX CAMEL CAMEO CAMPS CANAL CANDY CANED CANES CANNY CANOE
CANON CANTO CANTS CAPED CAPER CAPES CAPON CARAT CARBS CARDS CARED CARER CARES CARET CARGO CAROB
CAROL CARPS CARRY CARTS CARVE CASED CASES CASKS CASTE CASTS CATCH CATER CATTY CAULK CAUSE CAVED
CAVES CAVIL CAWED CEASE CEDAR CEDED CEDES CELLO CELLS CENTS CHAFE CHAFF CHAIN CHAIR CHALK CHAMP
CHANT CHAOS CHAPS CHARD CHARM CHARS CHART CHARY CHASE CHASM CHATS CHEAP CHEAT CHECK CHEEK CHEEP
CHEER CHEFS CHESS CHEST CHEWS CHEWY CHIAS CHICK CHIDE CHIEF CHILD CHILI CHILL CHIME CHIMP CHINA
CHINE CHINK CHINO CHINS CHIPS CHIRP CHITS CHIVE CHOCK CHOIR CHOKE CHOMP CHOPS CHORD CHORE CHOSE
CHOWS CHUBS CHUCK CHUFF CHUGS CHUMP CHUMS CHUNK CHURL CHURN CHUTE CIDER CIGAR CINCH CIRCA CITED
CITES CIVET CIVIC CIVIL CLACK CLAIM CLAMP CLAMS CLANG CLANK CLANS CLAPS CLASH CLASP CLASS CLAWS
CLAYS CLEAN CLEAR CLEAT CLEFS CLEFT CLERK CLICK CLIFF CLIMB CLIME CLING CLINK CLIPS CLOAK CLOCK
CLODS CLOGS CLOMP CLONE CLONK CLOPS CLOSE CLOTH CLOTS CLOUD CLOUT CLOVE CLOWN CLOYS CLUBS CLUCK
CLUED CLUES CLUMP CLUNG CLUNK COACH COALS COAST COATI COATS COBRA COCKS COCKY COCOA CODAS CODED
CODER CODES CODEX COIFS COILS COINS COKES COLAS COLDS COLIC COLON COLOR COLTS COMAS COMBO COMBS
COMER COMES COMET COMFY COMIC COMMA CONCH CONDO CONED CONES CONEY CONGA CONIC CONKS COOED COOKS
COOLS COOPS COOTS COPED COPES COPRA COPSE CORAL CORDS CORED CORER CORES CORGI CORKS CORMS CORNS
CORNY CORPS COSTS COTES COUCH COUGH COULD COUNT COUPE COUPS COURT COVEN COVER COVES COVET COVEY
COWED COWER COWLS COYLY COYPU CRABS CRACK CRAFT CRAGS CRAKE CRAMP CRAMS CRANE CRANK CRASH CRASS
CRATE CRAVE CRAWL CRAWS CRAZE CRAZY CREAK CREAM CREDO CREED CREEK CREEL CREEP CREPE CREPT CRESS
CREST CREWS CRIBS CRICK CRIED CRIER CRIES CRIME CRIMP CRISP CROAK CROCK CROCS CROFT CRONE CRONY
CROOK CROON CROPS CROSS CROUP CROWD CROWN CROWS CRUDE CRUEL CRUET CRUMB CRUSH CRUST CRYPT CUBED
CUBES CUBIC CUBIT CUFFS CULLS CULTS CUMIN CUPID CUPPA CURBS CURDS CURED CURES CURIO CURLS CURLY
CURRY CURSE CURVE CURVY CUSHY CUSPS CUTER CUTIE CYCLE CYNIC CYSTS CZARS
DADDY DAFFY DAILY DAIRY DAISY DALES DALLY DAMES DAMNS DAMPS DANCE DANDY DARED DARES DARNS DARTS
DATED DATES DATUM DAUBS DAUNT DAWNS DAZED DAZES DEALS DEALT DEANS DEARS DEATH DEBAR DEBIT DEBTS
DEBUG DEBUT DECAF DECAL DECAY DECKS DECOR DECOY DECRY DEEDS DEEMS DEEPS DEFER DEIFY DEIGN DEITY
DELAY DELIS DELLS DELTA DELVE DEMON DEMOS DEMUR DENIM DENSE DENTS DEPOT DEPTH DERBY DESKS DETER
DETOX DEUCE DEVIL DHOWS DIALS DIARY DICED DICES DICEY DIETS DIGIT DIKES DILLS DIMES DIMLY DINED
DINER DINES DINGO DINGS DINGY DINKY DINTS DIODE DIRGE DIRKS DIRTY DISCO DISCS DISHY DISKS DITCH
DITTO DITTY DIVAN DIVAS DIVED DIVER DIVES DIVOT DIZZY DOCKS DODGE DODGY DODOS DOERS DOFFS DOGGY
DOGMA DOILY DOING DOJOS DOLED DOLES DOLLS DOLLY DOLTS DOMED DOMES DONOR DONUT DOOMS DOORS DOPED
DOPES DOPEY DORKS DORMS DOSED DOSES DOTED DOTES DOTTY DOUBT DOUGH DOUSE DOVES DOWDY DOWEL DOWNS
DOWNY DOWRY DOWSE DOYEN DOZED DOZEN DOZER DOZES DRAFT DRAGS DRAIN DRAKE DRAMA DRAMS DRANK DRAPE
DRAWL DRAWN DRAWS DRAYS DREAD DREAM DREAR DREGS DRESS DREYS DRIED DRIER DRIES DRIFT DRILL DRILY
DRINK DRIPS DRIVE DROID DROLL DRONE DROOL DROOP DROPS DROSS DROVE DROWN DRUBS DRUGS DRUID DRUMS
DRUNK DRYAD DRYER DRYLY DUCAL DUCAT DUCHY DUCKS DUCTS DUDES DUELS DUETS DUKES DULLS DULLY DUMMY
DUMPS DUMPY DUNCE DUNES DUNKS DUPED DUPES DUSKS DUSKY DUSTS DUSTY DUVET DWARF DWEEB DWELL DWELT
DYERS DYING DYKES
EAGER EAGLE EARED EARLS EARLY EARNS EARTH EASED EASEL EASES EATEN EATER EAVES EBBED EBONY ECLAT
EDGED EDGER EDGES EDICT EDIFY EDITS EERIE EGGED EGRET EIDER EIGHT EJECT EKING ELAND ELATE ELBOW
ELDER ELECT ELEGY ELFIN ELIDE ELITE ELOPE ELUDE ELVER ELVES EMAIL EMBED EMBER EMCEE EMEND EMERY
EMIRS EMITS EMOJI EMOTE EMPTY ENACT ENDED ENDOW ENEMY ENJOY ENNUI ENROL ENSUE ENTER ENTRY ENVOY
EPICS EPOCH EPOXY EQUAL EQUIP ERASE ERECT ERODE ERRED ERROR ERUPT ESSAY ESTER ETHER ETHIC ETHOS
ETUDE EUROS EVADE EVENS EVENT EVERY EVICT EVILS EVOKE EWERS EXACT EXALT EXAMS EXCEL EXERT EXILE
EXIST EXITS EXPAT EXPEL EXPOS EXTOL EXTRA EXUDE EXULT EYING EYRIE
FABLE FACED FACES FACET FACTS FADDY FADED FADES FAERY FAFFS FAILS FAINT FAIRS FAIRY FAITH FAKED
FAKER FAKES FAKIR FALLS FALSE FAMED FANCY FANGS FARCE FARED FARES FARMS FARTS FASTS FATAL FATED
FATES FATTY FAULT FAUNA FAUNS FAVOR FAWNS FAXED FAXES FAZED FAZES FEARS FEAST FEATS FEEDS FEELS
FEIGN FEINT FELLA FELLS FELON FELTS FEMUR FENCE FENDS FERAL FERNS FERNY FERRY FETAL FETCH FETED
FETES FETID FETUS FEUDS FEVER FEWER FIATS FIBER FIBRE FICUS FIEFS FIELD FIEND FIERY FIFES FIFTH
FIFTY FIGHT FILCH FILED FILER FILES FILET FILLS FILLY FILMS FILMY FILTH FINAL FINCH FINDS FINED
FINER FINES FIRED FIRES FIRMS FIRST FIRTH FISHY FISTS FITLY FIVER FIVES FIXED FIXER FIXES FIZZY
FJORD FLABS FLAGS FLAIL FLAIR FLAKE FLAKY FLAME FLANK FLANS FLAPS FLARE FLASH FLASK FLATS FLAWS
FLAYS FLEAS FLECK FLEES FLEET FLESH FLICK FLIER FLIES FLING FLINT FLIPS FLIRT FLITS FLOAT FLOCK
FLOES FLOGS FLOOD FLOOR FLOPS FLORA FLOSS FLOUR FLOUT FLOWN FLOWS FLUES FLUFF FLUID FLUKE FLUKY
FLUME FLUNG FLUNK FLUSH FLUTE FLYER FOALS FOAMS FOAMY FOCAL FOCUS FOGEY FOGGY FOILS FOIST FOLDS
FOLIO FOLKS FOLLY FONTS FOODS FOOLS FOOTS FORAY FORCE FORDS FORGE FORGO FORKS FORMS FORTE FORTH
FORTS FORTY FORUM FOULS FOUND FOUNT FOURS FOWLS FOXED FOXES FOYER FRAIL FRAME FRANC FRANK FRATS
FRAUD FRAYS FREAK FREED FREER FREES FRESH FRETS FRIAR FRIED FRIES FRILL FRISK FRIZZ FROCK FROGS
FROND FRONT FROST FROTH FROWN FROZE FRUIT FRUMP FRYER FUDGE FUELS FUGUE FULLY FUMED FUMES FUNDS
FUNGI FUNKS FUNKY FUNNY FURLS FUROR FURRY FURZE FUSED FUSES FUSSY FUSTY FUTON FUZZY
GABBY GABLE GAFFE GAFFS GAILY GAINS GAITS GALAS GALES GALLS GAMED GAMER GAMES GAMEY GAMMA GAMUT
GANGS GAOLS GAPED GAPES GARBS GASES GASPS GASSY GATED GATES GAUDY GAUGE GAUNT GAUZE GAUZY GAVEL
GAWKS GAWKY GAWPS GAZED GAZER GAZES GEARS GECKO GEEKS GEEKY GEESE GELDS GENES GENIE GENRE GENTS
GENUS GEODE GERMS GETUP GHOST GHOUL GIANT GIBED GIBES GIDDY GIFTS GILDS GILLS GILTS GIRDS GIRLS
GIRLY GIRTH GISTS GIVEN GIVER GIVES GIZMO GLACE GLADE GLAND GLARE GLASS GLAZE GLEAM GLEAN GLEBE
GLENS GLIDE GLINT GLITZ GLOAT GLOBE GLOBS GLOOM GLOOP GLORY GLOSS GLOVE GLOWS GLUED GLUES GLUEY
GLUGS GLUTS GLYPH GNARL GNASH GNATS GNAWS GNOME GOADS GOALS GOATS GODLY GOERS GOFER GOING GOLDS
GOLEM GOLFS GOLLY GONER GONGS GOODS GOODY GOOEY GOOFS GOOFY GOONS GOOSE GORED GORES GORGE GORSE
GOTHS GOUGE GOURD GOUTY GOWNS GRABS GRACE GRADE GRADS GRAFT GRAIL GRAIN GRAMS GRAND GRANS GRANT
GRAPE GRAPH GRASP GRASS GRATE GRAVE GRAVY GRAYS GRAZE GREAT GREBE GREED GREEN GREET GREYS GRIDS
GRIEF GRILL GRIME GRIMY GRIND GRINS GRIPE GRIPS GRIST GRITS GROAN GROAT GROIN GROOM GROPE GROSS
GROUP GROUT GROVE GROWL GROWN GROWS GRUBS GRUEL GRUFF GRUMP GRUNT GUANO GUARD GUAVA GUESS GUEST
GUIDE GUILD GUILE GUILT GUISE GULCH GULFS GULLS GULLY GULPS GUMBO GUMMY GUNGE GUPPY GURUS GUSHY
GUSTO GUSTS GUSTY GUTSY
HABIT HACKS HAIKU HAILS HAIRS HAIRY HAKES HALAL HALLO HALLS HALOS HALTS HALVE HAMMY HANDS HANDY
HANGS HANKS HANKY HAPPY HARDY HARED HAREM HARES HARKS HARMS HARPS HARPY HARRY HARSH HARTS HASPS
HASTE HASTY HATCH HATED HATER HATES HAULS HAUNT HAVEN HAVOC HAWKS HAZED HAZEL HAZES HEADS HEADY
HEALS HEAPS HEARD HEARS HEART HEATH HEATS HEAVE HEAVY HEDGE HEEDS HEELS HEFTS HEFTY HEIRS HEIST
HELIX HELLO HELLS HELMS HELPS HEMPS HENCE HENGE HENNA HERBS HERBY HERDS HERON HERTZ HEWED HEWER
HEXED HEXES HICKS HIDER HIDES HIGHS HIKED HIKER HIKES HILLS HILLY HILTS HINDS HINGE HINTS HIPPO
HIPPY HIRED HIRER HIRES HITCH HIVED HIVES HOARD HOARY HOBBY HOBOS HOCKS HOIST HOKEY HOKUM HOLDS
HOLED HOLES HOLEY HOLLY HOMED HOMER HOMES HOMEY HONED HONES HONEY HONKS HONOR HOOCH HOODS HOOFS
HOOKS HOOPS HOOTS HOPED HOPES HOPPY HORDE HORNS HORSE HORSY HOSED HOSES HOSTS HOTEL HOTLY HOUND
HOURS HOUSE HOVEL HOVER HOWDY HOWLS HUBBY HUFFS HUFFY HUGER HULAS HULKS HULLO HULLS HUMAN HUMID
HUMOR HUMPH HUMPS HUMPY HUMUS HUNCH HUNKS HUNKY HUNTS HURLS HURRY HURTS HUSKS HUSKY HUTCH HYDRA
HYENA HYMNS HYPED HYPER HYPES
ICIER ICILY ICING ICONS IDEAL IDEAS IDIOM IDIOT IDLED IDLER IDLES IDOLS IDYLL IGLOO IMAGE IMAMS
IMBUE IMPEL IMPLY INANE INAPT INBOX INCUR INDEX INDIE INEPT INERT INFER INGOT INKED INLAY INLET
INNER INPUT INSET INTER INTRO INURE IOTAS IRATE IRKED IRONS IRONY ISLES ISLET ISSUE ITCHY ITEMS
IVIED IVIES IVORY
JACKS JADED JADES JAILS JAMBS JAMMY JAPES JAUNT JAWED JAZZY JEANS JEEPS JEERS JELLY JEMMY JENNY
JERKS JERKY JESTS JETTY JEWEL JIBED JIBES JIFFY JILTS JINKS JIVED JIVES JOCKS JOEYS JOINS JOINT
JOIST JOKED JOKER JOKES JOKEY JOLLY JOLTS JOULE JOUST JOWLS JUDGE JUICE JUICY JULEP JUMBO JUMPS
JUMPY JUNKS JUNTA JUROR
KALES KAPUT KARMA KAYAK KAZOO KEBAB KEELS KEENS KEEPS KELPS KERBS KETCH KEYED KHAKI KHANS KICKS
KIDDY KILLS KILNS KILOS KILTS KINDS KINGS KINKS KINKY KIOSK KIRKS KITES KITTY KIWIS KNACK KNAVE
KNEAD KNEED KNEEL KNEES KNELL KNELT KNIFE KNITS KNOBS KNOCK KNOLL KNOTS KNOWN KNOWS KOALA KOOKY
KORMA KRILL KUDOS
LABEL LABOR LACED LACES LACKS LADEN LADLE LAGER LAIRD LAIRS LAITY LAKES LAMAS LAMBS LAMED LAMER
LAMES LAMPS LANCE LANDS LANES LANKY LAPEL LAPSE LARCH LARDS LARGE LARGO LARKS LARVA LASER LASSO
LASTS LATCH LATER LATEX LATHE LATHS LATTE LAUGH LAVER LAWNS LAXLY LAYER LAZED LAZES LEACH LEADS
LEAFS LEAFY LEAKS LEAKY LEANS LEANT LEAPS LEAPT LEARN LEASE LEASH LEAST LEAVE LEDGE LEECH LEEKS
LEERS LEERY LEFTS LEFTY LEGAL LEGGY LEMON LEMUR LENDS LEPER LETUP LEVEE LEVEL LEVER LIARS LIBEL
LICKS LIDOS LIEGE LIENS LIFER LIFTS LIGHT LIKED LIKEN LIKES LILAC LILOS LILTS LIMBO LIMBS LIMED
LIMES LIMIT LIMOS LIMPS LINED LINEN LINER LINES LINGO LINKS LINTS LIONS LIPID LIPPY LISPS LISTS
LITER LITHE LITRE LIVED LIVEN LIVER LIVES LIVID LLAMA LOADS LOAFS LOAMS LOAMY LOANS LOATH LOBBY
LOBED LOBES LOCAL LOCHS LOCKS LOCUM LOCUS LODES LODGE LOFTS LOFTY LOGIC LOGIN LOGOS LOINS LOLLS
LOLLY LONER LONGS LOOKS LOOMS LOONS LOONY LOOPS LOOPY LOOSE LOOTS LOPED LOPES LORDS LORRY LOSER
LOSES LOTTO LOTUS LOUSE LOUSY LOUTS LOVED LOVER LOVES LOWED LOWER LOWLY LOYAL LUAUS LUCID LUCKS
LUCKY LUCRE LUGES LULLS LUMEN LUMPS LUMPY LUNAR LUNCH LUNGE LUNGS LUPIN LURCH LURED LURES LURID
LURKS LUSTS LUSTY LUTES LYING LYMPH LYRES LYRIC
MACAW MACES MACHO MACRO MADAM MADLY MAFIA MAGES MAGIC MAGMA MAIDS MAILS MAIMS MAINS MAIZE MAJOR
MAKER MAKES MALES MALLS MALTS MALTY MAMAS MAMBA MAMBO MAMMA MANED MANES MANGA MANGE MANGO MANGY
MANIA MANIC MANKY MANLY MANNA MANOR MANSE MAPLE MARCH MARES MARGE MARKS MARRY MARSH MARTS MASKS
MASON MASTS MATCH MATED MATES MATEY MATHS MATTE MAULS MAUVE MAXIM MAYBE MAYOR MAZES MEADS MEALS
MEALY MEANS MEANT MEATS MEATY MEDAL MEDIA MEDIC MEETS MELDS MELEE MELON MELTS MEMES MEMOS MENDS
MENUS MEOWS MERCY MERES MERGE MERIT MERRY MESSY METAL METED METER METRE METRO MEWED MEWLS MEZZO
MIAOW MICRO MIDGE MIDST MIGHT MIKES MILES MILKS MILKY MILLS MIMED MIMES MIMIC MINCE MINDS MINED
MINER MINES MINIM MINIS MINKS MINOR MINTS MINTY MINUS MIRED MIRES MIRTH MISER MISSY MISTS MISTY
MITES MITRE MITTS MIXED MIXER MIXES MOANS MOATS MOCHA MOCKS MODAL MODEL MODEM MODES MOGGY MOGUL
MOIST MOLAR MOLDS MOLDY MOLES MOLLS MOLTS MOMMY MONEY MONKS MONTH MOOCH MOODS MOODY MOOED MOONS
MOORS MOOSE MOOTS MOPED MOPES MORAL MORAY MOREL MORON MORPH MOSEY MOSSY MOTEL MOTES MOTET MOTHS
MOTIF MOTOR MOTTO MOULD MOULT MOUND MOUNT MOURN MOUSE MOUSY MOUTH MOVED MOVER MOVES MOVIE MOWED
MOWER MUCKS MUCKY MUCUS MUDDY MUFFS MUGGY MULCH MULES MULLS MUMMY MUMPS MUNCH MURAL MURKY MUSED
MUSES MUSHY MUSIC MUSKS MUSKY MUSTS MUSTY MUTED MUTES MUTTS MUZZY MYNAH MYRRH MYTHS
NACHO NADIR NAIAD NAILS NAIVE NAKED NAMED NAMES NANNY NAPES NAPPY NASAL NASTY NATAL NATTY NAVAL
NAVEL NAVES NAVVY NECKS NEEDS NEEDY NEIGH NEONS NERDS NERDY NERVE NERVY NESTS NEVER NEWEL NEWER
NEWLY NEWSY NEWTS NEXUS NICER NICHE NICKS NIECE NIFTY NIGHT NINES NINJA NINNY NINTH NIPPY NOBLE
NOBLY NODAL NODES NOISE NOISY NOMAD NOOKS NOONS NOOSE NORMS NORTH NOSED NOSES NOSEY NOTCH NOTED
NOTES NOUNS NOVAS NOVEL NUDES NUDGE NUKED NUKES NUMBS NURSE NUTTY NYLON NYMPH
OAKEN OAKUM OARED OASES OASIS OATEN OATHS OBESE OBEYS OBOES OCCUR OCEAN OCHRE OCTAL OCTET ODDER
ODDLY ODORS ODOUR OFFAL OFFER OFTEN OGLED OGLER OGLES OGRES OILED OILER OINKS OKAPI OKAYS OKRAS
OLDEN OLDER OLDIE OLIVE OMEGA OMENS OMITS ONION ONSET OOMPH OOZED OOZES OPALS OPENS OPERA OPINE
OPIUM OPTED OPTIC ORALS ORATE ORBIT ORCAS ORDER ORGAN OSIER OTHER OTTER OUGHT OUNCE OUSTS OUTDO
OUTED OUTER OUTGO OVALS OVARY OVATE OVENS OVERS OVERT OVOID OVULE OWING OWLET OWNED OWNER OXBOW
OXIDE OXLIP OZONE
PACED PACER PACES PACKS PACTS PADDY PADRE PAEAN PAGAN PAGED PAGER PAGES PAILS PAINS PAINT PAIRS
PALED PALER PALES PALLS PALLY PALMS PALSY PANDA PANEL PANES PANGS PANIC PANSY PANTO PANTS PAPAL
PAPAS PAPER PARCH PARED PARER PARES PARKA PARKS PARRY PARSE PARTS PARTY PASTA PASTE PASTS PASTY
PATCH PATES PATHS PATIO PATSY PATTY PAUSE PAVED PAVER PAVES PAWED PAWNS PAYEE PAYER PEACE PEACH
PEAKS PEAKY PEALS PEARL PEARS PEATS PEATY PECAN PECKS PEDAL PEEKS PEELS PEEPS PEERS PEEVE PELTS
PENAL PENCE PENNE PENNY PEONY PEPPY PERCH PERIL PERKS PERKY PERMS PERRY PESKY PESOS PESTO PESTS
PETAL PETER PETTY PHASE PHIAL PHLOX PHONE PHONY PHOTO PIANO PICKS PICKY PIECE PIERS PIETY PIGGY
PIGMY PIKES PILAF PILAU PILED PILES PILLS PILOT PIMPS PINCH PINED PINES PINEY PINGS PINKS PINKY
PINNY PINTO PINTS PIOUS PIPED PIPER PIPES PIPIT PIQUE PISTE PITAS PITCH PITHY PITON PITTA PIVOT
PIXEL PIXIE PIZZA PLACE PLAID PLAIN PLAIT PLANE PLANK PLANS PLANT PLATE PLAYS PLAZA PLEAD PLEAS
PLEAT PLEBS PLIED PLIES PLINK PLODS PLONK PLOPS PLOTS PLOWS PLOYS PLUCK PLUGS PLUMB PLUME PLUMP
PLUMS PLUNK PLUSH POACH PODGY POEMS POESY POETS POINT POISE POKED POKER POKES POKEY POLAR POLED
POLES POLIO POLKA POLLS POLOS POLYP PONDS PONGS POOCH POOLS POOPS POPES POPPY PORCH PORED PORES
PORKY PORTS POSED POSER POSES POSIT POSSE POSTS POTTY POUCH POUND POURS POUTS POUTY POWER PRAMS
PRANG PRANK PRATE PRATS PRAWN PRAYS PREEN PREPS PRESS PREYS PRICE PRICK PRICY PRIDE PRIED PRIES
PRIME PRIMP PRINT PRIOR PRISE PRISM PRIVY PRIZE PROBE PRODS PROFS PROMO PROMS PRONE PRONG PROOF
PROPS PROSE PROUD PROVE PROWL PROWS PROXY PRUDE PRUNE PSALM PUCKS PUDGY PUFFS PUFFY PUKED PUKES
PUKKA PULLS PULPS PULPY PULSE PUMAS PUMPS PUNCH PUNKS PUNTS PUPAE PUPAL PUPIL PUPPY PUREE PURER
PURGE PURLS PURRS PURSE PUSHY PUTTS PUTTY PYGMY PYLON PYRES
QUACK QUADS QUAFF QUAIL QUAKE QUALM QUARK QUART QUASH QUASI QUAYS QUEEN QUEER QUELL QUERY QUEST
QUEUE QUICK QUIDS QUIET QUIFF QUILL QUILT QUIPS QUIRE QUIRK QUITE QUITS QUOIT QUOTA QUOTE QUOTH
RABBI RABID RACED RACER RACES RACKS RADAR RADII RADIO RADON RAFTS RAGED RAGES RAIDS RAILS RAINS
RAINY RAISE RAJAH RAKED RAKER RAKES RALLY RAMEN RAMPS RANCH RANDS RANDY RANGE RANGY RANKS RANTS
RAPID RARER RASPS RASPY RATED RATES RATIO RATTY RAVED RAVEL RAVEN RAVER RAVES RAWER RAYON RAZED
RAZES RAZOR REACH REACT READS READY REALM REAMS REAPS REARM REARS REBEL REBUS REBUT RECAP RECCE
RECUR RECUT REDID REEDS REEDY REEFS REEKS REELS REEVE REFER REFIT REGAL REHAB REIGN REINS REJIG
RELAX RELAY RELIC REMIT REMIX RENAL RENDS RENEW RENTS REPAY REPEL REPLY RERAN RERUN RESET RESIN
RESIT RESTS RETCH RETRO RETRY REUSE REVEL REVUE RHEUM RHINO RHYME RICES RICKS RIDER RIDES RIDGE
RIFFS RIFLE RIFTS RIGHT RIGID RIGOR RILED RILES RILLS RINDS RINGS RINKS RINSE RIOTS RIPEN RIPER
RISEN RISER RISES RISKS RISKY RITES RITZY RIVAL RIVEN RIVER RIVET ROACH ROADS ROAMS ROANS ROARS
ROAST ROBED ROBES ROBIN ROBOT ROCKS ROCKY RODEO ROGER ROGUE ROILS ROLES ROLLS ROMAN ROMPS RONDO
ROOFS ROOKS ROOMS ROOMY ROOST ROOTS ROPED ROPES ROPEY ROSES ROSIN ROTAS ROTOR ROUGE ROUGH ROUND
ROUSE ROUTE ROUTS ROVED ROVER ROVES ROWAN ROWDY ROWED ROWER ROYAL RUBLE RUCKS RUDDY RUDER RUFFS
RUGBY RUING RUINS RULED RULER RULES RUMBA RUMMY RUMOR RUMPS RUNES RUNGS RUNIC RUNNY RUNTS RUPEE
RURAL RUSES RUSKS RUSTS RUSTY
SABER SABLE SABRE SACKS SADLY SAFER SAFES SAGAS SAGES SAGGY SAILS SAINT SAKES SALAD SALES SALLY
SALON SALSA SALTS SALTY SALVE SALVO SAMBA SAMEY SANDS SANDY SANER SAPPY SARIS SASSY SATAY SATED
SATES SATIN SATYR SAUCE SAUCY SAUNA SAUTE SAVED SAVER SAVES SAVOR SAVOY SAVVY SAWED SAXES SCABS
SCALD SCALE SCALP SCALY SCAMP SCAMS SCANS SCANT SCARE SCARF SCARP SCARS SCARY SCENE SCENT SCION
SCOFF SCOLD SCONE SCOOP SCOOT SCOPE SCORE SCORN SCOUR SCOUT SCOWL SCRAM SCRAP SCREE SCREW SCRIP
SCRUB SCRUM SCUBA SCUDS SCUFF SCULL SCUMS SEALS SEAMS SEARS SEATS SECTS SEDAN SEDGE SEDUM SEEDS
SEEDY SEEKS SEEMS SEEPS SEERS SEGUE SEIZE SELLS SEMIS SENDS SENNA SENSE SEPAL SEPIA SERFS SERGE
SERIF SERUM SERVE SERVO SETUP SEVEN SEVER SEWED SEWER SEXES SHACK SHADE SHADY SHAFT SHAGS SHAHS
SHAKE SHAKY SHALE SHALL SHALT SHAME SHAMS SHANK SHAPE SHARD SHARE SHARK SHARP SHAVE SHAWL SHEAF
SHEAR SHEDS SHEEN SHEEP SHEER SHEET SHEIK SHELF SHELL SHIED SHIER SHIES SHIFT SHIMS SHINE SHINS
SHINY SHIPS SHIRE SHIRK SHIRT SHOAL SHOCK SHOED SHOES SHONE SHOOK SHOOS SHOOT SHOPS SHORE SHORN
SHORT SHOTS SHOUT SHOVE SHOWN SHOWS SHOWY SHRED SHREW SHRUB SHRUG SHUCK SHUNS SHUNT SHUSH SHUTS
SHYER SHYLY SIDED SIDES SIDLE SIEGE SIEVE SIFTS SIGHS SIGHT SIGMA SIGNS SILKS SILKY SILLS SILLY
SILOS SILTS SILTY SINCE SINES SINEW SINGE SINGS SINKS SINUS SIRED SIREN SIRES SISAL SISSY SITAR
SITED SITES SIXES SIXTH SIXTY SIZED SIZES SKATE SKEIN SKEWS SKIDS SKIED SKIER SKIES SKIFF SKILL
SKIMP SKIMS SKINK SKINS SKINT SKIPS SKIRL SKIRT SKITS SKIVE SKUAS SKULK SKULL SKUNK SLABS SLACK
SLAGS SLAIN SLAKE SLAMS SLANG SLANT SLAPS SLASH SLATE SLATS SLAVE SLAWS SLAYS SLEDS SLEEK SLEEP
SLEET SLEPT SLEWS SLICE SLICK SLIDE SLIME SLIMS SLIMY SLING SLINK SLIPS SLITS SLOBS SLOES SLOGS
SLOOP SLOPE SLOPS SLOSH SLOTH SLOTS SLOWS SLUGS SLUMP SLUMS SLUNG SLUNK SLURP SLURS SLUSH SLYER
SLYLY SMACK SMALL SMARM SMART SMASH SMEAR SMELL SMELT SMILE SMIRK SMITE SMITH SMOCK SMOGS SMOKE
SMOKY SMOTE SMUTS SNACK SNAFU SNAGS SNAIL SNAKE SNAKY SNAPS SNARE SNARL SNEAK SNEER SNICK SNIDE
SNIFF SNIPE SNIPS SNOBS SNOGS SNOOD SNOOP SNOOT SNORE SNORT SNOTS SNOUT SNOWS SNOWY SNUBS SNUCK
SNUFF SNUGS SOAKS SOAPS SOAPY SOARS SOBER SOCKS SODAS SOFAS SOFTY SOGGY SOILS SOLAR SOLED SOLES
SOLID SOLOS SOLVE SONAR SONGS SONIC SONNY SOOTH SOOTS SOOTY SOPPY SORES SORRY SORTS SOUKS SOULS
SOUND SOUPS SOUPY SOURS SOUSE SOUTH SOWED SOWER SPACE SPADE SPAMS SPANK SPANS SPARE SPARK SPARS
SPASM SPATE SPATS SPAWN SPAYS SPEAK SPEAR SPECK SPECS SPEED SPELL SPELT SPEND SPENT SPEWS SPICE
SPICY SPIED SPIEL SPIES SPIKE SPIKY SPILL SPILT SPINE SPINS SPINY SPIRE SPITE SPITS SPIVS SPLAT
SPLAY SPLIT SPOIL SPOKE SPOOF SPOOK SPOOL SPOON SPOOR SPORE SPORT SPOTS SPOUT SPRAT SPRAY SPREE
SPRIG SPROG SPUDS SPUME SPURN SPURS SPURT SQUAB SQUAD SQUAT SQUIB SQUID STABS STACK STAFF STAGE
STAGS STAGY STAID STAIN STAIR STAKE STALE STALK STALL STAMP STAND STANK STARE STARK STARS START
STASH STATE STATS STAVE STAYS STEAD STEAK STEAL STEAM STEED STEEL STEEP STEER STEIN STEMS STENT
STEPS STERN STEWS STICK STIES STIFF STILE STILL STILT STING STINK STINT STIRS STOAT STOCK STOIC
STOKE STOLE STOMP STONE STONY STOOD STOOK STOOL STOOP STOPS STORE STORK STORM STORY STOUP STOUT
STOVE STOWS STRAP STRAW STRAY STREW STRIP STROP STRUM STRUT STUBS STUCK STUDS STUDY STUFF STUMP
STUNG STUNK STUNS STUNT STYLE SUAVE SUCKS SUDSY SUEDE SUGAR SUING SUITE SUITS SULKS SULKY SULLY
SUMAC SUMPS SUNNY SUNUP SUPER SURER SURFS SURGE SURLY SUSHI SWABS SWAGS SWAIN SWAMI SWAMP SWANK
SWANS SWAPS SWARD SWARM SWASH SWATH SWATS SWAYS SWEAR SWEAT SWEDE SWEEP SWEET SWELL SWEPT SWIFT
SWIGS SWILL SWIMS SWINE SWING SWIPE SWIRL SWISH SWOON SWOOP SWORD SWORE SWORN SWOTS SWUNG SYLPH
SYNCS SYNOD SYNTH SYRUP
TABBY TABLE TABOO TABOR TACIT TACKS TACKY TACOS TAFFY TAILS TAINT TAKEN TAKER TAKES TALES TALKS
TALLY TALON TAMED TAMER TAMES TAMPS TANGO TANGS TANGY TANKS TANSY TAPAS TAPED TAPER TAPES TAPIR
TARDY TARES TARNS TAROT TARPS TARRY TARTS TASKS TASTE TASTY TATER TATTY TAUNT TAUPE TAWNY TAXED
TAXES TAXIS TEACH TEAKS TEALS TEAMS TEARS TEARY TEASE TEATS TECHS TEDDY TEEMS TEENS TEENY TEETH
TELEX TELLS TELLY TEMPO TEMPS TEMPT TENCH TENDS TENET TENON TENOR TENSE TENTH TENTS TEPEE TEPID
TERMS TERNS TERRY TERSE TESTS TESTY TEXTS THANE THANK THAWS THEFT THEIR THEME THERE THERM THESE
THETA THICK THIEF THIGH THINE THING THINK THINS THIRD THONG THORN THOSE THREE THREW THRIP THROB
THROE THROW THRUM THUDS THUGS THUMB THUMP THYME TIARA TIBIA TICKS TIDAL TIDED TIDES TIERS TIFFS
TIGER TIGHT TILDE TILED TILER TILES TILLS TILTH TILTS TIMED TIMER TIMES TIMID TINES TINGE TINNY
TINTS TIPSY TIRED TIRES TITAN TITCH TITHE TITLE TIZZY TOADS TOADY TOAST TODAY TODDY TOFFS TOGAS
TOILS TOKEN TOLLS TOMBS TOMES TONAL TONED TONER TONES TONGS TONIC TONNE TOOLS TOOTH TOOTS TOPAZ
TOPIC TOQUE TORCH TORSO TORTE TORTS TORUS TOTAL TOTED TOTEM TOTES TOUCH TOUGH TOURS TOUTS TOWED
TOWEL TOWER TOWNS TOXIC TOXIN TOYED TRACE TRACK TRACT TRADE TRAIL TRAIN TRAIT TRAMP TRAMS TRAPS
TRASH TRAWL TRAYS TREAD TREAT TREES TREKS TREND TRESS TREWS TRIAD TRIAL TRIBE TRICE TRICK TRIED
TRIER TRIES TRIKE TRILL TRIMS TRIOS TRIPE TRIPS TRITE TROLL TROOP TROPE TROTH TROTS TROUT TROVE
TRUCE TRUCK TRUER TRUGS TRULY TRUMP TRUNK TRUSS TRUST TRUTH TRYST TSARS TUBAS TUBBY TUBER TUBES
TUCKS TUFTS TUFTY TULIP TULLE TUMMY TUMOR TUNAS TUNED TUNER TUNES TUNIC TURBO TURFS TURNS TURPS
TUSKS TUTOR TUTUS TWAIN TWANG TWEAK TWEED TWEEN TWEET TWERP TWICE TWIGS TWILL TWINE TWINS TWIRL
TWIST TWITS TYING TYKES TYPED TYPES TYPOS TYRES
UDDER ULCER ULTRA UMAMI UMBER UNAPT UNARM UNBAR UNBOX UNCAP UNCLE UNCUT UNDER UNDID UNDUE UNFED
UNFIT UNIFY UNION UNITE UNITS UNITY UNLIT UNMET UNPEG UNPIN UNSAY UNSET UNTIE UNTIL UNWED UNZIP
UPEND UPPED UPPER UPSET URBAN URGED URGES URINE USAGE USERS USHER USING USUAL USURP USURY UTTER
VAGUE VALES VALET VALID VALOR VALUE VALVE VAMPS VANES VAPES VAPID VAPOR VASES VAULT VAUNT VEERS
VEGAN VEILS VEINS VEINY VELDT VENAL VENDS VENOM VENTS VENUE VERBS VERGE VERSE VERVE VESTS VETCH
VEXED VEXES VIALS VIBES VICAR VICES VIDEO VIEWS VIGIL VIGOR VILER VILLA VINES VINYL VIOLA VIOLS
VIPER VIRAL VIRUS VISAS VISIT VISOR VISTA VITAL VIVID VIXEN VOCAL VODKA VOGUE VOICE VOIDS VOILA
VOILE VOLES VOLTS VOMIT VOTED VOTER VOTES VOUCH VOWED VOWEL VYING
WACKY WADED WADER WADES WAFER WAFTS WAGED WAGER WAGES WAGON WAIFS WAILS WAIST WAITS WAIVE WAKEN
WAKES WALKS WALLS WALTZ WANDS WANED WANES WANLY WANTS WARDS WARES WARMS WARNS WARPS WARTS WARTY
WASPS WASTE WATCH WATER WATTS WAVED WAVER WAVES WAXED WAXEN WAXES WEALS WEANS WEARS WEARY WEAVE
WEDGE WEEDS WEEDY WEEKS WEENY WEEPS WEEPY WEIGH WEIRD WEIRS WELDS WELLS WELLY WELTS WENCH WENDS
WETLY WHACK WHALE WHARF WHEAT WHEEL WHELK WHELP WHERE WHETS WHICH WHIFF WHILE WHIMS WHINE WHINY
WHIPS WHIRL WHIRR WHIRS WHISK WHIST WHITE WHIZZ WHOLE WHOOP WHORL WHOSE WICKS WIDEN WIDER WIDOW
WIDTH WIELD WILDS WILES WILLS WILTS WIMPS WIMPY WINCE WINCH WINDS WINDY WINED WINES WINGS WINKS
WIPED WIPER WIPES WIRED WIRES WISER WISPS WISPY WITCH WITTY WIVES WODGE WOKEN WOLDS WOLFS WOMAN
WOMBS WOMEN WONKY WOODS WOODY WOOED WOOER WOOFS WOOLS WOOLY WOOZY WORDS WORDY WORKS WORLD WORMS
WORMY WORRY WORSE WORST WORTH WORTS WOULD WOUND WOVEN WOWED WRACK WRAPS WRATH WREAK WRECK WRENS
WREST WRING WRIST WRITE WRITS WRONG WROTE WRUNG WRYLY
XENON XYLEM
YACHT YAHOO YANKS YARDS YARNS YAWED YAWLS YAWNS YEARN YEARS YEAST YELLS YELPS YESES YETIS YIELD
YIKES YODEL YOGIS YOKED YOKEL YOKES YOLKS YONKS YOUNG YOURS YOUTH YOWLS YUCCA YUCKY YUMMY YURTS
ZEBRA ZEROS ZESTS ZESTY ZILCH ZINCS ZINGS ZINGY ZIPPY ZONAL ZONED ZONES ZOOMS
