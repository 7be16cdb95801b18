# In the garden

ACORN A squirrel buries it for winter
ARCH Roses climb over this curved gateway
BARK A tree's rough coat
BED Flowers grow in one, and you sleep in one
BENCH A long seat by the lawn
BLADE One piece of grass
BLOOM What a bud does next
BUD A flower that's still asleep
BULB A daffodil grows from one
BUNCH Flowers or bananas, all together
BUSH Go round the mulberry one
CANE A bamboo prop for beans
CLAY Sticky soil for a potter
CLIP Give the hedge a haircut
CONE It drops from a pine
DAISY White petals round a yellow eye
DECK A wooden patio, or a ship's floor
DEW Morning drops on the lawn
DIG What a spade is for
DIRT It gets under your nails
EARTH Soil, or the planet it's on
EDGE Where the lawn stops
FENCE A wooden wall between gardens
FERN Feathery fronds in the shade
FORK A spade's friend with prongs
GATE A door in a fence
GLOVE It has four fingers and a thumb
GNOME A little bearded man by the pond
GRASS Always greener on the other side
GREEN The colour of a gardener's fingers
GROW Get taller by the day
HEAP A pile of compost
HEDGE A wall that needs trimming
HERB Parsley or sage, for one
HOE A long tool for weeding
HOLE What digging leaves
HOLLY Prickly leaves for Christmas
HOSE A long green snake that waters
IVY It creeps up old walls
LAWN It's mown in stripes
LEAF It falls in autumn
LILAC A sweet shrub, and a pale purple
LILY Its pad is a frog's seat
MAZE Hedges to get lost in
MOSS A rolling stone gathers none
MOW Cut the grass
MUD Soil after rain
PANSY A little flower with a face
PATH Don't be led up the garden one
PATIO A paved place to sit outside
PEST A greenfly, to a gardener
PETAL He loves me, he loves me not
PICK Take fruit from the branch
PIP An apple's seed
PLANT Put a seedling in the ground
PLOT A patch for vegetables
POD Home to a row of peas
POLE A runner bean climbs it
POND Where the tadpoles live
POPPY A red flower for remembering
POT A clay home for a seedling
PRIZE What the best bloom takes home
RAKE It combs up the leaves
RIPE Ready to pick and eat
ROOT The part of a plant that's buried
ROSE A sweet flower with thorns
ROT What old apples do
ROW A straight line of cabbages
SACK A big bag for potatoes
SAP A tree's sticky juice
SCENT What your nose gets from a rose
SEED A plant in a packet
SHADE The cool side of a tree
SHED Where the mower sleeps
SHOOT A plant's first green spike
SHRUB A bush by another name
SOIL What roots are tucked up in
SOW Put seeds in the ground
SPADE A tool for digging
SPRAY A fine mist from the hose
STALK An apple hangs by it
STEM A flower's long green neck
STICK Throw it for the dog
STUMP What's left of a felled tree
SWING A seat that hangs from a branch
THORN The sharp part of a rose
TOOL A spade or a hammer
TREE It has a trunk but never packs
TRIM Snip the hedge a little
TRUNK An oak and an elephant each have one
TUB A big pot, or a bath
TULIP A Dutch flower like a cup
TWIG A branch's little finger
VASE Flowers stand in it indoors
VINE Grapes hang from it
WALL Humpty Dumpty sat on one
WATER A thirsty plant's drink
WEED A plant that wasn't invited
WILT Droop for want of a drink
YARD A paved patch behind the house

# In the kitchen

APPLE Snow White took a bite of one
APRON It keeps the cook clean
BACON Rashers for breakfast
BAGEL A chewy roll with a hole
BAKE Cook a cake
BASIL A green herb on a pizza
BEAN Jack grew a giant stalk from one
BEEF Meat from cattle
BERRY Straw, rasp or goose
BIN Where the rubbish goes
BITE Sink your teeth in
BOIL Bubble like a kettle
BONE Mother Hubbard's dog had none
BOWL A home for soup
BREAD Butter goes on a slice of it
BROOM A witch's ride, or a sweeper's
BRUSH A dustpan's partner
BUN Hot and cross at Easter
BURN Leave the toast too long
CAKE It wears candles once a year
CAN A tin, or a thing to water with
CARVE Slice the Sunday roast
CHAIR Pull one up to the table
CHEF A cook in a tall white hat
CHEW What teeth do to toffee
CHIP A finger of fried potato
CHOP Cut up an onion
CLOTH It covers the table
COCOA A hot brown drink at bedtime
COOK Too many spoil the broth
CORE The middle of an apple
CORK It stops a bottle
CREAM Strawberries like it poured on top
CRISP A crunchy snack from a packet
CRUMB A tiny bit of cake
CRUST The edge of a loaf
CUP A saucer's partner
CURRY A spicy dish with rice
DAIRY Where butter and cheese are made
DATE A sticky fruit from a palm
DIET All the things you usually eat
DISH It ran away with the spoon
DOUGH Bread before the oven
DRINK What to do with lemonade
EAT Tuck in
EGG Boiled, with soldiers
FEAST A meal fit for a king
FIG A soft fruit full of tiny seeds
FIZZY Full of bubbles, like lemonade
FLASK It keeps tea hot on a picnic
FLOUR White powder for baking
FOIL A silver sheet to wrap food in
FOOD What's in the larder
FRESH Just picked or just baked
FRUIT Apples, pears and plums
FRY Sizzle in a pan
FUDGE A soft sweet cut in squares
GLASS A tumbler, or a window pane
GRAPE A small fruit from a vine
GRATE Shred the cheese
GRAVY Brown sauce for a roast
GRILL Cook under the heat
HAM Pink meat in a sandwich
HEAT What the oven gives off
HONEY What the bees have been making
ICE Water gone hard
ICING A cake's sweet coat
JAM Fruit to spread on toast
JAR A glass home for pickles
JELLY It wobbles on a plate
JUG It has a lip for pouring
JUICE Squeeze an orange to get it
KIWI A furry fruit, green inside
KNIFE A fork's sharp partner
LADLE A big deep spoon for soup
LEEK A long green and white onion cousin
LEMON Yellow, and it makes you wince
LID The hat on a pan
LIME A small sour green fruit
LOAF Bread before it's sliced
LOLLY An ice on a stick
LUNCH The meal at midday
MANGO A tropical fruit with a flat stone
MASH Squash the potatoes
MEAL Breakfast or supper
MEAT What the butcher sells
MELON A big juicy fruit, sold in slices
MELT What butter does on hot toast
MENU A list of what's for dinner
MILK What the cow gives
MINCE A kind of pie at Christmas
MINT The herb in toothpaste
MIX Stir it all together
MOP It washes the floor
MUG A big cup with no saucer
NUT It takes some cracking
OAT A grain for porridge
OIL It's pressed from olives
OLIVE Small, green or black, on a pizza
ONION It makes the cook cry
OVEN Where the cake rises
PAN Sausages sizzle in it
PASTA Spaghetti, for one
PEA It kept a princess awake
PEACH James had a giant one
PEAR A fruit that's wider at the bottom
PEEL An orange's jacket
PIE Pastry with apples inside
PINCH A very little salt
PIZZA A round Italian dinner, in slices
PLATE Dinner is served on it
PLUM A purple fruit with a stone
PORK Meat from a pig
POUR Tip the teapot
PRUNE A dried plum
RAW Not cooked at all
RICE Little white grains with curry
RINSE Wash the suds off
ROAST Sunday dinner from the oven
ROLL A little round loaf
SALAD Cold leaves for lunch
SALT Pepper's partner
SAUCE Ketchup, for one
SCONE Have it with jam and cream
SHELF Where the jars stand in a row
SIEVE A bowl of tiny holes for flour
SINK Where the washing-up is done
SIP A tiny drink
SLICE One piece of a loaf
SNACK A bite between meals
SOAP It makes a lather
SOUP A hot meal that you pour
SOUR How a lemon tastes
SPICE Ginger or nutmeg
SPILL Don't cry if you do it to milk
SPOON It stirs your tea
SPOUT A teapot's nose
STALE Like last week's bread
STEAK A thick slice of beef
STEAM A kettle's breath
STEW Meat and veg, cooked slowly
STIR Go round with a spoon
STOOL A seat with no back
STOVE The pans bubble on top of it
SUGAR It makes tea sweet
SWEET How honey tastes
SYRUP Golden and sticky, on pancakes
TABLE It has four legs and is laid for tea
TAP Turn it on for water
TART The Queen of Hearts baked one
TASTE What your tongue is for
TEA It's brewed in a pot
TIN Baked beans come in one
TOAST Bread that's been browned
TOWEL It dries the dishes
TRAY Breakfast in bed comes on it
TREAT Something nice, or else a trick
TUNA A big fish in a small tin
WAFER A thin biscuit with ice cream
WASH Get the dishes clean
WHISK It beats the eggs
WIPE Run a cloth over it
YEAST It makes the bread rise
YOLK The yellow of an egg

# In the countryside

ASH What a bonfire leaves
BALE A big block of hay
BANK The side of a river
BARN A farm's big storehouse
BEACH Sand beside the sea
BEECH A tree that sounds like the seaside
BIRCH A tree with silver bark
BOG Wet ground that steals boots
BOOT A welly, for one
BROOK A little babbling stream
CABIN A hut made of logs
CAMP Spend the night in a tent
CANAL A road for narrow boats
CART Don't put it before the horse
CAVE A bat's hole in the hill
CHALK White rock that writes
CLIFF A steep drop to the sea
COAST Where the land meets the sea
CORN It comes on the cob
CROP What a farmer harvests
DAM A beaver builds it
DEN A fox's home
DITCH A trench beside the lane
ELM A tall tree that rhymes with "realm"
FAIR Rides and stalls on the village green
FARM Old MacDonald had one
FIELD Grass with a hedge all round
FIR A tree to hang with tinsel
FLOCK A crowd of sheep
GRAIN One seed of wheat
GRAZE Nibble grass all day
HAY Make it while the sun shines
HAZEL A tree with catkins and nuts
HERD A crowd of cows
HIKE A long country walk
HILL Jack and Jill went up one
HIVE A house full of bees
HUT A very small wooden house
INN A village stop for a bed and a meal
LAKE A pond, only far bigger
LAND What a farmer ploughs
LANE A narrow country road
LOG A chunk of tree for the fire
MAP It shows the way, if you can fold it
MAPLE Its leaf is on Canada's flag
MARSH Soggy land where reeds grow
MILL Where wheat is ground to flour
MOOR High wild land with heather
NEST A bird's cradle
OAK It grows from an acorn
PALM The tree with coconuts
PARK A town's green place to play
PEAK The very top of a mountain
PINE A tree with needles and cones
POOL A still patch of water for a swim
REED A tall grass at the water's edge
RIVER It has a mouth and a bed
ROAD The chicken crossed it
ROCK A great big stone
SAND Castles are made of it at the seaside
SEA Where all the rivers end up
SHORE Where the waves come in
SLOPE The side of a hill
STILE Steps over a farmer's fence
STONE The hard heart of a cherry
STRAW The first little pig built with it
STY A pig's house
SWAMP A wet home for alligators
TENT A house held down by pegs
TIDE It comes in twice a day
TRACK A rough road to the farm
TRAIL A snail leaves a silver one
VIEW What you climb the hill to see
WAGON A big cart with four wheels
WALK Go on foot
WAVE It breaks on the beach
WELL Drop a coin down it and wish
WHEAT The golden crop that makes bread
WILD Not tame at all
WOOD A small forest
WOOL A sheep's winter coat

# Creatures

ANT A tiny worker at the picnic
BAT It sleeps upside down
BEAK A bird's mouth
BEAR Goldilocks met three
BEE A busy buzzer
BIRD One in the hand is worth two
BLEAT What a lamb has to say
BUG Any little insect
BULL Keep him out of the china shop
BUNNY A rabbit, to its friends
BUZZ The sound of a hive
CALF A cow's baby
CAMEL It has the hump
CAT It purrs by the fire
CHICK It's just out of the egg
CHIRP A sparrow's little song
CLAW A cat's sharp nail
CLUCK What a hen has to say
COW It jumped over the moon
CRAB It walks sideways
CROAK What a frog has to say
CROW A black bird that caws
CUB A baby fox
DEER A shy beast with antlers
DOG It wags at the gate
DOVE The white bird of peace
DUCK It waddles and quacks
EAGLE A great golden bird of prey
EEL A fish like a snake
FEED Give the hens their corn
FIN A fish steers with it
FISH It goes with chips
FLEA A tiny jumper on a dog
FLY The spider's dinner guest
FOAL A baby horse
FOX A sly red visitor to the hens
FROG Kiss it and hope for a prince
FUR A rabbit's coat
GOAT A gruff one crossed the troll's bridge
GOOSE It laid the golden egg
GRUB A beetle's wriggly baby
GULL It steals chips at the seaside
HARE It lost to the tortoise
HATCH Break out of an egg
HAWK A hunting bird with sharp eyes
HEN She lays the eggs
HERON A tall grey bird that fishes
HOOF A horse's foot
HOOT What an owl has to say
HORN A bull has one on each side
HORSE It lives in a stable
HOWL What wolves do at the moon
HUTCH A pet rabbit's house
LAMB Mary had a little one
LARK A bird that sings high over fields
LION The king of the beasts
MANE The hair on a horse's neck
MOLE It makes hills on the lawn
MOO What a cow has to say
MOTH It flutters round the lamp
MOUSE It ran up the clock
MULE Half donkey, and very stubborn
NEWT A pond dweller like a little lizard
OTTER A furry swimmer in the river
OWL It asks "who?" all night
PANDA A black and white bamboo eater
PAW A dog's foot
PECK Eat like a hen
PERCH Where a budgie sits
PET A hamster or a goldfish
PIG It says oink
PONY A small horse
PUPPY A dog that's still learning
PURR A happy cat's rumble
QUACK What a duck has to say
RAM A sheep with curly horns
RAT The Pied Piper led it away
RAVEN A big black bird at the Tower
ROBIN The bird with a red breast
SEAL It has flippers and whiskers
SHARK A fin to be afraid of
SHEEP Count them to nod off
SHELL A snail's house
SLIME What a slug leaves behind
SLUG It slides out to eat the lettuce
SNAIL It carries its house about
SNAKE It hisses in the grass
SNOUT A pig's nose
STAG A deer with a crown of antlers
STING The sharp end of a wasp
STORK The bird that brings babies
SWAN The ugly duckling, grown up
SWARM A cloud of bees
TAIL A dog wags it
TIGER A big cat in stripes
TOAD He of the Hall, fond of motor cars
TROT Faster than a pony's walk
TROUT A speckled river fish
VET The animals' doctor
WASP It looks like a bee, but makes no honey
WEB A spider spins it
WHALE The biggest beast in the sea
WING A bird needs a pair to fly
WOLF He huffed and he puffed
WORM It wriggles through the soil
WREN A tiny brown bird with its tail up
ZEBRA A horse in striped pyjamas

# The weather and the sky

AIR It's fresh in the country
BLOW What the wind does
CHILL A nip in the air
CLOUD It has a silver lining
COLD How snow feels
COOL Not quite cold
DAMP A little bit wet
DARK How it is with no light
DAWN When the cockerel crows
DAY From sunrise to sunset
DRIP What a leaky tap does
DROP One bit of rain
DRY Like washing that's ready to come in
DUSK When the bats come out
EAST Where the sun comes up
FLOOD Why Noah built his boat
FOG A cloud that's come down to the street
FROST White sparkle on a winter lawn
GALE A very strong wind
GLOW What embers do
GUST A sudden puff of wind
HAIL Rain that bounces
HOT Like Daddy Bear's porridge
LIGHT What the sun sheds
MIST A thin morning fog
MONTH April or August
MOON It's full once a month
NIGHT When the owl is up
NOON Twelve o'clock in the day
NORTH Where a compass points
RAIN It falls in April showers
SHINE What the sun does best
SKY Where the clouds live
SLEET Half rain and half snow
SNOW It falls in flakes
SOUTH Where swallows go for winter
STAR It twinkles, twinkles
STORM Thunder, lightning and all
SUN It rises every morning
THAW When the snow melts
WARM Not quite hot
WEEK Seven days
WEST Where the sun sets
WET Like a dog in from the rain
WIND It turns the mill's sails
YEAR Four seasons, end to end

# Round the house and the village

ARM It has an elbow halfway
ATTIC The room under the roof
AXE It chops the logs
BADGE Pin it on your coat
BAG It carries the shopping
BAKER Her dozen is thirteen
BALL It's kicked over the fence
BAND It plays brass in the park
BATH A rubber duck's pond
BELL It rings in the steeple
BELT It holds trousers up
BIKE Two wheels and a saddle
BLACK The colour of coal
BLUE The colour of a clear sky
BOAT Row, row, row it
BOOK It has leaves and a spine
BOX Jack pops out of it
BRICK The third little pig built with it
BROWN The colour of a conker
BUS Its wheels go round and round
CAP A hat with a peak
CARD It comes on your birthday
CHAIN Daisies can be made into one
CHEST A pirate's treasure box
CHIN Where a beard grows
CLEAN Just out of the wash
CLIMB Go up a tree
CLOCK It has a face and two hands
CLOWN He has a red nose and big shoes
COAL Black lumps for the fire
COAT Button it up to go out
COIN Heads or tails?
COMB It has teeth for your hair
CROWN A king's hat
DANCE Skip about to music
DESK A table at school
DOLL A toy with a pram
DOOR Knock on it
DRAIN Where the bath water goes
DREAM A story while you sleep
DRESS A frock
DRUM Bang it with two sticks
DUST It gathers on the shelf
EAR You listen with it
ELBOW The bend in your arm
EYE You wink with it
FACE Where your nose lives
FAIRY She leaves a coin for a tooth
FIRE There's no smoke without it
FLAG It flies from a pole
FLAME A candle's flicker
FLOAT What a cork does in water
FLOOR It's under the carpet
FLUTE A silver pipe, played sideways
FOOT It goes in a sock
FRAME It goes round a picture
GAME Hopscotch or snap
GIANT He says fee, fi, fo, fum
GIFT It comes wrapped in paper
GLUE It sticks things together
GOAL Where the striker aims
GOLD It's at the rainbow's end
HAIR Rapunzel let hers down
HALL Where the village holds its show
HAND It's at the end of your sleeve
HAT It goes on your head
HEAD A pillow's nightly guest
HEART It beats in your chest
HEEL The back of your foot
HOME There's no place like it
HOOK Hang your coat on it
HOP Jump on one leg
HOUSE Four walls and a roof
INK It fills a pen
IRON It smooths out creases
KEY It opens the lock
KING Old Cole was a merry one
KITE It flies on a string
KNEE The bend in your leg
KNIT Make a scarf with two needles
KNOT A tangle in the string
LACE It ties a shoe
LAMP Aladdin rubbed one
LEAP A great big jump
LEG A table has one at each corner
LINE The washing hangs on it
LOCK A key turns in it
MAT The cat sat on it
MATCH Strike it for a flame
MEDAL Gold, silver or bronze
MOUTH Where your dinner goes in
NAIL Hit it on the head
NAP A short sleep in a deck chair
NECK A giraffe has a long one
NET It catches fish
NOSE It smells the roses
NOTE A line left for the milkman
OAR It pulls a rowing boat along
PAINT It comes in a tin, with a brush
PAPER What a poster is printed on
PARTY Balloons, games and cake
PEARL An oyster's treasure
PEG It holds washing on the line
PEN It writes in ink
PIANO It has black and white keys
PIN You could hear one drop
PINK The colour of a piglet
PIPE Water runs along inside it
PLANK A long flat piece of wood
PLAY What children do at break
PORCH A little roof over the front door
POST It comes through the letter box
PRAM A baby's carriage
PUMP It puts air in a tyre
PURSE A little bag for coins
QUEEN The head of the hive
QUILT A patchwork bed cover
RACE Run it with an egg and spoon
RAFT A boat made of logs
RED The colour of a ripe tomato
REST Put your feet up
RIDE Go on a pony
RING Gold for a finger
ROOF It keeps the rain off the house
ROOM A kitchen, for one
ROPE Skip with it
RUG A small carpet
RUST What rain does to old iron
SAIL It catches the wind on a boat
SAW Its teeth cut wood
SCARF A snowman wears one round his neck
SEAT Somewhere to sit
SEW Use a needle and thread
SHEET It's tucked in on a bed
SHIP A very big boat
SHIRT It has a collar and cuffs
SHOE Cinderella lost one
SHOP It has a counter and a till
SIGN It points the way
SILK A fine cloth spun by worms
SING What blackbirds and choirs do
SKATE Glide on the ice
SKIP Jump over a rope
SLEEP What a dormouse does all winter
SLIDE Climb its steps and whizz down
SMELL What noses do
SMILE A frown, upside down
SMOKE It curls from the chimney
SOCK It goes on before a shoe
SONG A tune with words
SOOT Black dust in the chimney
SPARK A speck that flies from the fire
STAIR One step on the way up to bed
STALL A table at the market
STAMP Stick it on a letter
STEP One stride, or one stair
STORY It starts once upon a time
SWEEP Use a broom
SWIM What ducks and fish do
TALL Like a sunflower
THUMB The shortest, fattest finger
TIE Do up your laces
TILE One piece of a roof
TOE This little piggy is one
TOOTH It falls out and earns a coin
TORCH A light to carry in the dark
TOWER Rapunzel's tall home
TOWN Bigger than a village
TOY A thing to play with
TRAIN It runs on rails
TUNE Something to whistle
VAN The parcels come in it
WATCH A clock for your wrist
WAX What a candle is made of
WHEEL A barrow has just one
WHITE The colour of a snowdrop
WISH Make one on a dandelion
YAWN What sleepy mouths do
