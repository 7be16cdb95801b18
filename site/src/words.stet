// The game's word list. No poster has fewer than three letters or more than five, so nor does it.

const list: Str = embed "words.txt"
const known = Set.of(list.words().list())

// Where the page says "real word", it means one that's listed.
pub fn is_listed(text: Str) -> Bool { known.has(text) }

const coarse: List<Text> = [
  // These stay in the list, since some drums that win a lane print one.
  "BOOB", "BOOBS", "DAMN", "DAMNS", "FART", "FARTS", "MORON", "PIMP", "PIMPS", "SEXY", "SHAG",
  "SHAGS",

  // These stay out of it, so that they never help to win.
  "ARSE", "ARSES", "BITCH", "COON", "COONS", "CRAP", "CRAPS", "CUNT", "CUNTS", "FUCK", "FUCKS",
  "GOOK", "GOOKS", "PAKI", "PAKIS", "PISS", "PISSS", "PORN", "PORNS", "SHIT", "SHITS", "SLUT",
  "SLUTS", "TURD", "TURDS", "TWAT", "TWATS", "WANK", "WANKS", "WHORE", "WOG", "WOGS",
]

pub fn is_coarse(text: Str) -> Bool { coarse.has(text) }

// Whether it comes up as a plant, and so leaves a packet.
pub fn grows(text: Str) -> Bool { is_listed(text) and not is_coarse(text) }

pub const growing_count = known.count(word => grows(word))
