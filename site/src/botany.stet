// What grows from a word. The same word always gives the same plant, in the street or in the album.
import random { Rng }
import ./words

pub type Form =
  | daisy
  | rose
  | poppy
  | tulip
  | lily
  | bells
  | globe
  | pods
  | frond
  | apple
  | pear
  | berries
  | acorn

// Where a stem ends, measured from the root, and how large its head is.
pub data Stem { x: F64, y: F64, scale: F64, hue: Int = 0 }

pub data Variety { form: Form, leaf_hue: Int, stems: List<Stem>, latin_name: Text }

pub data Weed { habit: Text, name: Text, lean: Int, stems: List<Stem> }

// A word that names a plant gets something like it, with the hue of its flowers or fruit.
table likeness(word: Str) -> (Form, Int)? {
  "PEAS" or "PEA" or "POD"     => (:pods, 320)
  "BEAN" or "BEANS"            => (:pods, 8)
  "POPPY"                      => (:poppy, 4)
  "ROSE" or "THORN"            => (:rose, 345)
  "DAISY"                      => (:daisy, 48)
  "TULIP"                      => (:tulip, 350)
  "LILY"                       => (:lily, 28)
  "LILAC" or "LEEK" or "ONION" => (:globe, 280)
  "GLOVE"                      => (:bells, 310)
  "BASIL" or "MINT" or "SALAD" => (:frond, 275)
  "APPLE" or "PEACH"           => (:apple, 2)
  "PLUM"                       => (:apple, 290)
  "LEMON"                      => (:apple, 52)
  "MELON"                      => (:apple, 85)
  "PEAR"                       => (:pear, 60)
  "GRAPE"                      => (:berries, 275)
  "HOLLY"                      => (:berries, 358)
  "OLIVE"                      => (:berries, 72)
  "ACORN"                      => (:acorn, 34)
  else                         => none
}

const flowers: List<Form> = [:daisy, :rose, :poppy, :tulip, :lily, :bells, :globe]
const flower_hues: List<Int> = [4, 22, 42, 200, 222, 268, 300, 335]

const epithets: List<Text> = [
  "magnifica", "splendens", "gloriosa", "papyracea", "superba", "mirabilis", "elegans", "regalis",
  "compressa", "floribunda", "gigantea",
]

pub fn variety_of(word: Str) -> Variety {
  var rng = seeded_by(word)
  (form, hue) = likeness(word) else (pick(edit rng, flowers), pick(edit rng, flower_hues))
  Variety {
    form,
    leaf_hue: rng.between(95, 160),
    stems: stems(edit rng, hue, spread: 25.0 * F64(word.size) - 22.0),
    latin_name: "{genus(base_of(word))} {pick(edit rng, epithets)}",
  }
}

// The first half of a Latin name, as in Poppia.
table genus(base: Str) -> Text {
  "LAB" => "Labradoria"  // The usual ending would make this one obscene.
  else  => "{capitalized(base)}ia"
}

fn base_of(word: Str) -> Str {
  word.strip_suffix("E") else word.strip_suffix("Y") else word.strip_suffix("I") else word
}

fn capitalized(word: Str) -> Text {
  initial = word.first_bytes(1)
  "{initial}{word[initial.size..].lower_ascii()}"
}

// A tall stem in the middle, and three shorter pairs in front of it.
fn stems(edit rng: Rng, hue: Int, spread: F64) -> List<Stem> {
  var stems: List<Stem> = [Stem { x: 0.0, y: -275.0 - 25.0 * rng.float(), scale: 1.3, hue }]
  for (width, height, scale) in [(0.85, 215.0, 0.9), (1.0, 125.0, 0.75), (0.33, 145.0, 0.62)] {
    for side in [-1.0, 1.0] {
      stems.push(Stem {
        x: side * width * spread,
        y: 18.0 - height - 36.0 * rng.float(),
        scale,
        hue: hue + rng.between(-12, 12),
      })
    }
  }

  stems
}

const habits: List<Text> = [
  "Creeping", "Lesser", "Stinking", "Common", "Hairy", "False", "Sulking", "Clinging", "Bog",
]

const weed_endings: List<Text> = ["wort", "weed", "bane", "dock"]

pub fn weed_of(word: Str) -> Weed {
  // A coarse word's weed is a Common Blushwort, and any other is named after its word.
  claim if words.is_coarse(word) {
    result.habit == "Common" and result.name == "Blushwort"
  } else {
    result.name.starts_with(word)
  }

  // Nobody has a coarse word said back to them.
  claim if words.is_coarse(word) { not result.name.contains(word) }

  var rng = seeded_by(word)
  var stems = List<Stem>()
  for x in [-52.0, 6.0, 48.0] {
    stems.push(Stem { x, y: -135.0 - 65.0 * rng.float(), scale: 0.8 + 0.4 * rng.float() })
  }

  // A coarse word has no use for the first two, but skipping them would change how its label leans.
  habit = pick(edit rng, habits)
  ending = pick(edit rng, weed_endings)
  lean = rng.between(-8, 8)

  if words.is_coarse(word) {
    Weed { habit: "Common", name: "Blushwort", lean, stems }
  } else {
    Weed { habit, name: "{word}{ending}", lean, stems }
  }
}

fn seeded_by(word: Str) -> Rng {
  var seed = 0
  for letter in word.bytes { seed = seed *% 31 +% Int(letter) }
  random.new(seed)
}

fn pick<T: Copy>(edit rng: Rng, choices: [T]) -> T { choices[rng.below(choices.size)] }
