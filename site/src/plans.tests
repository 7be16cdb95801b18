// What the page should show in each street. It's all written out, and uses none of the game's code,
// so that one slip can't change both.

// A space parts the posters and the drain covers. A drain cover is #, and a hole is the number of
// the slot that fills it, counting from 0.
pub data Plan { slots: Int, pieces: Text }

pub const plans: List<Plan> = [
  Plan { slots: 6, pieces: "01AS PO0P2 34SIL PE45" },
  Plan { slots: 6, pieces: "0OR3 A5P12 G4O0 123ON" },
  Plan { slots: 6, pieces: "0E2K G5A12 34L0Y T345N 12AR" },
  Plan { slots: 6, pieces: "SU234 TW12 RO50 PE34 5O1L VA50" },
  Plan { slots: 7, pieces: "LI234 560CH 34OR0 12UG 56AN" },
  Plan { slots: 7, pieces: "ST23 4E6T 123ON 601AD S5R0W MI45" },
  Plan { slots: 7, pieces: "T12D 4AR0 # 2PP56 0AI34 56M1N" },
  Plan { slots: 7, pieces: "0ELO4 56LI2 # PL60 SC345 GR123" },
  Plan { slots: 8, pieces: "B1E34 W67P P23T5 # 70A2K P56R 01AY" },
  Plan { slots: 8, pieces: "012ZE # 67LY G34VE S012G # 567VE B345M" },
  Plan { slots: 9, pieces: "0O2Y MA678 # AC345 6OP01 BA45 # 7IL1 23W" },
  Plan { slots: 10, pieces: "01OG # S678N SC234 # 6EA9 01OS4 # G789E B23C5" },
]

pub fn Plan.squares(self) -> Text { @pieces.replace(" ", "") }

pub fn Plan.holes_of(self, slot: Int) -> List<Int> {
  var holes = List<Int>()
  for position, square in @squares().bytes {
    if Int(square) - '0' == slot { holes.push(position) }
  }

  holes
}

// The posters' words, with these letters in their holes.
pub fn Plan.words(self, letters: Str) -> List<Text> {
  var filled = @pieces.replace("#", "")
  for slot, letter in letters.bytes { filled = filled.replace("{slot}", "{Char(letter)}") }
  filled.words().list().map(word => "{word}")
}

// All of those words run together.
pub fn Plan.filled(self, letters: Str) -> Text { @words(letters).join("") }
