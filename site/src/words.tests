import ./coarse_list { coarse_words }

test "every entry is three to five capital letters, is listed once, and counts" {
  entries = list.words().list()
  expect entries.size == known.size and known.size > 7000
  for word in entries {
    expect 3 <= word.size <= 5 and word.bytes.all(letter => letter is 'A'..='Z')
    expect is_listed(word)
  }
}

test "plurals, past tenses and both sides of the Atlantic count" {
  expect is_listed(each("PEAS", "HOED", "RAKED", "MOULD", "MOLD", "GREY", "GRAY"))
  expect is_listed(each("GOES", "OCHRE", "OCHER", "MITRE", "MITER"))
}

// There's no dictionary to hold the list against, so these are written out.
const spellings = """
  ADZE/ADZ AEON/EON AEONS/EONS AGEING/AGING AMOEBA/AMEBA ANNEXE/ANNEX APPAL/APPALL ARBOUR/ARBOR
  ARDOUR/ARDOR ARMOUR/ARMOR BAULK/BALK BURNT/BURNED CHEQUE/CHECK CHILLI/CHILI COLOUR/COLOR COSY/COZY
  DISC/DISK DRAUGHT/DRAFT DYKE/DIKE ENROL/ENROLL EXTOL/EXTOLL EYRIE/AERIE FAECAL/FECAL FAECES/FECES
  FAVOUR/FAVOR FIBRE/FIBER FILLET/FILET FOETAL/FETAL FOETUS/FETUS GAOL/JAIL GAUGE/GAGE GAUGES/GAGES
  GREY/GRAY GYBE/JIBE GYBED/JIBED GYBES/JIBES HONOUR/HONOR HUMOUR/HUMOR KERB/CURB LABOUR/LABOR
  LEANT/LEANED LEAPT/LEAPED LITRE/LITER MATHS/MATH MATT/MATTE METRE/METER MOULDY/MOLDY MOULT/MOLT
  MUM/MOM MUMMY/MOMMY NITRE/NITER ODOUR/ODOR OEDEMA/EDEMA PHONEY/PHONY PLOUGH/PLOW PRISE/PRIZE
  RIGOUR/RIGOR RUMOUR/RUMOR SABRE/SABER SAVOUR/SAVOR SPELT/SPELLED SPILT/SPILLED STOREY/STORY
  SWOP/SWAP SWOPS/SWAPS TITRE/TITER TUMOUR/TUMOR TYRE/TIRE VALOUR/VALOR VAPOUR/VAPOR VICE/VISE
  VICES/VISES VIGOUR/VIGOR WHIRR/WHIR ZED/ZEE ZEDS/ZEES
  """

test "a word's British and American spellings both count, if they fit on a poster" {
  both = spellings.replace("/", " ")
  expect both.words().list().filter(word => word.size <= 5 and not is_listed(word)).join(" ") == ""
}

test "everyday words that fit the town's posters count" {
  expect is_listed(
    each("ACING", "AMPED", "FILO", "GLUTE", "MAXED", "MOPEY", "PLED", "STYE", "CYCAD")
  )
}

test "APPAL counts, and so do some newer words" {
  expect is_listed(each("APPAL", "WIFI", "VLOG", "VLOGS"))
}

test "nonsense, parts of words and words with blanks don't count" {
  expect not is_listed(each("", "PQAS", "TULI", "PE_S", "PEAS PEAT"))
}

test "just twelve coarse words are listed, and every other listed word grows" {
  expect list.words().list().filter(word => not grows(word)).sorted().join(" ")
    == "BOOB BOOBS DAMN DAMNS FART FARTS MORON PIMP PIMPS SEXY SHAG SHAGS"
}

test "just those 44 words are coarse, and all but the twelve stay out of the list" {
  expect coarse.sorted() == coarse_words().sorted() and coarse.size == 44
  expect coarse_words().filter(word => is_listed(word)) == coarse_words()[..12]
}

test "only a whole word is coarse" {
  expect not is_coarse(each("", "FAR", "FARTX", "XFART", "FART_", "MORO_", "DAMNA", "BOOBY", "SEX"))
}

// With the first test, this shows that no other text of that shape counts.
test "of all the texts of three letters or blanks, only as many count as are listed" {
  characters = "ABCDEFGHIJKLMNOPQRSTUVWXYZ_"
  var accepted = 0
  for first in characters.chars {
    for second in characters.chars {
      for third in characters.chars {
        if is_listed("{first}{second}{third}") { accepted += 1 }
      }
    }
  }

  expect accepted == list.words().list().count(word => word.size == 3)
}

test "a word with one letter changed counts only if that's listed too" (
  pick: u16,
  at: u8,
  letter: u8,
) {
  entries = list.words().list()
  word = entries[Int(pick) % entries.size]
  place = Int(at) % word.size
  changed = "{word[..place]}{Char('A' + letter % 26)}{word[place + 1..]}"
  expect is_listed(changed) == entries.any(entry => entry == changed)
}
