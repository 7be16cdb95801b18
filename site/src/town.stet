// The town's streets, from the easiest to the hardest.
import ./street { Street }

pub const streets: List<Street> = [
  Street("High Street", "PEYBAR", [
    :poster("peAS", "They share a pod"),
    :poster("POpPy", "Red flower of the cornfield"),
    :poster("baSIL", "The herb in pesto"),
    :poster("PEar", "The partridge's tree"),
  ]),
  Street("Potting Lane", "WLEMRP", [
    :poster("wORm", "The early bird's breakfast"),
    :poster("ApPle", "It keeps the doctor away"),
    :poster("GrOw", "What seedlings do"),
    :poster("lemON", "A sour yellow fruit"),
  ]),
  Street("Orchard Row", "LPEHOR", [
    :poster("lEeK", "The vegetable of Wales"),
    :poster("GrApe", "One of a bunch"),
    :poster("hoLlY", "The ivy's partner"),
    :poster("ThorN", "Every rose has one"),
    :poster("peAR", "Conference or Comice"),
  ]),
  Street("Teapot Terrace", "EIGARS", [
    :poster("SUgar", "One lump or two?"),
    :poster("TWig", "A very small branch"),
    :poster("ROse", "By any other name, as sweet"),
    :poster("PEar", "Perry is made from it"),
    :poster("sOiL", "What a bed is made of"),
    :poster("VAse", "A home for cut flowers"),
  ]),
  Street("Vicarage Walk", "NSLACBE", [
    :poster("LIlac", "A pale purple shrub"),
    :poster("benCH", "A seat in the park"),
    :poster("acORn", "An oak in waiting"),
    :poster("slUG", "A snail with no house"),
    :poster("beAN", "Runner or broad"),
  ]),
  Street("Market Hill", "ALEMNTS", [
    :poster("STem", "It holds a flower up"),
    :poster("nEsT", "Where the eggs are"),
    :poster("lemON", "A slice for your tea"),
    :poster("salAD", "Lettuce and friends"),
    :poster("StRaW", "A scarecrow's stuffing"),
    :poster("MInt", "A sauce for lamb"),
  ]),
  Street("Gutter Lane", "DOASYLE", [
    :poster("ToaD", "A frog's warty cousin"),
    :poster("yARd", "Three feet"),
    :drain,
    :poster("aPPle", "Newton's windfall"),
    :poster("dAIsy", "A link in a lawn's chain"),
    :poster("leMoN", "Squeezed on a pancake"),
  ]),
  Street("Pump Street", "MAPENTU", [
    :poster("mELOn", "Honeydew, for one"),
    :poster("tuLIp", "A flower from Amsterdam"),
    :drain,
    :poster("PLum", "Jack Horner pulled one out"),
    :poster("SCent", "A flower's perfume"),
    :poster("GRape", "A raisin in its youth"),
  ]),
  Street("Picnic Parade", "TRLADEAS", [
    :poster("BrEad", "The outside of a sandwich"),
    :poster("WasP", "A striped pest in the jam"),
    :poster("PlaTe", "It goes under your cake"),
    :drain,
    :poster("stAlK", "A cherry's handle"),
    :poster("PeaR", "A fruit that sounds like two"),
    :poster("trAY", "It carries the tea things"),
  ]),
  Street("Culvert Crescent", "PRILOOLI", [
    :poster("priZE", "What the biggest marrow wins"),
    :drain,
    :poster("liLY", "It needs no gilding"),
    :poster("GloVE", "It keeps green fingers clean"),
    :poster("SpriG", "A little bit of parsley"),
    :drain,
    :poster("oliVE", "Its branch means peace"),
    :poster("BlooM", "Come into flower"),
  ]),
  Street("Harvest Road", "PYSORNPLE", [
    :poster("pOsY", "A small bunch of flowers"),
    :poster("MAple", "The syrup tree"),
    :drain,
    :poster("ACorn", "A squirrel's savings"),
    :poster("pOPpy", "Worn in November"),
    :poster("BArn", "Where the hay is kept"),
    :drain,
    :poster("lILy", "Tiger or water"),
    :poster("soW", "Scatter seed"),
  ]),
  Street("The Grand Avenue", "FRENTHPOOS", [
    :poster("frOG", "A tadpole, later on"),
    :drain,
    :poster("SpooN", "It races with an egg"),
    :poster("SCent", "What a bloodhound follows"),
    :drain,
    :poster("pEAs", "Sweet or mushy"),
    :poster("frOSt", "Jack, who nips the buds"),
    :drain,
    :poster("GoosE", "The gander's wife"),
    :poster("BenCh", "Where judges sit"),
  ]),
]
