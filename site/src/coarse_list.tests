// The coarse words are written out in full here, so that one slip can't change both them and the
// game's own.

pub fn coarse_words() -> List<Text> {
  text = """
    BOOB BOOBS DAMN DAMNS FART FARTS MORON PIMP PIMPS SEXY SHAG SHAGS
    ARSE ARSES BITCH COON COONS CRAP CRAPS CUNT CUNTS FUCK FUCKS GOOK GOOKS PAKI PAKIS PISS PISSS
    PORN PORNS SHIT SHITS SLUT SLUTS TURD TURDS TWAT TWATS WANK WANKS WHORE WOG WOGS
    """
  text.words().list().map(word => "{word}")
}
