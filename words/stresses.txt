# How the attendant says each word that he knows. Dots divide the syllables that he sounds.
#
#   CAPITALS   a stressed syllable
#   ~tilde     a syllable that he can lean on or pass over, as the line needs
#   the rest   an unstressed syllable
#
# A spelling has one entry, so the verse may use "permit" only as a noun, for example.

# Small words
a an and as at from its my nor of or than the their to with your
~am ~are ~be ~been ~but ~by ~can ~did ~do ~for ~had ~has ~have ~he ~i ~if ~in ~is ~it ~me ~no ~not
~on ~out ~so ~that ~this ~up ~was ~we ~were ~will ~you

# The first couplet, and its near relations
can.TEEN CUR.tain e.LEV.en FOLD ~four.~teen GREEN HEAV.en KIND.ly ma.CHINE ob.STRUCT.ing OWN.er
re.PORT ROW

# The announcement
~af.ter a.GAIN BOL.lard CLAMPED ~cor.re.SPOND.ence CUS.tom CUS.tom.er e.VAN.gel.ists ex.PECT FAIR.ly
FIG.ure FIND FLASK HEARSE ~here HUT ~i'm ~i've LE.ni.ent LI.brar.y LIT.tle LO.cal MAY MEN
MI.cro.~phone MIN.utes MO.bile MOR.ris NA.ture ~near o'.CLOCK ~off PEN PIE PLEAS.ant PUT re.LA.tions
re.VERSE SEEN SEV.en SHUT SIM.ple SIX SIX.ty START.ing TAB.ard TAKE TEN TICK.et.ed ~till TOLD TORCH
TWO USE ven.TRIL.o.quists VERSE ~who WRIT.ing
