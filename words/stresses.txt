# How the attendant says each word that he knows. Dots divide the syllables that he sounds.
#
#   CAPITALS   a stressed syllable
#   ~tilde     a syllable that he can lean on or pass over, as the line needs
#   the rest   an unstressed syllable
#
# A spelling has one entry, so the verse may use "permit" only as a noun, for example.

# Small words
a an and as at but from its my nor of or than the their to with your
~am ~are ~be ~been ~by ~can ~did ~do ~for ~had ~has ~have ~he ~i ~if ~in ~is ~it ~me ~no ~not ~on
~out ~so ~that ~this ~up ~was ~we ~were ~will ~you

# The first couplet, and its near relations
can.TEEN CUR.tain e.LEV.en FOLD ~four.~teen GREEN HEAV.en KIND.ly ma.CHINE ob.STRUCT.ing OWN.er
re.PORT ROW
