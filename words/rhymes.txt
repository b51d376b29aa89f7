# The words that may end a rhyming line. Each row sounds alike from the last stressed vowel on.
# Words joined by = also share the consonants before that vowel, so they echo and don't rhyme.
# A spelling has one entry, so the verse may rhyme "row" only with "go", for example.

add had
afraid paid
again men pen ten then
aloud proud
bell well
belt knelt
bill still
blue due queue
blunt front
blur occur
but hut shut
canteen=fourteen green machine
cash dash
cashier hear=here severe
caved waived
change strange
coat note
code road
cough off
crime time
damp stamp
debt set
eat sheet
eleven heaven
fee free me tea
fine line mine sign
four more
gates states
go snow so
hearse reverse=verse
long wrong
patrol pole
precise twice
same shame
scrawl wall
unfurled world
