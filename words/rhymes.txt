# The words that may end a rhyming line. Each row sounds alike from the last stressed vowel on.
# Words joined by = also share the consonants before that vowel, so they echo and don't rhyme.
# A spelling has one entry, so the verse may rhyme "row" only with "go", for example.

above love
add bad had pad
afraid paid
again men pen ten then
all scrawl tall wall
aloud proud
bay display
be dundee fee free me sea=see tea
bear care fair hair
bell well
belt knelt
bill hill still will
blaze days
blue do due queue through view yew
blunt front
blur occur
brief overleaf
but hut shut
canteen=fourteen green machine
cash dash
cashier hear=here severe
caved waived
change strange
chest vest
coat note
code road
cough off
crime time
damp stamp
date eight gate
debt set
done none
down town
dry sky
eat sheet
eleven heaven
fed shed
fine line mine sign
flame name same shame
fold gold
found unbound
four more
gates plates states
go low no oh snow so
good would
goods woods
hat that
have lav
hearse reverse=verse
ice precise twice
knees squeeze
left theft
life wife
long wrong
loose use
outside wide
pales wales
patrol pole
photograph staff
read speed
rude viewed
sail veil
shape tape
unfurled world
