# The words that may end a rhyming line. Each row sounds alike from the last stressed vowel on.
# Words joined by = also share the consonants before that vowel, so they echo and don't rhyme.
# A spelling has one entry, so the verse may rhyme "row" only with "go", for example.

above love
add bad had pad
afraid cascade displayed paid
again men pen ten then
ago=go know=no low oh snow so
air anywhere=where bear care fair hair there
all scrawl tall wall
aloud proud
amount count
arrived survived
bay display
be dundee fee free me plea sea=see tea three
before=for=four drawer more swore
bell well
belt knelt
bend friend
bill hill still will
blaze days
blue do due queue through view yew
blunt front
blur occur
both oath
brief overleaf
but hut shut
canteen=fourteen green machine
cash dash
cashier deer hear=here severe year
caved waived
change strange
chest vest
claim flame frame name same shame
coat note
code load road
complete eat receipt sheet
cough off
crime time
damp stamp
date eight gate weight
debt set
disguise lies
dog log
done none one sun
down gown town
dry sky
eleven heaven
face space
fed instead led said shed
file pile
fine line mine sign
fold gold
found unbound
gates plates states
good would
goods woods
hat that
have lav
hearse reverse=verse
hot slot
ice precise twice
immune moon
ink think
knees squeeze
left theft
life wife
long wrong
loose use
mouth south
on swan
outside wide
pales wales
patrol pole
photograph staff
read speed
rude viewed
sail veil
shape tape
translating waiting
unfurled world
