# The words that may end a rhyming line. Each row sounds alike from the last stressed vowel on.
# Words joined by = also share the consonants before that vowel, so they echo and don't rhyme.
# A spelling has one entry, so the verse may rhyme "row" only with "go", for example.

aberdeen been canteen=fourteen green machine
above love
add bad had pad
advance france
afraid cascade displayed paid
again men pen ten then
ago=go know=no low oh snow so
air anywhere=where bear care fair hair there
all scrawl tall wall
aloud proud
amends friends
amount count
arrived survived
bay display gray way
be dundee fee free me plea sea=see tea three
before=for=four drawer floor more swore
bell well
belt knelt
bend end friend
bill hill still will
bins shins
blaze days
blue do due queue through view yew
blunt front
blur occur
both oath
brief overleaf
but hut shut
campaign=pane plain=plane rain spain
cash dash
cashier deer hear=here severe year
caved waived
change strange
chest vest
claim flame frame name same shame
coat note
code load road
cold fold gold told
complete eat receipt sheet
cough off
crime time
damp stamp
date eight gate weight
debt regret set yet
disguise lies
disgust just
dog log
done none one sun
down gown town
dry sky y
eleven heaven
face space
fed instead led said shed
file pile
fine line mine sign
flat hat that
foot put
found unbound
gates plates states
glass pass
good would
goods woods
have lav
hearse reverse=verse
horse remorse
hot slot
ice precise twice
immune moon
ink think
knees squeeze
left theft
life wife
long wrong
loose use
mouth south
occupied outside tried wide
on swan
pales wales
passions rations
patrol pole
photograph staff
read speed
rude viewed
sail veil
shape tape
translating waiting
unfurled world
