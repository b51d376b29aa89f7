# The words that may end a rhyming line. Each row sounds alike from the last stressed vowel on.
# Words joined by = also share the consonants before that vowel, so they echo and don't rhyme.
# A spelling has one entry, so the verse may rhyme "row" only with "go", for example.

aberdeen been between canteen=fourteen green machine seen
above love
add bad had pad
advance france
afraid cascade displayed paid
again men pen ten then
ago=go know=no low oh snow so
air anywhere=aware=where bear care fair hair there
all scrawl tall wall
aloud proud
amends friends
amount count
arrived survived
ask flask
back track
bay display gray way
be dundee fee free me plea sea=see tea three
before=for=four drawer floor more swore
bell well
belt knelt
bend end friend
best chest vest west
bill hill still will
bins shins
bird heard word
blaze days
blink ink pink think
blue do due queue sue through too view yew
blunt front
blur occur
book look
both oath
brief overleaf
but hut shut
campaign=pane plain=plane rain spain
cash dash
cashier deer hear=here severe year
caved waived
cement dent scent went
chalk walk
change strange
chips skips
claim flame frame name same shame
clock=o'clock frock shock
coat note
code load road
cold fold gold hold told
complete eat feet meet receipt sheet street
cone own phone zone
cones thrones
cough off
crime time
cup up
damp stamp
date eight gate indicate straight tolerate weight
debt regret set yet
delightful frightful
disguise lies
disgust just
dog log
done none one sun
down gown town
dropped stopped
drove hove mauve stove
dry sky y
eleven heaven
face space
faint paint saint
fed head instead led red said shed
file pile
fine line mine shine sign
flat hat that
foot put
found unbound
gates plates states
glass pass
good would
goods woods
have lav
hearse reverse=verse
horse remorse
hot lot not slot
ice precise twice
immune june moon soon
knees squeeze
left theft
life wife
long wrong
loose use
match patch
mouth south
night right white
occupied outside tried wide
on swan
pales wales
passions rations
patrol pole
pets regrets
photograph staff
plan van
read speed
rude viewed
sail veil
shape tape
sheep steep
translating waiting
unfurled world
