# The words that may end a rhyming line. Each row sounds alike from the last stressed vowel on.
# Words joined by = also share the consonants before that vowel, so they echo and don't rhyme.
# A spelling has one entry, so the verse may rhyme "row" only with "go", for example.

aberdeen been between canteen=fourteen clean green machine mean scene=seen screen
above love
accused refused
add bad had pad
advance dance france glance
afloat coat note quote wrote
afraid arcade=cascade displayed paid parade stayed
again men pen ten then
ago=go flow know=no low oh pimlico snow so tow
air anywhere=aware=everywhere=where bear care fair hair swear there
all call scrawl small tall wall
allow anyhow now plough
alone cone own phone shown zone
aloud proud
amends friends
amount count
applied aside=inside=outside denied hide occupied slide tried wide
apply by certify dry eye=i sky tie why=y
are czar
around found sound unbound
arrived survived
ask flask
away=way bay day display gray may pay say stay
b=be dundee fee free he me plea sea=see tea three v
back slack track
banks thanks
banned hand land
barred card disregard hard yard
bays blaze days
before=for=four drawer floor more roar store swore
behold=hold cold fold gold told
believed received
bell well
belt knelt
bend end friend
bent cement=meant dent kent scent=sent went
best chest vest west
bill hill ill phil still will
bins shins
bird heard word
bit grit it writ
blink brink ink pink think wink
blue do due=overdue loo new queue sue through too=two true view yew=you
blunt front
blur occur
book look
both oath
brass glass grass pass
breeze keys knees pleiades squeeze
brief overleaf
bright kite light=polite=satellite night=overnight right sight tight white
buff enough rough
build spilled
bun done none one sun ton
but hut shut
campaign=pane chain plain=plane rain=terrain spain
can plan van
cars stars
case face place space
cash dash
cashier deer fear hear=here severe year
caved waived
chains mains
chalk walk
change strange
child mild
chin in
chips skips
claim flame frame name same shame
clamp damp ramp stamp
clock=o'clock frock shock
code load road
complete eat feet meet neat receipt sheet street
cones thrones
cough off
court report
creek speak week
crime=rhyme overtime=time
crown down gown town
cup up
dark park remark
date eight gate indicate straight tolerate weight
debt pirouette regret set yet
delightful frightful
denise police
did lid
disguise lies
disgust just
disperse hearse reverse=verse worse
dog log
drift gift lift miffed shift
dropped stopped
drove grove hove mauve stove
duck truck
eleven heaven
exact tact
faint paint saint
fed head=overhead instead led red said shed
field yield
file pile smile while
fine line mine shine sign whine
first rehearsed
flag jag
flat hat that
foot put
forth north
gates plates states
gazed raised
good would
goods woods
have lav
hem them
him pym
horse remorse
hot lot not slot
ice precise twice
immune june moon soon
left theft
life wife
long wrong
loose produce puce use
match patch
mouth south
on swan
pales wales
passions rations
patrol pole soul
pets regrets
photograph staff
pipe swipe
plans vans
read speed
rude viewed
sail veil
sank swank tank
seal wheel
shape tape
sheep steep
tears years
teeth underneath
thing wing
translating waiting
unfurled world
