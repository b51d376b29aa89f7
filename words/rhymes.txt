# The words that may end a rhyming line. Each row sounds alike from the last stressed vowel on.
# Words joined by = also share the consonants before that vowel, so they echo and don't rhyme.
# A spelling has one entry, so the verse may rhyme "row" only with "go", for example.

aberdeen been between canteen=eighteen=fifteen=fourteen=nineteen=seventeen=sixteen=thirteen clean green machine mean scene=seen screen
above love
accused refused
add bad dad had pad
advance dance france glance
afloat coat note quote wrote
afraid cascade displayed laid made paid parade spade stayed
again men pen ten then
age page
ago=go below=low dough flow grow know=no o=oh=owe pimlico row snow so tow
agreed deed plead read speed
air anywhere=aware=everywhere=where bear care chair fair hair square swear there
alive five
all call scrawl small tall wall
allow anyhow now plough
allege hedge
alone cone own phone shown zone
aloud proud
amends friends
amount count
antipodes=pleiades breeze fees keys knees please squeeze
appears spheres tears years
append bend end friend
applied=replied aside=inside=outside cried denied hide lied occupied slide tried wide
apply by certify dry eye=i july sky tie try why=y
are czar
around found ground pound sound=unsound unbound wound
arrived survived
ask flask
atones=tones cones thrones
away=way bay day=today display gray may pay say sleigh stay they
b=be c=sea=see dundee fee free he me plea she tea thee three v
back black slack track
bag flag jag tag
banks thanks
banned hand land
barred card disregard=guard hard yard
bays blaze days
bed bread dead=instead fed head=overhead led red said shed
before=for=four door drawer floor more roar store swore
behaved caved saved shaved waived
behind find mind signed underlined
behold=hold cold fold gold old told
believed received
bell tell well
belt knelt
bent cement=meant dent kent scent=sent tent went
best chest rest vest west
bill hill ill nil phil rhyl seville still will
bins shins
bird heard word
birth earth
bit fit grit it remit writ
blink brink ink pink think wink
blot hot lot not slot
blue do due=overdue loo new queue sue through too=two true view yew=you
blunt front
blur occur
book look shook
both oath
brass glass grass pass
breath death
brief overleaf
bright height kite light=polite=satellite night=overnight=tonight right sight=site tight white
buff enough rough
build spilled
bun done everyone=one none sun ton
bus us
but hut shut
came claim flame frame name same shame
campaign=pane chain plain=plane rain=terrain spain
began can man plan van
cap map
cars stars
case deface=face place space
cash dash
cashier clear deer fear hear=here severe year
chains mains
chalk walk
change strange
charge large
cheap deep sheep steep
check neck
checked collect
child mild
chin in thin violin
chips skips
clamp damp lamp ramp stamp
block clock=o'clock frock lock shock
code load road
come mum
complete eat feet heat meet neat receipt sheet street
cost frost
cough off
could good would
court report short
creek leak speak week
crime=rhyme grime overtime=time sublime
crown down gown town
cup up
dark park remark
date eight gate indicate late rate=tolerate straight wait=weight
debt get met pirouette regret set yet
defaced taste
delightful frightful
denise police
did lid
disguise eyes lies size unwise
disgust just
disperse hearse reverse=verse worse
disproved removed
dog log
dress yes
drift gift lift miffed shift
dropped stopped
drove grove hove mauve stove
duck truck
east leased=least
eleven heaven seven
act exact fact tact
faint paint saint
field yield
file pile smile while
fine line mine nine shine sign whine
first rehearsed
cat flat hat that
foot put
forgave waive
form warm
forth north
full pull
gates plates states
gazed raised
give live
god odd
goods woods
grounds pounds
have lav
hem them
him pym
hits sits
horse remorse
hour sour
ice precise twice
immune june moon noon soon
kings things
law saw
left theft
life wife
long song wrong
loose produce puce use
match patch
means nectarines
mouth south
much touch
gone on swan
pales wales
passions rations
patrol pole soul whole
pets regrets
laugh photograph scarf staff
pipe swipe
plans vans
ring spring thing wing
rude viewed
sail=sale scale veil
sank swank tank
seal wheel
shape tape
six sticks
stop top
switch which
teeth underneath
translating waiting
unfurled world
