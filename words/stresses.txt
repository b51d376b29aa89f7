# How the attendant says each word that he knows. Dots divide the syllables that he sounds.
#
#   CAPITALS   a stressed syllable
#   ~tilde     a syllable that he can lean on or pass over, as the line needs
#   the rest   an unstressed syllable
#
# A spelling has one entry, so the verse may use "permit" only as a noun, for example.

# Small words
a ~am an and ~are as at ~be ~been ~but ~by ~can ~did ~do ~for from ~had ~has ~have ~he ~i ~if ~in
~is ~it its ~me my ~no ~not of ~on or ~out ~so than ~that the their ~this to ~up ~was ~we ~were
~will with ~you your

# The first couplet, and its near relations
can.TEEN CUR.tain e.LEV.en FOLD ~four.~teen GREEN HEAV.en KIND.ly ma.CHINE ob.STRUCT.ing OWN.er
re.PORT ROW

# The announcement
~af.ter a.GAIN BOL.lard CLAMPED ~cor.re.SPOND.ence CUS.tom CUS.tom.er e.VAN.gel.ists ex.PECT FAIR.ly
FIG.ure FIND FLASK HEARSE ~here HUT ~i'm ~i've LE.ni.ent LI.brar.y LIT.tle LO.cal ~may MEN
MI.cro.~phone MIN.utes MO.bile MOR.ris NA.ture ~near o'.CLOCK ~off PEN PIE PLEAS.ant PUT re.LA.tions
re.VERSE SEEN SEV.en SHUT SIM.ple SIX SIX.ty START.ing TAB.ard TAKE TEN TICK.et.ed ~till TOLD TORCH
TWO USE ven.TRIL.o.quists VERSE ~who WRIT.ing

# Offenses, prices and citations
a.BOVE ac.CEPT a.CROSS ACT ADD ADD.ed a.FRAID AG.gra.~vat.ed ~all a.LOUD al.READ.y a.MONG ASK
a.STRAY at.TEND.ant's BACK.ing BADGE BAY BAYS BEAM be.CAUSE be.FORE BE.ing BELL BELT BENT BEST
BET.ter BILL BIL.low.ing BISH.op BLOCK.ing BLOWN BLUE BLUNT BLUR BLUSH.ing BOL.lards BOOK BOOKED BOX
BOX.ing BRIB.ing BRIGHT BRO.ken BULK BURN.ing BY.~pass CAME CAN.celed ~can.~not CAR.pet CASH
cash.IER CAUS.ing CAVED CER.tain CHAIR.man's CHANGE CHARGE CHARGED CLAMP CLIP.ping CLOSED COAT CODE
COLO.nel COMES COM.ment CON.se.~crat.ing con.SENT con.TRAC.tor's ~con.tra.VEN.tions COP.y COST COUGH
COULD.n't COV.er.ing CRIME CROWD CRY CURT.sy.ing DAMP DARK DASH DEAN DEBT DEN.nis ~dip.lo.MAT.ic
DIS.~count dis.PLAY DODGE ~does ~don't DOR.is DOU.ble DOWN DRAW.ing DRIFT.ing DROPPED DROP.ping DUE
EAT EIGHT ~eigh.~teen EIGHT.y EL.se's EMP.tied END EN.ter.ing EV.er EV.ery EV.ery.~where FACE FAILED
FALLS FA.mous FAN.cy FAULT FEE FEET FIFE ~fif.~teen FIF.ty FI.nal FINE FINNS FIVE FLAG FLA.grant
FLAME FLASH.ing FLIRT.ing FLOOD FORC.ing FOR.eign FORG.ing for.GIVE FORT.night FOR.ty FOUR FREE
FRIEND FRONT FROST FULL FUN.ny FUR.ther GAP GATES GEESE GET GILD.ing GO GOD GONE GOOD GOODS GRAPH
GROUND HALF HAND.~brake HAP.pen.ing HAS.n't HAVE.n't HAV.ing HAZ.ards HEAD.~lights HEAR
HEM.i.~sphere HIGH.est HOG.ging HOLD HON.est HOV.er.ing HUM.ming HUN.dred ~i'll il.LE.gal in.TENT
i.RON.ic ~it's ~just KEEP KEEP.ing KNELT LAD.der LANE LANES LAW.ful LEAD.ing LEAV.ing LEEKS LET
LIGHT LIGHT.ning LIGHTS LIKE LINE LINES LIN.ing LIVE LOI.ter.ing LONG LOOK.ing LOVE.ly MADE MAKE
MAK.ing MAR.ket MAT.ter MAUVE MAY.be MID.~wife MINE MO.ment MONTH.ly MOON MOOR.ing MOORS MORE MUSE
~must NAME NEI.ther NEV.er NIGHT NINE ~nine.~teen NINE.ty NOR.dic NOTE NOTH.ing ~now NUM.ber O
oc.CUR OF.fi.cer of.FI.cial ONCE ~one ON.ly ON.~set o.RI.on's OTH.er OUGHT O.ver O.ver.~flow
~o.ver.HEAD ~o.ver.STAY.ing ~o.ver.STIM.u.~lat.ing PAD PAID PA.pers PA.per.~work PARKED PARK.ing
PART pa.TROL PAY PAY.a.ble PEEL PEO.ple's PER.mit PHYS.ics PIES PINK PLATE PLATES PLEASE PLEI.a.~des
POLE POS.ing POUNDS pre.CISE PRES.ent PROB.a.bly PRO.tons PROUD PUT.ting QUEUE QUI.et RANGE
re.CEIVED RECK.less re.GARD re.GRET ~reg.u.LA.tions re.TAIN RIB.bons RIGHT.ly RING RI.val's ROAD
ROOF RU.in.ing RULED RUN SAME sas.KATCH.e.~wan SAY SCHED.ule SCRAWL SCROLL SEAS SEE SEE.ing SENSE
SER.aphs SET SEV.en.~teen SEVEN.ty se.VERE ~shall SHAME SHEET SHIN.ing SHIP.ping SHOOT.ing SHORT.ly
SHOW SHOW.ing SHOWN SIGN SIGNED SIGNS SIM.ply ~since SING SIS.ter's ~six.~teen SLAN.der.ing
SLIP.ping SNOW ~some SOME.~how SOME.one SOME.one's SOME.thing SOME.~where SOUND.ing SOUTH.ern SPACE
SPAC.es SPILLED STAFF STAMP STAND.ing STAR STATE STATES STAY.ing STICK.y STILL STORE STRANGE STRUCK
~such TAK.en TAK.ing TAM.per.ing TAR.iff TAX.i.ing TEA TELL TEN.der.ing ~that's ~them them.SELVES
~then ~there ~there's ~they ~they'll THINK ~thir.~teen THIR.ty THREE THRONES ~through TICKED TICK.et
TICK.ets TIME TIP.ping to.GETH.er TOO TOT.ted TOUCHED TOW.er.ing TOWN TRAD.ing TRAF.fic
TRES.pass.ing TRIPPED TURN.ing TWELVE TWEN.ty TWICE UN.der un.FURLED un.LI.censed ~un.re.PENT.ant
US.ing VANS VE.hi.cles VER.y VOICE VOL.vo WAIT.ing WAIVED WAK.ing WALL WAST.ing WATCHED WAY WELL
WHALES WHAT ~when ~which ~while WHOLE WILL.ful WIND WIN.dow WISH with.IN with.OUT WORK.ing WORLD
~would WRITE WRONG YARD YEL.low ~you'd ~you're ZONE

# Defects, and remarks for office use
ad.MIT af.FECT.ed AL.so AL.ways AM.ber an.OTH.er AN.y AN.y.~one a.ROUND ar.RIVE AR.rows ART at.TACH
au.RO.ra AZ.ure BAD BAN.ner BAR BAR.ri.er BAT.ter.y BEAR be.HOLD BER.yl BINS BIT BLAZE BREAK.age
BRIEF BRING BULB BUSH BUSI.ness BUT.toned BY.~laws CARE CAUSED CHEST COLD COL.or COME COM.ments
CON.cert con.DI.tion CONES con.FIRM ~con.stel.LA.tions CON.tra.ry COR.al cor.REC.tions COURS.es
CRIM.son CROSS.~word DAM.age DATE DAYS DEALT de.SCRIBE de.SCRIP.tion DID.n't DIE DOES.n't DOG DONE
DRAW DRY dun.DEE DU.ty EDGE EF.fort EN.trance e.QUIP.ment es.TAB.lished ES.ti.~mat.ed E.ven
EV.i.dence EX ex.ACT.ly ex.ALT.ed ex.CEED EYE.~sore FACT FAIR FAR.oe FA.ther FED FLAT FLOOD.~lights
FOL.low FORM FOUND GATE GLEAM.ing GOLD GUARD HAD.n't HAIR HARP HAT HEAD.~room HEIGHT HILL his
HORSE.~box ~how HUMPS ICE i.NI.tial ~in.SIDE in.SIST IN.terest in.VOLVED IS.lands IS.n't JEAN KIN
KNEES KNOWN LAID LARGE.ly LAV LEAVE LEFT LIFE LIKED LI.lac LIT.ter LOAD lo.CA.tion LOOKED LOOSE LOST
LOVE LOW MAN MAR.ble MARK.ings MEAS.ure MEAS.ured MEM.ber MILES MINT MOD.el MOUTH MOVES MUCH NEAT.er
NEED NICE NONE NORTH NOR.ther.ly NOT.ing ob.SERVE ob.SERV.ing OH ~out.SIDE ~o.ver.LEAF OWN PAINT
PAINT.ed PAINT.~work PALES PAL.lets PAR.al.~lel PARK.est PER.son PHO.to.~graph POR.tion po.SI.tion
POUR.ing PRINT PSALMS PUD.dles PUR.ple QUAN.ti.ty QUITE RAMPS RATH.er READ REA.son REC.ord RED
re.PORTS re.TURNED RISE RIV.er ROOFED RO.ta ROUND RUDE SAID SAIL SEA SEEMED SHAPE ~she SHED SHEEN
SHEETS SHIP ~should SIGHT SIG.nal.ing SIL.ver SIT.ting SKIPS SKY SKY.~light SLOW.ly SPEED SPENT
SQUEEZE STARS STAYED STOOD SUR.face SYS.tem TALL TAPE TAR.mac TAR.mac's TEL.e.~phoned THANK THEFT
~they're ~thou TRAN.sit TRIED TROL.ley TROU.ble TRUM.pets TURNED un.BOUND un.BRIDGED un.SPEAK.a.ble
UP.ward USED VAL.ley VAL.ue VE.hi.cle VEIL VEST VIEW VIEWED VIS.it WAK.en WALES WALKED WAS.n't
WA.tered WEATH.er WENT ~where WHITE ~whom WIDE WID.er WIDTH WIFE WIT.nessed WOLF WOODS WRIT.ten YES
YEW

# Appeals and evidence
a.BOUT ac.CORD.ing A.cre.age AG.es AG.i.~tat.ed a.GO AIR a.MOUNT AN.y.~where ar.RIVED as.SURED
at.TACHED aus.TRA.lis AU.thor a.WARE ~back.~date BAG be.COME BEND BIL.lion BLEW BOTH BOUND
BREAK.~downs BROUGHT CALLED cas.CADE CHANG.ing CLAIM COM.et COM.ing com.PLETE com.POSED con.FESS.ing
CON.tact CON.ti.nents con.TIN.ues con.TROL COUNT COURT CUL.pa.ble DEER de.LIV.er.ies DIF.ferent
dis.GUISE dis.PLAYED DOCK.et DO.ing DOT DRAWER EAR.li.er ELSE EM.bas.sy e.NOR.mous EN.ter EN.tered
ER.ror EV.ery.~bod.y's ex.PLAIN FA.vor.ite FILE FOND FOOT for.GOT.ten FRAME GAS GET.ting GOWN
GUILT.y HAZ.ard HEARD ~her HOME HOPED HOT HOUR HOURS HOV.er.~craft how.EV.er ~i'd im.MUNE
in.AD.e.quate INK in.STEAD KNOW LARS LED LIES LIT LIVES LOCKED LOG LOT main.TAINED ME.te.or
ME.te.ors ME.ter MONTHS MOV.ing MUD.dled my.SELF NEED.ed NEW nor.WE.gians NOTE.~book OATH ODD
OP.er.~a.tor our OUT.er OUT.fits PAR.ti.cles PAY.ment PEN.guin PILE PLEA POS.i.tive pre.CISE.ly
RA.di.ance re.CEIPT REC.ords re.FER ~reg.u.LA.tion re.TURN RO.mans RUNG SAND.wich SAYS SCHEME'S
SEALED SEN.tence SEP.arate SET.tled SHARP SIGN.age SIS.ter SLOT SO.lar SOR.ry SOUTH SPO.ken STAR.tle
STATE.ment STO.ry's STROKE SUN sup.PORT SURE sur.VIVED SWAN SWE.den SWORE THING ~though THOUGHT TONS
TOOK TRAM.po.~lines trans.LAT.ing TRI.an.gle TRIP.li.cate TRUST un.LIM.it.ed WASH WEIGHT WEREN'T
~what's ~where's ~why WON.der WROTE YEAR ~yet ~you've

# Apologies
~ab.er.DEEN ac.KNOWL.edge ad.VANCE a.LARMS al.LOWED a.MENDS a.POL.o.gy ~at.mos.PHER.ic at.TEMPT.ed
a.VOID.ed a.WAY B BACK BOILED BOWED BUNCH cam.PAIGN ~can't CAP CAP.i.tals CAR CHIN CLEARED
COM.fort.ed con.TRI.tion COV.er CURT.sy DIPPED dis.CRE.tion dis.GUST DRAWN DRUNK EN es.CAP.ing
FEEL.ing FERNS FILL.ings FLOOR FRANCE FRIENDS FROST.ed GES.ture GETS GIFTS GLASS GLOW.ing GRAY
GUID.ance HA.lo HATCH.~backs HOPE HORSE IN.jured IS.sued KIND KINGS LARGE LEG.i.ble LIKE.ness
LOOS.ened MAG.nets MAN.ners MEANT MIN.ute MOVED MUR.mur NOT.ed NUNS OC.cu.~pied ONE'S PANE PASS
PAS.sions PEACE PEACE.a.ble PEN.i.tence PLAIN PLANE POINTS POR.trait pre.FERRED pro.POS.al QUAR.ter
QUICK R RAIN RA.tions REACH re.CALL re.MORSE re.PENT.ance re.PLACE re.QUEST.ed ROS.es ROUTE S
SEC.ond SEC.ond's SENT SHEP.herd SHINS SHRINE SIN.gle SIP SOR.row SORT SPAIN SPOON STRETCH
suc.CES.sion SYM.pa.thy TO.ken TURN up.ON WAN.ing WARMED WARN Y ZEN.ith

# Colors and places
AIR.~craft AIR.~port al.LOT.ments a.LONG AL.tars a.MEND.ed A.pril ASKED at.LAN.tic AUNT au.THOR.i.ty
BACKED BATH.~room BEANS be.HIND be.LIEVE be.TWEEN BIRD BLINK BOT.tom BOXED CALL CALL.ing CAN.a.da
CAR.pets ca.THE.dral ce.MENT CHAIR.man CHAIRS CHALK CHANGED CHECKED CHIPS CLASS CLOCK COM.pa.ny
com.PLETE.ly CONE con.FESSED cor.RECT.ing ~could COV.ered CREPT CREWE CRIED CROSS CROSS.ings CUP
CUS.tard DAY DEC.ade de.LIGHT.ful DENT DEP.ot DESK DOCK DOC.tor DOG.ger DRAFTS DRESS.ing DRIV.ers
DROVE EAST.er EGGS EI.ther e.NOUGH en.TI.tle EV.ery.~thing FAINT FEEL FEW FINN FIRST FISH.er
FOOL.ish FORCED FORE.~cast FOR.ties FRIGHT.ful FROCK FU.ture GLO.ry GO.ing GOLD.~fish GOT GOWNS
GRAV.el GRA.vy GULF HAL.i.~fax HAM.sters HAP.pen HARD HAUL.age ~he's HEAD HOVE HULL hys.TER.ics
IM.pu.dent IN.di.~cate in.TEN.tions ~in.~to JUDG.ment JUNE KEN.neth's KNEW LAST LAW LET.ter
LI.cens.ing LIM.it LIST.ing LOAD.ing LONG.ish LOOK LOOKS LOR.ry MAN.i.~fest.ly MAN.y MAR.gin MATCH
MEANS MEET MEM.bers' MESS ~might MOOR.land MOST MOVE MUL.ti NEIGH.bors NO.tion NO.~where OF.fice
OF.ten OLD OR.di.~nar.y PARK PARTS PAST PATCH PETS PHONE PLAN PROM.is.ing PULLED RAISED REACHED
re.GRETS re.MARKED RE.~spray RE.tail RIGHT RIS.en ROOST.er ROUND.a.~bout RUBBED RU.mor RUN.ning
SAINT SAW ~scan.di.NA.vi.a SCENT SCEP.ter SCOT.land SERVE SHADE SHEEP SHEP.herds SHINE SHOCK SHUTS
SKIP SLIP.pers SMELL SOON SPEAK.ing SPITE SPREAD STACK.ing STEEP STOPPED STO.rey STOVE STRAIGHT
STREAM STREET SUE SUITE SUM sur.REN.der sur.VIVE sus.PECT SWAN.sea TAIL.~back TANK.ers ~they've
THINGS THOU.sand TOL.er.~ate to.NIGHT TOW.er TRACK TRADE TRY ~val.u.A.tion VAN VAR.i.ous VI.king
WALK WANTS WA.ter WAV.ing WAYS WEST WORD YOUNG

# The warning and the clamping order
a.FLOAT AIM a.LARMED al.LOW AL.most a.LONE AN.y.~how ap.PLIED ap.PLIES ap.PLY ap.PROACHED as.CEND.ed
at.TEMPT BANNED BARRED BEARS BEG be.NEATH BIL.low BIND BLIZ.zard BLUSHED BOLD BOLT BRASS BREACH
BREEZE BRINK BROKE BUCK.et BUFF CARD CARS CASE CAUGHT CAU.tioned CER.ti.~fy CHAIN COL.ors con.SID.er
CREEK CROWN DANC.ing DEAR de.CLINED DEEMED de.LETE de.NIED de.SCEND DISC ~dis.re.GARD DRIFT DROP
DU.ly DWIN.dled e.CLIPSE em.PLOYED FAR FETCHED FINE'S FIN.ished FIRM FIT FLEW FOG FOR.mal.ly FORTH
GAVE GLANC.ing GLARED GRANT GRANT.ed GRASS GRIT GROUND.ed GROUNDS GROVE HAND HEAV.en's HELD HEM
~here.~by HIGH HOOK HUR.ry im.MO.bile im.MO.bi.~lized in.SURED KEY KEYS KITE LAN.guage LASHED
LAT.est LAW.less LENGTH LIV.ing LOCK.ing LUNCH.~time LY.ing MAD.am MARCH MIFFED MORN.ing MYS.ti.cal
NAIL NEAR.est NEAT NEXT NICE.ly NO.tice OB.jects OR.der OUT.come ~o.ver.DUE ~o.ver.NIGHT PAD.lock
pa.RADE PAR.af.fin PART.ly PAR.ty PEN.cil phe.NOM.e.na PIPE PLACE PLANS PLEAS.ure PLOUGH po.LAR.is
po.LITE POW.ers pre.VENT.ed PRINT.ed PRI.vate pro.CE.dure pro.DUCE PUCE PUD.dle PUR.pose pur.SUED
QUOTE RAIN.bow RAMP RARE.ly READ.y REAL.ly re.CLINED re.HEARSED re.LEASE re.MARK re.MOV.al re.MOVE
RINGS RIP.pling RISK ROOTS ROUGH RULE RULES SANK SCAR.let SCENE SEAL se.CURE SEND SHARP.ened SHIFT
SHIM.mer SHORT SIDE SIR SLACK SLICE SLIDE SMOOTH SNAPPED SPEAK STRAIGHT.ened STRING sug.GES.tion
SUN.~set sup.PLY SWANK SWIPE SWOOP TANK TECH.ni.cally TEM.per.ate ter.RAIN ~there'll THERE.fore
~these TIDE TIE TREM.bling TRUE TRU.ly TRY.ing U.ni.~form USE.less VEST.ed VIS.i.tor's VOID WARNED
WARN.ing WEEK WHEEL WHEEL.ing where.AS WINK with.DRAW ~won't WRIT YOURS

# The witness
ac.COUNTS ac.CUSED AL.an's be.LIEVED BIG BLAMED BREN.da BUILD BUN BURN CHECK.ing CLEAN CON.sul's
COUNTS COURT.ing CRATES DER.ek DIE.sel DIM DRAINS DRIVE DUCK ELD.est ex.CUSE FAC.ing FEAR FILLED
FIR.ma.ment FLOW FORK.~lift FORK.~lift's FORKS GIVE GRIEF HANG.ing HANGS ~him ILL JAG JAM JAN.ice
JAR LICKED LIFT LO MAG.da MAU.reen MEAN MIND MIR.rors mis.TAK.en MOST.ly MOTH.ers' NAN NIGHTS
NOTH.ing's OF.fered O.ver.~time PAL.let PET PHIL PLUG RAN re.FUSED RHYME ROLL SCA.pa SEAT SING.ing
SLIM SOUL SOUND STEAM SWEAR TALE TALK TAR.iq TEARS THUMB TOI.let TON TOP TOW TRAINED TRI.fle
TROD.den TRUCK TRUTH ~un.der.NEATH UN.ion UP.~side ~us VIC.ar WAV.y ~we've ~who's WING WIN.ston
WIT.ness WORK WORSE WOULD.n't YEARS YOG.urt

# Subplots
ad.DRESSED AN.swer ARC.tic a.SIDE ASKS ATE at.TEND.ing BANKS be.GAN be.LOW BIS.cuit BLAZED BREAKS
BRING.ing CAR.di.gans CAST CHAINS CHAL.lenged CHILD CIV.il COACH col.LECT.ed COM.pass COUN.sel CRANE
CRUISE CUT CZAR DANCE DAZ.zled DEAD de.NISE de.NIS.e's dis.PERSE DREAD.ful DREW DRIV.er's EACH
EN.ve.~lope ex.ACT EYE EYES FAST.er FA.thers FIELD FIG.ures FILL FLARED FLASHED FLOOR'S FLUNG
for.GOT FUND GAZED GENT.ly GIFT GIV.ing GLANCE GLASS.es GLIMPSE GOOSE GREAT.er ~head.MIS.tress.es
HEAR.ing HEART HIDE HIGH.way HOB.bies HOUSE it.SELF JOB KEEPS KEN.neth KENT KEPT LA.dies LAND
LAP.top LID LONG.est LOO LOV.ing ma.CHINE'S MAINS MARKS MILD MIS.ter MUM.ble MUR.mured NEAR.er
NEST.ing NIL NOSE PAC.es PIM.li.~co ~pir.ou.ETTE po.LICE PRINT.ing PYM RA.di.~os RANG REELED
re.TIRED ROAR ROPE ROSE SAT.el.~lite SCREEN SEND.ing SERVED ~she's SHOT SHOWED SIDE.~ways SLAPPED
SMALL SMILE SPOKE STAY STO.rey's SUCKED SUG.ars SWITCHED SWUNG TACT TAKES TAK.ings TEETH THANKS
THINKS TIGHT TORE TUG V VAL.id VOUCHED WAG.es WARM WAVED what.EV.er WHINE WHIRRED WINCH.es WORDS
WORKED YIELD ~you'll

# The fine
a.GREED a.LIVE ap.PEAL ap.PEND a.TONES at.TEND BALL.~points BLA.zoned BLESS BLOT BREATH
CAR.ry CHEAP DAY.~break DEATH DEBT.or DEED DEEP ~dis.o.BE.dience ECH.o FELT FIN.est FIN.gers
for.GAVE GOES HELP IN.fi.nite ju.LY KNEEL LESS MAKES MON.ey NIGHT'S OTH.ers OWE PAL.try PAR.don
pre.SENTS PROVED RATE REF.er.ence re.MIT RHYL SAD SALE SCALE SHIPS SHOOK SKY'S SOFT
SPHERES STAND STICKS STIFF sub.LIME SUMS SUN.dry TO.tal TO.tal's to.WARD TROY
~un.der.LINED WAIT WAIVE WEIGH ~who'd

# The summons
AN.swered ap.PEAR a.RISE BED BIRTH BLACK BOOKS CIV.il.ly com.PEL con.SID.ers COUN.ty DAD DAWN DAWNS
DAY.~light de.FENSE DRESS EARTH EAST EAST.ern EM.per.or es.PE.cial.ly ex.CEPT ex.CUS.es EX.its
ex.PE.ri.ence FAIL FIXED FOLDS FUR.nace GROW HANG HEAT HE.li.os ~here.IN KEEP.er LATE LEASED LENDS
LIE LIED LORD LOVE.li.est MET MIL.lion MIN.ster NAMED NEC.ta.~rines NOD.ded NOON NO.tic.ing
ob.SERVED ob.STRUC.tion ~oc.cu.PA.tion of.FEND.er ~out.~right OWNED POST.~code POST.ed POURED
PREM.is.es PULL RA RIP.en.ing SHIM.mered SILK SOL SOLE SPEEDS STANDS STOP STO.ry STRAN.ger's
SUM.moned SYD.ney TAUGHT TEN.der.ness TRAD.er TUES.day un.WISE VAUX.hall WHETH.er WINDS WIN.ter's

# Dawn
AGE AN.y.~thing ap.PEARS ap.PEN.dix AR.gued a.SLEEP as.SORT.ed BANGED BATS be.HAVED BLACK.~bird's
BLANK BREAD C CHAIR CHARG.ing CHECK CHIEF CIR.cus CLEAR CLERK CLOWN COL.ored con.DUCTS de.FACE
dis.PROVED DOUGH e.LEC.tric EMP.ty ES.cort ex.EMPT ex.EMPTS ex.HIB.it F FADE FEES FIND.er FIX.ture
FLAGS FOLD.ed GAIN GRADE GREAT GRIME GUEST HARM.less HERE'S HID.den I.tem KEEP.er's LAMP
LEAK LESS.er LIGHT.ing LIST.ed LOCK MAN'S MOTH NECK NEEDS OR.der.ly PAGE PAR.ent PASS.es PROP.er.ty
RA.di.~a.tor re.MAIN re.MOVED re.TAINED ROOST.ing SAVED SEC.tion SER.vice SITE SIZE SPRING START.ed
TAG TENT TERMS ~they'd THICK THIN TIMES ~ump.~teen un.TIL VAN.dal.~ized VOL.umes WANT

# Loose ends
an.TIP.o.~des at.TEND.ance BAD.ly BEAR.ing BLOWS BOUGHT CARDS CLAIMED con.VEY EGG FEATH.er GLAD
~half.~way HEAD.ing JOY LEAST LOVED NAM.ing NEAR.ly OR.bit PIT.y PLEAD PLEAD.ed POUND PROP REST
RHYMES SAT.el.~lites SEEMS se.VILLE SHONE SLEIGH SOLD SQUARE TEACH THEE TIPPED TOWED WANT.ed ~we'll
WOR.ship WOUND
~en.gi.NEER'S

# The night before
AH al.LEGE an.TIQ.ui.ty a.RITH.me.tic a.VOID.ing BAIL.iffs BATH be.GIN.ning BEL.gium be.SIDE BLED
BOOT.~prints BOT.tom's BREAK.fast BREATHED BUILT BUS BUT.ton CAR.bons CARE.ful.ly CAT CHANCE
COUP.lets DAR.ren de.FACED de.PART.ed de.SCRIBED dis.MISSED DOOR DOOR'S DRAFT DRAFT.ed EAR.ly
en.TI.tled EV.ery.~one ex.HIB.its ex.TEN.sion ex.TREME.ly FARE FEEL.ings FINED FIS.cal.ly FLOR.id
FOLD.ing FORD GATH.er GLOVES GOOLE HAND.ed HAP.pened HEDGE HER.i.tage ~in.DOORS in.FORM in.SPEC.tor
ir.REG.u.lar JET LA.bel LA.beled LAD LAN.yard LAPSED LAUGH LAW.yers MATE MELT.ed MERE.ly MO.~ped MUM
MUT.tered NEWS PARK'S PATCH.es PAY.~roll PEN.ny PEO.ple per.MIS.sion's POINT POST.er POST.man's
PROP.er PROS.pects re.CY.cled ~reg.u.LA.tion's re.MEM.ber re.MIND.er RUB.ber SCARF se.CU.ri.ty
SEV.eral SHAVED SHOP.ping SLEEP SLEPT SMIL.ing SOME.~bod.y SOME.~what SON.net SOUR SPEND START STRAP
STRICT.est SUN.day SUP.per SWAL.lowed SWITCH TAM.pered TASTE TEL.e.~scopes TEST.ed TEST.er THOR.ough
~those TIED to.DAY TREAT tri.BU.nal ~un.af.FECT.ed un.CLAIMED ~un.der.STAND.ing un.LAW.ful un.SOUND
~vi.o.LIN VIS.i.ble WATCH WEAR WEAR.ing WIN.ni.~peg your.SELF

# Old excuses
AC.tions BAR.row BOT.tles col.LAPSE col.LECT DEP.ots DROPS HO.~bart in.FORMED KNOWS LAND.ed LAP
MISSED O.pened OS.lo ~o.ver.STAYED re.CITE re.CY.cling's re.PLIED ROCK.et ~she'd SNOW.~ball SONG
SPADE TAIL TOUR.ing un.LESS WAGS

# Repeated excuses
BARE.ly be.GUN BLOCK CAN.yon CAR.bon CLIFF COF.fee ~dis.ap.POINT.ed DIT.to DRIV.en
em.BAR.rassed GREAT.est HARD.er HITS MAP MU.sic PART.ed PRESS re.PEATS re.SET SAY.ing SHAP.ing
SHOP SITS SWORN THUMBED TONES TOUCH WHIT.by WORN
