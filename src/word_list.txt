a uh
about uh-BOWT
above uh-BUV
ache AYK
across uh-KRAWS
admire ad-MY-er, ad-MYR
afraid uh-FRAYD
after AF-ter
afternoon af-ter-NOON
again uh-GEN, uh-GAYN
against uh-GENST
age AYJ
aged AYJD, AY-jid
ago uh-GOH
ah AH
air AIR
alas uh-LAS
alive uh-LYV
all AWL
almost AWL-mohst
alone uh-LOHN
along uh-LAWNG
aloud uh-LOWD
already awl-RED-ee
also AWL-soh
although awl-THOH
always AWL-wayz
am am
amid uh-MID
among uh-MUNG
an an
ancient AYN-shunt
and and
angel AYN-jul
anger ANG-ger
animal AN-i-mul
another uh-NUTH-er
answer AN-ser
any EN-ee
anyone EN-ee-wun
anything EN-ee-thing
apart uh-PART
appear uh-PEER
apple AP-ul
april AY-pril
are ar
aren't ARNT, AR-unt
arise uh-RYZ
arm ARM
arms ARMZ
around uh-ROWND
art ART
as az
ash ASH
aside uh-SYD
ask ASK
asleep uh-SLEEP
at at
autumn AW-tum
awake uh-WAYK
away uh-WAY
baby BAY-bee
back BAK
bad BAD
bank BANK
bare BAIR
bark BARK
bay BAY
be bee
beach BEECH
beam BEEM
bear BAIR
beast BEEST
beat BEET
beautiful BYOO-ti-fuul
beauty BYOO-tee
because bi-KAWZ, bi-KUZ
become bi-KUM
bed BED
bee BEE
been bin, been
before bi-FOR
began bi-GAN
begin bi-GIN
begun bi-GUN
behind bi-HYND
behold bi-HOHLD
being BEE-ing, BEENG
believe bi-LEEV
bell BEL
belong bi-LAWNG
beloved bi-LUV-id, bi-LUVD
below bi-LOH
bend BEND
beneath bi-NEETH
beside bi-SYD
best BEST
better BET-er
between bi-TWEEN
beyond bee-OND
big BIG
bird BERD
birds BERDZ
birth BERTH
bitter BIT-er
black BLAK
blame BLAYM
bless BLES
blessed BLEST, BLES-id
blind BLYND
bliss BLIS
blood BLUD
bloom BLOOM
blossom BLOS-um
blossoms BLOS-umz
blow BLOH
blue BLOO
boat BOHT
body BOD-ee
bold BOHLD
bone BOHN
book BUUK
born BORN
borrow BAR-oh
bosom BUUZ-um
both BOHTH
bough BOW
bound BOWND
bow BOH, BOW
bower BOW-er, BOWR
boy BOY
brag BRAG
brain BRAYN
branch BRANCH
brave BRAYV
bread BRED
break BRAYK
breast BREST
breath BRETH
breathe BREEDH
breeze BREEZ
bridge BRIJ
brief BREEF
bright BRYT
bring BRING
broad BRAWD
broken BROH-kun
brook BRUUK
brother BRUTH-er
brought BRAWT
brow BROW
brown BROWN
bud BUD
buds BUDZ
build BILD
built BILT
burn BERN
burning BER-ning
bury BAIR-ee
business BIZ-nis
busy BIZ-ee
but but
butterfly BUT-er-fly
buy BY
by by
call KAWL
calm KAHM
came KAYM
can kan
can't KANT
candle KAN-dul
cannot KAN-ot, ka-NOT
care KAIR
carry KAIR-ee
cat KAT
catch KACH
caught KAWT
cause KAWZ
cease SEES
certain SER-tun
chain CHAYN
chair CHAIR
chance CHANS
change CHAYNJ
cheek CHEEK
cherry CHAIR-ee
child CHYLD, CHY-uld
children CHIL-drun
chill CHIL
chocolate CHAWK-lit, CHAWK-uh-lit
choir KWY-er, KWYR
choose CHOOZ
city SIT-ee
clay KLAY
clean KLEEN
clear KLEER
climb KLYM
clock KLOK
close KLOHS, KLOHZ
cloud KLOWD
clouds KLOWDZ
cold KOHLD
color KUL-er
colour KUL-er
come KUM
comes KUMZ
comfort KUM-fert
coming KUM-ing
compare kum-PAIR
complete kum-PLEET
complexion kum-PLEK-shun
content kun-TENT, KON-tent
cool KOOL
cough KAWF
could kuud
couldn't KUUD-unt
count KOWNT
country KUN-tree
course KORS
cover KUV-er
cow KOW
create kree-AYT
creature KREE-cher
cross KRAWS
crow KROH
crowd KROWD
crown KROWN
cruel KROO-ul, KROOL
cry KRY
cup KUP
curious KYOOR-ee-us, KYOOR-yus
cut KUT
daffodils DAF-uh-dilz
dance DANS
dancing DAN-sing
danger DAYN-jer
dare DAIR
dark DARK
darkness DARK-nis
darling DAR-ling
date DAYT
daughter DAW-ter
dawn DAWN
day DAY
days DAYZ
dead DED
deaf DEF
dear DEER
death DETH
debt DET
decay di-KAY
december di-SEM-ber
decline di-KLYN
deep DEEP
delight di-LYT
deny di-NY
depart di-PART
desert DEZ-ert, di-ZERT
desire di-ZY-er, di-ZYR
despair di-SPAIR
devour di-VOW-er, di-VOWR
dew DOO
diamond DY-mund, DY-uh-mund
did did
didn't DID-unt
die DY
died DYD
difference DIF-runs, DIF-er-ens
different DIF-runt, DIF-er-unt
dim DIM
distance DIS-tuns
distant DIS-tunt
divine di-VYN
do doo
does duz
doesn't DUZ-unt
dog DAWG
don't DOHNT
done DUN
door DOR
dost dust
doth duth
double DUB-ul
doubt DOWT
dove DUV, DOHV
down DOWN
draw DRAW
dread DRED
dream DREEM
dreams DREEMZ
dreamt DREMT
drift DRIFT
drink DRINK
drop DROP
dry DRY
dusk DUSK
dust DUST
dwell DWEL
dying DY-ing
e'en EEN
e'er AIR
each EECH
ear EER
early ER-lee
earth ERTH
ease EEZ
east EEST
easy EE-zee
eat EET
echo EK-oh
edge EJ
eight AYT
either EE-ther, EYE-ther
else ELS
embrace em-BRAYS
empty EMP-tee
end END
endless END-lis
enemy EN-uh-mee
enough i-NUF
enter EN-ter
entire en-TY-er, en-TYR
ere air
eternal i-TER-nul
eternity i-TER-ni-tee
even EE-vun, EEVN
evening EEV-ning, EE-vun-ing
ever EV-er
evermore ev-er-MOR
every EV-ree, EV-er-ee
everyone EV-ree-wun
everything EV-ree-thing
everywhere EV-ree-wair
evil EE-vul
eye EYE
eyes EYEZ
face FAYS
fade FAYD
fail FAYL
faint FAYNT
fair FAIR
faith FAYTH
fall FAWL
fallen FAW-lun
falling FAW-ling
falls FAWLZ
false FAWLS
fame FAYM
family FAM-lee, FAM-i-lee
far FAR
farewell fair-WEL
fast FAST
fate FAYT
father FAH-ther
favorite FAYV-rit, FAY-ver-it
fear FEER
feather FETH-er
feel FEEL
feet FEET
fell FEL
felt FELT
few FYOO
field FEELD
fields FEELDZ
fierce FEERS
fight FYT
fill FIL
find FYND
fine FYN
finger FING-ger
fire FY-er, FYR
fires FY-erz, FYRZ
first FERST
fish FISH
five FYV
flame FLAYM
flesh FLESH
flew FLOO
flight FLYT
float FLOHT
flood FLUD
floor FLOR
flour FLOW-er, FLOWR
flow FLOH
flower FLOW-er, FLOWR
flowers FLOW-erz, FLOWRZ
fluttering FLUT-er-ing, FLUT-ring
fly FLY
foam FOHM
fog FAWG
fold FOHLD
folk FOHK
follow FOL-oh
food FOOD
fool FOOL
foot FUUT
for for
forest FOR-ist
forever fer-EV-er
forget fer-GET
forgive fer-GIV
forgot fer-GOT
forgotten fer-GOT-un
form FORM
forth FORTH
fortune FOR-chun
found FOWND
four FOR
free FREE
freedom FREE-dum
fresh FRESH
friend FREND
friends FRENDZ
frog FRAWG
from frum
front FRUNT
frost FRAWST
frozen FROH-zun
fruit FROOT
fuel FYOO-ul, FYOOL
full FUUL
future FYOO-cher
garden GAR-dun
gate GAYT
gather GATH-er
gave GAYV
gaze GAYZ
general JEN-er-ul, JEN-rul
gentle JEN-tul
gently JENT-lee
get GET
ghost GOHST
gift GIFT
girl GERL
give GIV
given GIV-un, GIVN
gives GIVZ
glad GLAD
glass GLAS
gleam GLEEM
glimmering GLIM-er-ing, GLIM-ring
gloom GLOOM
glorious GLOR-ee-us, GLOR-yus
glory GLOR-ee
glove GLUV
glow GLOH
go GOH
god GOD
goes GOHZ
going GOH-ing
gold GOHLD
golden GOHL-dun
gone GAWN, GON
good GUUD
goodbye guud-BY
got GOT
grace GRAYS
grain GRAYN
grass GRAS
grave GRAYV
gray GRAY
great GRAYT
green GREEN
grew GROO
grey GRAY
grief GREEF
ground GROWND
grove GROHV
grow GROH
grown GROHN
guess GES
guest GEST
guide GYD
had had
hair HAIR
half HAF
hall HAWL
hand HAND
hands HANDZ
hang HANG
happy HAP-ee
harbor HAR-ber
hard HARD
harvest HAR-vist
has haz
hast hast
hate HAYT
hath hath
have hav
he hee
he'd heed
he'll heel
he's heez
head HED
health HELTH
hear HEER
heard HERD
heart HART
hearth HARTH
hearts HARTS
heat HEET
heaven HEV-un, HEVN
heavy HEV-ee
height HYT
held HELD
hell HEL
hello he-LOH
help HELP
hence HENS
her her
here HEER
hers HERZ
herself her-SELF
hidden HID-un
hide HYD
high HY
higher HY-er, HYR
hill HIL
hills HILZ
him him
himself him-SELF
his hiz
history HIS-tuh-ree, HIS-tree
hold HOHLD
hollow HOL-oh
holy HOH-lee
home HOHM
honest ON-ist
honey HUN-ee
honor ON-er
hope HOHP
horizon huh-RY-zun
horse HORS
host HOHST
hot HOT
hour OW-er, OWR
hours OW-erz, OWRZ
house HOWS
how HOW
human HYOO-mun
hundred HUN-drid
hung HUNG
hunger HUNG-ger
hurt HERT
hush HUSH
i eye
i'd eyed
i'll eyel
i'm eyem
i've eyev
ice EYES
idea eye-DEE-uh
if if
ill IL
image IM-ij
imagine i-MAJ-in
immortal i-MOR-tul
in in
indeed in-DEED
inside in-SYD
inspire in-SPY-er, in-SPYR
instead in-STED
into IN-too, in-TOO
iron EYE-ern, EYERN
is iz
island EYE-lund
isle EYEL
isn't IZ-unt
it it
it's its
its its
itself it-SELF
jewel JOO-ul, JOOL
journey JER-nee
joy JOY
july juu-LY
jump JUMP
jumps JUMPS
june JOON
just JUST
keep KEEP
kept KEPT
key KEE
kind KYND
king KING
kingdom KING-dum
kiss KIS
knee NEE
knew NOO
knife NYF
know NOH
known NOHN
knows NOHZ
lady LAY-dee
lake LAYK
lamb LAM
lamp LAMP
land LAND
language LANG-gwij
large LARJ
last LAST
late LAYT
laugh LAF
laughter LAF-ter
law LAW
lay LAY
lead LEED, LED
leaf LEEF
leap LEEP
learn LERN
learned LERND, LER-nid
lease LEES
least LEEST
leave LEEV
leaves LEEVZ
led LED
left LEFT
less LES
lest lest
let LET
let's LETS
letter LET-er
liar LY-er, LYR
lie LY
lies LYZ
life LYF
lift LIFT
light LYT
lightning LYT-ning
like LYK
lily LIL-ee
line LYN
lines LYNZ
lion LY-un
lip LIP
lips LIPS
listen LIS-un
little LIT-ul
live LIV, LYV
lives LIVZ, LYVZ
living LIV-ing
lone LOHN
lonely LOHN-lee
long LAWNG
look LUUK
loose LOOS
lord LORD
lose LOOZ
loss LAWS
lost LAWST
loud LOWD
love LUV
loved LUVD
lovely LUV-lee
lover LUV-er
loves LUVZ
low LOH
lyre LY-er, LYR
mad MAD
made MAYD
make MAYK
makes MAYKS
man MAN
many MEN-ee
march MARCH
margin MAR-jin
mark MARK
marriage MAIR-ij
matter MAT-er
may MAY
maybe MAY-bee
me mee
meadow MED-oh
mean MEEN
meant MENT
measure MEZH-er
meet MEET
melody MEL-uh-dee
melt MELT
memory MEM-uh-ree, MEM-ree
men MEN
mercy MER-see
merry MAIR-ee
met MET
midnight MID-NYT
might MYT
mild MYLD
mile MYL
miles MYLZ
milk MILK
mind MYND
mine MYN
minute MIN-it, my-NOOT
mirror MEER-er
miss MIS
mist MIST
moment MOH-munt
money MUN-ee
month MUNTH
moon MOON
moonlight MOON-LYT
more MOR
morn MORN
morning MOR-ning
mortal MOR-tul
moss MAWS
most MOHST
mother MUTH-er
motion MOH-shun
mountain MOWN-tun
mourn MORN
mouth MOWTH
move MOOV
much MUCH
murmuring MER-mer-ing, MERM-ring
muse MYOOZ
music MYOO-zik
must must
my my
myself my-SELF
mystery MIS-tuh-ree, MIS-tree
naked NAY-kid
name NAYM
narrow NAIR-oh
natural NACH-er-ul, NACH-rul
nature NAY-cher
ne'er NAIR
near NEER
need NEED
neither NEE-ther, NY-ther
nest NEST
never NEV-er
nevermore nev-er-MOR
new NOO
next NEKST
night NYT
nights NYTS
nine NYN
no NOH
nobody NOH-bod-ee
noise NOYZ
none NUN
noon NOON
nor nor
north NORTH
not NOT
note NOHT
nothing NUTH-ing
now NOW
nowhere NOH-WAIR
o OH
o'er OR
oak OHK
object OB-jekt, ub-JEKT
ocean OH-shun
of uv
off AWF
oft AWFT
often AW-fun
oh OH
oil OYL, OY-ul
old OHLD
on on
once WUNS
one WUN
only OHN-lee
open OH-pun
or or
orange OR-inj
other UTH-er
our owr, OW-er
ours OWRZ, OW-erz
out OWT
outside owt-SYD
over OH-ver
owe OH
owl OWL, OW-ul
own OHN
page PAYJ
pain PAYN
pale PAYL
paper PAY-per
paradise PAIR-uh-dys
part PART
pass PAS
passion PASH-un
past PAST
path PATH
peace PEES
pear PAIR
pearl PERL
pen PEN
people PEE-pul
perfect PER-fikt, per-FEKT
perhaps per-HAPS
petal PET-ul
pine PYN
pity PIT-ee
place PLAYS
plain PLAYN
play PLAY
please PLEEZ
pleasure PLEZH-er
plough PLOW
plum PLUM
poem POH-um, POHM
poet POH-it
poetry POH-i-tree
pond POND
pool POOL
poor POOR, POR
possession puh-ZESH-un
pour POR
power POW-er, POWR
praise PRAYZ
pray PRAY
prayer PRAIR, PRAY-er
present PREZ-unt, pri-ZENT
pretty PRIT-ee
pride PRYD
promise PROM-is
proud PROWD
prove PROOV
pull PUUL
pure PYOOR
purple PER-pul
push PUUSH
put PUUT
queen KWEEN
question KWES-chun
quick KWIK
quiet KWY-it
quite KWYT
race RAYS
radiant RAY-dee-unt, RAYD-yunt
rage RAYJ
rain RAYN
ran RAN
rare RAIR
rather RATH-er
reach REECH
read REED, RED
ready RED-ee
real REEL, REE-ul
reason REE-zun
record REK-erd, ri-KORD
red RED
remain ri-MAYN
remember ri-MEM-ber
remove ri-MOOV
reply ri-PLY
rest REST
return ri-TERN
rhyme RYM
rhythm RITH-um
rich RICH
ride RYD
right RYT
ring RING
rise RYZ
river RIV-er
road ROHD
roar ROR
rock ROK
roll ROHL
roof ROOF
room ROOM
root ROOT
rose ROHZ
rough RUF
round ROWND
ruin ROO-in
run RUN
sacred SAY-krid
sad SAD
safe SAYF
said SED
sail SAYL
sake SAYK
salt SAWLT
same SAYM
sand SAND
sang SANG
sat SAT
save SAYV
saw SAW
say SAY
says SEZ
scene SEEN
scent SENT
science SY-uns
sea SEE
search SERCH
seas SEEZ
season SEE-zun
second SEK-und
secret SEE-krit
see SEE
seed SEED
seek SEEK
seem SEEM
seems SEEMZ
seen SEEN
self SELF
send SEND
sense SENS
set SET
seven SEV-un, SEVN
several SEV-rul, SEV-er-ul
shade SHAYD
shadow SHAD-oh
shadows SHAD-ohz
shake SHAYK
shall shal
shalt shalt
shame SHAYM
shape SHAYP
share SHAIR
sharp SHARP
she shee
she'd sheed
she'll sheel
she's sheez
sheep SHEEP
shell SHEL
shine SHYN
shines SHYNZ
ship SHIP
shiver SHIV-er
shoe SHOO
shone SHOHN, SHON
shore SHOR
short SHORT
should shuud
shoulder SHOHL-der
shouldn't SHUUD-unt
show SHOH
shower SHOW-er, SHOWR
shut SHUT
sick SIK
side SYD
sigh SY
sight SYT
sign SYN
silence SY-luns
silent SY-lunt
silver SIL-ver
simple SIM-pul
sin SIN
since sins
sing SING
singing SING-ing
single SING-gul
sings SINGZ
sister SIS-ter
sit SIT
six SIKS
skies SKYZ
skin SKIN
sky SKY
sleep SLEEP
slow SLOH
slowly SLOH-lee
slumber SLUM-ber
small SMAWL
smile SMYL, SMY-ul
smoke SMOHK
smooth SMOODH
snow SNOH
so soh
soft SAWFT
softly SAWFT-lee
solitude SOL-i-tood
some sum
someone SUM-WUN
something SUM-thing
sometime SUM-TYM
sometimes SUM-TYMZ
somewhere SUM-WAIR
son SUN
song SAWNG
songs SAWNGZ
sonnet SON-it
soon SOON
sorrow SAR-oh
sorry SAR-ee
soul SOHL
sound SOWND
sour SOW-er, SOWR
south SOWTH
space SPAYS
spark SPARK
sparrow SPAIR-oh
speak SPEEK
spell SPEL
spent SPENT
sphere SFEER
spirit SPEER-it
splash SPLASH
spoke SPOHK
spread SPRED
spring SPRING
stand STAND
star STAR
stare STAIR
stars STARZ
start START
state STAYT
stay STAY
steal STEEL
step STEP
still STIL
stir STER
stone STOHN
stood STUUD
stop STOP
storm STORM
story STOR-ee
straight STRAYT
strange STRAYNJ
stream STREEM
street STREET
strength STRENGTH
strife STRYF
strong STRAWNG
such SUCH
sudden SUD-un
sugar SHUUG-er
summer SUM-er
summer's SUM-erz
sun SUN
sung SUNG
sunlight SUN-LYT
sunrise SUN-RYZ
sunset SUN-SET
sure SHOOR
surprise ser-PRYZ
swan SWON
swear SWAIR
sweat SWET
sweet SWEET
swift SWIFT
sword SORD
symmetry SIM-i-tree
table TAY-bul
take TAYK
tale TAYL
talk TAWK
tall TAWL
taste TAYST
tea TEE
tear TEER, TAIR
tears TEERZ, TAIRZ
tell TEL
temperate TEM-prit, TEM-per-it, TEM-per-ayt
ten TEN
tender TEN-der
than than
that that
that's thats
the thuh
thee thee
their thair
theirs THAIRZ
them them
then THEN
there THAIR
there's thairz
therefore THAIR-FOR
these THEEZ
they thay
they'd thayd
they'll thayl
they're thair
they've thayv
thin THIN
thine THYN
thing THING
things THINGZ
think THINK
this this
thorn THORN
those THOHZ
thou thow
though thoh
thought THAWT
thoughts THAWTS
thousand THOW-zund
thread THRED
three THREE
throat THROHT
throne THROHN
through throo
throw THROH
thunder THUN-der
thus THUS
thy thy
tide TYD
tiger TY-ger
till til
time TYM
times TYMZ
tiny TY-nee
tired TY-erd, TYRD
tis tiz
to too
today tuh-DAY
together tuh-GETH-er
told TOHLD
tomb TOOM
tomorrow tuh-MAR-oh
tongue TUNG
tonight tuh-NYT
too TOO
took TUUK
top TOP
touch TUCH
tough TUF
toward TORD, tuh-WORD
towards TORDZ, tuh-WORDZ
tower TOW-er, TOWR
town TOWN
train TRAYN
travel TRAV-ul
tread TRED
treasure TREZH-er
tree TREE
trees TREEZ
trim TRIM
trouble TRUB-ul
true TROO
trust TRUST
truth TROOTH
try TRY
tune TOON
turn TERN
twas twuz
twelve TWELV
twice TWYS
twilight TWY-LYT
two TOO
under UN-der
understand un-der-STAND
universe YOO-ni-vers
unknown un-NOHN
unless un-LES
until un-TIL
unto UN-too
up UP
upon uh-PON
us us
use YOOZ, YOOS
vain VAYN
vale VAYL
valley VAL-ee
various VAIR-ee-us, VAIR-yus
vast VAST
veil VAYL
verse VERS
very VAIR-ee
view VYOO
village VIL-ij
violent VY-uh-lent, VY-lunt
violet VY-uh-let, VY-lit
vision VIZH-un
voice VOYS
vow VOW
wait WAYT
wake WAYK
walk WAWK
wall WAWL
wander WON-der
wandering WON-der-ing, WON-dring
want WONT
war WOR
warm WORM
was wuz
wash WOSH
wasn't WUZ-unt
waste WAYST
watch WOCH
water WAW-ter
wave WAYV
waves WAYVZ
way WAY
ways WAYZ
we wee
we'd weed
we'll weel
we're weer
we've weev
weak WEEK
wealth WELTH
wear WAIR
weary WEER-ee
weather WETH-er
weep WEEP
weight WAYT
welcome WEL-kum
well WEL
went WENT
were wer
weren't WERNT
west WEST
wet WET
what WUT
what's WUTS
whatever wut-EV-er
wheel WEEL
when wen
where wair
whether WETH-er
which wich
while wyl
whisper WIS-per
white WYT
who hoo
whole HOHL
whom hoom
whose hooz
why WY
wicked WIK-id
wide WYD
wife WYF
wild WYLD, WY-uld
will wil
willow WIL-oh
wilt wilt
win WIN
wind WIND, WYND
window WIN-doh
winds WINDZ, WYNDZ
wine WYN
wing WING
winged WINGD, WING-id
wings WINGZ
winter WIN-ter
wire WY-er, WYR
wisdom WIZ-dum
wise WYZ
wish WISH
with with
within with-IN
without with-OWT
woe WOH
wolf WUULF
woman WUUM-un
womb WOOM
women WIM-in
won WUN
won't WOHNT
wonder WUN-der
wood WUUD
woods WUUDZ
word WERD
words WERDZ
work WERK
world WERLD
worn WORN
worse WERS
worth WERTH
would wuud
wouldn't WUUD-unt
wound WOOND, WOWND
write RYT
wrong RAWNG
ye yee
year YEER
years YEERZ
yellow YEL-oh
yes YES
yesterday YES-ter-day
yet yet
you yoo
you'd yood
you'll yool
you're yor
you've yoov
young YUNG
younger YUNG-ger
your yor
yours YORZ
youth YOOTH
