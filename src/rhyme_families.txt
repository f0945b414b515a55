a the
about doubt out without
above dove glove love of
ache awake break lake make sake shake take wake
across cross loss moss
admire choir desire entire fire higher inspire liar lyre wire
afraid fade made shade they'd
after laughter
afternoon june moon noon soon tune
again brain chain grain pain plain rain remain train vain
again men pen ten then when
age page rage
ago although below blow bow crow flow glow go grow hello know low no o oh owe show slow snow so though throw woe
air bare bear care chair compare dare despair e'er ere everywhere fair hair ne'er nowhere pear prayer rare share somewhere stare swear tear their there they're wear where
alas glass grass pass
alive five i've live
all call fall hall small tall wall
alone bone grown known lone own shone stone throne unknown
along belong long song strong wrong
aloud cloud crowd loud proud
already ready
am lamb
amid did
among hung sung tongue young
an began can man ran than
and hand land sand stand understand
animal general natural several
another brother mother other
any many
anyone begun done everyone none one run someone son sun won
anything bring evening everything fluttering glimmering king murmuring ring sing spring thing wandering wing
apart art depart heart part start
appear clear dear ear fear hear here near sphere tear we're year
are far star
arise eyes lies rise skies sunrise surprise wise
around bound found ground round sound wound
as has
ash splash
aside beside died guide hide i'd inside outside pride ride side tide wide
asleep deep keep leap sheep sleep weep
at cat sat that
away bay clay day decay gray grey lay may play pray say stay they today way yesterday
baby maybe
back black
bad glad had mad sad
bark dark mark spark
be bee enemy eternity every family free he history key knee me melody memory mystery nobody poetry sea see she symmetry tea thee three tree we ye
beach each reach
beam dream gleam seem stream
beast east least
beat complete eat feet heat meet street sweet
beautiful full pull
because cause
because does twas was
become come from plum some
bed bread dead dread head instead lead led read red said spread thread tread
been begin in sin skin thin win within
been between clean e'en green mean queen scene seen
before door evermore floor for four more nevermore nor o'er or poor pour roar shore therefore war you're your
behind blind find kind mind wind
behold bold cold fold gold hold old told
believe leave we've
bell dwell farewell fell hell shell spell tell well
beloved loved
bend end friend send
best blessed breast guest lest nest rest west
better letter
beyond pond
bird heard word
birds words
birth earth worth
blame came fame flame name same shame
bless guess less unless yes
bliss kiss miss this
blood bud flood
bloom gloom room tomb whom womb
blue dew do few flew grew into knew new shoe through to too true two view who you
boat float note throat
book brook look took
born morn mourn thorn worn
borrow sorrow tomorrow
bough bow brow cow how now plough thou vow
bower devour flour flower hour our power shower sour tower
boy joy
brave gave grave save they've wave
breath death
breeze ease he's please seas she's these trees
brief grief leaf
bright delight fight flight height light midnight might moonlight night quite right sight sunlight tonight twilight white write
brought caught thought
brown crown down town
built wilt
burn learn return turn
bury carry cherry merry very
but cut shut what
butterfly buy by cry deny die dry eye fly goodbye high i july lie my reply sigh sky thy try why
cannot forgot got hot not
cease lease peace
chance dance
change strange
cheek seek speak weak
child mild wild
chill fill hill ill still till until will
chocolate favorite it sit temperate
choose lose muse use whose
city pity pretty
climb i'm rhyme sometime time
clock rock
close goes knows rose those
color colour
content meant present scent spent violent went
cool cruel fool fuel jewel pool you'll
cough off
could good should stood wood would
couldn't shouldn't wouldn't
course horse
cover lover
create date eight fate gate great hate late state straight temperate wait weight
cup up
curious glorious thus us various
daffodils hills
daughter water
dawn gone
days gaze praise ways
debt forget get let met set sunset sweat violet wet yet
december remember
decline divine fine line mine nine pine shine sign thine wine
desert hurt
difference hence sense
different front radiant
dim him trim
doesn't wasn't
dog fog frog
don't won't
dost dust just must trust
double trouble
dove grove
draw law saw
dreams seems
drift gift lift swift
drink think
drop stop top
either neither
embrace face grace place race space
enough rough tough
ever forever never whatever
fail pale sail tale they'll vale veil
fast hast last past vast
feather together weather whether
feel he'll real she'll steal we'll wheel
felt melt
fish wish
flesh fresh
flowers hours ours
foam home poem
folk oak smoke spoke
follow hollow
food solitude you'd
foot put
forgive give live
form storm warm
forth north
frost lost
fruit minute root
gather rather
ghost host most
girl pearl
gives lives
glory story
gone on shone swan upon
half laugh
hang sang
hath path
he'd indeed lead need read seed she'd we'd
health wealth
heaven seven
her stir were
herself himself itself myself self
his is tis
history mystery
holy slowly
honey money
hunger younger
i'll isle mile smile while
ice paradise twice
immortal mortal
it's its
knife life strife wife
lines shines
lip ship
lonely only
loose use
lord record sword toward
measure pleasure treasure
motion ocean
mouth south
move prove remove you've
much such touch
narrow sparrow
object perfect
oft soft
poor pure sure
quick sick
reason season
rich which
river shiver
roll soul whole
silent violent
sings things wings
sometimes times
talk walk
taste waste
tears theirs there's
tears years
thunder under wonder
truth youth
universe verse worse
