
aah
aback
abacus
abaft
abalone
abandon
abase
abased
abases
abash
abashed
abashes
abasing
abate
abated
abates
abating
abbe
abbes
abbess
abbey
abbeys
abbot
abbots
abbrev
abbrevs
abdomen
abduct
abducts
abeam
abed
abet
abets
abetted
abettor
abhor
abhors
abide
abides
abiding
ability
abject
abjure
abjured
abjurer
abjures
ablate
ablated
ablates
ablaze
able
abler
ablest
abloom
ably
aboard
abode
abodes
abolish
abort
aborted
aborts
abound
abounds
about
above
abrade
abraded
abrades
abreast
abridge
abroad
abrupt
abs
abscess
abscond
abseil
abseils
absence
absent
absents
absolve
absorb
absorbs
abstain
absurd
abuse
abused
abuser
abusers
abuses
abusing
abusive
abut
abuts
abutted
abuzz
abysmal
abyss
abyssal
abysses
acacia
acacias
academe
academy
accede
acceded
accedes
accent
accents
accept
accepts
access
acclaim
accord
accords
accost
accosts
account
accrual
accrue
accrued
accrues
accuse
accused
accuser
accuses
ace
aced
acerbic
aces
acetate
acetic
acetone
ache
ached
achene
achenes
aches
achier
achiest
achieve
aching
achoo
achy
acid
acidic
acidify
acidity
acidly
acids
acing
acme
acmes
acne
acolyte
aconite
acorn
acorns
acquire
acquit
acquits
acre
acreage
acres
acrid
acrider
acridly
acrobat
acronym
across
acrylic
act
acted
acting
action
actions
active
actives
actor
actors
actress
acts
actual
actuary
actuate
acuity
acumen
acute
acutely
acuter
acutes
acutest
adage
adages
adagio
adagios
adamant
adapt
adapted
adapter
adapts
add
addable
added
addend
addenda
addends
adder
adders
addict
addicts
adding
addle
addled
addles
addling
address
adds
adduce
adduced
adduces
adenine
adenoid
adept
adeptly
adepts
adhere
adhered
adheres
adieu
adieus
adios
adipose
adjoin
adjoins
adjourn
adjudge
adjunct
adjure
adjured
adjures
adjust
adjusts
adman
admen
admin
admins
admiral
admire
admired
admirer
admires
admit
admits
admix
admixed
admixes
ado
adobe
adobes
adopt
adopted
adopter
adopts
adore
adored
adorer
adorers
adores
adoring
adorn
adorned
adorns
adrenal
adrift
adroit
ads
adsorb
adsorbs
adulate
adult
adults
advance
advent
advents
adverb
adverbs
adverse
advert
adverts
advice
advise
advised
adviser
advises
adware
adze
adzes
aegis
aerate
aerated
aerates
aerator
aerial
aerials
aerie
aeries
aerobic
aerosol
afar
affable
affably
affair
affairs
affect
affects
affirm
affirms
affix
affixed
affixes
afflict
afford
affords
affray
affrays
affront
afghan
afghans
afield
afire
aflame
afloat
afoot
afoul
afraid
afresh
aft
after
afters
again
against
agape
agar
agate
agates
agave
age
aged
ageism
ageist
ageists
ageless
agency
agenda
agendas
agent
agents
ages
aggro
aghast
agile
agilely
agility
aging
agings
agitate
agleam
aglow
ago
agog
agonies
agonize
agony
agree
agreed
agrees
aground
ague
aha
ahchoo
ahead
ahem
ahoy
aid
aide
aided
aides
aiding
aids
ail
ailed
aileron
ailing
ailment
ails
aim
aimed
aiming
aimless
aims
air
airbag
airbags
airbase
airbed
airbeds
airbus
aircrew
airdrop
aired
airfare
airflow
airfoil
airguns
airhead
airier
airiest
airily
airing
airings
airless
airlift
airline
airlock
airmail
airman
airmen
airplay
airport
airs
airship
airshow
airsick
airtime
airway
airways
airy
aisle
aisles
aitch
aitches
ajar
akimbo
akin
alack
alarm
alarmed
alarms
alas
alb
albeit
albino
albinos
albs
album
albumen
albumin
albums
alchemy
alcohol
alcove
alcoves
alder
alders
ale
alembic
alert
alerted
alertly
alerts
ales
alewife
alfalfa
alga
algae
algal
algebra
alias
aliased
aliases
alibi
alibied
alibis
alien
aliened
aliens
alight
alights
align
aligned
aligner
aligns
alike
aliment
alimony
alive
aliyah
aliyahs
alkali
alkyd
alkyds
all
allay
allayed
allays
allege
alleged
alleges
allegro
allele
alleles
allergy
alley
alleys
allied
allies
allot
allots
allover
allow
allowed
allows
alloy
alloyed
alloys
allude
alluded
alludes
allure
allured
allures
ally
allying
almanac
almond
almonds
almoner
almost
alms
aloe
aloes
aloft
aloha
alohas
alone
along
aloof
aloofly
aloud
alp
alpaca
alpacas
alpha
alphas
alpine
alpines
alps
already
alright
also
alt
altar
altars
alter
altered
alters
alto
altos
alts
alum
alumina
alumna
alumnae
alumni
alumnus
alums
always
amalgam
amass
amassed
amasses
amateur
amatory
amaze
amazed
amazes
amazing
amazon
amazons
amber
ambient
ambit
amble
ambled
ambler
amblers
ambles
ambling
ambush
amen
amend
amended
amends
amenity
amerce
amerced
amerces
amiable
amiably
amid
amide
amides
amigo
amigos
amino
amiss
amity
ammeter
ammo
ammonia
amnesia
amnesic
amnesty
amnion
amnions
amoeba
amoebae
amoebas
amoebic
amok
among
amoral
amorous
amount
amounts
amour
amours
amp
ampere
amperes
amphora
ample
ampler
amplest
amplify
amply
amps
ampule
ampules
amputee
amulet
amulets
amuse
amused
amuses
amusing
amylase
anagram
anal
anally
analog
analogs
analogy
analyst
analyze
anapest
anarchy
anatomy
anchor
anchors
anchovy
ancient
and
andante
andiron
android
anemia
anemic
anemone
anent
anew
angel
angelic
angels
anger
angered
angers
angina
angle
angled
angler
anglers
angles
angling
angora
angoras
angrier
angrily
angry
angst
anguish
angular
aniline
animal
animals
animate
anime
animism
animist
animus
anion
anionic
anions
anise
aniseed
ankh
ankhs
ankle
ankles
anklet
anklets
annals
anneal
anneals
annelid
annex
annexed
annexes
annoy
annoyed
annoys
annual
annuals
annuity
annul
annular
annuls
anode
anodes
anodize
anodyne
anoint
anoints
anomaly
anon
anons
anorak
anoraks
another
answer
answers
ant
antacid
ante
anted
anteing
antenna
antes
anthem
anthems
anther
anthers
anthill
anthrax
anti
antic
antics
antigen
antique
antis
antiwar
antler
antlers
antonym
ants
antsier
antsy
anus
anuses
anvil
anvils
anxiety
anxious
any
anybody
anyhow
anymore
anyone
anytime
anyway
anyways
anywise
aorta
aortas
aortic
apace
apart
apathy
apatite
ape
aped
apelike
apes
apex
apexes
aphasia
aphasic
aphelia
aphid
aphids
apiary
apical
apiece
aping
apish
apishly
aplenty
aplomb
apogee
apogees
apology
apostle
app
appall
appalls
apparel
appeal
appeals
appear
appears
appease
append
appends
applaud
apple
apples
applet
applets
applied
applier
applies
apply
appoint
appose
apposed
apposes
apprise
approve
apps
apricot
apron
aprons
apropos
apse
apses
apt
apter
aptest
aptly
aptness
aqua
aquas
aquatic
aquavit
aqueous
aquifer
arable
arbiter
arbor
arbors
arbutus
arc
arcade
arcades
arcane
arced
arch
archaic
arched
archer
archers
archery
arches
archest
arching
archive
archly
archway
arcing
arcs
arctic
arctics
ardent
ardor
ardors
arduous
are
area
areal
areas
arena
arenas
ares
argent
argon
argosy
argot
argots
argue
argued
arguer
arguers
argues
arguing
argyle
argyles
aria
arias
arid
aridity
aridly
aright
arise
arisen
arises
arising
ark
arks
arm
armada
armadas
armband
armed
armful
armfuls
armhole
armies
arming
armlet
armlets
armload
armor
armored
armorer
armors
armory
armpit
armpits
armrest
arms
army
aroma
aromas
arose
around
arousal
arouse
aroused
arouses
arraign
arrange
arrant
arras
arrases
array
arrayed
arrays
arrears
arrest
arrests
arrival
arrive
arrived
arrives
arrow
arrows
arroyo
arroyos
arsed
arsenal
arsenic
arsing
arson
art
artery
artful
article
artier
artiest
artisan
artist
artiste
artists
artless
arts
artsier
artsy
artwork
arty
arugula
arum
arums
ascend
ascends
ascent
ascents
ascetic
ascot
ascots
ascribe
aseptic
asexual
ash
ashamed
ashcan
ashcans
ashed
ashen
ashes
ashier
ashiest
ashing
ashlar
ashlars
ashore
ashram
ashrams
ashtray
ashy
aside
asides
asinine
ask
askance
asked
askew
asking
asks
aslant
asleep
asocial
asp
aspect
aspects
aspen
aspens
asphalt
aspic
aspics
aspire
aspired
aspires
aspirin
asps
ass
assail
assails
assault
assay
assayed
assayer
assays
assent
assents
assert
asserts
asses
assess
asset
assets
assign
assigns
assist
assists
assize
assizes
assort
assorts
assuage
assume
assumed
assumes
assure
assured
assures
aster
astern
asters
asthma
astir
astound
astral
astray
astride
astute
astuter
asunder
asylum
asylums
atavism
atavist
ataxia
ataxic
ataxics
ate
atelier
atheism
atheist
athirst
athlete
athwart
atilt
atishoo
atlas
atlases
atoll
atolls
atom
atomic
atomize
atoms
atonal
atone
atoned
atones
atoning
atop
atria
atrial
atrium
atrophy
attach
attache
attack
attacks
attain
attains
attar
attempt
attend
attends
attest
attests
attic
attics
attire
attired
attires
attract
attune
attuned
attunes
auburn
auction
audible
audibly
audio
audios
audit
audited
auditor
audits
auger
augers
aught
aughts
augment
augur
augured
augurs
augury
august
auk
auks
aunt
auntie
aunties
aunts
aura
aural
aurally
auras
aureole
auricle
aurora
auroras
auspice
austere
austral
author
authors
autism
auto
autopsy
autos
autumn
autumns
aux
auxin
avail
availed
avails
avarice
avast
avatar
avatars
avaunt
ave
avenge
avenged
avenger
avenges
avenue
avenues
aver
average
averred
avers
averse
avert
averted
averts
avian
aviary
aviator
avid
avidity
avidly
avionic
avocado
avoid
avoided
avoids
avouch
avow
avowal
avowals
avowed
avowing
avows
await
awaited
awaits
awake
awaken
awakens
awakes
awaking
award
awarded
awardee
awards
aware
awash
away
awe
awed
aweigh
awes
awesome
awful
awfully
awhile
awing
awkward
awl
awls
awn
awning
awnings
awns
awoke
awoken
awry
axe
axed
axes
axial
axially
axing
axiom
axioms
axis
axle
axles
axolotl
axon
axons
ayah
ayahs
aye
ayes
azalea
azaleas
azimuth
azure
azures
baa
baaed
baaing
baas
babble
babbled
babbler
babbles
babe
babel
babels
babes
babied
babier
babies
babiest
baboon
baboons
baby
babying
babyish
babysat
babysit
baccy
bacilli
back
backbit
backed
backer
backers
backhoe
backing
backlog
backs
backup
backups
bacon
bad
badder
baddest
baddie
baddies
bade
badge
badger
badgers
badges
badly
badman
badmen
badness
baffle
baffled
baffler
baffles
bag
bagel
bagels
bagful
bagfuls
baggage
bagged
baggie
baggier
baggies
baggily
bagging
baggy
bagpipe
bags
bah
baht
bahts
bail
bailed
bailey
baileys
bailiff
bailing
bailout
bails
bairn
bairns
bait
baited
baiting
baits
baize
bake
baked
baker
bakers
bakery
bakes
baking
baklava
balance
balboa
balboas
balcony
bald
balded
balder
baldest
baldies
balding
baldly
baldric
balds
baldy
bale
baled
baleen
baleful
baler
balers
bales
baling
balk
balked
balkier
balking
balks
balky
ball
ballad
ballads
ballast
balled
ballet
ballets
balling
balloon
ballot
ballots
balls
ballsed
ballses
ballsy
bally
balm
balmier
balms
balmy
baloney
balsa
balsam
balsams
balsas
bamboo
bamboos
ban
banal
banally
banana
bananas
band
bandage
bandbox
bandeau
banded
bandied
bandier
bandies
banding
bandit
bandits
bands
bandy
bane
baneful
banes
bang
banged
banger
banging
bangle
bangles
bangs
bani
banish
banjo
banjos
bank
banked
banker
bankers
banking
banks
banned
banner
banners
banning
bannock
banns
banquet
bans
banshee
bantam
bantams
banter
banters
banyan
banyans
banzai
banzais
baobab
baobabs
bap
baps
baptism
baptist
baptize
bar
barb
barbed
barbel
barbell
barbels
barber
barbers
barbie
barbies
barbing
barbs
bard
bardic
bards
bare
bared
barely
barer
bares
barest
barf
barfed
barfing
barfly
barfs
bargain
barge
barged
barges
barging
barhop
barhops
baring
barista
barium
bark
barked
barkeep
barker
barkers
barking
barks
barley
barmaid
barman
barmen
barmier
barmy
barn
barney
barneys
barns
baron
baronet
barons
barony
baroque
barque
barques
barrack
barrage
barre
barred
barrel
barrels
barren
barrens
barres
barrier
barring
barrio
barrios
barroom
barrow
barrows
bars
barter
barters
baryon
baryons
basal
basally
basalt
base
based
basely
baseman
basemen
baser
bases
basest
bash
bashed
bashes
bashful
bashing
basic
basics
basil
basin
basing
basins
basis
bask
basked
basket
baskets
basking
basks
basque
basques
bass
basses
basset
bassets
bassist
basso
bassoon
bassos
bast
bastard
baste
basted
baster
basters
bastes
basting
bastion
bat
batch
batched
batches
bate
bated
bates
bath
bathe
bathed
bather
bathers
bathes
bathing
bathmat
bathos
baths
bathtub
batik
batiks
bating
batiste
batman
batmen
baton
batons
bats
batsman
batsmen
batted
batten
battens
batter
batters
battery
battier
batting
battle
battled
battler
battles
batty
bauble
baubles
baud
bauds
bauxite
bawd
bawdier
bawdily
bawds
bawdy
bawl
bawled
bawling
bawls
bay
bayed
baying
bayonet
bayou
bayous
bays
bazaar
bazaars
bazooka
beach
beached
beaches
beacon
beacons
bead
beaded
beadier
beading
beadle
beadles
beads
beady
beagle
beagles
beak
beaked
beaker
beakers
beaks
beam
beamed
beaming
beams
bean
beanbag
beaned
beanie
beanies
beaning
beans
bear
beard
bearded
beards
bearer
bearers
bearing
bearish
bears
beast
beastly
beasts
beat
beaten
beater
beaters
beatify
beating
beatnik
beats
beau
beaus
beaut
beauts
beauty
beaver
beavers
bebop
bebops
becalm
becalms
became
because
beck
beckon
beckons
becks
becloud
become
becomes
bed
bedaub
bedaubs
bedbug
bedbugs
bedded
bedder
bedding
bedeck
bedecks
bedevil
bedhead
bedim
bedims
bedizen
bedlam
bedlams
bedpan
bedpans
bedpost
bedrock
bedroll
bedroom
beds
bedside
bedsit
bedsits
bedsore
bedtime
bee
beech
beeches
beef
beefed
beefier
beefing
beefs
beefy
beehive
beeline
been
beep
beeped
beeper
beepers
beeping
beeps
beer
beerier
beers
beery
bees
beeswax
beet
beetle
beetled
beetles
beets
beeves
befall
befalls
befell
befit
befits
befog
befogs
before
befoul
befouls
beg
began
begat
beget
begets
beggar
beggars
beggary
begged
begging
begin
begins
begone
begonia
begot
begrime
begs
beguile
beguine
begum
begums
begun
behalf
behave
behaved
behaves
behead
beheads
beheld
behest
behests
behind
behinds
behold
beholds
behoove
beige
being
beings
bejewel
belabor
belated
belay
belayed
belays
belch
belched
belches
belfry
belie
belied
belief
beliefs
belies
believe
bell
bellboy
belle
belled
belles
bellhop
bellied
bellies
belling
bellman
bellmen
bellow
bellows
bells
belly
belong
belongs
beloved
below
belt
belted
belting
belts
beltway
beluga
belugas
belying
bemire
bemired
bemires
bemoan
bemoans
bemuse
bemused
bemuses
bench
benched
benches
bend
bender
benders
bendier
bending
bends
bendy
beneath
benefit
benign
bent
bents
benumb
benumbs
benzene
benzine
bequest
berate
berated
berates
bereave
bereft
beret
berets
berg
bergs
berk
berks
berm
berms
berried
berries
berry
berserk
berth
berthed
berths
beryl
beryls
beseech
beseem
beseems
beset
besets
beside
besides
besiege
besmear
besom
besoms
besot
besots
bespeak
bespoke
best
bested
bestial
besting
bestir
bestirs
bestow
bestows
bestrew
bests
bet
beta
betake
betaken
betakes
betas
betcha
betel
bethink
betide
betided
betides
betimes
betoken
betook
betray
betrays
betroth
bets
better
betters
betting
bettor
bettors
between
betwixt
bevel
beveled
bevels
bevies
bevvies
bevvy
bevy
bewail
bewails
beware
bewared
bewares
bewitch
bey
beyond
beys
bezel
bezels
bhaji
bias
biased
biases
biasing
bib
bible
bibles
bibs
bicarb
bicarbs
bicep
biceps
bicker
bickers
bicycle
bid
bidden
bidder
bidders
biddies
bidding
biddy
bide
bides
bidet
bidets
biding
bids
bier
biers
biff
biffed
biffing
biffs
bifocal
big
bigamy
bigger
biggest
biggie
biggies
biggish
bighead
bighorn
bight
bights
bigness
bigot
bigoted
bigotry
bigots
bigwig
bigwigs
bijou
bijoux
bike
biked
biker
bikers
bikes
biking
bikini
bikinis
bile
bilge
bilges
bilious
bilk
bilked
bilker
bilkers
bilking
bilks
bill
billed
billet
billets
billies
billing
billion
billow
billows
billowy
bills
billy
bimbo
bimbos
bin
binary
bind
binder
binders
bindery
binding
binds
binge
binged
binges
bingo
binman
binmen
binned
binning
bins
bio
biology
biomass
bionic
bionics
biopic
biopics
biopsy
bios
biotin
biped
bipedal
bipeds
biplane
bipolar
birch
birched
birches
bird
birded
birder
birders
birdie
birdied
birdies
birding
birds
biretta
birth
birthed
birther
births
bis
biscuit
bisect
bisects
bishop
bishops
bismuth
bison
bisque
bistro
bistros
bit
bitcoin
bite
biter
biters
bites
biting
bitmap
bitmaps
bits
bitten
bitter
bittern
bitters
bittier
bitty
bitumen
bivalve
bivouac
biz
bizarre
blab
blabbed
blabber
blabs
black
blacked
blacken
blacker
blackly
blacks
bladder
blade
bladed
blades
blag
blagged
blags
blah
blahs
blame
blamed
blamer
blames
blaming
blammo
blanch
bland
blander
blandly
blank
blanked
blanker
blanket
blankly
blanks
blare
blared
blares
blaring
blarney
blase
blast
blasted
blaster
blasts
blat
blatant
blather
blats
blaze
blazed
blazer
blazers
blazes
blazing
blazon
blazons
bleach
bleak
bleaker
bleakly
blear
bleary
bleat
bleated
bleats
bled
bleed
bleeder
bleeds
bleep
bleeped
bleeper
bleeps
blemish
blench
blend
blended
blender
blends
bless
blessed
blesses
bletch
blew
blight
blights
blimey
blimp
blimps
blind
blinded
blinder
blindly
blinds
bling
blini
blinis
blink
blinked
blinker
blinks
blintz
blintze
blip
blips
bliss
blister
blithe
blither
blitz
blitzed
blitzes
blivet
blivets
bloat
bloated
bloater
bloats
blob
blobbed
blobs
bloc
block
blocked
blocker
blocks
blocs
blog
blogged
blogger
blogs
bloke
blokes
blokish
blond
blonde
blonder
blondes
blonds
blood
blooded
bloods
bloody
bloom
bloomed
bloomer
blooms
bloop
blooped
blooper
bloops
blossom
blot
blotch
blotchy
blots
blotted
blotter
blotto
blouse
bloused
blouses
blow
blower
blowers
blowfly
blowgun
blowier
blowing
blown
blowout
blows
blowup
blowups
blowy
blowzy
blubber
blue
blued
blueish
bluer
blues
bluest
bluesy
bluet
bluets
bluff
bluffed
bluffer
bluffly
bluffs
bluing
bluish
blunder
blunt
blunted
blunter
bluntly
blunts
blur
blurb
blurbs
blurred
blurry
blurs
blurt
blurted
blurts
blush
blushed
blusher
blushes
bluster
boa
boar
board
boarded
boarder
boards
boars
boas
boast
boasted
boaster
boasts
boat
boated
boater
boaters
boating
boatman
boatmen
boats
bob
bobbed
bobbies
bobbin
bobbing
bobbins
bobble
bobbled
bobbles
bobby
bobcat
bobcats
bobs
bobsled
bobtail
boccie
bock
bod
bode
boded
bodega
bodegas
bodes
bodge
bodged
bodges
bodging
bodice
bodices
bodied
bodies
bodily
boding
bodkin
bodkins
bods
body
boffin
boffins
boffo
bog
boga
bogey
bogeyed
bogeys
bogged
boggier
bogging
boggle
boggled
boggles
boggy
bogie
bogies
bogon
bogs
bogus
bogyman
bogymen
boil
boiled
boiler
boilers
boiling
boils
boink
boinked
boinks
bola
bolas
bold
bolder
boldest
boldly
bole
bolero
boleros
boles
bolivar
boll
bollard
bollix
bolls
bologna
bolshie
bolster
bolt
bolted
bolting
bolts
bolus
boluses
bomb
bombard
bombast
bombed
bomber
bombers
bombing
bombs
bonanza
bonbon
bonbons
bonce
bonces
bond
bondage
bonded
bonding
bondman
bondmen
bonds
bone
boned
boner
boners
bones
bonfire
bong
bonged
bonging
bongo
bongos
bongs
bonier
boniest
boning
bonito
bonitos
bonk
bonked
bonkers
bonking
bonks
bonnet
bonnets
bonnier
bonny
bonobo
bonobos
bonsai
bonus
bonuses
bony
boo
boob
boobed
boobies
boobing
boobs
booby
boodle
boodles
booed
booger
boogers
boogie
boogied
boogies
boohoo
boohoos
booing
book
booked
bookend
bookie
bookies
booking
bookish
booklet
books
boom
boombox
boomed
boomer
boomers
booming
booms
boon
boonies
boons
boor
boorish
boors
boos
boost
boosted
booster
boosts
boot
booted
bootee
bootees
booth
booths
booties
booting
bootleg
boots
booty
booze
boozed
boozer
boozers
boozes
boozier
boozing
boozy
bop
bopped
bopping
bops
borax
border
borders
bore
bored
boredom
borer
borers
bores
boring
born
borne
boron
borough
borrow
borrows
borscht
borstal
borzoi
borzois
bosh
bosom
bosoms
bosomy
boss
bossed
bosses
bossier
bossily
bossing
bossism
bossy
bot
botanic
botany
botch
botched
botcher
botches
both
bother
bothers
botnet
bots
bottle
bottled
bottler
bottles
bottom
bottoms
boudoir
bough
boughs
bought
boulder
boules
bounce
bounced
bouncer
bounces
bouncy
bound
bounded
bounden
bounder
bounds
bounty
bouquet
bourbon
bout
bouts
bovine
bovines
bovver
bow
bowed
bowel
bowels
bower
bowers
bowhead
bowing
bowl
bowled
bowleg
bowlegs
bowler
bowlers
bowlful
bowline
bowling
bowls
bowman
bowmen
bows
bowwow
bowwows
box
boxcar
boxcars
boxed
boxen
boxer
boxers
boxes
boxier
boxiest
boxing
boxlike
boxroom
boxwood
boxy
boy
boycott
boyhood
boyish
boys
bozo
bozos
bra
brace
braced
bracer
bracero
bracers
braces
bracing
bracken
bracket
bract
bracts
brad
bradawl
brads
brae
braes
brag
bragged
bragger
brags
braid
braided
braids
braille
brain
brained
brains
brainy
braise
braised
braises
brake
braked
brakes
braking
bramble
brambly
bran
branch
brand
branded
brander
brands
brandy
bras
brash
brasher
brashly
brass
brasses
brassy
brat
brats
bratty
bravado
brave
braved
bravely
braver
bravery
braves
bravest
braving
bravo
bravos
bravura
brawl
brawled
brawler
brawls
brawn
brawny
bray
brayed
braying
brays
braze
brazed
brazen
brazens
brazer
brazers
brazes
brazier
brazing
breach
bread
breaded
breads
breadth
break
breaker
breaks
breakup
bream
breams
breast
breasts
breath
breathe
breaths
breathy
bred
breech
breed
breeder
breeds
breeze
breezed
breezes
breezy
breve
breves
brevet
brevets
brevity
brew
brewed
brewer
brewers
brewery
brewing
brewpub
brews
bribe
bribed
briber
bribers
bribery
bribes
bribing
brick
bricked
brickie
bricks
bridal
bridals
bride
brides
bridge
bridged
bridges
bridle
bridled
bridles
brie
brief
briefed
briefer
briefly
briefs
brier
briers
brig
brigade
brigand
bright
brights
brigs
brill
brim
brimful
brimmed
brims
brindle
brine
bring
bringer
brings
brinier
brink
brinks
briny
brioche
brisk
brisked
brisker
brisket
briskly
brisks
bristle
bristly
brittle
bro
broach
broad
broaden
broader
broadly
broads
brocade
brogan
brogans
brogue
brogues
broil
broiled
broiler
broils
broke
broken
broker
brokers
brolly
bromide
bromine
bronc
bronchi
bronco
broncos
broncs
bronze
bronzed
bronzes
brooch
brood
brooded
brooder
broods
broody
brook
brooked
brooks
broom
brooms
bros
broth
brothel
brother
broths
brought
brow
brown
browned
browner
brownie
browns
brows
browse
browsed
browser
browses
brr
bruin
bruins
bruise
bruised
bruiser
bruises
bruit
bruited
bruits
brunch
brunet
brunets
brunt
brush
brushed
brushes
brusque
brutal
brute
brutes
brutish
bub
bubble
bubbled
bubbles
bubbly
bubo
buboes
bubs
buck
bucked
bucket
buckets
buckeye
bucking
buckle
buckled
buckler
buckles
buckram
bucks
bucksaw
bucolic
bud
budded
buddies
budding
buddy
budge
budged
budges
budget
budgets
budgie
budgies
budging
buds
buff
buffalo
buffed
buffer
buffers
buffet
buffets
buffing
buffoon
buffs
bug
bugaboo
bugbear
bugged
bugger
buggers
buggery
buggier
buggies
bugging
buggy
bugle
bugled
bugler
buglers
bugles
bugling
bugs
build
builder
builds
buildup
built
builtin
bulb
bulbous
bulbs
bulge
bulged
bulges
bulgier
bulging
bulgy
bulimia
bulimic
bulk
bulked
bulkier
bulking
bulks
bulky
bull
bulldog
bulled
bullet
bullets
bullied
bullies
bulling
bullion
bullish
bullock
bullpen
bulls
bully
bulrush
bulwark
bum
bumbag
bumbags
bumble
bumbled
bumbler
bumbles
bumf
bummed
bummer
bummers
bummest
bumming
bump
bumped
bumper
bumpers
bumph
bumpier
bumping
bumpkin
bumps
bumpy
bums
bun
bunch
bunched
bunches
bunchy
bunco
buncoed
buncos
bundle
bundled
bundles
bung
bunged
bungee
bungees
bunging
bungle
bungled
bungler
bungles
bungs
bunion
bunions
bunk
bunked
bunker
bunkers
bunking
bunks
bunkum
bunnies
bunny
buns
bunt
bunted
bunting
bunts
buoy
buoyant
buoyed
buoying
buoys
bur
burble
burbled
burbles
burbs
burden
burdens
burdock
bureau
bureaus
burg
burgeon
burger
burgers
burgh
burgher
burghs
burglar
burgle
burgled
burgles
burgs
burial
burials
buried
buries
burka
burkas
burl
burlap
burled
burlier
burls
burly
burn
burned
burner
burners
burning
burnish
burnout
burns
burnt
burp
burped
burping
burps
burqa
burqas
burr
burred
burring
burrito
burro
burros
burrow
burrows
burrs
burs
bursa
bursae
bursar
bursars
bursary
burst
bursts
bury
burying
bus
busbies
busboy
busboys
busby
bused
buses
busgirl
bush
bushed
bushel
bushels
bushes
bushier
bushing
bushman
bushmen
bushy
busied
busier
busies
busiest
busily
busing
busk
busked
busker
buskers
buskin
busking
buskins
busks
busload
buss
bust
busted
buster
busters
bustier
busting
bustle
bustled
bustles
busts
busty
busy
busying
but
butane
butch
butcher
butches
butler
butlers
buts
butt
butte
butted
butter
butters
buttery
buttes
butties
butting
buttock
button
buttons
butts
butty
buxom
buy
buyback
buyer
buyers
buying
buyout
buyouts
buys
buzz
buzzard
buzzed
buzzer
buzzers
buzzes
buzzing
bye
byes
bygone
bygones
bylaw
bylaws
byline
bylines
bypass
bypath
bypaths
byplay
byre
byres
byroad
byroads
byte
bytes
byway
byways
byword
bywords
cab
cabal
cabals
cabana
cabanas
cabaret
cabbage
cabbed
cabbies
cabbing
cabby
caber
cabers
cabin
cabinet
cabins
cable
cabled
cables
cabling
caboose
cabs
cacao
cacaos
cache
cached
caches
cachet
cachets
caching
cackle
cackled
cackler
cackles
cacti
cactus
cad
cadaver
caddie
caddied
caddies
caddish
cadence
cadenza
cadet
cadets
cadge
cadged
cadger
cadgers
cadges
cadging
cadmium
cadre
cadres
cads
caducei
caesura
cafe
cafes
caff
caffs
caftan
caftans
cage
caged
cages
cagey
cagier
cagiest
cagily
caging
cagoule
cahoot
cahoots
caiman
caimans
cairn
cairns
caisson
caitiff
cajole
cajoled
cajoler
cajoles
cake
caked
cakes
caking
cal
calcify
calcine
calcite
calcium
calculi
caldera
calf
caliber
calico
caliper
caliph
caliphs
calk
calked
calking
calks
call
calla
callas
called
caller
callers
calling
callous
callow
calls
callus
calm
calmed
calmer
calmest
calming
calmly
calms
caloric
calorie
calumet
calumny
calve
calved
calves
calving
calypso
calyx
calyxes
cam
camber
cambers
cambial
cambium
cambric
came
camel
camels
cameo
cameos
camera
cameras
camp
camped
camper
campers
camphor
campier
camping
camps
campus
campy
cams
can
canal
canals
canape
canapes
canard
canards
canary
canasta
cancan
cancans
cancel
cancels
cancer
cancers
candid
candida
candied
candies
candle
candled
candler
candles
candor
candy
cane
caned
caner
caners
canes
canine
canines
caning
canker
cankers
canned
cannery
cannier
cannily
canning
cannon
cannons
cannot
canny
canoe
canoed
canoes
canola
canon
canons
canopy
cans
canst
cant
cantata
canted
canteen
canter
canters
canting
canto
canton
cantons
cantor
cantors
cantos
cants
canvas
canvass
canyon
canyons
cap
capable
capably
cape
caped
caper
capered
capers
capes
capital
capitol
caplet
caplets
capo
capon
capons
capos
capped
capping
caprice
caps
capsize
capstan
capsule
captain
caption
captive
captor
captors
capture
car
carafe
carafes
caramel
carat
carats
caravan
caravel
caraway
carbide
carbine
carbon
carbons
carboy
carboys
carbs
carcass
card
carded
carder
carders
cardiac
cardie
cardies
carding
cardio
cards
care
cared
careen
careens
career
careers
careful
carer
carers
cares
caress
caret
carets
carfare
cargo
cargoes
carhop
carhops
caribou
caries
caring
carious
carjack
carload
carmine
carnage
carnal
carnies
carny
carob
carobs
carol
caroled
caroler
carols
carom
caromed
caroms
carotid
carouse
carp
carpal
carpals
carped
carpel
carpels
carper
carpers
carpet
carpets
carpi
carping
carpool
carport
carps
carpus
carrel
carrels
carried
carrier
carries
carrion
carrot
carrots
carroty
carry
cars
carsick
cart
cartage
carted
cartel
cartels
carter
carters
carting
carton
cartons
cartoon
carts
carve
carved
carver
carvers
carvery
carves
carving
casaba
casabas
cascade
cascara
case
cased
casein
cases
cash
cashed
cashes
cashew
cashews
cashier
cashing
casing
casings
casino
casinos
cask
casket
caskets
casks
cassava
cassia
cassias
cassock
cast
caste
caster
casters
castes
casting
castle
castled
castles
castoff
castor
castors
casts
casual
casuals
casuist
cat
catalog
catalpa
catarrh
catbird
catboat
catcall
catch
catcher
catches
catchy
cater
catered
caterer
caters
catfish
catgut
cathode
cation
cations
catkin
catkins
catlike
catnap
catnaps
catnip
cats
catsuit
cattail
catted
cattery
cattier
cattily
catting
cattle
catty
catwalk
caucus
caudal
caught
caulk
caulked
caulker
caulks
causal
cause
caused
causer
causers
causes
causing
caustic
caution
cavalry
cave
caveat
caveats
caved
caveman
cavemen
caver
cavern
caverns
cavers
caves
caviar
cavil
caviled
caviler
cavils
caving
cavity
cavort
cavorts
caw
cawed
cawing
caws
cay
cayenne
cays
cayuse
cayuses
cease
ceased
ceases
ceasing
ceca
cecal
cecum
cedar
cedars
cede
ceded
ceder
ceders
cedes
cedilla
ceding
ceilidh
ceiling
celeb
celebs
celery
celesta
cell
cellar
cellars
celled
cellist
cello
cellos
cells
cement
cements
censer
censers
censor
censors
censure
census
cent
centaur
centavo
center
centers
centime
central
cents
century
ceramic
cereal
cereals
cerebra
cerise
cerium
cermet
cert
certain
certify
certs
cervix
cesium
cession
cesspit
chad
chads
chafe
chafed
chafes
chaff
chaffed
chaffs
chafing
chagrin
chain
chained
chains
chair
chaired
chairs
chaise
chaises
chalet
chalets
chalice
chalk
chalked
chalks
chalky
challis
chamber
chamois
champ
champed
champs
chance
chanced
chancel
chances
chancre
chancy
change
changed
changer
changes
channel
chanson
chant
chanted
chanter
chantey
chants
chaos
chaotic
chap
chapati
chapeau
chapel
chapels
chaplet
chapped
chappy
chaps
chapter
char
charade
chard
charge
charged
charger
charges
charier
charily
chariot
charity
charlie
charm
charmed
charmer
charms
charred
chars
chart
charted
charter
charts
chary
chase
chased
chaser
chasers
chases
chasing
chasm
chasms
chassis
chaste
chasten
chaster
chat
chateau
chats
chatted
chattel
chatter
chatty
cheap
cheapen
cheaper
cheaply
cheapo
cheat
cheated
cheater
cheats
check
checked
checker
checks
checkup
cheddar
cheek
cheeked
cheeks
cheeky
cheep
cheeped
cheeps
cheer
cheered
cheerer
cheerio
cheers
cheery
cheese
cheesed
cheeses
cheesy
cheetah
chef
chefs
chem
chemise
chemist
chemo
cherish
cheroot
cherry
chert
cherub
cherubs
chervil
chess
chest
chested
chests
chesty
cheviot
chevron
chew
chewed
chewer
chewers
chewier
chewing
chews
chewy
chi
chic
chicane
chicer
chicest
chichi
chichis
chick
chicken
chicks
chicle
chicory
chide
chided
chides
chiding
chief
chiefer
chiefly
chiefs
chiffon
chigger
chignon
child
chili
chilies
chill
chilled
chiller
chills
chilly
chime
chimed
chimer
chimera
chimers
chimes
chiming
chimney
chimp
chimps
chin
china
chine
chines
chinked
chinned
chino
chinos
chins
chintz
chintzy
chinwag
chip
chipped
chipper
chippie
chippy
chips
chirp
chirped
chirps
chirpy
chirrup
chis
chisel
chisels
chit
chitin
chits
chive
chives
chivied
chivies
chivy
chloral
choc
chock
chocked
chocks
chocs
choice
choicer
choices
choir
choirs
choke
choked
choker
chokers
chokes
choking
choler
cholera
chomp
chomped
chomper
chomps
choose
chooser
chooses
choosy
chop
chopped
chopper
choppy
chops
choral
chorale
chorals
chord
chordal
chords
chore
chorea
chores
choroid
chortle
chorus
chose
chosen
chow
chowder
chowed
chowing
chows
chrism
chrome
chromed
chromes
chronic
chub
chubby
chubs
chuck
chucked
chuckle
chucks
chuffed
chug
chugged
chugs
chukka
chukkas
chum
chummed
chummy
chump
chumps
chums
chunder
chunk
chunked
chunks
chunky
chunter
church
churl
churls
churn
churned
churner
churns
chute
chutes
chutney
chyme
ciao
ciaos
cicada
cicadas
cider
ciders
cigar
cigars
cilia
cilium
cinch
cinched
cinches
cinder
cinders
cine
cinema
cinemas
cipher
ciphers
circa
circle
circled
circles
circlet
circuit
circus
cirque
cirques
cirri
cirrus
cistern
citadel
cite
cited
cites
cities
citing
citizen
citric
citron
citrons
citrus
city
civet
civets
civic
civics
civil
civilly
civvies
clack
clacked
clacks
clad
claim
claimed
claimer
claims
clam
clamber
clammed
clammy
clamor
clamors
clamp
clamped
clamps
clams
clan
clang
clanged
clanger
clangor
clangs
clank
clanked
clanks
clans
clap
clapped
clapper
claps
claque
claques
claret
clarets
clarify
clarion
clarity
clash
clashed
clashes
clasp
clasped
clasps
class
classed
classes
classic
classy
clatter
clausal
clause
clauses
clavier
claw
clawed
clawing
claws
clay
clayey
clayier
clean
cleaned
cleaner
cleanly
cleans
cleanse
cleanup
clear
cleared
clearer
clearly
clears
cleat
cleats
cleave
cleaved
cleaver
cleaves
clef
clefs
cleft
clefts
clement
clench
clergy
cleric
clerics
clerk
clerked
clerks
clever
clevis
clew
clewed
clewing
clews
cliche
cliched
cliches
click
clicked
clicker
clicks
client
clients
cliff
cliffs
climate
climax
climb
climbed
climber
climbs
clime
climes
clinch
cling
clinger
clings
clingy
clinic
clinics
clink
clinked
clinker
clinks
clip
clipped
clipper
clips
clique
cliques
cliquey
cloaca
cloacae
cloak
cloaked
cloaks
clobber
cloche
cloches
clock
clocked
clocks
clod
clods
clog
clogged
clogs
clomp
clomped
clomps
clonal
clone
cloned
clones
cloning
clonk
clonked
clonks
clop
clopped
clops
close
closed
closely
closer
closes
closest
closet
closets
closeup
closing
closure
clot
cloth
clothe
clothed
clothes
cloths
clots
clotted
cloture
cloud
clouded
clouds
cloudy
clout
clouted
clouts
clove
cloven
clover
clovers
cloves
clown
clowned
clowns
cloy
cloyed
cloying
cloys
club
clubbed
clubber
clubs
cluck
clucked
clucks
clue
clued
clues
cluing
clump
clumped
clumps
clumpy
clumsy
clung
clunk
clunked
clunker
clunks
clunky
cluster
clutch
clutter
coach
coached
coaches
coal
coaled
coaling
coals
coarse
coarsen
coarser
coast
coastal
coasted
coaster
coasts
coat
coated
coating
coats
coax
coaxed
coaxer
coaxers
coaxes
coaxial
coaxing
cob
cobalt
cobber
cobbers
cobble
cobbled
cobbler
cobbles
cobnut
cobnuts
cobra
cobras
cobs
cobweb
cobwebs
coca
cocaine
cocci
coccis
coccus
coccyx
cochlea
cock
cockade
cocked
cockier
cockily
cocking
cockle
cockles
cockney
cockpit
cocks
cocky
coco
cocoa
cocoas
coconut
cocoon
cocoons
cocos
cod
coda
codas
codded
codding
coddle
coddled
coddles
code
coded
codeine
coder
coders
codes
codex
codfish
codger
codgers
codices
codicil
codify
coding
cods
coed
coeds
coequal
coerce
coerced
coercer
coerces
coeval
coevals
coexist
coffee
coffees
coffer
coffers
coffin
coffins
cog
cogency
cogent
cognac
cognacs
cognate
cogs
cohabit
coheir
coheirs
cohere
cohered
coheres
coho
cohort
cohorts
cohos
coif
coiffed
coifs
coil
coiled
coiling
coils
coin
coinage
coined
coiner
coiners
coining
coins
coir
coital
coitus
coke
coked
cokes
coking
col
cola
colas
cold
colder
coldest
coldly
colds
coleus
coley
coleys
colic
colicky
colitis
collage
collar
collard
collars
collate
collect
colleen
college
collide
collie
collier
collies
colloid
colloq
collude
cologne
colon
colonel
colones
colons
colony
color
colored
colors
colossi
cols
colt
coltish
colts
column
columns
com
coma
comaker
comas
comb
combat
combats
combed
comber
combers
combine
combing
combo
combos
combs
come
comedic
comedy
comely
comer
comers
comes
comet
comets
comfier
comfit
comfits
comfort
comfy
comic
comical
comics
coming
comings
comity
comm
comma
command
commas
commend
comment
commie
commies
commit
commits
commode
common
commons
commune
commute
comp
compact
company
compare
compass
comped
compeer
compel
compels
compere
compete
compile
comping
complex
comply
compo
comport
compos
compose
compost
compote
comps
compute
comrade
con
concave
conceal
concede
conceit
concept
concern
concert
conch
conchie
conchs
concise
concoct
concord
concur
concurs
concuss
condemn
condign
condo
condole
condom
condoms
condone
condor
condors
condos
conduce
conduct
conduit
cone
coned
cones
coneys
confab
confabs
confer
confers
confess
confide
confine
confirm
conform
confuse
confute
conga
congaed
congas
congeal
conger
congers
congest
conic
conical
conics
conifer
coning
conjoin
conjure
conk
conked
conker
conkers
conking
conks
conman
connect
conned
conning
connive
connote
conquer
cons
consed
consent
conses
consign
consing
consist
console
consort
consul
consuls
consult
consume
contact
contain
contemn
contend
content
contest
context
contort
contour
control
contuse
convene
convent
convert
convex
convey
conveys
convict
convoke
convoy
convoys
cony
coo
cooed
cooing
cook
cooked
cooker
cookers
cookery
cookie
cookies
cooking
cookout
cooks
cool
coolant
cooled
cooler
coolers
coolest
cooling
coolly
cools
coop
cooped
cooper
coopers
cooping
coops
coos
coot
cootie
cooties
coots
cop
copay
cope
coped
copes
copied
copier
copiers
copies
copilot
coping
copings
copious
copped
copper
coppers
coppery
copping
copra
cops
copse
copses
copter
copters
copula
copulas
copy
copycat
copying
copyist
cor
coracle
coral
corals
corbel
corbels
cord
cordage
corded
cordial
cording
cordite
cordon
cordons
cords
core
cored
corer
corers
cores
corgi
corgis
coring
cork
corkage
corked
corker
corkers
corking
corks
corm
corms
corn
corncob
cornea
corneal
corneas
corned
corner
corners
cornet
cornets
cornice
cornier
cornily
corning
cornrow
corns
corny
corolla
corona
coronal
coronas
coroner
coronet
corpora
corps
corpse
corpses
corpus
corral
corrals
correct
corrie
corries
corrode
corrupt
corsage
corsair
corset
corsets
cortege
cortex
cos
cosh
coshed
coshes
coshing
cosign
cosigns
cosine
cosines
cosmic
cosmos
cosplay
cosset
cossets
cost
costar
costars
costed
costing
costly
costs
costume
cot
cote
coterie
cotes
cots
cottage
cottar
cottars
cotter
cotters
cotton
cottons
cottony
couch
couched
couches
cougar
cougars
cough
coughed
coughs
could
coulee
coulees
coulis
coulomb
council
counsel
count
counted
counter
country
counts
county
coup
coupe
coupes
couple
coupled
couples
couplet
coupon
coupons
coups
courage
courier
course
coursed
courser
courses
court
courted
courtly
courts
cousin
cousins
couture
cove
coven
covens
cover
covered
covers
covert
coverts
coves
covet
coveted
covets
covey
coveys
cow
coward
cowards
cowbell
cowbird
cowboy
cowboys
cowed
cower
cowered
cowers
cowgirl
cowhand
cowherd
cowhide
cowing
cowl
cowlick
cowling
cowls
cowman
cowmen
cowpat
cowpats
cowpoke
cowpox
cowrie
cowries
cows
cowshed
cowslip
cox
coxcomb
coxed
coxes
coxing
coy
coyer
coyest
coyly
coyness
coyote
coyotes
coypu
coypus
cozen
cozened
cozens
cozier
cozies
coziest
cozily
cozy
crab
crabbed
crabber
crabby
crabs
crack
cracked
cracker
crackle
crackly
cracks
crackup
cradle
cradled
cradles
craft
crafted
crafts
crafty
crag
craggy
crags
cram
crammed
crammer
cramp
cramped
crampon
cramps
crams
crane
craned
cranes
cranial
craning
cranium
crank
cranked
cranks
cranky
cranny
crap
crape
crapes
crapped
crapper
crappie
crappy
craps
crash
crashed
crashes
crass
crasser
crassly
crate
crated
crater
craters
crates
crating
cravat
cravats
crave
craved
craven
cravens
craves
craving
craw
crawdad
crawl
crawled
crawler
crawls
crawly
craws
cray
crayola
crayon
crayons
crays
craze
crazed
crazes
crazier
crazies
crazily
crazing
crazy
creak
creaked
creaks
creaky
cream
creamed
creamer
creams
creamy
crease
creased
creases
create
created
creates
creator
creche
creches
cred
credit
credits
credo
credos
creed
creeds
creek
creeks
creel
creels
creep
creeper
creeps
creepy
cremate
creme
cremes
creole
creoles
crepe
crepes
crept
cress
crest
crested
crests
cretin
cretins
crevice
crew
crewed
crewel
crewing
crewman
crewmen
crews
crib
cribbed
cribber
cribs
crick
cricked
cricket
cricks
cried
crier
criers
cries
crikey
crime
crimes
crimp
crimped
crimps
crimson
cringe
cringed
cringes
crinkle
crinkly
cripes
cripple
crises
crisis
crisp
crisped
crisper
crisply
crisps
crispy
critic
critics
critter
croak
croaked
croaks
croaky
crochet
crock
crocked
crocks
crocus
croft
crofter
crofts
crone
crones
cronies
crony
crook
crooked
crooks
croon
crooned
crooner
croons
crop
cropped
cropper
crops
croquet
crosier
cross
crossed
crosser
crosses
crossly
crotch
crouch
croup
croupy
crouton
crow
crowbar
crowd
crowded
crowds
crowed
crowing
crown
crowned
crowns
crows
crucial
crucify
crud
cruddy
crude
crudely
cruder
crudest
crudity
cruel
crueler
cruelly
cruelty
cruet
cruets
cruft
crufted
crufts
crufty
cruise
cruised
cruiser
cruises
cruller
crumb
crumbed
crumble
crumbly
crumbs
crumby
crummy
crumpet
crumple
crunch
crunchy
crupper
crusade
cruse
cruses
crush
crushed
crusher
crushes
crust
crustal
crusted
crusts
crusty
crutch
crux
cruxes
cry
crybaby
crying
cryings
crypt
cryptic
crypts
crystal
cub
cube
cubed
cuber
cubers
cubes
cubic
cubical
cubicle
cubing
cubism
cubist
cubists
cubit
cubits
cuboid
cuboids
cubs
cuckold
cuckoo
cuckoos
cud
cuddle
cuddled
cuddles
cuddly
cudgel
cudgels
cuds
cue
cued
cues
cuff
cuffed
cuffing
cuffs
cuing
cuisine
cull
culled
culling
culls
culotte
culprit
cult
cultism
cultist
cults
culture
culvert
cumber
cumbers
cumin
cumuli
cumulus
cunning
cup
cupcake
cupful
cupfuls
cupid
cupids
cupola
cupolas
cuppa
cuppas
cupped
cupping
cupric
cups
cur
curable
curacao
curacy
curare
curate
curated
curates
curator
curb
curbed
curbing
curbs
curd
curdle
curdled
curdles
curds
cure
cured
curer
curers
cures
curfew
curfews
curia
curiae
curie
curies
curing
curio
curios
curious
curium
curl
curled
curler
curlers
curlew
curlews
curlier
curling
curls
curly
currant
current
curried
curries
curry
curs
curse
cursed
curses
cursing
cursive
cursor
cursors
cursory
curt
curtail
curtain
curter
curtest
curtly
curtsy
curve
curved
curves
curvier
curving
curvy
cushier
cushion
cushy
cusp
cuspid
cuspids
cusps
cuss
cussed
cusses
cussing
custard
custody
custom
customs
cut
cutaway
cutback
cute
cutely
cuter
cutest
cutesy
cutey
cuteys
cuticle
cutie
cuties
cutlass
cutler
cutlers
cutlery
cutlet
cutlets
cutoff
cutoffs
cutout
cutouts
cuts
cutter
cutters
cutting
cutup
cutups
cutworm
cyan
cyanide
cyborg
cyborgs
cycle
cycled
cycles
cyclic
cycling
cyclist
cyclone
cyclops
cygnet
cygnets
cymbal
cymbals
cynic
cynical
cynics
cypress
cyst
cystic
cysts
czar
czarina
czarism
czarist
czars
dab
dabbed
dabber
dabbers
dabbing
dabble
dabbled
dabbler
dabbles
dabs
dace
daces
dacha
dachas
dactyl
dactyls
dad
dadaism
dadaist
daddies
daddy
dado
dadoes
dads
daemon
daemons
daffier
daffy
daft
dafter
daftest
daftly
dag
dagger
daggers
dags
dahlia
dahlias
dailies
daily
dainty
dairies
dairy
dais
daises
daisies
daisy
dale
dales
dallied
dallier
dallies
dally
dam
damage
damaged
damages
damask
damasks
dame
dames
dammed
damming
dammit
damn
damned
damning
damns
damp
damped
dampen
dampens
damper
dampers
dampest
damping
damply
damps
dams
damsel
damsels
damson
damsons
dance
danced
dancer
dancers
dances
dancing
dander
dandier
dandies
dandify
dandle
dandled
dandles
dandy
dang
danged
danger
dangers
danging
dangle
dangled
dangler
dangles
dangs
danish
dank
danker
dankest
dankly
dapper
dapple
dappled
dapples
dare
dared
darer
darers
dares
daresay
daring
dark
darken
darkens
darker
darkest
darkly
darling
darn
darned
darner
darners
darning
darns
dart
darted
darter
darters
darting
darts
dash
dashed
dasher
dashers
dashes
dashiki
dashing
dastard
data
date
dated
dater
daters
dates
dating
dative
datives
datum
daub
daubed
dauber
daubers
daubing
daubs
daunt
daunted
daunts
dauphin
davit
davits
dawdle
dawdled
dawdler
dawdles
dawn
dawned
dawning
dawns
day
daybed
daybeds
daycare
daylong
days
daytime
daze
dazed
dazedly
dazes
dazing
dazzle
dazzled
dazzler
dazzles
dding
deacon
deacons
dead
deaden
deadens
deader
deadest
deadly
deadpan
deaf
deafen
deafens
deafer
deafest
deal
dealer
dealers
dealing
deals
dealt
dean
deanery
deans
dear
dearer
dearest
dearies
dearly
dears
dearth
dearths
deary
death
deathly
deaths
deaves
deb
debacle
debar
debark
debarks
debars
debase
debased
debases
debate
debated
debater
debates
debauch
debit
debited
debits
debouch
debrief
debris
debs
debt
debtor
debtors
debts
debug
debugs
debunk
debunks
debut
debuted
debuts
decade
decades
decaf
decaff
decaffs
decafs
decagon
decal
decals
decamp
decamps
decant
decants
decay
decayed
decays
decease
deceit
deceits
deceive
decency
decent
decibel
decide
decided
decider
decides
decimal
deck
decked
decking
deckle
deckles
decks
declaim
declare
declaw
declaws
decline
decode
decoded
decoder
decodes
decor
decors
decorum
decoy
decoyed
decoys
decree
decreed
decrees
decried
decries
decry
deduce
deduced
deduces
deduct
deducts
deed
deeded
deeding
deeds
deejay
deejays
deem
deemed
deeming
deems
deep
deepen
deepens
deeper
deepest
deeply
deeps
deer
def
deface
defaced
defacer
defaces
defame
defamed
defamer
defames
default
defeat
defeats
defect
defects
defend
defends
defense
defer
defers
deffer
deffest
defiant
deficit
defied
defies
defile
defiled
defiler
defiles
define
defined
definer
defines
deflate
deflect
defog
defogs
deform
deforms
defraud
defray
defrays
defrock
defrost
deft
defter
deftest
deftly
defunct
defuse
defused
defuses
defy
defying
degas
degases
degrade
degree
degrees
deice
deiced
deicer
deicers
deices
deicing
deified
deifies
deify
deign
deigned
deigns
deism
deist
deistic
deists
deities
deity
deject
dejects
delay
delayed
delayer
delays
delete
deleted
deletes
delft
deli
delight
delimit
delint
delis
deliver
dell
dells
delouse
delta
deltas
delude
deluded
deludes
deluge
deluged
deluges
deluxe
delve
delved
delver
delvers
delves
delving
demand
demands
demean
demeans
demerit
demesne
demigod
demise
demised
demises
demist
demists
demo
demob
demobs
demode
demoed
demoing
demon
demonic
demons
demos
demote
demoted
demotes
demotic
demount
demur
demure
demurer
demurs
den
dengue
denial
denials
denied
denier
deniers
denies
denim
denims
denizen
denote
denoted
denotes
dens
dense
densely
denser
densest
density
dent
dental
dented
dentin
denting
dentist
dents
denture
denude
denuded
denudes
deny
denying
depart
departs
depend
depends
depict
depicts
deplane
deplete
deplore
deploy
deploys
deport
deports
depose
deposed
deposes
deposit
depot
depots
deprave
depress
deprive
depth
depths
depute
deputed
deputes
deputy
derail
derails
derange
derbies
derby
deride
derided
derides
derive
derived
derives
dermal
dermis
derrick
derv
dervish
desalt
desalts
descale
descant
descend
descent
descry
desert
deserts
deserve
design
designs
desire
desired
desires
desist
desists
desk
deskill
desks
desktop
despair
despise
despite
despoil
despot
despots
dessert
destine
destiny
destroy
detach
detail
details
detain
detains
detect
detects
detente
deter
deters
detest
detests
detour
detours
detox
detoxed
detoxes
detract
deuce
deuces
devalue
develop
deviant
deviate
device
devices
devil
deviled
devilry
devils
devious
devise
devised
devises
devoid
devolve
devote
devoted
devotee
devotes
devour
devours
devout
dew
dewclaw
dewdrop
dewier
dewiest
dewlap
dewlaps
dewy
dharma
dhoti
dhotis
dhow
dhows
diadem
diadems
diagram
dial
dialect
dialed
dialing
dialog
dials
diamond
diaper
diapers
diaries
diarist
diary
diatom
diatoms
dibble
dibbled
dibbles
dibs
dice
diced
dices
dicey
dicier
diciest
dicing
dick
dickens
dicker
dickers
dickey
dickeys
dicks
dicta
dictate
diction
dictum
did
diddle
diddled
diddler
diddles
diddly
diddums
dido
didoes
didst
die
died
dies
diesel
diesels
diet
dietary
dieted
dieter
dieters
dieting
diets
diff
diffed
differ
differs
diffing
diffs
diffuse
dig
digest
digests
digger
diggers
digging
digicam
digit
digital
digits
dignify
dignity
digraph
digress
digs
dike
diked
dikes
diking
diktat
diktats
dilate
dilated
dilates
dilator
dilemma
dill
dillies
dills
dilly
dilute
diluted
dilutes
dim
dime
dimer
dimes
dimity
dimly
dimmed
dimmer
dimmers
dimmest
dimming
dimness
dimple
dimpled
dimples
dimply
dims
dimwit
dimwits
din
dinar
dinars
dine
dined
diner
diners
dines
dinette
ding
dingbat
dinged
dinghy
dingier
dingily
dinging
dingle
dingles
dingo
dingoes
dings
dingus
dingy
dining
dink
dinker
dinkier
dinkies
dinky
dinned
dinner
dinners
dinning
dins
dint
diocese
diode
diodes
diorama
dioxide
dioxin
dioxins
dip
diploid
diploma
dipole
dipoles
dipped
dipper
dippers
dippier
dipping
dippy
dips
dipso
dipsos
diptych
dire
direct
directs
direful
direly
direr
direst
dirge
dirges
dirk
dirks
dirndl
dirndls
dirt
dirtied
dirtier
dirties
dirtily
dirty
dis
disable
disarm
disarms
disavow
disband
disbar
disbars
disc
discard
discern
disco
discoed
discord
discos
discs
discus
discuss
disdain
disease
disgust
dish
dished
dishes
dishing
dishpan
dishrag
dishy
disk
disks
dislike
dismal
dismay
dismays
dismiss
disobey
disown
disowns
dispel
dispels
display
disport
dispose
dispute
disrobe
disrupt
dissect
dissed
dissent
dissing
distaff
distal
distant
distend
distill
distort
disturb
disuse
disused
disuses
ditch
ditched
ditches
dither
dithers
ditsy
ditties
ditto
dittoed
dittos
ditty
ditz
ditzes
diurnal
diva
divan
divans
divas
dive
dived
diver
diverge
divers
diverse
divert
diverts
dives
divest
divests
divide
divided
divider
divides
divine
divined
diviner
divines
diving
divisor
divorce
divot
divots
divulge
divvied
divvies
divvy
dizzied
dizzier
dizzies
dizzily
dizzy
doable
dobbed
dobbin
dobbing
dobbins
dobro
dobs
doc
docent
docents
docile
dock
docked
docker
dockers
docket
dockets
docking
docks
docs
doctor
doctors
dodder
dodders
doddery
doddle
dodge
dodged
dodgem
dodgems
dodger
dodgers
dodges
dodgier
dodging
dodgy
dodo
dodos
doe
doer
doers
does
doeskin
doff
doffed
doffing
doffs
dog
dogcart
doge
doges
dogfish
dogged
doggier
doggies
dogging
doggone
doggy
dogie
dogies
dogleg
doglegs
dogma
dogmas
dogs
dogsled
dogtrot
dogwood
doilies
doily
doing
doings
dole
doled
doleful
doles
doling
doll
dollar
dollars
dolled
dollies
dolling
dollop
dollops
dolls
dolly
dolmen
dolmens
dolor
dolphin
dolt
doltish
dolts
domain
domains
dome
domed
domes
doming
domino
don
dona
donas
donate
donated
donates
done
dong
donged
donging
dongle
dongles
dongs
donkey
donkeys
donned
donning
donnish
donor
donors
dons
donuts
doodad
doodads
doodah
doodahs
doodle
doodled
doodler
doodles
doom
doomed
dooming
dooms
door
doorman
doormat
doormen
doors
doorway
dopa
dope
doped
doper
dopers
dopes
dopey
dopier
dopiest
doping
dories
dork
dorkier
dorks
dorky
dorm
dormant
dormer
dormers
dormice
dorms
dorsal
dory
dos
dosage
dosages
dose
dosed
doses
dosh
dosing
doss
dossed
dosser
dossers
dosses
dossier
dossing
dost
dot
dotage
dotard
dotards
dotcom
dotcoms
dote
doted
doter
doters
dotes
doth
doting
dots
dotted
dottier
dotting
dotty
double
doubled
doubles
doublet
doubly
doubt
doubted
doubter
doubts
douche
douched
douches
dough
doughty
doughy
dour
dourer
dourest
dourly
douse
doused
douses
dousing
dove
dovecot
doves
dovish
dowager
dowdier
dowdies
dowdily
dowdy
dowel
doweled
dowels
dower
dowered
dowers
down
downed
downer
downers
downier
downing
downs
downy
dowries
dowry
dowse
dowsed
dowser
dowsers
dowses
dowsing
doyen
doyenne
doyens
doze
dozed
dozen
dozens
dozenth
dozes
dozier
doziest
dozily
dozing
dozy
drab
drabber
drably
drabs
drachma
draft
drafted
draftee
drafter
drafts
drafty
drag
dragged
draggy
dragnet
dragon
dragons
dragoon
drags
drain
drained
drainer
drains
drake
drakes
dram
drama
dramas
drams
drank
drape
draped
draper
drapers
drapery
drapes
draping
drastic
drat
dratted
draw
drawer
drawers
drawing
drawl
drawled
drawls
drawn
draws
dray
drays
dread
dreaded
dreads
dream
dreamed
dreamer
dreams
dreamt
dreamy
drear
dreary
dredge
dredged
dredger
dredges
dregs
drench
dress
dressed
dresser
dresses
dressy
drew
dribble
driblet
dried
drier
driers
dries
driest
drift
drifted
drifter
drifts
drill
drilled
driller
drills
drink
drinker
drinks
drip
dripped
drippy
drips
drive
drivel
drivels
driven
driver
drivers
drives
driving
drizzle
drizzly
drogue
drogues
droid
droids
droll
droller
drolly
drone
droned
drones
droning
drool
drooled
drools
droop
drooped
droops
droopy
drop
droplet
dropout
dropped
dropper
drops
dropsy
dross
drought
drove
drover
drovers
droves
drown
drowned
drowns
drowse
drowsed
drowses
drowsy
drub
drubbed
drubber
drubs
drudge
drudged
drudges
drug
drugged
druggie
druggy
drugs
druid
druids
drum
drumlin
drummed
drummer
drums
drunk
drunken
drunker
drunks
drupe
drupes
dry
dryad
dryads
dryer
dryers
drying
dryly
dryness
drys
drywall
dual
dualism
duality
dub
dubbed
dubber
dubbers
dubbin
dubbing
dubiety
dubious
dubs
ducal
ducat
ducats
duchess
duchies
duchy
duck
ducked
duckier
duckies
ducking
ducks
ducky
duct
ductile
ducting
ducts
dud
dude
duded
dudes
dudgeon
duding
duds
due
duel
dueled
dueler
duelers
dueling
duelist
duels
duenna
duennas
dues
duet
duets
duff
duffed
duffer
duffers
duffing
duffs
dug
dugout
dugouts
duh
duke
dukedom
dukes
dulcet
dull
dullard
dulled
duller
dullest
dulling
dulls
dully
duly
dumb
dumber
dumbest
dumbly
dumbo
dumbos
dumdum
dumdums
dummies
dummy
dump
dumped
dumper
dumpers
dumpier
dumping
dumps
dumpy
dun
dunce
dunces
dune
dunes
dung
dunged
dungeon
dunging
dungs
dunk
dunked
dunking
dunks
dunned
dunner
dunnest
dunning
dunno
duns
duo
duodena
duopoly
duos
dupe
duped
duper
dupers
dupes
duping
duple
duplex
durable
durably
durance
duress
during
durst
durum
dusk
duskier
dusky
dust
dustbin
dusted
duster
dusters
dustier
dusting
dustman
dustmen
dustpan
dusts
dusty
dutch
duteous
duties
dutiful
duty
duvet
duvets
dwarf
dwarfed
dwarfs
dweeb
dweebs
dwell
dweller
dwells
dwelt
dwindle
dyadic
dybbuk
dybbuks
dye
dyed
dyeing
dyer
dyers
dyes
dying
dynamic
dynamo
dynamos
dynasty
each
eager
eagerer
eagerly
eagle
eagles
eaglet
eaglets
ear
earache
earbud
earbuds
eardrum
eared
earful
earfuls
earl
earldom
earlier
earlobe
earls
early
earmark
earmuff
earn
earned
earner
earners
earnest
earning
earns
earplug
earring
ears
earshot
earth
earthed
earthen
earthly
earths
earthy
earwax
earwig
earwigs
ease
eased
easel
easels
eases
easier
easiest
easily
easing
east
eastern
easy
eat
eatable
eaten
eater
eaters
eatery
eating
eats
eave
eaves
ebb
ebbed
ebbing
ebbs
ebonies
ebony
echelon
echo
echoed
echoes
echoic
echoing
echos
eclair
eclairs
eclat
eclipse
eclogue
ecocide
ecology
economy
ecru
ecstasy
ecu
ecus
eczema
edamame
eddied
eddies
eddy
eddying
edema
edemas
edge
edged
edger
edgers
edges
edgier
edgiest
edgily
edging
edgings
edgy
edible
edibles
edict
edicts
edifice
edified
edifier
edifies
edify
edit
edited
editing
edition
editor
editors
edits
eds
educate
educe
educed
educes
educing
eek
eel
eels
eerie
eerier
eeriest
eerily
eff
efface
effaced
effaces
effect
effects
effed
effendi
effete
effigy
effing
effort
efforts
effs
effuse
effused
effuses
egad
egg
eggcup
eggcups
egged
egghead
egging
eggnog
eggs
ego
egoism
egoist
egoists
egos
egotism
egotist
egress
egret
egrets
eider
eiders
eight
eighth
eighths
eights
eighty
either
eject
ejected
ejector
ejects
eke
eked
ekes
eking
elan
eland
elands
elapse
elapsed
elapses
elastic
elate
elated
elates
elating
elation
elbow
elbowed
elbows
elder
elderly
elders
eldest
elect
elected
elector
elects
elegant
elegiac
elegies
elegy
element
elevate
eleven
elevens
elf
elfin
elfish
elicit
elicits
elide
elided
elides
eliding
elision
elite
elites
elitism
elitist
elixir
elixirs
elk
elks
ell
ellipse
ells
elm
elms
elodea
elodeas
elope
eloped
elopes
eloping
else
elude
eluded
eludes
eluding
elusive
elver
elvers
elves
elvish
email
emailed
emails
emanate
embalm
embalms
embank
embanks
embargo
embark
embarks
embassy
embed
embeds
ember
embers
emblem
emblems
embody
emboss
embower
embrace
embroil
embryo
embryos
emcee
emceed
emcees
emend
emended
emends
emerald
emerge
emerged
emerges
emerita
emery
emetic
emetics
emigre
emigres
eminent
emir
emirate
emirs
emit
emits
emitted
emitter
emo
emoji
emos
emote
emoted
emotes
emoting
emotion
emotive
empathy
emperor
empire
empires
empiric
employ
employs
empower
empress
emptied
emptier
empties
emptily
empty
ems
emu
emulate
emus
enable
enabled
enabler
enables
enact
enacted
enacts
enamel
enamels
enamor
enamors
encamp
encamps
encase
encased
encases
enchain
enchant
enclave
enclose
encode
encoded
encoder
encodes
encore
encored
encores
encrust
encrypt
encyst
encysts
end
endear
endears
ended
endemic
endgame
ending
endings
endive
endives
endless
endmost
endorse
endow
endowed
endows
ends
endue
endued
endues
enduing
endure
endured
endures
endways
enema
enemas
enemies
enemy
energy
enfold
enfolds
enforce
engage
engaged
engages
engine
engines
engorge
engram
engrams
engrave
engross
engulf
engulfs
enhance
enigma
enigmas
enjoin
enjoins
enjoy
enjoyed
enjoys
enlarge
enlist
enlists
enliven
enmesh
enmity
ennoble
ennui
enough
enplane
enrage
enraged
enrages
enrich
enroll
enrolls
ens
ensign
ensigns
enslave
ensnare
ensue
ensued
ensues
ensuing
ensure
ensured
ensurer
ensures
entail
entails
entente
enter
entered
enters
enthuse
entice
enticed
entices
entire
entitle
entity
entomb
entombs
entrant
entrap
entraps
entreat
entree
entrees
entries
entropy
entrust
entry
entwine
envelop
envenom
envied
envies
envious
envoy
envoys
envy
envying
enzyme
enzymes
eolian
eon
eons
epaulet
epee
epees
epic
epics
epicure
epigram
episode
epistle
epitaph
epithet
epitome
epoch
epochal
epochs
epoxied
epoxies
epoxy
epsilon
equable
equably
equal
equaled
equally
equals
equate
equated
equates
equator
equerry
equine
equines
equinox
equip
equips
equity
equiv
era
eras
erase
erased
eraser
erasers
erases
erasing
erasure
erbium
ere
erect
erected
erectly
erector
erects
erelong
eremite
erg
ergo
ergot
ergs
ermine
ermines
erode
eroded
erodes
eroding
erosion
erosive
erotic
erotica
erotics
err
errand
errands
errant
errata
erratas
erratic
erratum
erred
erring
error
errors
errs
ersatz
erst
eruct
eructed
eructs
erudite
erupt
erupted
erupts
escape
escaped
escapee
escapes
eschew
eschews
escort
escorts
escrow
escrows
escudo
escudos
espied
espies
espouse
esprit
espy
espying
esquire
essay
essayed
essayer
essays
essence
estate
estates
esteem
esteems
ester
esters
estrous
estrus
estuary
eta
etas
etch
etched
etcher
etchers
etches
etching
eternal
ethane
ethanol
ether
ethic
ethical
ethics
ethnic
ethnics
ethos
ethyl
etude
etudes
euchre
euchred
euchres
eugenic
eulogy
eunuch
eunuchs
euphony
eureka
euro
euros
evacuee
evade
evaded
evader
evaders
evades
evading
evasion
evasive
eve
even
evened
evener
evenest
evening
evenly
evens
event
events
ever
every
eves
evict
evicted
evicts
evident
evil
eviler
evilest
eviller
evilly
evils
evince
evinced
evinces
evoke
evoked
evokes
evoking
evolve
evolved
evolves
ewe
ewer
ewers
ewes
exabyte
exact
exacted
exacter
exactly
exacts
exalt
exalted
exalts
exam
examine
example
exams
exceed
exceeds
excel
excels
except
excepts
excerpt
excess
excise
excised
excises
excite
excited
exciter
excites
exclaim
exclude
excreta
excrete
excuse
excused
excuses
exec
execs
execute
exempt
exempts
exert
exerted
exerts
exes
exeunt
exhale
exhaled
exhales
exhaust
exhibit
exhort
exhorts
exhume
exhumed
exhumes
exigent
exile
exiled
exiles
exiling
exist
existed
exists
exit
exited
exiting
exits
exodus
exotic
exotica
exotics
expand
expands
expanse
expat
expats
expect
expects
expel
expels
expend
expends
expense
expert
experts
expiate
expire
expired
expires
expiry
explain
explode
exploit
explore
expo
export
exports
expos
expose
exposed
exposes
expound
express
expunge
extant
extend
extends
extent
extents
extinct
extol
extols
extort
extorts
extra
extract
extras
extreme
extrude
exude
exuded
exudes
exuding
exult
exulted
exults
exurb
exurban
exurbia
exurbs
eye
eyeball
eyebrow
eyed
eyeful
eyefuls
eyeing
eyelash
eyeless
eyelet
eyelets
eyelid
eyelids
eyes
eyesore
eyewash
fab
fable
fabled
fables
fabric
fabrics
facade
facades
face
faced
faces
facet
faceted
facets
facial
facials
facile
facing
facings
fact
faction
factoid
factor
factors
factory
facts
factual
faculty
fad
faddish
faddist
faddy
fade
faded
fades
fading
fads
faerie
faeries
faff
faffed
faffing
faffs
faience
fail
failed
failing
faille
fails
failure
fain
fainer
fainest
faint
fainted
fainter
faintly
faints
fair
fairer
fairest
fairies
fairing
fairly
fairs
fairway
fairy
faith
faiths
fajita
fajitas
fake
faked
faker
fakers
fakes
faking
fakir
fakirs
falcon
falcons
fall
fallacy
fallen
falling
falloff
fallout
fallow
fallows
falls
false
falsely
falser
falsest
falsie
falsies
falsify
falsity
falter
falters
fame
famed
family
famine
famines
famish
famous
fan
fanatic
fanboy
fanboys
fancied
fancier
fancies
fancily
fancy
fandom
fanfare
fang
fanged
fangs
fanned
fannies
fanning
fanny
fans
fantail
fantasy
fanzine
far
farad
farads
faraway
farce
farces
fare
fared
fares
farina
faring
farm
farmed
farmer
farmers
farming
farms
faro
farrago
farrier
farrow
farrows
fart
farted
farther
farting
farts
fascia
fascias
fascism
fascist
fashion
fast
fasted
fasten
fastens
faster
fastest
fasting
fasts
fat
fatal
fatally
fatback
fate
fated
fateful
fates
fathead
father
fathers
fathom
fathoms
fatigue
fating
fatness
fats
fatso
fatsos
fatten
fattens
fatter
fattest
fattier
fatties
fatty
fatuity
fatuous
fatwa
fatwas
faucet
faucets
fault
faulted
faults
faulty
faun
fauna
faunas
fauns
fauvism
fauvist
fave
faves
favor
favored
favors
fawn
fawned
fawner
fawners
fawning
fawns
fax
faxed
faxes
faxing
fay
fayer
fayest
fays
faze
fazed
fazes
fazing
fealty
fear
feared
fearful
fearing
fears
feast
feasted
feasts
feat
feather
feats
feature
febrile
fecal
feces
fecund
fed
federal
fedora
fedoras
feds
fee
feeble
feebler
feebly
feed
feedbag
feeder
feeders
feeding
feedlot
feeds
feel
feeler
feelers
feeling
feels
fees
feet
feign
feigned
feigns
feint
feinted
feints
feisty
feline
felines
fell
fella
fellas
felled
feller
fellers
fellest
felling
fellow
fellows
fells
felon
felons
felony
felt
felted
felting
felts
fem
female
females
femoral
femur
femurs
fen
fence
fenced
fencer
fencers
fences
fencing
fend
fended
fender
fenders
fending
fends
fennel
fens
fer
feral
ferment
fermium
fern
fernier
ferns
ferny
ferret
ferrets
ferric
ferried
ferries
ferrous
ferrule
ferry
fertile
ferule
ferules
fervent
fervid
fervor
fess
fessed
fesses
fessing
fest
festal
fester
festers
festive
festoon
fests
feta
fetal
fetch
fetched
fetcher
fetches
fete
feted
fetes
fetid
feting
fetish
fetlock
fetter
fetters
fettle
fetus
fetuses
feud
feudal
feuded
feuding
feuds
fever
fevered
fevers
few
fewer
fewest
fewness
fey
fez
fezzes
fiance
fiancee
fiances
fiasco
fiat
fiats
fib
fibbed
fibber
fibbers
fibbing
fiber
fibers
fibril
fibrils
fibrin
fibroid
fibrous
fibs
fibula
fibulae
fibular
fiche
fiches
fichu
fichus
fickle
fickler
fiction
fictive
ficus
fiddle
fiddled
fiddler
fiddles
fiddly
fidget
fidgets
fidgety
fie
fief
fiefdom
fiefs
field
fielded
fielder
fields
fiend
fiends
fierce
fiercer
fierier
fiery
fiesta
fiestas
fife
fifer
fifers
fifes
fifteen
fifth
fifthly
fifths
fifties
fifty
fig
fight
fighter
fights
figment
figs
figure
figured
figures
filbert
filch
filched
filches
file
filed
filer
filers
files
filet
filial
filing
filings
fill
filled
filler
fillers
fillet
fillets
fillies
filling
fillip
fillips
fills
filly
film
filmed
filmier
filming
films
filmy
filo
filter
filters
filth
filthy
fin
finagle
final
finale
finales
finally
finals
finance
finch
finches
find
finder
finders
finding
finds
fine
fined
finely
finer
finery
fines
finesse
finest
finger
fingers
finial
finials
finical
finicky
fining
finis
finises
finish
finite
fink
finked
finking
finks
finned
finny
fins
fir
fire
firearm
firebox
firebug
fired
firefly
fireman
firemen
firer
firers
fires
firing
firings
firm
firmed
firmer
firmest
firming
firmly
firms
firs
first
firstly
firsts
firth
firths
fiscal
fiscals
fish
fished
fisher
fishers
fishery
fishes
fishier
fishily
fishing
fishnet
fishy
fissile
fission
fissure
fist
fistful
fists
fistula
fit
fitful
fitly
fitment
fitness
fits
fitted
fitter
fitters
fittest
fitting
five
fiver
fivers
fives
fix
fixable
fixate
fixated
fixates
fixed
fixedly
fixer
fixers
fixes
fixing
fixings
fixity
fixture
fizz
fizzed
fizzes
fizzier
fizzing
fizzle
fizzled
fizzles
fizzy
fjord
fjords
flab
flabby
flaccid
flack
flacks
flag
flagged
flagman
flagmen
flagon
flagons
flags
flail
flailed
flails
flair
flairs
flak
flake
flaked
flakes
flakier
flaking
flaky
flamage
flambe
flambes
flame
flamed
flamer
flamers
flames
flaming
flan
flange
flanges
flank
flanked
flanker
flanks
flannel
flans
flap
flapped
flapper
flaps
flare
flared
flares
flareup
flaring
flash
flashed
flasher
flashes
flashy
flask
flasks
flat
flatbed
flatcar
flatlet
flatly
flats
flatted
flatten
flatter
flattop
flatus
flaunt
flaunts
flavor
flavors
flaw
flawed
flawing
flaws
flax
flaxen
flay
flayed
flaying
flays
flea
fleabag
fleapit
fleas
fleck
flecked
flecks
fled
fledged
flee
fleece
fleeced
fleecer
fleeces
fleecy
fleeing
flees
fleet
fleeted
fleeter
fleetly
fleets
flesh
fleshed
fleshes
fleshly
fleshy
flew
flex
flexed
flexes
flexing
flexion
flick
flicked
flicker
flicks
flied
flier
fliers
flies
fliest
flight
flights
flighty
flimsy
flinch
fling
flings
flint
flints
flinty
flip
flipped
flipper
flippy
flips
flirt
flirted
flirts
flirty
flit
flits
flitted
float
floated
floater
floats
flock
flocked
flocks
floe
floes
flog
flogged
flogger
flogs
flood
flooded
flooder
floods
floor
floored
floors
floozy
flop
flopped
floppy
flops
flora
floral
floras
floret
florets
florid
florin
florins
florist
floss
flossed
flosses
flossy
flotsam
flounce
flouncy
flour
floured
flours
floury
flout
flouted
flouter
flouts
flow
flowed
flower
flowers
flowery
flowing
flown
flows
flu
flub
flubbed
flubs
flue
fluency
fluent
flues
fluff
fluffed
fluffs
fluffy
fluid
fluidly
fluids
fluke
flukes
flukier
fluky
flume
flumes
flummox
flung
flunk
flunked
flunks
flunky
flurry
flush
flushed
flusher
flushes
fluster
flute
fluted
flutes
fluting
flutist
flutter
fluvial
flux
fluxed
fluxes
fluxing
fly
flyable
flyaway
flyby
flybys
flying
flyleaf
flyover
flypast
flytrap
flyway
flyways
foal
foaled
foaling
foals
foam
foamed
foamier
foaming
foams
foamy
fob
fobbed
fobbing
fobs
focal
focally
focus
focused
focuses
fodder
fodders
foe
foes
fog
fogged
foggier
foggily
fogging
foggy
foghorn
fogies
fogs
fogy
fogyish
foible
foibles
foil
foiled
foiling
foils
foist
foisted
foists
fold
folded
folder
folders
folding
foldout
folds
foliage
folic
folio
folios
folk
folks
folksy
folkway
follies
follow
follows
folly
foment
foments
fond
fondant
fonder
fondest
fondle
fondled
fondles
fondly
fondue
fondues
font
fonts
foo
foobar
food
foodie
foodies
foods
fool
fooled
foolery
fooling
foolish
fools
foot
footage
footed
footer
footers
footie
footing
footman
footmen
foots
footsie
footy
fop
foppery
foppish
fops
for
fora
forage
foraged
forager
forages
foray
forayed
forays
forbade
forbear
forbid
forbids
forbore
force
forced
forceps
forces
forcing
ford
forded
fording
fords
fore
forearm
forego
foreign
foreleg
foreman
foremen
fores
foresaw
foresee
forest
forests
forever
forfeit
forgave
forge
forged
forger
forgers
forgery
forges
forget
forgets
forging
forgive
forgo
forgoer
forgoes
forgone
forgot
fork
forked
forkful
forking
forks
forlorn
form
formal
formals
format
formats
formed
former
formic
forming
forms
formula
forsake
forsook
fort
forte
fortes
forth
forties
fortify
forts
fortune
forty
forum
forums
forward
forwent
fossa
fossil
fossils
foster
fosters
fought
foul
foulard
fouled
fouler
foulest
fouling
foully
fouls
found
founded
founder
foundry
founds
fount
founts
four
fours
fourth
fourths
fowl
fowled
fowling
fowls
fox
foxed
foxes
foxfire
foxhole
foxhunt
foxier
foxiest
foxily
foxing
foxtrot
foxy
foyer
foyers
fracas
frack
fracked
fracks
fractal
frag
fragile
frags
frail
frailer
frailly
frailty
frame
framed
framer
framers
frames
framing
franc
francs
frank
franked
franker
frankly
franks
frantic
frappe
frappes
frat
frats
fraud
frauds
fraught
fray
frayed
fraying
frays
frazzle
freak
freaked
freaks
freaky
freckle
freckly
free
freebie
freed
freedom
freeing
freely
freeman
freemen
freer
frees
freesia
freest
freeway
freeze
freezer
freezes
freight
french
frenzy
fresco
fresh
freshen
fresher
freshet
freshly
fret
fretful
frets
fretsaw
fretted
friable
friar
friars
friary
fridge
fridges
fried
friend
friends
fries
frieze
friezes
frig
frigate
frigged
fright
frights
frigid
frigs
frill
frilled
frills
frilly
fringe
fringed
fringes
frisk
frisked
frisks
frisky
frisson
fritter
fritz
frizz
frizzed
frizzes
frizzle
frizzly
frizzy
fro
frock
frocks
frog
frogman
frogmen
frogs
frolic
frolics
from
frond
fronds
front
frontal
fronted
fronts
frosh
frost
frosted
frosts
frosty
froth
frothed
froths
frothy
froward
frown
frowned
frowns
frowzy
froze
frozen
frugal
fruit
fruited
fruits
fruity
frump
frumps
frumpy
frustum
fry
fryer
fryers
frying
fuchsia
fuddle
fuddled
fuddles
fudge
fudged
fudges
fudging
fuehrer
fuel
fueled
fueling
fuels
fug
fugal
fuggy
fugue
fugues
fuhrer
fuhrers
fulcrum
fulfill
full
fulled
fuller
fullers
fullest
fulling
fulls
fully
fulsome
fum
fumble
fumbled
fumbler
fumbles
fume
fumed
fumes
fumier
fumiest
fuming
fums
fumy
fun
fund
funded
funding
funds
funeral
funfair
fungal
fungi
fungoid
fungous
fungus
funk
funked
funkier
funking
funks
funky
funnel
funnels
funner
funnest
funnier
funnies
funnily
funny
fur
furbish
furies
furious
furl
furled
furling
furlong
furls
furnace
furnish
furor
furors
furred
furrier
furring
furrow
furrows
furry
furs
further
furtive
fury
furze
fuse
fused
fusee
fusees
fuses
fusible
fusing
fusion
fusions
fuss
fussed
fusses
fussier
fussily
fussing
fusspot
fussy
fustian
fustier
fusty
futile
futon
futons
future
futures
futz
futzed
futzes
futzing
fuzz
fuzzed
fuzzes
fuzzier
fuzzily
fuzzing
fuzzy
gab
gabbed
gabbier
gabbing
gabble
gabbled
gabbles
gabby
gabfest
gable
gabled
gables
gabs
gad
gadded
gadder
gadders
gadding
gadfly
gadget
gadgets
gads
gaff
gaffe
gaffed
gaffer
gaffers
gaffes
gaffing
gaffs
gag
gaga
gagged
gagging
gaggle
gaggles
gags
gaiety
gaily
gain
gained
gainer
gainers
gainful
gaining
gains
gainsay
gait
gaiter
gaiters
gaits
gal
gala
galas
galaxy
gale
galena
gales
gall
gallant
galled
galleon
gallery
galley
galleys
galling
gallium
gallon
gallons
gallop
gallops
gallows
galls
galoot
galoots
galore
galosh
gals
galumph
gambit
gambits
gamble
gambled
gambler
gambles
gambol
gambols
game
gamed
gamely
gamer
games
gamest
gamete
gametes
gametic
gamier
gamiest
gamin
gamine
gamines
gaming
gamins
gamma
gammas
gammon
gammy
gamut
gamuts
gamy
gander
ganders
gang
ganged
ganging
ganglia
gangs
gangsta
gangway
ganja
gannet
gannets
gantlet
gantry
gap
gape
gaped
gapes
gaping
gaps
gar
garage
garaged
garages
garb
garbage
garbed
garbing
garble
garbled
garbles
garbs
garcon
garcons
garden
gardens
garfish
gargle
gargled
gargles
garish
garland
garlic
garment
garner
garners
garnet
garnets
garnish
garret
garrets
garrote
gars
garter
garters
gas
gasbag
gasbags
gaseous
gases
gash
gashed
gashes
gashing
gasket
gaskets
gasman
gasmen
gasohol
gasp
gasped
gasping
gasps
gassed
gasses
gassier
gassing
gassy
gastric
gate
gateau
gateaux
gated
gates
gateway
gather
gathers
gating
gator
gators
gauche
gaucher
gaucho
gauchos
gaudier
gaudily
gaudy
gauge
gauged
gauges
gauging
gaunt
gaunter
gauze
gauzier
gauzy
gave
gavel
gavels
gavotte
gawd
gawk
gawked
gawkier
gawkily
gawking
gawks
gawky
gawp
gawped
gawping
gawps
gay
gayer
gayest
gayness
gays
gaze
gazebo
gazebos
gazed
gazelle
gazer
gazers
gazes
gazette
gazing
gazump
gazumps
gear
gearbox
geared
gearing
gears
gecko
geckos
geddit
gee
geed
geeing
geek
geekier
geeks
geeky
gees
geese
geezer
geezers
geisha
gel
gelatin
gelcap
geld
gelded
gelding
gelds
gelid
gelled
gelling
gels
gem
gems
gen
gender
genders
gene
genera
general
generic
genes
geneses
genesis
genetic
genial
genie
genies
genii
genital
genius
genned
genning
genome
genomes
genre
genres
gens
gent
genteel
gentian
gentile
gentle
gentled
gentler
gentles
gently
gentry
gents
genuine
genus
geode
geodes
geodesy
geology
gerbil
gerbils
germ
germane
germs
gerund
gerunds
gestalt
gestapo
gestate
gesture
get
getaway
gets
getting
getup
gewgaw
gewgaws
geyser
geysers
ghastly
ghat
ghats
ghee
gherkin
ghetto
ghettos
ghost
ghosted
ghostly
ghosts
ghoul
ghouls
giant
giants
gibber
gibbers
gibbet
gibbets
gibbon
gibbons
gibbous
gibe
gibed
gibes
gibing
giblet
giblets
giddier
giddily
giddy
gift
gifted
gifting
gifts
gig
gigabit
gigged
gigging
giggle
giggled
giggler
giggles
giggly
gigolo
gigolos
gigs
gild
gilded
gilder
gilders
gilding
gilds
gill
gillie
gillies
gillion
gills
gilt
gilts
gimbals
gimlet
gimlets
gimme
gimmes
gimmick
gin
ginger
gingers
gingery
gingham
ginkgo
ginned
ginning
gins
ginseng
giraffe
gird
girded
girder
girders
girding
girdle
girdled
girdles
girds
girl
girlish
girls
girly
giro
giros
girt
girted
girth
girths
girting
girts
gist
git
gite
gites
gits
give
given
givens
giver
givers
gives
giving
givings
gizmo
gizmos
gizzard
glace
glaceed
glaces
glacial
glacier
glad
gladden
gladder
glade
glades
gladly
glads
glam
glamour
glance
glanced
glances
gland
glandes
glands
glans
glare
glared
glares
glaring
glass
glassed
glasses
glassy
glaze
glazed
glazes
glazier
glazing
gleam
gleamed
gleams
glean
gleaned
gleaner
gleans
glee
gleeful
glen
glenoid
glens
glib
glibber
glibly
glide
glided
glider
gliders
glides
gliding
glimmer
glimpse
glint
glinted
glints
glisten
glister
glitch
glitter
glitz
glitzy
gloat
gloated
gloats
glob
global
globe
globed
globes
globing
globs
globule
gloom
gloomy
glop
gloppy
gloried
glories
glorify
glory
gloss
glossed
glosses
glossy
glottal
glottis
glove
gloved
gloves
gloving
glow
glowed
glower
glowers
glowing
glows
glucose
glue
glued
glues
gluey
gluier
gluiest
gluing
glum
glumly
glummer
glut
gluten
gluts
glutted
glutton
glyph
gnarl
gnarled
gnarls
gnarly
gnash
gnashed
gnashes
gnat
gnats
gnaw
gnawed
gnawing
gnaws
gneiss
gnocchi
gnome
gnomes
gnomic
gnomish
gnu
gnus
goad
goaded
goading
goads
goal
goalie
goalies
goals
goat
goatee
goatees
goats
gob
gobbed
gobbet
gobbets
gobbing
gobble
gobbled
gobbler
gobbles
goblet
goblets
goblin
goblins
gobs
god
goddamn
goddess
godhead
godhood
godless
godlier
godlike
godly
gods
godsend
godson
godsons
goer
goers
goes
gofer
gofers
goggle
goggled
goggles
going
goings
goiter
goiters
gold
golden
golds
golf
golfed
golfer
golfers
golfing
golfs
gollies
golly
gonad
gonadal
gonads
gondola
gone
goner
goners
gong
gonged
gonging
gongs
gonk
gonks
gonna
gonzo
goo
goober
goobers
good
goodbye
goodies
goodish
goodly
goods
goody
gooey
goof
goofed
goofier
goofing
goofs
goofy
google
googled
googles
googly
gooier
gooiest
goon
goons
goop
goose
goosed
gooses
goosing
gopher
gophers
gore
gored
gores
gorge
gorged
gorges
gorging
gorgon
gorgons
gorier
goriest
gorilla
gorily
goring
gorp
gorps
gorse
gory
gosh
goshawk
gosling
gospel
gospels
gossip
gossips
gossipy
got
gotcha
gotchas
goth
goths
gotta
gotten
gouache
gouge
gouged
gouger
gougers
gouges
gouging
goulash
gourd
gourde
gourdes
gourds
gourmet
gout
goutier
gouty
gov
govern
governs
gown
gowned
gowning
gowns
grab
grabbed
grabber
grabby
grabs
grace
graced
graces
gracing
grackle
grad
gradate
grade
graded
grader
graders
grades
grading
grads
gradual
graft
grafted
grafter
grafts
graham
grahams
grail
grain
grained
grains
grainy
gram
grammar
grampus
grams
gran
granary
grand
grandam
grandee
grander
grandly
grandma
grandpa
grands
grange
granges
granite
granny
granola
grans
grant
granted
grantee
granter
grants
granule
grape
grapes
graph
graphed
graphic
graphs
grapnel
grapple
grasp
grasped
grasps
grass
grassed
grasses
grassy
grate
grated
grater
graters
grates
gratify
gratin
grating
gratins
gratis
grave
graved
gravel
gravels
gravely
graven
graver
graves
gravest
gravid
gravies
graving
gravity
gravy
gray
grayed
grayer
grayest
graying
grayish
grays
graze
grazed
grazer
grazers
grazes
grazing
grease
greased
greaser
greases
greasy
great
greater
greatly
greats
grebe
grebes
greed
greedy
green
greened
greener
greenly
greens
greet
greeted
greeter
greets
gremlin
grenade
grep
grepped
greps
grew
grey
gribble
grid
griddle
grids
grief
griefs
grieve
grieved
griever
grieves
griffin
griffon
grill
grille
grilled
grilles
grills
grim
grimace
grime
grimed
grimes
grimier
griming
grimly
grimmer
grimy
grin
grind
grinder
grinds
grinned
grins
grip
gripe
griped
griper
gripers
gripes
griping
grippe
gripped
gripper
grips
grisly
grist
gristle
gristly
grit
grits
gritted
gritter
gritty
grizzle
grizzly
groan
groaned
groans
groat
groats
grocer
grocers
grocery
grog
groggy
groin
groins
grok
grokked
groks
grommet
groom
groomed
groomer
grooms
groove
grooved
grooves
groovy
grope
groped
groper
gropers
gropes
groping
gross
grossed
grosser
grosses
grossly
grotto
grotty
grouch
grouchy
ground
grounds
group
grouped
grouper
groupie
groups
grouse
groused
grouser
grouses
grout
grouted
grouts
grove
grovel
grovels
groves
grow
grower
growers
growing
growl
growled
growler
growls
grown
grownup
grows
growth
growths
grub
grubbed
grubber
grubby
grubs
grudge
grudged
grudges
grue
gruel
grues
gruff
gruffer
gruffly
grumble
grump
grumps
grumpy
grunge
grunges
grungy
grunion
grunt
grunted
grunts
guanine
guano
guarani
guard
guarded
guarder
guards
guava
guavas
guess
guessed
guesser
guesses
guest
guested
guests
guff
guffaw
guffaws
guide
guided
guider
guiders
guides
guiding
guild
guilder
guilds
guile
guilt
guilty
guinea
guineas
guise
guises
guitar
guitars
gulag
gulags
gulch
gulches
gulden
guldens
gulf
gulfs
gull
gulled
gullet
gullets
gullies
gulling
gulls
gully
gulp
gulped
gulper
gulpers
gulping
gulps
gum
gumball
gumbo
gumboil
gumboot
gumbos
gumdrop
gummed
gummier
gumming
gummy
gums
gumshoe
gun
gunboat
gunfire
gunge
gungy
gunk
gunky
gunman
gunmen
gunned
gunnel
gunnels
gunner
gunners
gunnery
gunning
gunny
guns
gunship
gunshot
gunwale
guppies
guppy
gurgle
gurgled
gurgles
gurney
gurneys
guru
gurus
gush
gushed
gusher
gushers
gushes
gushier
gushing
gushy
gusset
gussets
gussied
gussies
gussy
gust
gusted
gustier
gustily
gusting
gusto
gusts
gusty
gut
gutless
guts
gutsier
gutsy
gutted
gutter
gutters
guttier
gutting
gutty
guv
guvnor
guvnors
guvs
guy
guyed
guying
guys
guzzle
guzzled
guzzler
guzzles
gym
gymnast
gyms
gymslip
gypsum
gyrate
gyrated
gyrates
gyrator
gyro
gyros
gyve
gyved
gyves
gyving
habit
habitat
habits
habitue
hack
hacked
hacker
hackers
hacking
hackish
hackle
hackles
hackney
hacks
hacksaw
had
haddock
hadst
hafnium
haft
hafts
hag
haggard
haggis
haggish
haggle
haggled
haggler
haggles
hags
hahnium
haiku
hail
hailed
hailing
hails
hair
haircut
hairdo
hairdos
haired
hairier
hairnet
hairpin
hairs
hairy
haj
hajj
hajjes
hajji
hajjis
hake
hakes
halal
halberd
halcyon
hale
haled
haler
hales
halest
half
halfway
halfwit
halibut
haling
halite
hall
halloo
halloos
hallow
hallows
halls
hallway
halo
haloed
halogen
haloing
halon
halos
halt
halted
halter
halters
halting
halts
halve
halved
halves
halving
halyard
ham
hamburg
hamlet
hamlets
hammed
hammer
hammers
hammier
hamming
hammock
hammy
hamper
hampers
hams
hamster
hand
handbag
handcar
handed
handful
handgun
handier
handily
handing
handle
handled
handler
handles
handout
hands
handsaw
handset
handy
hang
hangar
hangars
hangdog
hanged
hanger
hangers
hanging
hangman
hangmen
hangout
hangs
hangup
hangups
hank
hanker
hankers
hankie
hankies
hanks
hansom
hansoms
hap
hapless
haploid
haply
happen
happens
happier
happily
happy
harass
harbor
harbors
hard
harden
hardens
harder
hardest
hardhat
hardier
hardily
hardly
hardtop
hardy
hare
hared
harelip
harem
harems
hares
haricot
haring
hark
harked
harking
harks
harlot
harlots
harm
harmed
harmful
harming
harmony
harms
harness
harp
harped
harpies
harping
harpist
harpoon
harps
harpy
harried
harrier
harries
harrow
harrows
harry
harsh
harsher
harshly
hart
harts
harvest
has
hash
hashed
hashes
hashing
hashish
hashtag
hasp
hasps
hassle
hassled
hassles
hassock
hast
haste
hasted
hasten
hastens
hastes
hastier
hastily
hasting
hasty
hat
hatband
hatbox
hatch
hatched
hatches
hatchet
hate
hated
hateful
hater
haters
hates
hath
hating
hatpin
hatpins
hatred
hatreds
hats
hatted
hatter
hatters
hatting
hauberk
haughty
haul
haulage
hauled
hauler
haulers
haulier
hauling
hauls
haunch
haunt
haunted
haunter
haunts
hauteur
have
haven
havens
haves
having
havoc
haw
hawed
hawing
hawk
hawked
hawker
hawkers
hawking
hawkish
hawks
haws
hawser
hawsers
hay
haycock
hayed
haying
hayloft
haymow
haymows
hayrick
hayride
hays
hayseed
haywire
hazard
hazards
haze
hazed
hazel
hazels
hazer
hazers
hazes
hazier
haziest
hazily
hazing
hazings
hazmat
hazy
head
headed
header
headers
headier
headily
heading
headman
headmen
headpin
heads
headset
headway
heady
heal
healed
healer
healers
healing
heals
health
healthy
heap
heaped
heaping
heaps
hear
heard
hearer
hearers
hearing
hearken
hears
hearsay
hearse
hearses
heart
hearten
hearth
hearths
hearts
hearty
heat
heated
heater
heaters
heath
heathen
heather
heaths
heating
heats
heave
heaved
heaven
heavens
heaver
heavers
heaves
heavier
heavies
heavily
heaving
heavy
heck
heckle
heckled
heckler
heckles
hectare
hectic
hector
hectors
hedge
hedged
hedger
hedgers
hedges
hedging
heed
heeded
heedful
heeding
heeds
heehaw
heehaws
heel
heeled
heeling
heels
heft
hefted
heftier
heftily
hefting
hefts
hefty
hegira
hegiras
heifer
heifers
height
heights
heinous
heir
heiress
heirs
heist
heisted
heists
held
helical
helices
helipad
helium
helix
hell
hellcat
hellion
hellish
hello
hellos
helluva
helm
helmet
helmets
helms
helot
helots
help
helped
helper
helpers
helpful
helping
helps
helve
helves
hem
heme
hemline
hemlock
hemmed
hemmer
hemmers
hemming
hemp
hempen
hems
hen
hence
henna
hennaed
hennas
henpeck
hens
hep
heparin
hepatic
hepper
heppest
her
herald
heralds
herb
herbage
herbal
herbals
herbs
herd
herded
herder
herders
herding
herds
here
hereby
herein
hereof
hereon
heresy
heretic
hereto
hermit
hermits
hernia
hernial
hernias
hero
heroes
heroic
heroics
heroin
heroine
heroins
heroism
heron
herons
herpes
herring
hers
herself
hertz
hes
hessian
hetero
heteros
hew
hewed
hewer
hewers
hewing
hews
hex
hexagon
hexed
hexes
hexing
hey
heyday
heydays
hiatus
hibachi
hiccup
hiccups
hick
hickey
hickeys
hickory
hicks
hid
hidden
hide
hided
hideous
hideout
hider
hiders
hides
hiding
hidings
hie
hied
hieing
hies
high
highboy
higher
highers
highest
highly
highs
highway
hijack
hijacks
hike
hiked
hiker
hikers
hikes
hiking
hill
hillier
hillock
hills
hilltop
hilly
hilt
hilts
him
hims
himself
hind
hinder
hinders
hinds
hing
hinge
hinged
hinges
hinging
hings
hint
hinted
hinter
hinters
hinting
hints
hip
hipbath
hipbone
hipness
hipped
hipper
hippest
hippie
hippies
hipping
hippo
hippos
hippy
hips
hipster
hire
hired
hires
hiring
hirsute
his
hiss
hissed
hisses
hissing
hist
history
hit
hitch
hitched
hitcher
hitches
hither
hits
hitter
hitters
hitting
hive
hived
hives
hiving
hiya
hmm
hoagie
hoagies
hoard
hoarded
hoarder
hoards
hoarier
hoarse
hoarser
hoary
hoax
hoaxed
hoaxer
hoaxers
hoaxes
hoaxing
hob
hobbies
hobbit
hobbits
hobble
hobbled
hobbler
hobbles
hobby
hobnail
hobnob
hobnobs
hobo
hobos
hobs
hock
hocked
hockey
hocking
hocks
hod
hods
hoe
hoecake
hoed
hoedown
hoeing
hoer
hoers
hoes
hog
hogan
hogans
hogback
hogged
hogging
hoggish
hogs
hogtie
hogtied
hogties
hogwash
hoick
hoicked
hoicks
hoist
hoisted
hoists
hoke
hoked
hokes
hokey
hokier
hokiest
hoking
hokum
hold
holdall
holder
holders
holding
holdout
holds
holdup
holdups
hole
holed
holes
holey
holiday
holier
holiest
holing
holism
holler
hollers
hollies
hollow
hollows
holly
holmium
hols
holster
holy
homage
homages
hombre
hombres
homburg
home
homeboy
homed
homely
homer
homered
homers
homes
homey
homeys
homier
homiest
homily
homing
hominid
hominy
homonym
hon
honcho
honchos
hone
honed
honer
honers
hones
honest
honesty
honey
honeyed
honeys
honing
honk
honked
honker
honkers
honking
honks
honor
honored
honoree
honorer
honors
hons
hooch
hood
hooded
hoodie
hoodies
hooding
hoodlum
hoodoo
hoodoos
hoods
hooey
hoof
hoofed
hoofer
hoofers
hoofing
hoofs
hook
hookah
hookahs
hooked
hooker
hookers
hooking
hooks
hookup
hookups
hooky
hoop
hooped
hooping
hoopla
hoops
hooray
hoot
hooted
hooter
hooters
hooting
hoots
hoover
hoovers
hooves
hop
hope
hoped
hopeful
hopes
hoping
hopped
hopper
hoppers
hopping
hops
hora
horas
horde
horded
hordes
hording
horizon
hormone
horn
horned
hornet
hornets
hornier
horns
horny
horrid
horrify
horror
horrors
horse
horsed
horses
horsey
horsier
horsing
hos
hosanna
hose
hosed
hoses
hosier
hosiers
hosiery
hosing
hospice
host
hostage
hosted
hostel
hostels
hostess
hostile
hosting
hostler
hosts
hot
hotbed
hotbeds
hotbox
hotcake
hotel
hotels
hotfoot
hothead
hotkey
hotkeys
hotlink
hotly
hotness
hotpot
hotpots
hots
hotshot
hotted
hotter
hottest
hotting
hound
hounded
hounds
hour
houri
houris
hourly
hours
house
housed
houses
housing
hove
hovel
hovels
hover
hovered
hovers
how
howbeit
howdah
howdahs
howdy
however
howl
howled
howler
howlers
howling
howls
hows
hoyden
hoydens
hub
hubbies
hubbub
hubbubs
hubby
hubcap
hubcaps
hubris
hubs
huddle
huddled
huddles
hue
hued
hues
huff
huffed
huffier
huffily
huffing
huffs
huffy
hug
huge
hugely
huger
hugest
hugged
hugging
hugs
huh
hula
hulas
hulk
hulking
hulks
hull
hulled
huller
hullers
hulling
hulls
hum
human
humane
humaner
humanly
humans
humble
humbled
humbler
humbles
humbly
humbug
humbugs
humdrum
humeral
humeri
humerus
humid
humidly
humidor
hummed
hummer
hummers
humming
hummock
hummus
humor
humored
humors
hump
humped
humph
humphed
humphs
humping
humps
hums
humus
hunch
hunched
hunches
hundred
hung
hunger
hungers
hungry
hunk
hunker
hunkers
hunkier
hunks
hunky
hunt
hunted
hunter
hunters
hunting
hunts
hurdle
hurdled
hurdler
hurdles
hurl
hurled
hurler
hurlers
hurling
hurls
hurrah
hurrahs
hurried
hurries
hurry
hurt
hurtful
hurting
hurtle
hurtled
hurtles
hurts
husband
hush
hushed
hushes
hushing
husk
husked
husker
huskers
huskier
huskies
huskily
husking
husks
husky
hussar
hussars
hussies
hussy
hustle
hustled
hustler
hustles
hut
hutch
hutches
huts
huzzah
huzzahs
hybrid
hybrids
hydra
hydrant
hydras
hydrate
hydro
hydrous
hyena
hyenas
hygiene
hying
hymen
hymens
hymn
hymnal
hymnals
hymned
hymning
hymns
hype
hyped
hyper
hypes
hyphen
hyphens
hyping
hypo
hypos
hyssop
iamb
iambi
iambic
iambics
iambs
iambus
ibex
ibexes
ibid
ibidem
ibis
ibises
ice
iceberg
iceboat
icebox
icecap
icecaps
iced
iceman
icemen
ices
icicle
icicles
icier
iciest
icily
iciness
icing
icings
ickier
ickiest
icky
icon
iconic
icons
ictus
icy
idea
ideal
ideally
ideals
ideas
idem
ides
idiocy
idiom
idioms
idiot
idiotic
idiots
idle
idled
idler
idlers
idles
idlest
idling
idly
idol
idolize
idols
ids
idyll
idyllic
idylls
iffier
iffiest
iffy
ifs
igloo
igloos
igneous
ignite
ignited
ignites
ignoble
ignobly
ignore
ignored
ignores
iguana
iguanas
ilea
ileitis
ileum
ilia
ilium
ilk
ilks
ill
illegal
illicit
illness
ills
illus
image
imaged
imagery
images
imagine
imaging
imago
imagoes
imam
imams
imbibe
imbibed
imbiber
imbibes
imbue
imbued
imbues
imbuing
imitate
immense
immerse
immoral
immune
immure
immured
immures
imp
impact
impacts
impair
impairs
impala
impalas
impale
impaled
impales
impanel
impart
imparts
impasse
impasto
impeach
impede
impeded
impedes
impel
impels
impend
impends
imper
imperf
imperil
impetus
impiety
impinge
impious
impish
implant
implied
implies
implode
implore
imply
import
imports
impose
imposed
imposer
imposes
impost
imposts
impound
impress
imprint
improve
imps
impugn
impugns
impulse
impure
impurer
impute
imputed
imputes
inane
inanely
inaner
inanest
inanity
inapt
inaptly
inboard
inborn
inbound
inbox
inboxes
inbred
inbreed
inbuilt
inced
incense
incest
inch
inched
inches
inching
incing
incise
incised
incises
incisor
incite
incited
inciter
incites
incline
include
income
incomer
incomes
incubus
incur
incurs
indeed
indent
indents
index
indexed
indexer
indexes
indices
indict
indicts
indie
indies
indigo
indite
indited
indites
indium
indoor
indoors
induce
induced
inducer
induces
induct
inducts
indulge
indwell
indwelt
inept
ineptly
inert
inertia
inertly
inexact
infamy
infancy
infant
infants
infarct
infect
infects
infer
inferno
infers
infest
infests
infidel
infield
infill
infills
infirm
infix
inflame
inflate
inflect
inflict
inflow
inflows
influx
info
inform
informs
infra
infuse
infused
infuser
infuses
ingenue
ingest
ingests
ingot
ingots
ingrain
ingrate
ingress
ingrown
inhabit
inhale
inhaled
inhaler
inhales
inhere
inhered
inheres
inherit
inhibit
inhuman
initial
inject
injects
injure
injured
injurer
injures
injury
ink
inkblot
inked
inkier
inkiest
inking
inkling
inks
inkwell
inky
inlaid
inland
inlay
inlays
inlet
inlets
inline
inmate
inmates
inmost
inn
innards
innate
inner
inning
innings
innit
inns
input
inputs
inquest
inquire
inquiry
inroad
inroads
inrush
ins
insane
insaner
inseam
inseams
insect
insects
insert
inserts
inset
insets
inshore
inside
insider
insides
insight
insipid
insist
insists
insofar
insole
insoles
inspect
inspire
install
instant
instar
instate
instead
instep
insteps
instill
instr
insular
insulin
insult
insults
insure
insured
insurer
insures
intact
intake
intakes
integer
intend
intends
intense
intent
intents
inter
interim
interj
intern
interns
inters
into
intone
intoned
intoner
intones
intrans
intro
introit
intros
intrude
intuit
intuits
inure
inured
inures
inuring
invade
invaded
invader
invades
invalid
inveigh
invent
invents
inverse
invert
inverts
invest
invests
invite
invited
invitee
invites
invoice
invoke
invoked
invokes
involve
inward
inwards
ioctl
iodide
iodides
iodine
iodize
iodized
iodizes
ion
ionic
ionize
ionized
ionizer
ionizes
ions
iota
iotas
ipecac
ipecacs
irate
irately
ire
ireful
irenic
irides
iridium
iris
irises
irk
irked
irking
irks
irksome
iron
ironed
ironic
ironies
ironing
irons
irony
irrupt
irrupts
island
islands
isle
isles
islet
islets
ism
isms
isobar
isobars
isolate
isomer
isomers
isotope
issue
issued
issuer
issuers
issues
issuing
isthmus
italic
italics
itch
itched
itches
itchier
itching
itchy
item
itemize
items
iterate
its
itself
ivied
ivies
ivories
ivory
ivy
jab
jabbed
jabber
jabbers
jabbing
jabot
jabots
jabs
jack
jackal
jackals
jackass
jackdaw
jacked
jacket
jackets
jacking
jackpot
jacks
jade
jaded
jadedly
jadeite
jades
jading
jag
jagged
jaggies
jags
jaguar
jaguars
jail
jailed
jailer
jailers
jailing
jails
jalopy
jam
jamb
jambs
jammed
jammier
jamming
jammy
jams
jangle
jangled
jangler
jangles
janitor
japan
japans
jape
japed
japes
japing
jar
jarful
jarfuls
jargon
jarred
jarring
jars
jasmine
jasper
jato
jatos
jaunt
jaunted
jaunts
jaunty
java
javelin
jaw
jawbone
jawed
jawing
jawline
jaws
jay
jaybird
jays
jaywalk
jazz
jazzed
jazzes
jazzier
jazzing
jazzy
jealous
jean
jeans
jeep
jeeps
jeer
jeered
jeering
jeers
jeez
jejuna
jejune
jejunum
jell
jelled
jellied
jellies
jelling
jello
jellos
jells
jelly
jemmied
jemmies
jemmy
jennet
jennets
jennies
jenny
jerk
jerked
jerkier
jerkily
jerkin
jerking
jerkins
jerks
jerky
jersey
jerseys
jest
jested
jester
jesters
jesting
jests
jet
jetport
jets
jetsam
jetted
jetties
jetting
jetty
jewel
jeweled
jeweler
jewelry
jewels
jib
jibbed
jibbing
jibe
jibed
jibes
jibing
jibs
jiff
jiffies
jiffs
jiffy
jig
jigged
jigger
jiggers
jigging
jiggle
jiggled
jiggles
jiggly
jigs
jigsaw
jigsaws
jihad
jihads
jilt
jilted
jilting
jilts
jimmied
jimmies
jimmy
jingle
jingled
jingles
jingly
jink
jinked
jinking
jinks
jinn
jinni
jinx
jinxed
jinxes
jinxing
jitney
jitneys
jitters
jittery
jive
jived
jives
jiving
job
jobbed
jobber
jobbers
jobbing
jobless
jobs
jock
jockey
jockeys
jocks
jocose
jocular
jocund
joey
joeys
jog
jogged
jogger
joggers
jogging
joggle
joggled
joggles
jogs
john
johnny
johns
join
joined
joiner
joiners
joinery
joining
joins
joint
jointed
jointly
joints
joist
joists
jojoba
joke
joked
joker
jokers
jokes
jokey
jokier
jokiest
joking
jollied
jollier
jollies
jollily
jollity
jolly
jolt
jolted
jolter
jolters
jolting
jolts
jonquil
josh
joshed
josher
joshers
joshes
joshing
jostle
jostled
jostles
jot
jots
jotted
jotter
jotters
jotting
joule
joules
jounce
jounced
jounces
jouncy
journal
journey
journo
journos
joust
jousted
jouster
jousts
jovial
jowl
jowlier
jowls
jowly
joy
joyed
joyful
joying
joyless
joyous
joyride
joyrode
joys
jubilee
judder
judders
judge
judged
judges
judging
judo
jug
jugful
jugfuls
jugged
jugging
juggle
juggled
juggler
juggles
jugs
jugular
juice
juiced
juicer
juicers
juices
juicier
juicily
juicing
juicy
jujitsu
jujube
jujubes
jukebox
julep
juleps
jumble
jumbled
jumbles
jumbo
jumbos
jump
jumped
jumper
jumpers
jumpier
jumpily
jumping
jumps
jumpy
junco
juncos
jungle
jungles
junior
juniors
juniper
junk
junked
junker
junkers
junket
junkets
junkie
junkier
junkies
junking
junks
junta
juntas
juridic
juries
jurist
jurists
juror
jurors
jury
juryman
jurymen
just
juster
justest
justice
justify
justly
jut
jute
juts
jutted
jutting
kaboom
kabuki
kaddish
kahuna
kahunas
kaiser
kaisers
kale
kaolin
kapok
kappa
kappas
kaput
karakul
karaoke
karat
karate
karats
karma
karmic
kart
karts
katydid
kayak
kayaked
kayaks
kayo
kayoed
kayoing
kayos
kazoo
kazoos
kebab
kebabs
keel
keeled
keeling
keels
keen
keened
keener
keenest
keening
keenly
keens
keep
keeper
keepers
keeping
keeps
keg
kegs
kelp
kelvin
kelvins
ken
kenned
kennel
kennels
kenning
keno
kens
kepi
kepis
kept
keratin
kernel
kernels
kestrel
ketch
ketches
ketchup
kettle
kettles
key
keyed
keyhole
keying
keynote
keypad
keypads
keys
keyword
khaki
khakis
khan
khans
kibble
kibbled
kibbles
kibbutz
kibitz
kibosh
kick
kicked
kicker
kickers
kickier
kicking
kickoff
kicks
kicky
kid
kidded
kidder
kidders
kiddie
kiddies
kidding
kiddish
kiddo
kiddos
kidnap
kidnaps
kidney
kidneys
kids
kidskin
kill
killed
killer
killers
killing
killjoy
kills
kiln
kilned
kilning
kilns
kilo
kilos
kiloton
kilt
kilted
kilter
kilts
kimono
kimonos
kin
kind
kinda
kinder
kindest
kindle
kindled
kindles
kindly
kindred
kinds
kine
kines
kinetic
kinfolk
king
kingdom
kingly
kingpin
kings
kink
kinked
kinkier
kinkily
kinking
kinks
kinky
kinship
kinsman
kinsmen
kiosk
kiosks
kip
kipped
kipper
kippers
kipping
kips
kirsch
kismet
kiss
kissed
kisser
kissers
kisses
kissing
kissoff
kit
kitchen
kite
kited
kites
kith
kiting
kits
kitsch
kitschy
kitted
kitten
kittens
kitties
kitting
kitty
kiwi
kiwis
klaxon
klaxons
kludge
kludged
kludges
kluge
kluged
kluges
klutz
klutzes
klutzy
knack
knacker
knacks
knave
knavery
knaves
knavish
knead
kneaded
kneader
kneads
knee
kneecap
kneed
kneeing
kneel
kneels
knees
knell
knelled
knells
knelt
knew
knicker
knife
knifed
knifes
knifing
knight
knights
knish
knishes
knit
knits
knitted
knitter
knives
knob
knobbly
knobby
knobs
knock
knocked
knocker
knocks
knoll
knolls
knot
knots
knotted
knotty
know
knowing
known
knows
knuckle
knurl
knurled
knurls
koala
koalas
koan
koans
kohl
kola
kolas
kook
kookier
kooks
kooky
kopeck
kopecks
korma
kosher
koshers
kowtow
kowtows
kraal
kraals
krill
krona
krone
kroner
kronor
kronur
krypton
kuchen
kuchens
kudos
kudzu
kudzus
kumquat
kvetch
lab
label
labeled
labels
labia
labial
labials
labile
labium
labor
labored
laborer
labors
labs
lac
lace
laced
laces
lacier
laciest
lacing
lack
lacked
lackey
lackeys
lacking
lacks
laconic
lacquer
lactate
lacteal
lactic
lactose
lacuna
lacunae
lacy
lad
ladder
ladders
laddie
laddies
laddish
lade
laded
laden
lades
ladies
lading
ladings
ladle
ladled
ladles
ladling
lads
lady
ladybug
lag
lager
lagers
laggard
lagged
lagging
lagoon
lagoons
lags
laid
lain
lair
laird
lairds
lairs
laity
lake
lakes
lam
lama
lamas
lamb
lambada
lambda
lambdas
lambed
lambent
lambing
lambkin
lambs
lame
lamed
lamely
lament
laments
lamer
lamers
lames
lamest
lamina
laminae
laminar
laming
lammed
lamming
lamp
lampoon
lamprey
lamps
lams
lanai
lanais
lance
lanced
lancer
lancers
lances
lancet
lancets
lancing
land
landau
landaus
landed
lander
landing
lands
lane
lanes
languid
languor
lank
lanker
lankest
lankier
lankly
lanky
lanolin
lantern
lanyard
lap
lapdog
lapdogs
lapel
lapels
lapin
lapins
lapped
lappet
lappets
lapping
laps
lapse
lapsed
lapses
lapsing
laptop
laptops
lapwing
larceny
larch
larches
lard
larded
larder
larders
lardier
larding
lards
lardy
large
largely
larger
larges
largess
largest
largish
largo
largos
lariat
lariats
lark
larked
larking
larks
larva
larvae
larval
larynx
lasagna
lase
lased
laser
lasers
lases
lash
lashed
lashes
lashing
lasing
lass
lasses
lassie
lassies
lasso
lassoed
lassos
last
lasted
lasting
lastly
lasts
lat
latch
latched
latches
late
lately
latency
latent
later
lateral
latest
latex
lath
lathe
lathed
lather
lathers
lathery
lathes
lathing
laths
latices
latish
latrine
lats
latte
latter
lattes
lattice
laud
lauded
lauding
lauds
laugh
laughed
laughs
launch
launder
laundry
laurel
laurels
lav
lava
lavage
lave
laved
laves
laving
lavish
lavs
law
lawful
lawless
lawman
lawmen
lawn
lawns
laws
lawsuit
lawyer
lawyers
lax
laxer
laxest
laxity
laxly
laxness
lay
layaway
layer
layered
layers
layette
laying
layman
laymen
layoff
layoffs
layout
layouts
layover
lays
layup
layups
laze
lazed
lazes
lazied
lazier
lazies
laziest
lazily
lazing
lazy
lazying
lea
leach
leached
leaches
lead
leaded
leaden
leader
leaders
leading
leads
leaf
leafage
leafed
leafier
leafing
leaflet
leafs
leafy
league
leagued
leagues
leak
leakage
leaked
leakier
leaking
leaks
leaky
lean
leaned
leaner
leanest
leaning
leans
leap
leaped
leaper
leapers
leaping
leaps
leapt
learn
learned
learner
learns
leas
lease
leased
leaser
leasers
leases
leash
leashed
leashes
leasing
least
leather
leave
leaved
leaven
leavens
leaver
leavers
leaves
leaving
lech
leched
lecher
lechers
lechery
leches
leching
lectern
lecture
led
ledge
ledger
ledgers
ledges
lee
leech
leeched
leeches
leek
leeks
leer
leered
leerier
leering
leers
leery
lees
leeward
leeway
left
lefter
leftest
lefties
leftism
leftist
lefts
lefty
leg
legacy
legal
legally
legals
legate
legatee
legates
legato
legatos
legend
legends
legged
leggier
legging
leggy
leghorn
legible
legibly
legion
legions
legit
legless
legman
legmen
legroom
legs
legume
legumes
legwork
lei
leis
leisure
lemma
lemmas
lemme
lemming
lemon
lemons
lemony
lemur
lemurs
lend
lender
lenders
lending
lends
length
lengths
lengthy
lenient
lens
lenses
lent
lentil
lentils
lento
leonine
leopard
leotard
leper
lepers
leprosy
leprous
lepta
lepton
leptons
lesbian
lesion
lesions
less
lessee
lessees
lessen
lessens
lesser
lesson
lessons
lessor
lessors
lest
let
letdown
lethal
lets
letter
letters
letting
lettuce
letup
letups
levee
levees
level
leveled
leveler
levelly
levels
lever
levered
levers
levied
levier
leviers
levies
levity
levy
levying
lewd
lewder
lewdest
lewdly
lexer
lexers
lexical
lexicon
lexis
liable
liaise
liaised
liaises
liaison
liar
liars
lib
libber
libbers
libel
libeled
libeler
libels
liberal
liberty
libido
libidos
library
lice
license
lichen
lichens
licit
licitly
lick
licked
licking
licks
lid
lidded
lidless
lido
lidos
lids
lie
lied
lieder
lief
liefer
liefest
liege
lieges
lien
liens
lies
lieu
life
lifer
lifers
lift
lifted
lifter
lifters
lifting
liftoff
lifts
ligate
ligated
ligates
light
lighted
lighten
lighter
lightly
lights
lignite
likable
like
liked
likely
liken
likened
likens
liker
likes
likest
liking
lilac
lilacs
lilies
lilo
lilos
lilt
lilted
lilting
lilts
lily
limb
limber
limbers
limbo
limbos
limbs
lime
limeade
limed
limes
limier
limiest
liming
limit
limited
limiter
limits
limn
limned
limning
limns
limo
limos
limp
limped
limper
limpest
limpet
limpets
limpid
limping
limply
limps
limy
linage
linden
lindens
line
lineage
lineal
linear
lined
lineman
linemen
linen
linens
liner
liners
lines
lineup
lineups
ling
linger
lingers
lingo
lingoes
lings
lingual
lining
linings
link
linkage
linked
linker
linking
linkman
linkmen
links
linkup
linkups
linnet
linnets
lino
linseed
lint
linted
lintel
lintels
lintier
linting
lints
linty
lion
lioness
lionize
lions
lip
lipid
lipids
lipped
lippy
lipread
lips
liquefy
liqueur
liquid
liquids
liquor
liquors
lira
lire
lisle
lisp
lisped
lisper
lispers
lisping
lisps
lissome
list
listed
listen
listens
listing
lists
lit
litany
litchi
litchis
lite
liter
literal
liters
lithe
lithely
lither
lithest
lithium
litmus
litotes
litter
litters
little
littler
liturgy
livable
live
lived
lively
liven
livened
livens
liver
livers
livery
lives
livest
livid
lividly
living
livings
lizard
lizards
llama
llamas
llano
llanos
load
loaded
loader
loaders
loading
loads
loaf
loafed
loafer
loafers
loafing
loafs
loam
loamier
loamy
loan
loaned
loaner
loaners
loaning
loans
loath
loathe
loathed
loather
loathes
loaves
lob
lobar
lobbed
lobber
lobbers
lobbied
lobbies
lobbing
lobby
lobe
lobed
lobes
lobs
lobster
local
locale
locales
locally
locals
locate
located
locates
locator
loci
lock
locked
locker
lockers
locket
lockets
locking
lockjaw
lockout
locks
lockup
lockups
loco
locos
locum
locums
locus
locust
locusts
lode
lodes
lodge
lodged
lodger
lodgers
lodges
lodging
loft
lofted
loftier
loftily
lofting
lofts
lofty
log
logbook
loge
loges
logged
logger
loggers
loggia
loggias
logging
logic
logical
logier
logiest
login
logins
logjam
logjams
logo
logoff
logoffs
logon
logons
logos
logout
logouts
logs
logy
loin
loins
loiter
loiters
lolcat
lolcats
loll
lolled
lollies
lolling
lollop
lollops
lolls
lolly
lone
lonely
loner
loners
long
longbow
longed
longer
longest
longing
longish
longs
loo
loofah
loofahs
look
looked
looker
lookers
looking
lookout
looks
lookup
loom
loomed
looming
looms
loon
loonie
loonier
loonies
loons
loony
loop
looped
loopier
looping
loops
loopy
loos
loose
loosed
loosely
loosen
loosens
looser
looses
loosest
loosing
loot
looted
looter
looters
looting
loots
lop
lope
loped
lopes
loping
lopped
lopping
lops
lord
lorded
lording
lordly
lords
lore
loris
lorises
lorn
lorries
lorry
lose
loser
losers
loses
losing
losings
loss
losses
lost
lot
lotion
lotions
lots
lottery
lotto
lotus
lotuses
louche
loud
louder
loudest
loudly
lough
loughs
lounge
lounged
lounger
lounges
lour
loured
louring
lours
louse
loused
louses
lousier
lousily
lousing
lousy
lout
loutish
louts
louver
louvers
lovable
lovably
love
loved
lovely
lover
lovers
loves
lovey
loveys
loving
low
lowborn
lowboy
lowboys
lowbrow
lowdown
lowed
lower
lowered
lowers
lowest
lowing
lowish
lowland
lowlier
lowlife
lowly
lowness
lows
lox
loyal
loyaler
loyally
loyalty
lozenge
luau
luaus
lubber
lubbers
lube
lubed
lubes
lubing
lucid
lucidly
luck
lucked
luckier
luckily
lucking
lucks
lucky
lucre
ludo
luff
luffed
luffing
luffs
lug
luge
luges
luggage
lugged
lugger
luggers
lugging
lughole
lugs
lugsail
lull
lullaby
lulled
lulling
lulls
lulu
lulus
lumbago
lumbar
lumber
lumbers
lummox
lump
lumped
lumpen
lumpier
lumping
lumpish
lumps
lumpy
lunacy
lunar
lunatic
lunch
lunched
lunches
lung
lunge
lunged
lunges
lungful
lunging
lungs
lupine
lupines
lupus
lurch
lurched
lurches
lure
lured
lures
lurgy
lurid
luridly
luring
lurk
lurked
lurker
lurkers
lurking
lurks
lush
lusher
lushes
lushest
lushly
lust
lusted
luster
lustful
lustier
lustily
lusting
lusts
lusty
lute
lutes
luxury
lyceum
lyceums
lye
lying
lymph
lynch
lynched
lyncher
lynches
lynx
lynxes
lyre
lyres
lyric
lyrical
lyrics
mac
macabre
macadam
macaque
macaw
macaws
mace
maced
maces
mach
machete
machine
macho
macing
macrame
macro
macron
macrons
macros
macs
mad
madam
madame
madams
madcap
madcaps
madden
maddens
madder
madders
maddest
madding
made
madly
madman
madmen
madness
madras
madrasa
mads
maestro
mafia
mafias
mafiosi
mafioso
mag
magenta
maggot
maggots
maggoty
magi
magic
magical
magics
magma
magnate
magnet
magneto
magnets
magnify
magnum
magnums
magpie
magpies
mags
magus
mahatma
mahout
mahouts
maid
maiden
maidens
maids
mail
mailbag
mailbox
mailed
mailer
mailers
mailing
maillot
mailman
mailmen
mails
maim
maimed
maiming
maims
main
mainly
mains
maintop
maize
maizes
majesty
major
majored
majorly
majors
make
maker
makers
makes
makeup
makeups
making
makings
malady
malaise
malaria
male
malefic
males
malice
malign
maligns
mall
mallard
mallet
mallets
mallow
mallows
malls
malt
malted
malteds
maltier
malting
maltose
malts
malty
malware
mam
mama
mamas
mamba
mambas
mambo
mamboed
mambos
mamma
mammal
mammals
mammary
mammon
mammoth
mams
man
manacle
manage
managed
manager
manages
manana
mananas
manatee
mandala
mandate
mandrel
mane
maned
manege
manes
manful
manga
mange
manged
manger
mangers
mangier
mangle
mangled
mangler
mangles
mango
mangoes
mangy
manhole
manhood
manhunt
mania
maniac
maniacs
manias
manic
manics
manikin
manila
manioc
maniocs
mankind
manky
manlier
manlike
manly
manna
manned
manner
manners
manning
mannish
manor
manors
manque
mans
mansard
manse
manses
mansion
manta
mantas
mantel
mantels
mantes
mantis
mantle
mantled
mantles
mantra
mantras
manual
manuals
manumit
manure
manured
manures
many
map
maple
maples
mapped
mapper
mappers
mapping
maps
mar
marabou
maraca
maracas
maraud
marauds
marble
marbled
marbles
march
marched
marcher
marches
mare
mares
marge
margin
margins
maria
marimba
marina
marinas
marine
mariner
marines
marital
mark
marked
marker
markers
market
markets
marking
markka
markkaa
marks
markup
markups
marl
marlin
marlins
marmot
marmots
maroon
maroons
marque
marquee
marques
marquis
marred
married
marries
marring
marrow
marrows
marry
mars
marsh
marshal
marshes
marshy
mart
marten
martens
martial
martian
martin
martini
martins
marts
martyr
martyrs
marvel
marvels
mas
mascara
mascot
mascots
maser
masers
mash
mashed
masher
mashers
mashes
mashing
mashup
mashups
mask
masked
masker
maskers
masking
masks
mason
masonic
masonry
masons
masque
masques
mass
massage
massed
masses
masseur
massif
massifs
massing
massive
mast
masted
master
masters
mastery
mastic
mastiff
mastoid
masts
mat
matador
match
matched
matches
mate
mated
mater
maters
mates
matey
mateys
math
maths
matinee
mating
matins
matrix
matron
matrons
mats
matte
matted
matter
matters
mattes
matting
mattock
mature
matured
maturer
matures
matzo
matzoh
matzohs
matzos
matzot
matzoth
maudlin
maul
mauled
mauler
maulers
mauling
mauls
maunder
mauve
maven
mavens
maw
mawkish
maws
max
maxed
maxes
maxi
maxilla
maxim
maximal
maxims
maximum
maxing
maxis
may
maybe
maybes
mayday
maydays
mayfly
mayhem
mayo
mayor
mayoral
mayors
maypole
mayst
maze
mazes
mazurka
mead
meadow
meadows
meager
meal
mealier
meals
mealy
mean
meander
meaner
meanest
meanie
meanies
meaning
meanly
means
meant
meany
measles
measly
measure
meat
meatier
meats
meaty
mecca
meccas
med
medal
medals
meddle
meddled
meddler
meddles
media
medial
median
medians
medias
mediate
medic
medical
medico
medicos
medics
medium
mediums
medley
medleys
medulla
medusa
medusae
meed
meek
meeker
meekest
meekly
meet
meeting
meets
meg
mega
megabit
megaton
megs
meh
meiosis
meiotic
melange
melanin
meld
melded
melding
melds
melee
melees
mellow
mellows
melodic
melody
melon
melons
melt
melted
melting
melts
member
members
meme
memento
memes
memo
memoir
memoirs
memory
memos
men
menace
menaced
menaces
menage
menages
mend
mended
mender
menders
mending
mends
menfolk
menial
menials
meninx
menisci
menorah
mensch
menses
mental
menthol
mention
mentor
mentors
menu
menus
meow
meowed
meowing
meows
mercer
mercers
mercies
mercury
mercy
mere
merely
meres
merest
merge
merged
merger
mergers
merges
merging
merino
merinos
merit
merited
merits
mermaid
merman
mermen
merrier
merrily
merry
mes
mesa
mesas
mescal
mescals
mesh
meshed
meshes
meshing
meson
mesons
mess
message
messed
messes
messiah
messier
messily
messing
messy
mestizo
met
meta
metal
metaled
metals
mete
meted
meteor
meteors
meter
metered
meters
metes
methane
method
methods
meths
methyl
metier
metiers
meting
metric
metrics
metro
metros
mettle
mew
mewed
mewing
mewl
mewled
mewling
mewls
mews
mezzo
mezzos
miasma
miasmas
mic
mica
mice
mickey
mickeys
micro
microbe
micron
microns
micros
mics
mid
midair
midday
midden
middens
middies
middle
middles
middy
midge
midges
midi
midis
midland
midlife
midmost
midrib
midribs
midriff
midsize
midst
midterm
midtown
midway
midways
midweek
midwife
midyear
mien
miens
miff
miffed
miffing
miffs
might
mighty
migrant
migrate
mikado
mikados
mike
miked
mikes
miking
mil
milady
milch
mild
milder
mildest
mildew
mildews
mildly
mile
mileage
miler
milers
miles
milieu
milieus
militia
milk
milked
milker
milkers
milkier
milking
milkman
milkmen
milks
milksop
milky
mill
millage
milled
miller
millers
millet
milling
million
mills
mils
milt
milted
milting
milts
mime
mimed
mimes
mimetic
mimic
mimicry
mimics
miming
mimosa
mimosas
minaret
mince
minced
mincer
mincers
minces
mincing
mind
minded
minder
minders
mindful
minding
minds
mindset
mine
mined
miner
mineral
miners
mines
mingle
mingled
mingles
mingy
mini
minibar
minibus
minicab
minicam
minim
minimal
minims
minimum
mining
minion
minions
minis
minivan
mink
minks
minnow
minnows
minor
minored
minors
minster
mint
mintage
minted
minter
minters
mintier
minting
mints
minty
minuend
minuet
minuets
minus
minuses
minute
minuted
minuter
minutes
minutia
minx
minxes
miracle
mirage
mirages
mire
mired
mires
mirier
miriest
miring
mirror
mirrors
mirth
miry
miscall
miscast
miscue
miscued
miscues
misdeal
misdeed
misdid
misdo
misdoes
misdone
miser
miserly
misers
misery
misfile
misfire
misfit
misfits
mishap
mishaps
mishear
mislaid
mislay
mislays
mislead
misled
misname
misplay
misread
misrule
miss
missal
missals
missed
misses
missile
missing
mission
missive
misstep
missus
mist
mistake
misted
mister
misters
mistier
mistily
mistime
misting
mistook
mistral
mists
misty
mistype
misuse
misused
misuses
mite
miter
mitered
miters
mites
mitoses
mitosis
mitotic
mitt
mitten
mittens
mitts
mix
mixable
mixed
mixer
mixers
mixes
mixing
mixture
mizzen
mizzens
moan
moaned
moaner
moaners
moaning
moans
moat
moated
moats
mob
mobbed
mobbing
mobile
mobiles
mobs
mobster
mocha
mock
mocked
mocker
mockers
mockery
mocking
mocks
mod
modal
modals
modded
modding
mode
model
modeled
modeler
models
modem
modems
modern
moderns
modes
modest
modesty
modicum
modify
modish
mods
modular
module
modules
modulo
modulus
moggy
mogul
moguls
mohair
moi
moiety
moil
moiled
moiling
moils
moire
moires
moist
moisten
moister
moistly
molar
molars
mold
molded
molder
molders
moldier
molding
molds
moldy
mole
moles
molest
molests
moll
mollies
mollify
molls
mollusk
molly
molt
molted
molten
molter
molters
molting
molts
mom
moment
momenta
moments
mommies
mommy
moms
monarch
money
moneyed
moneys
monger
mongers
mongrel
monies
moniker
monism
monist
monists
monitor
monk
monkey
monkeys
monkish
monks
mono
monocle
monodic
monody
monomer
monsoon
monster
montage
month
monthly
months
moo
mooch
mooched
moocher
mooches
mood
moodier
moodily
moods
moody
mooed
mooing
moon
mooned
mooning
moonlit
moons
moor
moored
moorhen
mooring
moors
moos
moose
moot
mooted
mooting
moots
mop
mope
moped
mopeds
moper
mopers
mopes
mopey
mopier
mopiest
moping
mopish
mopped
moppet
moppets
mopping
mops
moraine
moral
morale
morally
morals
morass
moray
morays
morbid
mordant
more
moreish
morel
morels
mores
morgue
morgues
morn
morning
morns
morocco
moron
moronic
morons
morose
morph
morphed
morphia
morphs
morrow
morrows
morsel
morsels
mortal
mortals
mortar
mortars
mortify
mortise
mos
mosaic
mosaics
mosey
moseyed
moseys
mosh
moshed
moshes
moshing
mosque
mosques
moss
mosses
mossier
mossy
most
mostly
mot
mote
motel
motels
motes
motet
motets
moth
mother
mothers
moths
motif
motifs
motile
motiles
motion
motions
motive
motives
motley
motleys
motlier
motor
motored
motors
mots
mottle
mottled
mottles
motto
mottoes
moue
moues
mound
mounded
mounds
mount
mounted
mounter
mounts
mourn
mourned
mourner
mourns
mouse
moused
mouser
mousers
mouses
mousier
mousing
mousse
moussed
mousses
mousy
mouth
mouthed
mouths
mouthy
mouton
movable
move
moved
mover
movers
moves
movie
movies
moving
mow
mowed
mower
mowers
mowing
mows
moxie
much
muck
mucked
muckier
mucking
mucks
mucky
mucous
mucus
mud
muddied
muddier
muddies
muddily
muddle
muddled
muddles
muddy
mudflap
mudflat
mudpack
mudroom
muesli
muezzin
muff
muffed
muffin
muffing
muffins
muffle
muffled
muffler
muffles
muffs
mufti
muftis
mug
mugful
mugfuls
mugged
mugger
muggers
muggier
mugging
muggins
muggle
muggles
muggy
mugs
mugshot
mugwump
mukluk
mukluks
mulch
mulched
mulches
mulct
mulcted
mulcts
mule
mules
mulish
mull
mullah
mullahs
mulled
mullein
mullet
mullets
mulling
mullion
mulls
multi
mum
mumble
mumbled
mumbler
mumbles
mummer
mummers
mummery
mummies
mummify
mummy
mumps
mums
mun
munch
munched
munches
mundane
mung
munged
munging
mungs
mural
murals
murder
murders
murk
murkier
murkily
murks
murky
murmur
murmurs
murrain
mus
muscat
muscats
muscle
muscled
muscles
muscly
muse
mused
muses
musette
museum
museums
mush
mushed
musher
mushers
mushes
mushier
mushing
mushy
music
musical
musics
musing
musings
musk
muskeg
muskegs
musket
muskets
muskie
muskier
muskies
muskox
muskrat
musky
muslin
muss
mussed
mussel
mussels
musses
mussier
mussing
mussy
must
mustang
mustard
muster
musters
mustier
mustily
musts
musty
mutable
mutably
mutagen
mutant
mutants
mutate
mutated
mutates
mute
muted
mutely
muter
mutes
mutest
muting
mutiny
mutt
mutter
mutters
mutton
mutts
mutual
muumuu
muumuus
muzak
muzzily
muzzle
muzzled
muzzles
muzzy
myna
mynas
myopia
myopic
myriad
myriads
myrrh
myrtle
myrtles
myself
mystery
mystic
mystics
mystify
myth
mythic
myths
naan
naans
nab
nabbed
nabbing
nabob
nabobs
nabs
nacelle
nacho
nachos
nacre
nadir
nadirs
nae
naff
naffer
naffest
nag
nagged
nagger
naggers
nagging
nags
nagware
nah
naiad
naiads
naif
naifs
nail
nailed
nailing
nails
naive
naively
naiver
naivest
naivete
naivety
naked
nakedly
name
named
namely
names
naming
nannies
nanny
nanobot
nap
napalm
napalms
nape
napes
naphtha
napkin
napkins
napless
napped
napper
nappers
nappier
nappies
napping
nappy
naps
narc
narcs
nark
narky
narrate
narrow
narrows
narwhal
nary
nasal
nasally
nasals
nascent
nastier
nastily
nasty
natal
natch
nation
nations
native
natives
natter
natters
nattier
nattily
natty
natural
nature
natures
naught
naughts
naughty
nausea
naval
nave
navel
navels
naves
navies
navvies
navvy
navy
nay
nays
neap
neaps
near
nearby
neared
nearer
nearest
nearing
nearly
nears
neat
neaten
neatens
neater
neatest
neath
neatly
nebula
nebulae
nebular
neck
necked
necking
necks
necktie
nectar
nee
need
needed
needful
needier
needing
needle
needled
needles
needs
needy
negate
negated
negates
neglect
neigh
neighed
neighs
neither
nelson
nelsons
nemeses
nemesis
neocon
neocons
neon
neonate
nephew
nephews
nerd
nerdier
nerds
nerdy
nerve
nerved
nerves
nervier
nerving
nervous
nervy
nest
nested
nesting
nestle
nestled
nestles
nests
net
netball
netbook
nether
nets
netted
netter
netters
netting
nettle
nettled
nettles
network
neural
neuron
neurons
neuter
neuters
neutral
neutron
never
nevi
nevus
new
newbie
newbies
newborn
newel
newels
newer
newest
newline
newly
newness
news
newsboy
newsier
newsman
newsmen
newsy
newt
newton
newtons
newts
next
nexus
nexuses
niacin
nib
nibble
nibbled
nibbler
nibbles
nibs
nice
nicely
nicer
nicest
nicety
niche
niches
nick
nicked
nickel
nickels
nicker
nickers
nicking
nickle
nickles
nicks
niece
nieces
niff
niffy
niftier
nifty
niggle
niggled
niggler
niggles
nigh
nigher
nighest
night
nightie
nightly
nights
nil
nilas
nimbi
nimble
nimbler
nimbly
nimbus
nimby
nimrod
nimrods
nine
ninepin
nines
ninety
ninja
ninjas
ninnies
ninny
ninth
ninths
niobium
nip
nipped
nipper
nippers
nippier
nipping
nipple
nipples
nippy
nips
nirvana
nisei
nit
niter
nitpick
nitrate
nitrite
nitro
nits
nitwit
nitwits
nix
nixed
nixes
nixing
nob
nobble
nobbled
nobbles
noble
nobler
nobles
noblest
nobly
nobody
nobs
nod
nodal
nodded
nodding
noddle
noddles
noddy
node
nodes
nods
nodular
nodule
nodules
noel
noels
noes
noggin
noggins
nohow
noise
noised
noises
noisier
noisily
noising
noisome
noisy
nomad
nomadic
nomads
nominal
nominee
non
nonacid
nonage
nonages
nonce
noncom
noncoms
none
nonfat
nonfood
nonplus
nonskid
nonslip
nonstop
nonuser
nonzero
noodle
noodled
noodles
nook
nookie
nooks
nooky
noon
noonday
noose
nooses
nope
nor
norm
normal
norms
north
norther
nos
nose
nosebag
nosed
nosegay
noses
nosh
noshed
nosher
noshers
noshes
noshing
nosier
nosiest
nosily
nosing
nostril
nostrum
nosy
not
notable
notably
notary
notate
notated
notates
notch
notched
notches
note
noted
notelet
notepad
notes
nothing
notice
noticed
notices
notify
noting
notion
notions
notwork
nougat
nougats
noun
nouns
nourish
nous
nova
novae
novas
novel
novella
novels
novelty
novena
novenas
novene
novice
novices
now
noway
noways
nowhere
nowise
nowt
noxious
nozzle
nozzles
nth
nuance
nuanced
nuances
nub
nubbier
nubbin
nubbins
nubby
nubile
nubs
nuclear
nuclei
nucleic
nucleon
nucleus
nude
nuder
nudes
nudest
nudge
nudged
nudges
nudging
nudism
nudist
nudists
nudity
nugget
nuggets
nuke
nuked
nukes
nuking
null
nullify
nullity
nulls
numb
numbed
number
numbers
numbest
numbing
numbly
numbs
numeral
numeric
nun
nuncio
nuncios
nunnery
nuns
nuptial
nurse
nursed
nurser
nursers
nursery
nurses
nursing
nurture
nus
nut
nutcase
nutmeat
nutmeg
nutmegs
nutpick
nutria
nutrias
nuts
nutted
nutter
nutters
nuttier
nutting
nutty
nuzzle
nuzzled
nuzzler
nuzzles
nybble
nybbles
nylon
nylons
nymph
nymphet
nympho
nymphos
nymphs
oaf
oafish
oafs
oak
oaken
oaks
oakum
oar
oared
oaring
oarlock
oars
oarsman
oarsmen
oases
oasis
oat
oatcake
oaten
oath
oaths
oatmeal
oats
obelisk
obese
obesity
obey
obeyed
obeying
obeys
obi
obis
obit
obits
object
objects
oblate
oblige
obliged
obliges
oblique
oblong
oblongs
obloquy
oboe
oboes
oboist
oboists
obscene
obscure
obsequy
observe
obsess
obtain
obtains
obtrude
obtuse
obtuser
obverse
obviate
obvious
ocarina
occlude
occult
occupy
occur
occurs
ocean
oceanic
oceans
ocelot
ocelots
och
ocher
ocker
ockers
octagon
octal
octane
octanes
octave
octaves
octavo
octavos
octet
octets
octopus
ocular
oculars
oculist
odd
oddball
odder
oddest
oddity
oddly
oddment
oddness
odds
ode
odes
odious
odium
odor
odored
odorous
odors
odyssey
oedipal
oeuvre
oeuvres
off
offal
offbeat
offed
offend
offends
offense
offer
offered
offers
offhand
office
officer
offices
offing
offings
offish
offline
offload
offs
offset
offsets
offside
oft
often
oftener
ogle
ogled
ogler
oglers
ogles
ogling
ogre
ogreish
ogres
ogress
ohm
ohms
oho
ohs
oik
oiks
oil
oilcan
oilcans
oiled
oilier
oiliest
oiling
oilman
oilmen
oils
oilskin
oily
oink
oinked
oinking
oinks
okapi
okapis
okay
okaying
okays
okra
okras
old
olden
older
oldest
oldie
oldies
oldish
oldness
oldster
ole
oleo
oles
olive
olives
omega
omegas
omelet
omelets
omen
omens
omicron
ominous
omit
omits
omitted
omnibus
oms
once
one
oneness
onerous
ones
oneself
onetime
ongoing
onion
onions
online
only
onrush
onset
onsets
onshore
onside
onstage
onto
onus
onuses
onward
onyx
onyxes
oodles
ooh
oohed
oohing
oohs
oomph
oops
ooze
oozed
oozes
oozier
ooziest
oozing
oozy
opacity
opal
opals
opaque
opaqued
opaquer
opaques
ope
oped
open
opened
opener
openers
openest
opening
openly
opens
opera
operand
operas
operate
opes
opiate
opiates
opine
opined
opines
oping
opining
opinion
opium
opossum
oppose
opposed
opposes
oppress
ops
opt
opted
optic
optical
optics
optima
optimal
optimum
opting
option
options
opts
opulent
opus
opuses
oracle
oracles
oral
orally
orals
orange
oranges
orate
orated
orates
orating
oration
orator
orators
oratory
orb
orbit
orbital
orbited
orbiter
orbits
orbs
orc
orca
orcas
orchard
orchid
orchids
orcs
ordain
ordains
ordeal
ordeals
order
ordered
orderly
orders
ordinal
ordure
ore
oregano
ores
organ
organdy
organic
organs
organza
orgasm
orgasms
orgies
orgy
oriel
oriels
orient
orients
orifice
origami
origin
origins
oriole
orioles
orison
orisons
ormolu
ornate
ornery
orotund
orphan
orphans
orris
orrises
orzo
osier
osiers
osmium
osmosis
osmotic
osprey
ospreys
ossify
ostler
ostlers
ostrich
other
others
otiose
otter
otters
ottoman
ouch
ought
ounce
ounces
our
ours
oust
ousted
ouster
ousters
ousting
ousts
out
outage
outages
outback
outbid
outbids
outbox
outcast
outcome
outcrop
outcry
outdid
outdo
outdoes
outdone
outdoor
outdraw
outdrew
outed
outer
outface
outfall
outfit
outfits
outflow
outfox
outgo
outgoes
outgrew
outgrow
outgun
outguns
outhit
outhits
outing
outings
outlaid
outlast
outlaw
outlaws
outlay
outlays
outlet
outlets
outline
outlive
outlook
outpace
outplay
outpost
output
outputs
outrace
outrage
outran
outrank
outre
outrun
outruns
outs
outsell
outset
outsets
outside
outsize
outsold
outstay
outta
outtake
outvote
outward
outwear
outwit
outwith
outwits
outwore
outwork
outworn
ouzo
ouzos
ova
oval
ovals
ovarian
ovaries
ovary
ovate
ovation
oven
ovens
over
overact
overage
overall
overarm
overate
overawe
overbid
overbuy
overdid
overdo
overdub
overdue
overeat
overfed
overfly
overjoy
overlap
overlay
overlie
overly
overpay
overran
overrun
overs
oversaw
oversea
oversee
overt
overtax
overtly
overuse
oviduct
ovoid
ovoids
ovular
ovulate
ovule
ovules
ovum
owe
owed
owes
owing
owl
owlet
owlets
owlish
owls
own
owned
owner
owners
owning
owns
oxblood
oxbow
oxbows
oxcart
oxcarts
oxen
oxford
oxfords
oxidant
oxide
oxides
oxidize
oxtail
oxtails
oxygen
oxymora
oyster
oysters
ozone
pablum
pabulum
pace
paced
pacer
pacers
paces
pacey
pacier
paciest
pacific
pacify
pacing
pack
package
packed
packer
packers
packet
packets
packing
packs
pact
pacts
pacy
pad
padded
paddies
padding
paddle
paddled
paddler
paddles
paddock
paddy
padlock
padre
padres
pads
paean
paeans
paella
paellas
pagan
pagans
page
pageant
pageboy
paged
pager
pagers
pages
paging
pagoda
pagodas
pah
paid
pail
pailful
pails
pain
pained
painful
paining
pains
paint
painted
painter
paints
pair
paired
pairing
pairs
paisley
pajama
pajamas
pal
palace
palaces
paladin
palatal
palate
palates
palaver
palazzi
palazzo
pale
paled
palely
paler
pales
palest
palette
palfrey
paling
palings
palish
pall
palled
pallet
pallets
pallid
palling
pallor
palls
pally
palm
palmate
palmed
palmier
palming
palmist
palms
palmtop
palmy
palpate
pals
palsied
palsies
palsy
paltry
pampas
pamper
pampers
pan
panacea
panache
panama
panamas
pancake
panda
pandas
pander
panders
pane
panel
paneled
panels
panes
pang
pangs
panic
panicky
panics
panned
pannier
panning
panoply
pans
pansies
pansy
pant
panted
panther
pantie
panties
panting
panto
pantos
pantry
pants
pap
papa
papacy
papal
papas
papaya
papayas
paper
papered
paperer
papers
papery
papilla
papoose
pappies
pappy
paprika
paps
papyri
papyrus
par
para
parable
parade
paraded
parader
parades
paradox
paragon
parapet
paras
parasol
parboil
parcel
parcels
parch
parched
parches
pardner
pardon
pardons
pare
pared
parent
parents
parer
parers
pares
pareses
paresis
parfait
pariah
pariahs
paring
parings
parish
parity
park
parka
parkas
parked
parking
parks
parkway
parky
parlay
parlays
parley
parleys
parlor
parlors
parlous
parody
parole
paroled
parolee
paroles
parquet
parred
parried
parries
parring
parrot
parrots
parry
pars
parse
parsec
parsecs
parsed
parser
parses
parsing
parsley
parsnip
parson
parsons
part
partake
parted
partial
partied
parties
parting
partly
partner
partook
parts
partway
party
parvenu
pas
pascal
pascals
paschal
pasha
pashas
pass
passage
passe
passed
passel
passels
passer
passers
passes
passim
passing
passion
passive
passkey
past
pasta
pastas
paste
pasted
pastel
pastels
pastern
pastes
pastie
pastier
pasties
pastime
pasting
pastor
pastors
pastry
pasts
pasture
pasty
pat
patch
patched
patches
patchy
pate
patella
patent
patents
pates
path
pathos
paths
pathway
patient
patina
patinas
patine
patio
patios
patois
patriot
patrol
patrols
patron
patrons
patroon
pats
patsies
patsy
patted
patter
pattern
patters
patties
patting
patty
paucity
paunch
paunchy
pauper
paupers
pause
paused
pauses
pausing
pave
paved
paves
paving
pavings
pavlova
paw
pawed
pawing
pawl
pawls
pawn
pawned
pawning
pawns
pawpaw
pawpaws
paws
pay
payable
payback
payday
paydays
payed
payee
payees
payer
payers
paying
payload
payment
payoff
payoffs
payola
payout
payouts
payroll
pays
payslip
paywall
payware
pea
peace
peaces
peach
peaches
peachy
peacock
peafowl
peahen
peahens
peak
peaked
peaking
peaks
peaky
peal
pealed
pealing
peals
peanut
peanuts
pear
pearl
pearled
pearls
pearly
pears
peas
peasant
peat
peatier
peaty
pebble
pebbled
pebbles
pebbly
pecan
pecans
peccary
peck
pecked
pecker
peckers
pecking
peckish
pecks
pecs
pectic
pectin
pedal
pedaled
pedalo
pedalos
pedals
pedant
pedants
peddle
peddled
peddler
peddles
pedicab
pee
peed
peeing
peek
peeked
peeking
peeks
peel
peeled
peeler
peelers
peeling
peels
peen
peens
peep
peepbo
peeped
peeper
peepers
peeping
peeps
peer
peerage
peered
peeress
peering
peers
pees
peeve
peeved
peeves
peeving
peevish
peewee
peewees
peewit
peewits
peg
pegged
pegging
pegs
peke
pekes
pekoe
pelagic
pelf
pelican
pellet
pellets
pelmet
pelmets
pelt
pelted
pelting
pelts
pelvic
pelvis
pen
penal
penalty
penance
pence
pencil
pencils
pend
pendant
pended
pendent
pending
pends
penguin
penile
penis
penises
penman
penmen
pennant
penned
pennies
penning
pennon
pennons
penny
pens
pension
pensive
pent
penuche
penury
peon
peonage
peonies
peons
peony
people
peopled
peoples
pep
pepped
pepper
peppers
peppery
peppier
pepping
peppy
peps
pepsin
peptic
peptics
peptide
per
percale
percent
perch
perched
perches
perfect
perfidy
perform
perfume
pergola
perhaps
perigee
peril
periled
perils
perinea
period
periods
perish
periwig
perjure
perjury
perk
perked
perkier
perkily
perking
perks
perky
perm
permed
perming
permit
permits
perms
permute
perplex
persist
person
persona
persons
perspex
pert
pertain
perter
pertest
pertly
perturb
peruke
perukes
perusal
peruse
perused
peruses
perv
pervade
pervert
pervs
peseta
pesetas
peskier
peskily
pesky
peso
pesos
pessary
pest
pester
pesters
pestle
pestled
pestles
pesto
pests
pet
petal
petaled
petals
petard
petards
petcock
peter
petered
peters
petiole
petite
petites
petrel
petrels
petrify
petrol
pets
petted
pettier
pettily
petting
pettish
petty
petunia
pew
pewee
pewees
pewit
pewits
pews
pewter
pewters
peyote
pfennig
phaeton
phage
phages
phalanx
phalli
phallic
phallus
phantom
pharaoh
pharynx
phase
phased
phases
phasing
phat
phenol
phenom
phenoms
phew
phi
phial
phials
philter
phis
phish
phished
phisher
phlegm
phloem
phlox
phobia
phobias
phobic
phobics
phoebe
phoebes
phoenix
phone
phoned
phoneme
phones
phonic
phonics
phonied
phonier
phonies
phoning
phony
phooey
photo
photoed
photon
photons
photos
phrasal
phrase
phrased
phrases
phyla
phylum
physic
physics
physio
physios
pianist
piano
pianola
pianos
piaster
piazza
piazzas
pibroch
pic
pica
picador
picante
piccolo
pick
pickax
picked
picker
pickers
picket
pickets
pickier
picking
pickle
pickled
pickles
picks
pickup
pickups
picky
picnic
picnics
picot
picots
pics
picture
piddle
piddled
piddles
piddly
pidgin
pidgins
pie
piebald
piece
pieced
pieces
piecing
pied
pieing
pier
pierce
pierced
pierces
piers
pies
piety
piffle
pig
pigeon
pigeons
pigged
piggery
piggier
piggies
pigging
piggish
piggy
piglet
piglets
pigment
pigpen
pigpens
pigs
pigskin
pigsty
pigtail
piing
pike
piked
piker
pikers
pikes
piking
pilaf
pilafs
pile
piled
piles
pileup
pileups
pilfer
pilfers
pilgrim
piling
pilings
pill
pillage
pillar
pillars
pillbox
pilled
pilling
pillion
pillock
pillory
pillow
pillows
pills
pilot
piloted
pilots
pimento
pimp
pimped
pimping
pimple
pimpled
pimples
pimply
pimps
pin
pinata
pinatas
pinball
pincer
pincers
pinch
pinched
pinches
pine
pined
pines
piney
ping
pinged
pinging
pings
pinhead
pinhole
pinier
piniest
pining
pinion
pinions
pink
pinked
pinker
pinkest
pinkeye
pinkie
pinkies
pinking
pinkish
pinko
pinkos
pinks
pinnate
pinned
pinnies
pinning
pinny
pinon
pinons
pins
pint
pinto
pintos
pints
pinup
pinups
pinyin
pinyon
pinyons
pioneer
pious
piously
pip
pipe
piped
piper
pipers
pipes
pipette
piping
pipit
pipits
pipped
pippin
pipping
pippins
pips
piquant
pique
piqued
piques
piquing
piracy
piranha
pirate
pirated
pirates
pirogi
pis
pismire
piste
pistes
pistil
pistils
pistol
pistols
piston
pistons
pit
pita
pitapat
pitas
pitch
pitched
pitcher
pitches
piteous
pitfall
pith
pithead
pithier
pithily
pithy
pitied
pities
pitiful
piton
pitons
pits
pitta
pittas
pitted
pitting
pity
pitying
pivot
pivotal
pivoted
pivots
pix
pixel
pixels
pixie
pixies
pizza
pizzas
pizzazz
placard
placate
place
placebo
placed
placer
placers
places
placid
placing
placket
plague
plagued
plagues
plaice
plaid
plaids
plain
plainer
plainly
plains
plaint
plaints
plait
plaited
plaits
plan
planar
plane
planed
planer
planers
planes
planet
planets
planing
plank
planked
planks
planned
planner
plans
plant
plantar
planted
planter
plants
plaque
plaques
plash
plashed
plashes
plasma
plaster
plastic
plat
plate
plateau
plated
platen
platens
plates
plating
platoon
plats
platted
platter
platy
platys
plaudit
play
playact
playboy
played
player
players
playful
playing
playoff
playpen
plays
plaza
plazas
plea
plead
pleaded
pleader
pleads
pleas
please
pleased
pleases
pleat
pleated
pleats
pleb
plebby
plebe
plebes
plebs
plectra
pledge
pledged
pledges
plenary
plenty
plenum
plenums
pleura
pleurae
plexus
pliable
pliancy
pliant
plied
pliers
plies
plight
plights
plinth
plinths
plod
plodded
plodder
plods
plonk
plonked
plonker
plonks
plop
plopped
plops
plosive
plot
plots
plotted
plotter
plover
plovers
plow
plowed
plowing
plowman
plowmen
plows
ploy
ploys
pluck
plucked
plucks
plucky
plug
plugged
plugin
plugins
plugs
plum
plumage
plumb
plumbed
plumber
plumbs
plume
plumed
plumes
plumier
pluming
plummer
plummet
plummy
plump
plumped
plumper
plumply
plumps
plums
plumy
plunder
plunge
plunged
plunger
plunges
plunk
plunked
plunks
plural
plurals
plus
pluses
plush
plusher
plushly
plushy
pluvial
ply
plying
plywood
poach
poached
poacher
poaches
pock
pocked
pocket
pockets
pocking
pocks
pod
podcast
podded
podding
podium
podiums
pods
poem
poems
poesy
poet
poetess
poetic
poetics
poetry
poets
pogrom
pogroms
poi
point
pointed
pointer
points
pointy
poise
poised
poises
poising
poison
poisons
poke
poked
poker
pokers
pokes
pokey
pokeys
pokier
pokiest
poking
poky
pol
polar
pole
poleaxe
polecat
poled
polemic
poles
police
policed
polices
policy
poling
polio
polios
polish
polite
politer
politic
polity
polka
polkaed
polkas
poll
pollack
pollard
polled
pollen
polling
polls
pollute
polo
pols
poly
polygon
polymer
polynya
polyp
polyps
polys
pom
pomade
pomaded
pomades
pommel
pommels
pommies
pommy
pomp
pompano
pompom
pompoms
pompous
poms
ponce
ponced
ponces
poncho
ponchos
poncing
poncy
pond
ponder
ponders
ponds
pone
pones
pong
ponged
pongee
ponging
pongs
poniard
ponied
ponies
pontiff
pontoon
pony
ponying
poo
pooch
pooched
pooches
poodle
poodles
pooed
pooh
poohed
poohing
poohs
pooing
pool
pooled
pooling
pools
poop
pooped
pooping
poops
poor
poorboy
poorer
poorest
poorly
poos
pop
popcorn
pope
popes
popgun
popguns
poplar
poplars
poplin
popover
poppa
poppas
popped
popper
poppers
poppet
poppets
poppies
popping
poppy
pops
popular
porch
porches
porcine
pore
pored
pores
porgies
porgy
poring
pork
porker
porkers
porkier
porkies
porky
porn
porno
porous
port
portage
portal
portals
ported
portend
portent
porter
porters
portico
porting
portion
portly
portray
ports
pose
posed
poser
posers
poses
poseur
poseurs
posh
posher
poshest
posies
posing
posit
posited
posits
poss
posse
posses
possess
possum
possums
post
postage
postal
postbag
postbox
postdoc
posted
poster
posters
postie
posties
posting
postman
postmen
posts
posture
postwar
posy
pot
potable
potash
potato
potency
potent
potful
potfuls
pothead
pother
potherb
pothers
pothole
pothook
potion
potions
potluck
potpie
potpies
pots
potshot
pottage
potted
potter
potters
pottery
pottier
potties
potting
potty
pouch
pouched
pouches
pouf
pouffe
pouffes
poufs
poultry
pounce
pounced
pounces
pound
pounded
pounds
pour
poured
pouring
pours
pout
pouted
pouter
pouters
pouting
pouts
poverty
pow
powder
powders
powdery
power
powered
powers
powwow
powwows
pox
poxes
praetor
prairie
praise
praised
praises
praline
pram
prams
prance
pranced
prancer
prances
prang
pranged
prangs
prank
pranks
prat
prate
prated
prater
praters
prates
prating
prats
prattle
prawn
prawned
prawns
pray
prayed
prayer
prayers
praying
prays
preach
preachy
precast
precede
precept
precis
precise
precook
predate
predawn
predict
preemie
preempt
preen
preened
preens
prefab
prefabs
preface
prefect
prefer
prefers
prefix
preform
pregame
preheat
prelacy
prelate
prelim
prelims
prelude
premed
premeds
premier
premise
premium
premix
prenup
prenups
prep
prepaid
prepare
prepay
prepays
prepped
preppy
preps
prepuce
prequel
presage
present
preset
presets
preside
presort
press
pressed
presser
presses
pressie
presto
prestos
presume
pretax
preteen
pretend
preterm
pretest
pretext
pretty
pretzel
prevail
prevent
preview
prewar
prey
preyed
preying
preys
prezzie
priapic
price
priced
prices
pricey
pricier
pricing
prick
pricked
pricker
prickle
prickly
pricks
pride
prided
prides
priding
pried
prier
priers
pries
priest
priests
prig
prigs
prim
primacy
primal
primary
primate
prime
primed
primer
primers
primes
priming
primly
primmer
primp
primped
primps
primula
prince
princes
print
printed
printer
prints
prion
prions
prior
priors
priory
prism
prisms
prison
prisons
prissy
prithee
privacy
private
privet
privets
privier
privies
privily
privy
prize
prized
prizes
prizing
pro
prob
probate
probe
probed
probes
probing
probity
problem
proceed
process
proctor
procure
prod
prodded
prodigy
prods
produce
product
prof
profane
profess
proffer
profile
profit
profits
profs
profuse
progeny
program
project
prole
proles
prolix
prolong
prom
promise
promo
promos
promote
prompt
prompts
proms
prone
prong
pronged
prongs
pronoun
pronto
proof
proofed
proofs
prop
propane
propel
propels
proper
prophet
propose
propped
props
prorate
pros
prosaic
prose
prosier
prosody
prosper
prosy
protean
protect
protege
protein
protest
proton
protons
proud
prouder
proudly
prove
proved
proven
proverb
proves
provide
proving
proviso
provoke
provost
prow
prowess
prowl
prowled
prowler
prowls
prows
proxies
proxy
prude
prudent
prudery
prudes
prudish
prune
pruned
pruner
pruners
prunes
pruning
pry
prying
psalm
psalms
pseud
pseudo
pseudos
pseuds
pseudy
pshaw
pshaws
psi
psis
psst
psych
psyche
psyched
psyches
psychic
psycho
psychos
psychs
pub
puberty
pubes
pubic
pubis
public
publish
pubs
puce
puck
pucker
puckers
puckish
pucks
pud
pudding
puddle
puddled
puddles
pudenda
pudgier
pudgy
puds
pueblo
pueblos
puerile
puff
puffed
puffer
puffers
puffier
puffin
puffing
puffins
puffs
puffy
pug
pugs
puke
puked
pukes
puking
pukka
pule
puled
pules
puling
pull
pulled
puller
pullers
pullet
pullets
pulley
pulleys
pulling
pullout
pulls
pulp
pulped
pulpier
pulping
pulpit
pulpits
pulps
pulpy
pulsar
pulsars
pulsate
pulse
pulsed
pulses
pulsing
puma
pumas
pumice
pumices
pummel
pummels
pump
pumped
pumper
pumpers
pumping
pumpkin
pumps
pun
punch
punched
puncher
punches
punchy
pundit
pundits
pungent
punier
puniest
punish
punk
punker
punkest
punks
punned
punnet
punnets
punning
puns
punster
punt
punted
punter
punters
punting
punts
puny
pup
pupa
pupae
pupal
pupate
pupated
pupates
pupil
pupils
pupped
puppet
puppets
puppies
pupping
puppy
pups
purdah
pure
puree
pureed
purees
purely
purer
purest
purge
purged
purger
purgers
purges
purging
purify
purine
purines
purism
purist
purists
puritan
purity
purl
purled
purlieu
purling
purloin
purls
purple
purpler
purples
purport
purpose
purr
purred
purring
purrs
purse
pursed
purser
pursers
purses
pursing
pursue
pursued
pursuer
pursues
pursuit
purvey
purveys
purview
pus
push
pushed
pusher
pushers
pushes
pushier
pushily
pushing
pushpin
pushy
puss
pusses
pussier
pustule
put
putout
putouts
putrefy
putrid
puts
putsch
putt
putted
puttee
puttees
putter
putters
puttied
putties
putting
putts
putty
putz
putzes
puzzle
puzzled
puzzler
puzzles
pwn
pwned
pwning
pwns
pygmies
pygmy
pylon
pylons
pylori
pyloric
pylorus
pyramid
pyre
pyres
pyrite
pyrites
python
pythons
pyx
pyxes
pzazz
qua
quack
quacked
quacks
quad
quads
quaff
quaffed
quaffs
quahog
quahogs
quail
quailed
quails
quaint
quake
quaked
quakes
quaking
quaky
qualify
quality
qualm
qualms
quango
quangos
quanta
quantum
quark
quarks
quarrel
quarry
quart
quarter
quartet
quarto
quartos
quarts
quartz
quasar
quasars
quash
quashed
quashes
quasi
quaver
quavers
quavery
quay
quays
queasy
queen
queened
queenly
queens
queer
queered
queerer
queerly
queers
quell
quelled
quells
quench
queried
queries
query
quest
quested
quests
queue
queued
queues
queuing
quibble
quiche
quiches
quick
quicken
quicker
quickie
quickly
quid
quids
quiet
quieted
quieten
quieter
quietly
quiets
quietus
quiff
quiffs
quill
quills
quilt
quilted
quilter
quilts
quin
quince
quinces
quine
quines
quinine
quins
quinsy
quint
quintet
quints
quip
quipped
quips
quire
quires
quirk
quirked
quirks
quirky
quirt
quirts
quit
quite
quits
quitter
quiver
quivers
quivery
quiz
quizzed
quizzer
quizzes
quoin
quoins
quoit
quoited
quoits
quondam
quorate
quorum
quorums
quota
quotas
quote
quoted
quotes
quoth
quoting
qwerty
rabbet
rabbets
rabbi
rabbis
rabbit
rabbits
rabble
rabbles
rabid
rabidly
rabies
raccoon
race
raced
raceme
racemes
racer
racers
races
raceway
racial
racier
raciest
racily
racing
racism
racist
racists
rack
racked
racket
rackets
racking
racks
racy
rad
radar
radars
raddled
radial
radials
radiant
radiate
radical
radii
radio
radioed
radios
radish
radium
radius
radon
rads
raffia
raffish
raffle
raffled
raffles
raft
rafted
rafter
rafters
rafting
rafts
rag
raga
ragas
ragbag
rage
raged
rages
ragga
ragged
raggedy
ragging
raging
raglan
raglans
ragout
ragouts
rags
ragtag
ragtags
ragtime
ragweed
ragwort
rah
raid
raided
raider
raiders
raiding
raids
rail
railed
railing
rails
railway
raiment
rain
rainbow
rained
rainier
raining
rains
rainy
raise
raised
raiser
raisers
raises
raisin
raising
raisins
rajah
rajahs
rake
raked
rakes
raking
rakish
rallied
rallies
rally
ram
ramble
rambled
rambler
rambles
ramekin
ramie
ramify
ramjet
ramjets
rammed
ramming
ramp
rampage
rampant
rampart
ramps
ramrod
ramrods
rams
ran
ranch
ranched
rancher
ranches
rancid
rancor
rand
randier
random
randoms
randy
ranee
ranees
rang
range
ranged
ranger
rangers
ranges
rangier
ranging
rangy
rank
ranked
ranker
rankest
ranking
rankle
rankled
rankles
rankly
ranks
ransack
ransom
ransoms
rant
ranted
ranter
ranters
ranting
rants
rap
rapid
rapider
rapidly
rapids
rapier
rapiers
rapine
rapped
rappel
rappels
rapper
rappers
rapping
rapport
raps
rapt
raptly
raptor
raptors
rapture
rare
rarebit
rared
rarefy
rarely
rarer
rares
rarest
raring
rarity
rascal
rascals
rash
rasher
rashers
rashes
rashest
rashly
rasp
rasped
raspier
rasping
rasps
raspy
raster
rat
ratbag
ratbags
ratchet
rate
rated
rater
raters
rates
rather
ratify
rating
ratings
ratio
ration
rations
ratios
ratlike
ratline
rats
rattan
rattans
ratted
ratter
ratters
rattier
ratting
rattle
rattled
rattler
rattles
rattly
rattrap
ratty
raucous
raunchy
ravage
ravaged
ravager
ravages
rave
raved
ravel
raveled
ravels
raven
ravened
ravens
raver
ravers
raves
ravine
ravines
raving
ravings
ravioli
ravish
raw
rawer
rawest
rawhide
rawness
ray
rayon
rays
raze
razed
razes
razing
razor
razors
razz
razzed
razzes
razzing
reach
reached
reaches
react
reacted
reactor
reacts
read
reader
readers
readied
readier
readies
readily
reading
readmit
readopt
readout
reads
ready
reagent
real
realer
realest
realign
realism
realist
reality
realize
really
realm
realms
reals
realty
ream
reamed
reamer
reamers
reaming
reams
reap
reaped
reaper
reapers
reaping
reapply
reaps
rear
reared
rearing
rearm
rearmed
rearms
rears
reason
reasons
rebate
rebated
rebates
rebel
rebels
rebid
rebids
rebind
rebinds
rebirth
reboil
reboils
reboot
reboots
reborn
rebound
rebuff
rebuffs
rebuild
rebuilt
rebuke
rebuked
rebukes
rebury
rebus
rebuses
rebut
rebuts
rec
recall
recalls
recant
recants
recap
recaps
recast
recasts
recce
recces
recede
receded
recedes
receipt
receive
recent
recess
recheck
recipe
recipes
recital
recite
recited
reciter
recites
reckon
reckons
reclaim
recline
recluse
recoil
recoils
recolor
recon
recons
recook
recooks
recopy
record
records
recount
recoup
recoups
recover
recross
recruit
rectal
rectify
recto
rector
rectors
rectory
rectos
rectum
rectums
recur
recurs
recycle
red
redact
redacts
redbird
redcap
redcaps
redcoat
redden
reddens
redder
reddest
reddish
redeem
redeems
redhead
redial
redials
redid
redneck
redness
redo
redoes
redoing
redone
redoubt
redound
redraft
redraw
redrawn
redraws
redress
redrew
reds
reduce
reduced
reducer
reduces
redwood
redye
redyed
redyes
reecho
reed
reedier
reedit
reedits
reeds
reedy
reef
reefed
reefer
reefers
reefing
reefs
reek
reeked
reeking
reeks
reel
reelect
reeled
reeling
reels
reenact
reenter
reentry
reequip
reeve
reeves
reeving
ref
reface
refaced
refaces
refer
referee
refers
reffed
reffing
refile
refiled
refiles
refill
refills
refine
refined
refiner
refines
refit
refits
reflate
reflect
reflex
refocus
refold
refolds
reforge
reform
reforms
refract
refrain
refresh
refroze
refs
refuel
refuels
refuge
refugee
refuges
refund
refunds
refusal
refuse
refused
refuses
refute
refuted
refuter
refutes
reg
regain
regains
regal
regale
regaled
regales
regalia
regally
regard
regards
regatta
regency
regent
regents
regex
regexp
regexps
reggae
regime
regimen
regimes
region
regions
regnant
regrade
regress
regret
regrets
regrew
regrind
regroup
regrow
regrown
regrows
regular
rehab
rehabs
rehang
rehangs
rehash
rehear
reheard
rehears
reheat
reheats
rehire
rehired
rehires
rehouse
rehung
reign
reigned
reigns
rein
reined
reining
reins
reissue
reject
rejects
rejig
rejigs
rejoice
rejoin
rejoins
rejudge
relabel
relaid
relapse
relate
related
relater
relates
relax
relaxed
relaxer
relaxes
relay
relayed
relays
relearn
release
relent
relents
reliant
relic
relics
relied
relief
reliefs
relies
relieve
relight
reline
relined
relines
relish
relist
relists
relive
relived
relives
reload
reloads
rely
relying
rem
remade
remain
remains
remake
remakes
remand
remands
remap
remaps
remark
remarks
remarry
rematch
remedy
remelt
remelts
remind
reminds
remiss
remit
remits
remix
remixed
remixes
remnant
remodel
remold
remolds
remorse
remote
remoter
remotes
remount
removal
remove
removed
remover
removes
rems
renal
rename
renamed
renames
rend
render
renders
rending
rends
renege
reneged
reneger
reneges
renew
renewal
renewed
renews
rennet
rennin
renown
rent
rental
rentals
rented
renter
renters
renting
rents
reoccur
reopen
reopens
reorder
reorg
reorged
reorgs
rep
repack
repacks
repaid
repaint
repair
repairs
repast
repasts
repave
repaved
repaves
repay
repays
repeal
repeals
repeat
repeats
repel
repels
repent
repents
repine
repined
repines
replace
replant
replay
replays
replete
replica
replied
replies
reply
report
reports
repose
reposed
reposes
repress
reprice
reprint
reprise
reproof
reprove
reps
reptile
repulse
repute
reputed
reputes
request
requiem
require
requite
reran
reread
rereads
reroute
rerun
reruns
res
resale
resales
resat
rescind
rescue
rescued
rescuer
rescues
reseal
reseals
reseed
reseeds
resell
resells
resend
resent
resents
reserve
reset
resets
resew
resewed
resewn
resews
reshape
reship
reships
reside
resided
resides
residua
residue
resign
resigns
resin
resins
resist
resists
resit
resits
resold
resole
resoled
resoles
resolve
resort
resorts
resound
resow
resowed
resown
resows
respect
respell
respire
respite
respond
respray
rest
restaff
restart
restate
rested
restful
resting
restive
restock
restore
rests
restudy
restyle
result
results
resume
resumed
resumes
retail
retails
retain
retains
retake
retaken
retakes
retch
retched
retches
reteach
retell
retells
retest
retests
rethink
retie
retied
reties
retina
retinal
retinas
retinue
retire
retired
retiree
retires
retold
retook
retool
retools
retort
retorts
retouch
retrace
retract
retrain
retread
retreat
retrial
retried
retries
retro
retrod
retros
retry
retsina
return
returns
retying
retype
retyped
retypes
reunify
reunion
reunite
reuse
reused
reuses
reusing
rev
revalue
revamp
revamps
reveal
reveals
revel
reveled
reveler
revelry
revels
revenge
revenue
reverb
revere
revered
reveres
reverie
revers
reverse
revert
reverts
review
reviews
revile
reviled
reviler
reviles
revise
revised
reviser
revises
revisit
revival
revive
revived
revives
revoke
revoked
revokes
revolt
revolts
revolve
revs
revue
revues
revved
revving
reward
rewards
rewarm
rewarms
rewash
reweave
rewed
reweds
reweigh
rewind
rewinds
rewire
rewired
rewires
reword
rewords
rework
reworks
rewound
rewove
rewoven
rewrite
rewrote
rezone
rezoned
rezones
rhea
rheas
rhenium
rhesus
rheum
rheumy
rhino
rhinos
rhizome
rho
rhodium
rhombus
rhos
rhubarb
rhyme
rhymed
rhymer
rhymers
rhymes
rhyming
rhythm
rhythms
rial
rials
rib
ribald
ribbed
ribber
ribbers
ribbing
ribbon
ribbons
ribs
rice
riced
ricer
ricers
rices
rich
richer
riches
richest
richly
ricing
rick
ricked
rickets
rickety
ricking
ricks
ricotta
rid
ridden
ridding
riddle
riddled
riddles
ride
rider
riders
rides
ridge
ridged
ridges
ridging
ridgy
riding
rids
rife
rifer
rifest
riff
riffed
riffing
riffle
riffled
riffles
riffs
rifle
rifled
rifler
riflers
rifles
rifling
rift
rifted
rifting
rifts
rig
rigged
rigger
riggers
rigging
right
righted
righter
rightly
righto
rights
rigid
rigidly
rigor
rigors
rigs
rile
riled
riles
riling
rill
rills
rim
rime
rimed
rimes
riming
rimless
rimmed
rimming
rims
rind
rinds
ring
ringed
ringer
ringers
ringgit
ringing
ringlet
rings
rink
rinks
rinse
rinsed
rinses
rinsing
riot
rioted
rioter
rioters
rioting
riotous
riots
rip
ripcord
ripe
ripely
ripen
ripened
ripens
riper
ripest
ripoff
ripoffs
riposte
ripped
ripper
rippers
ripping
ripple
rippled
ripples
ripply
rips
ripsaw
ripsaws
riptide
rise
risen
riser
risers
rises
risible
rising
risings
risk
risked
riskier
riskily
risking
risks
risky
risotto
risque
rissole
rite
rites
ritual
rituals
ritzier
ritzy
rival
rivaled
rivalry
rivals
rive
rived
riven
river
rivers
rives
rivet
riveted
riveter
rivets
riviera
riving
rivulet
riyal
riyals
roach
roached
roaches
road
roadbed
roadie
roadies
roads
roadway
roam
roamed
roamer
roamers
roaming
roams
roan
roans
roar
roared
roarer
roarers
roaring
roars
roast
roasted
roaster
roasts
rob
robbed
robber
robbers
robbery
robbing
robe
robed
robes
robin
robing
robins
robot
robotic
robots
robs
robust
rock
rocked
rocker
rockers
rockery
rocket
rockets
rockier
rocking
rocks
rocky
rococo
rod
rode
rodent
rodents
rodeo
rodeos
rods
roe
roebuck
roes
roger
rogered
rogers
rogue
roguery
rogues
roguish
roil
roiled
roiling
roils
roister
role
roles
roll
rolled
roller
rollers
rollick
rolling
rollmop
rolls
romaine
roman
romance
romeo
romeos
romp
romped
romper
rompers
romping
romps
rondo
rondos
rood
roods
roof
roofed
roofer
roofers
roofing
roofs
rooftop
rook
rooked
rookery
rookie
rookies
rooking
rooks
room
roomed
roomer
roomers
roomful
roomier
rooming
rooms
roomy
roost
roosted
rooster
roosts
root
rooted
rooter
rooters
rooting
rootlet
roots
rope
roped
roper
ropers
ropes
ropier
ropiest
roping
ropy
rosary
rose
roseate
rosebud
roses
rosette
rosier
rosiest
rosily
rosin
rosined
rosins
roster
rosters
rostrum
rosy
rot
rota
rotary
rotas
rotate
rotated
rotates
rote
rotgut
rotor
rotors
rots
rotted
rotten
rotter
rotters
rotting
rotund
rotunda
roue
roues
rouge
rouged
rouges
rough
roughed
roughen
rougher
roughly
roughs
rouging
round
rounded
roundel
rounder
roundly
rounds
roundup
rouse
roused
rouses
rousing
roust
rousted
rousts
rout
route
routed
router
routers
routes
routine
routing
routs
roux
rove
roved
rover
rovers
roves
roving
row
rowan
rowans
rowboat
rowdier
rowdies
rowdily
rowdy
rowed
rowel
roweled
rowels
rower
rowers
rowing
rowlock
rows
royal
royally
royals
royalty
rub
rubato
rubatos
rubbed
rubber
rubbers
rubbery
rubbing
rubbish
rubble
rubdown
rube
rubella
rubes
rubier
rubies
rubiest
ruble
rubles
rubric
rubrics
rubs
ruby
ruched
ruck
rucked
rucking
rucks
ruckus
rudder
rudders
ruddier
ruddy
rude
rudely
ruder
rudest
rue
rued
rueful
rues
ruff
ruffed
ruffian
ruffing
ruffle
ruffled
ruffles
ruffly
ruffs
rug
rugby
rugged
rugger
rugrat
rugrats
rugs
ruin
ruined
ruing
ruining
ruinous
ruins
rule
ruled
ruler
rulers
rules
ruling
rulings
rum
rumba
rumbaed
rumbas
rumble
rumbled
rumbles
rummage
rummer
rummest
rummy
rumor
rumored
rumors
rump
rumple
rumpled
rumples
rumply
rumps
rumpus
rums
run
runaway
rundown
rune
runes
rung
rungs
runic
runlet
runlets
runnel
runnels
runner
runners
runnier
running
runny
runoff
runoffs
runs
runt
runtier
runts
runty
runway
runways
rupee
rupees
rupiah
rupiahs
rupture
rural
ruse
ruses
rush
rushed
rusher
rushers
rushes
rushing
rushy
rusk
rusks
russet
russets
rust
rusted
rustic
rustics
rustier
rusting
rustle
rustled
rustler
rustles
rusts
rusty
rut
ruts
rutted
ruttier
rutting
rutty
rye
saber
sabers
sable
sables
sabot
sabots
sabra
sabras
sac
sachem
sachems
sachet
sachets
sack
sacked
sackful
sacking
sacks
sacra
sacred
sacrum
sacs
sad
sadden
saddens
sadder
saddest
saddle
saddled
saddler
saddles
sades
sadhu
sadhus
sadism
sadist
sadists
sadly
sadness
safari
safaris
safe
safely
safer
safes
safest
safety
saffron
sag
saga
sagas
sage
sagely
sager
sages
sagest
sagged
saggier
sagging
saggy
sago
sags
saguaro
sahib
sahibs
said
sail
sailed
sailing
sailor
sailors
sails
saint
sainted
saintly
saints
saith
sake
salaam
salaams
salable
salad
salads
salami
salamis
salary
sale
sales
salient
saline
salines
saliva
sallied
sallies
sallow
sally
salmon
salmons
salon
salons
saloon
saloons
salsa
salsas
salt
saltbox
salted
salter
saltest
saltier
saltine
salting
salts
salty
salute
saluted
salutes
salvage
salve
salved
salver
salvers
salves
salving
salvo
salvos
samba
sambaed
sambas
same
sames
samey
samosa
samosas
samovar
sampan
sampans
sample
sampled
sampler
samples
samurai
sanctum
sand
sandal
sandals
sandbag
sandbar
sandbox
sanded
sander
sanders
sandhog
sandier
sanding
sandlot
sandman
sandmen
sandpit
sands
sandy
sane
sanely
saner
sanest
sang
sangria
sangs
sanity
sank
sans
sap
sapiens
sapient
sapless
sapling
sapped
sapper
sappers
sappier
sapping
sappy
saps
sapwood
saran
sarcasm
sarcoma
sardine
sarge
sarges
sari
saris
sarky
sarnie
sarnies
sarong
sarongs
sash
sashay
sashays
sashes
sass
sassed
sasses
sassier
sassing
sassy
sat
satanic
satay
satchel
sate
sated
sateen
sates
satiate
satiety
satin
sating
satiny
satire
satires
satiric
satisfy
satori
satrap
satraps
satsuma
satyr
satyric
satyrs
sauce
sauced
saucer
saucers
sauces
saucier
saucily
saucing
saucy
sauna
saunaed
saunas
saunter
saurian
sausage
saute
sauteed
sautes
savable
savage
savaged
savager
savages
savanna
savant
savants
save
saved
saver
savers
saves
saving
savings
savior
saviors
savor
savored
savors
savory
savoy
savoys
savvied
savvier
savvies
savvy
saw
sawbuck
sawdust
sawed
sawfly
sawing
sawmill
saws
sawyer
sawyers
sax
saxes
say
saying
sayings
says
scab
scabbed
scabby
scabies
scabs
scad
scads
scag
scagged
scags
scalar
scalars
scald
scalded
scalds
scale
scaled
scalene
scales
scalier
scaling
scallop
scalp
scalped
scalpel
scalper
scalps
scaly
scam
scammed
scammer
scamp
scamper
scampi
scamps
scams
scan
scandal
scanned
scanner
scans
scant
scanted
scanter
scantly
scants
scanty
scapula
scar
scarab
scarabs
scarce
scarcer
scare
scared
scares
scarf
scarfed
scarfs
scarier
scarify
scarily
scaring
scarlet
scarp
scarped
scarper
scarps
scarred
scars
scarves
scary
scat
scats
scatted
scatter
scatty
scene
scenery
scenes
scenic
scent
scented
scents
scepter
schema
scheme
schemed
schemer
schemes
scherzo
schism
schisms
schist
schizo
schizos
schlep
schleps
schlock
schmo
schmoes
schmuck
schnook
schnoz
scholar
school
schools
schuss
schwa
schwas
sciatic
science
scion
scions
scissor
scoff
scoffed
scoffer
scoffs
scold
scolded
scolds
sconce
sconces
scone
scones
scoop
scooped
scoops
scoot
scooted
scooter
scoots
scope
scoped
scopes
scoping
scorch
score
scored
scorer
scorers
scores
scoring
scorn
scorned
scorner
scorns
scotch
scotchs
scour
scoured
scourer
scourge
scours
scout
scouted
scouter
scouts
scow
scowl
scowled
scowls
scows
scrag
scraggy
scrags
scram
scrams
scrap
scrape
scraped
scraper
scrapes
scrapie
scrappy
scraps
scratch
scrawl
scrawls
scrawly
scrawny
scream
screams
scree
screech
screed
screeds
screen
screens
screes
screw
screwed
screws
screwy
scribal
scribe
scribes
scrim
scrimp
scrimps
scrims
scrip
scrips
script
scripts
scrod
scrog
scrogs
scroll
scrolls
scrooge
scrota
scrotal
scrotum
scrub
scrubby
scrubs
scruff
scruffs
scruffy
scrum
scrump
scrumps
scrumpy
scrums
scrunch
scruple
scuba
scubaed
scubas
scud
scudded
scuds
scuff
scuffed
scuffle
scuffs
scull
sculled
sculler
sculls
sculpt
sculpts
scum
scumbag
scummed
scummy
scums
scupper
scurf
scurfy
scurry
scurvy
scuttle
scuzzy
scythe
scythed
scythes
sea
seabed
seabeds
seabird
seafood
seagull
seal
sealant
sealed
sealer
sealers
sealing
seals
seam
seaman
seamed
seamen
seamier
seaming
seams
seamy
seance
seances
seaport
sear
search
seared
searing
sears
seas
seasick
seaside
season
seasons
seat
seated
seating
seats
seawall
seaward
seaway
seaways
seaweed
sebum
sec
secant
secants
secede
seceded
secedes
seclude
second
seconds
secrecy
secret
secrete
secrets
secs
sect
sectary
section
sector
sectors
sects
secular
secure
secured
securer
secures
sedan
sedans
sedate
sedated
sedater
sedates
sedge
sedgy
seduce
seduced
seducer
seduces
see
seed
seedbed
seeded
seeder
seeders
seedier
seeding
seedpod
seeds
seedy
seeing
seeings
seek
seeker
seekers
seeking
seeks
seem
seemed
seeming
seemly
seems
seen
seep
seepage
seeped
seeping
seeps
seer
seers
sees
seesaw
seesaws
seethe
seethed
seethes
segment
segue
segued
segues
seguing
seine
seined
seiner
seiners
seines
seining
seismic
seize
seized
seizes
seizing
seizure
seldom
select
selects
self
selfie
selfies
selfish
sell
seller
sellers
selling
selloff
sellout
sells
seltzer
selvage
selves
semen
semi
seminal
seminar
semipro
semis
sen
senate
senates
senator
send
sender
senders
sending
sendoff
sends
senile
senior
seniors
senna
senor
senora
senoras
senors
sens
sense
sensed
senses
sensing
sensor
sensors
sensory
sensual
sent
sentry
sepal
sepals
sepia
sepsis
septa
septet
septets
septic
septum
sequel
sequels
sequin
sequins
sequoia
serape
serapes
seraph
seraphs
sere
serene
serener
serer
serest
serf
serfdom
serfs
serge
serial
serials
series
serif
serifs
serious
sermon
sermons
serous
serpent
serrate
serried
serum
serums
servant
serve
served
server
servers
servery
serves
service
servile
serving
servo
servos
sesame
sesames
session
set
setback
sets
sett
settee
settees
setter
setters
setting
settle
settled
settler
settles
setts
setup
setups
seven
sevens
seventh
seventy
sever
several
severe
severed
severer
severs
sew
sewage
sewed
sewer
sewers
sewing
sewn
sews
sex
sexed
sexes
sexier
sexiest
sexily
sexing
sexism
sexist
sexists
sexless
sexpot
sexpots
sextant
sextet
sextets
sexting
sexton
sextons
sexual
sexy
shabby
shack
shacked
shackle
shacks
shad
shade
shaded
shades
shadier
shadily
shading
shadow
shadows
shadowy
shads
shady
shaft
shafted
shafts
shag
shagged
shaggy
shags
shah
shahs
shake
shaken
shaker
shakers
shakes
shakeup
shakier
shakily
shaking
shaky
shale
shall
shallot
shallow
shalom
shalt
sham
shaman
shamans
shamble
shame
shamed
shames
shaming
shammed
shampoo
shams
shandy
shank
shanks
shanty
shape
shaped
shapely
shapes
shaping
shard
shards
share
shared
sharer
sharers
shares
sharia
shariah
sharing
shark
sharked
sharks
sharp
sharped
sharpen
sharper
sharpie
sharply
sharps
shatter
shave
shaved
shaven
shaver
shavers
shaves
shaving
shawl
shawls
shay
shays
she
sheaf
shear
sheared
shearer
shears
sheath
sheathe
sheaths
sheave
sheaved
sheaves
shebang
shebeen
shed
sheds
sheen
sheeny
sheep
sheer
sheered
sheerer
sheers
sheet
sheets
sheikh
sheikhs
sheila
sheilas
shekel
shekels
shelf
shell
shellac
shelled
sheller
shells
shelter
shelve
shelved
shelves
sherbet
sheriff
sherry
shes
shew
shewed
shewing
shewn
shews
shh
shiatsu
shied
shield
shields
shier
shies
shiest
shift
shifted
shifts
shifty
shill
shilled
shills
shim
shimmed
shimmer
shimmy
shims
shin
shindig
shine
shined
shiner
shiners
shines
shingle
shinier
shining
shinned
shinny
shins
shiny
ship
shipped
shipper
ships
shire
shires
shirk
shirked
shirker
shirks
shirr
shirred
shirrs
shirt
shirted
shirts
shirty
shiv
shiver
shivers
shivery
shivs
shoal
shoaled
shoals
shoat
shoats
shock
shocked
shocker
shocks
shod
shoddy
shoe
shoeing
shoes
shogun
shoguns
shone
shoo
shooed
shooing
shook
shoos
shoot
shooter
shoots
shop
shoppe
shopped
shopper
shoppes
shops
shore
shored
shores
shoring
short
shorted
shorten
shorter
shortly
shorts
shorty
shot
shotgun
shots
should
shout
shouted
shouter
shouts
shove
shoved
shovel
shovels
shoves
shoving
show
showbiz
showed
shower
showers
showery
showier
showily
showing
showman
showmen
shown
showoff
shows
showy
shrank
shred
shreds
shrew
shrewd
shrews
shriek
shrieks
shrift
shrike
shrikes
shrill
shrills
shrilly
shrimp
shrimps
shrine
shrines
shrink
shrinks
shrive
shrived
shrivel
shriven
shrives
shroud
shrouds
shrub
shrubby
shrubs
shrug
shrugs
shrunk
shtick
shticks
shuck
shucked
shucks
shudder
shuffle
shun
shunned
shuns
shunt
shunted
shunts
shush
shushed
shushes
shut
shuteye
shutoff
shutout
shuts
shutter
shuttle
shy
shyer
shyest
shying
shyly
shyness
shyster
sibling
sibyl
sibyls
sic
sicced
siccing
sick
sickbay
sickbed
sicked
sicken
sickens
sicker
sickest
sickie
sickies
sicking
sickish
sickle
sickles
sickly
sicko
sickos
sickout
sicks
sics
side
sidearm
sidebar
sidecar
sided
sideman
sidemen
sides
siding
sidings
sidle
sidled
sidles
sidling
siege
sieges
sienna
sierra
sierras
siesta
siestas
sieve
sieved
sieves
sieving
sift
sifted
sifter
sifters
sifting
sifts
sigh
sighed
sighing
sighs
sight
sighted
sightly
sights
sigma
sigmas
sign
signage
signal
signals
signed
signer
signers
signet
signets
signify
signing
signor
signora
signore
signori
signors
signs
silage
silence
silent
silents
silica
silicon
silk
silken
silkier
silkily
silks
silky
sill
sillier
sillies
sills
silly
silo
silos
silt
silted
siltier
silting
silts
silty
silver
silvers
silvery
sim
simian
simians
similar
simile
similes
simmer
simmers
simony
simper
simpers
simple
simpler
simplex
simply
sims
sin
since
sincere
sine
sines
sinew
sinews
sinewy
sinful
sing
singe
singed
singer
singers
singes
singing
single
singled
singles
singlet
singly
sings
sink
sinker
sinkers
sinking
sinks
sinless
sinned
sinner
sinners
sinning
sins
sinuous
sinus
sinuses
sip
siphon
siphons
sipped
sipper
sippers
sipping
sips
sir
sire
sired
siren
sirens
sires
siring
sirloin
sirocco
sirrah
sirree
sirs
sis
sisal
sises
sissier
sissies
sissy
sister
sisters
sit
sitar
sitars
sitcom
sitcoms
site
sited
sites
siting
sits
sitter
sitters
sitting
situate
six
sixes
sixfold
sixteen
sixth
sixths
sixties
sixty
sizable
size
sized
sizer
sizes
sizing
sizzle
sizzled
sizzler
sizzles
ska
skate
skated
skater
skaters
skates
skating
skeet
skeeter
skein
skeins
skeptic
sketch
sketchy
skew
skewed
skewer
skewers
skewing
skews
ski
skibob
skibobs
skid
skidded
skidpan
skids
skied
skier
skiers
skies
skiff
skiffle
skiffs
skiing
skill
skilled
skillet
skills
skim
skimmed
skimmer
skimp
skimped
skimps
skimpy
skims
skin
skinful
skinned
skinny
skins
skint
skip
skipped
skipper
skips
skirt
skirted
skirts
skis
skit
skits
skitter
skittle
skive
skived
skiver
skivers
skives
skiving
skivvy
skoal
skoals
skua
skuas
skulk
skulked
skulker
skulks
skull
skulls
skunk
skunked
skunks
sky
skycap
skycaps
skydive
skying
skyjack
skylark
skyline
skyward
slab
slabbed
slabs
slack
slacked
slacken
slacker
slackly
slacks
slag
slagged
slags
slain
slake
slaked
slakes
slaking
slalom
slaloms
slam
slammed
slammer
slams
slander
slang
slangy
slant
slanted
slants
slap
slapped
slapper
slaps
slash
slashed
slasher
slashes
slat
slate
slated
slates
slather
slating
slats
slatted
slave
slaved
slaver
slavers
slavery
slaves
slaving
slavish
slaw
slay
slayed
slayer
slayers
slaying
slays
sleaze
sleazes
sleazy
sled
sledded
sledder
sledge
sledged
sledges
sleds
sleek
sleeked
sleeker
sleekly
sleeks
sleep
sleeper
sleeps
sleepy
sleet
sleeted
sleets
sleety
sleeve
sleeved
sleeves
sleigh
sleighs
sleight
slender
slept
sleuth
sleuths
slew
slewed
slewing
slews
slice
sliced
slicer
slicers
slices
slicing
slick
slicked
slicker
slickly
slicks
slid
slide
slider
sliders
slides
sliding
slier
sliest
slight
slights
slim
slime
slimier
slimmed
slimmer
slims
slimy
sling
slings
slink
slinks
slinky
slip
slipped
slipper
slippy
slips
slipway
slit
slither
slits
slitter
sliver
slivers
slob
slobbed
slobber
slobs
sloe
sloes
slog
slogan
slogans
slogged
slogs
sloop
sloops
slop
slope
sloped
slopes
sloping
slopped
sloppy
slops
slosh
sloshed
sloshes
slot
sloth
sloths
slots
slotted
slouch
slouchy
slough
sloughs
sloven
slovens
slow
slowed
slower
slowest
slowing
slowly
slows
sludge
sludgy
slue
slued
slues
slug
slugged
slugger
slugs
sluice
sluiced
sluices
sluing
slum
slumber
slumdog
slummed
slummer
slummy
slump
slumped
slumps
slums
slung
slunk
slur
slurp
slurped
slurps
slurred
slurry
slurs
slush
slushy
sly
slyly
slyness
smack
smacked
smacker
smacks
small
smaller
smalls
smarmy
smart
smarted
smarten
smarter
smartly
smarts
smarty
smash
smashed
smasher
smashes
smashup
smear
smeared
smears
smeary
smell
smelled
smells
smelly
smelt
smelted
smelter
smelts
smidgen
smilax
smile
smiled
smiles
smiley
smileys
smiling
smirch
smirk
smirked
smirks
smite
smites
smith
smiths
smithy
smiting
smitten
smock
smocked
smocks
smog
smoggy
smogs
smoke
smoked
smoker
smokers
smokes
smokey
smokier
smoking
smoky
smolder
smooch
smoochy
smooth
smooths
smote
smother
smudge
smudged
smudges
smudgy
smug
smugger
smuggle
smugly
smurf
smurfs
smut
smuts
smutty
snack
snacked
snacks
snaffle
snafu
snafus
snag
snagged
snags
snail
snailed
snails
snake
snaked
snakes
snakier
snaking
snaky
snap
snapped
snapper
snappy
snaps
snare
snared
snares
snarf
snarfed
snarfs
snaring
snark
snarks
snarky
snarl
snarled
snarls
snarly
snatch
snazzy
sneak
sneaked
sneaker
sneaks
sneaky
sneer
sneered
sneers
sneeze
sneezed
sneezes
snick
snicked
snicker
snicks
snide
snidely
snider
snidest
sniff
sniffed
sniffer
sniffle
sniffs
sniffy
snifter
snip
snipe
sniped
sniper
snipers
snipes
sniping
snipped
snippet
snippy
snips
snit
snitch
snits
snivel
snivels
snob
snobby
snobs
snog
snogged
snogs
snood
snoods
snooker
snoop
snooped
snooper
snoops
snoopy
snoot
snoots
snooty
snooze
snoozed
snoozes
snore
snored
snorer
snorers
snores
snoring
snorkel
snort
snorted
snorter
snorts
snot
snots
snotty
snout
snouts
snow
snowed
snowier
snowing
snowman
snowmen
snows
snowy
snub
snubbed
snubs
snuff
snuffed
snuffer
snuffle
snuffly
snuffs
snug
snugged
snugger
snuggle
snugly
snugs
soak
soaked
soaking
soaks
soap
soapbox
soaped
soapier
soaping
soaps
soapy
soar
soared
soaring
soars
sob
sobbed
sobbing
sober
sobered
soberer
soberly
sobers
sobs
soc
soccer
social
socials
society
sock
socked
socket
sockets
sockeye
socking
socks
sod
soda
sodas
sodded
sodden
sodding
sodium
sodomy
sods
soever
sofa
sofas
soft
soften
softens
softer
softest
softies
softly
softy
soggier
soggily
soggy
soigne
soignee
soil
soiled
soiling
soils
soiree
soirees
sojourn
sol
solace
solaced
solaces
solar
solaria
sold
solder
solders
soldier
sole
soled
solely
solemn
soles
solicit
solid
solider
solidi
solidly
solids
solidus
soling
solo
soloed
soloing
soloist
solos
sols
soluble
solute
solutes
solve
solved
solvent
solver
solvers
solves
solving
somatic
somber
some
someday
somehow
someone
someway
son
sonar
sonars
sonata
sonatas
song
songs
sonic
sonnet
sonnets
sonnies
sonny
sons
soon
sooner
soonest
soot
sooth
soothe
soothed
soother
soothes
sootier
sooty
sop
sophism
sophist
sopped
soppier
sopping
soppy
soprano
sops
sorbet
sorbets
sorcery
sordid
sore
sorely
sorer
sores
sorest
sorghum
sorrel
sorrels
sorrier
sorrily
sorrow
sorrows
sorry
sort
sorta
sorted
sorter
sorters
sortie
sortied
sorties
sorting
sorts
sot
sots
sottish
sou
souffle
sough
soughed
soughs
sought
souk
souks
soul
soulful
souls
sound
sounded
sounder
soundly
sounds
soup
soupcon
souped
soupier
souping
soups
soupy
sour
source
sourced
sources
soured
sourer
sourest
souring
sourish
sourly
sours
sous
souse
soused
souses
sousing
south
soviet
soviets
sow
sowed
sower
sowers
sowing
sown
sows
soy
soybean
sozzled
spa
space
spaced
spacer
spacers
spaces
spacey
spacial
spacier
spacing
spade
spaded
spades
spading
spadix
spake
spam
spammed
spammer
spams
span
spandex
spangle
spangly
spaniel
spank
spanked
spanks
spanned
spanner
spans
spar
spare
spared
sparely
sparer
spares
sparest
sparing
spark
sparked
sparkle
sparkly
sparks
sparky
sparred
sparrow
spars
sparse
sparser
spartan
spas
spasm
spasms
spat
spate
spates
spathe
spathes
spatial
spats
spatted
spatter
spatula
spavin
spawn
spawned
spawns
spay
spayed
spaying
spays
speak
speaker
speaks
spear
speared
spears
spec
special
specie
species
specif
specify
speck
specked
speckle
specks
specs
specter
spectra
sped
speech
speed
speeder
speeds
speedup
speedy
spell
spelled
speller
spells
spend
spender
spends
spent
sperm
sperms
spew
spewed
spewer
spewers
spewing
spews
sphere
spheres
sphinx
spice
spiced
spices
spicier
spicily
spicing
spicule
spicy
spider
spiders
spidery
spied
spiel
spieled
spiels
spies
spiff
spiffed
spiffs
spiffy
spigot
spigots
spike
spiked
spikes
spikier
spiking
spiky
spill
spilled
spills
spin
spinach
spinal
spinals
spindle
spindly
spine
spines
spinet
spinets
spinier
spinner
spinney
spins
spiny
spiral
spirals
spire
spirea
spireas
spires
spirit
spirits
spiry
spit
spite
spited
spites
spiting
spits
spitted
spittle
spiv
spivs
splash
splashy
splat
splats
splay
splayed
splays
spleen
spleens
splice
spliced
splicer
splices
spliff
spliffs
spline
splines
splint
splints
split
splits
splodge
splosh
splotch
splurge
spoil
spoiled
spoiler
spoils
spoke
spoken
spokes
sponge
sponged
sponger
sponges
spongy
sponsor
spoof
spoofed
spoofs
spook
spooked
spooks
spooky
spool
spooled
spools
spoon
spooned
spoons
spoor
spoored
spoors
spore
spored
spores
sporing
sporran
sport
sported
sports
sporty
spot
spotlit
spots
spotted
spotter
spotty
spousal
spouse
spouses
spout
spouted
spouts
sprain
sprains
sprang
sprat
sprats
sprawl
sprawls
spray
sprayed
sprayer
sprays
spread
spreads
spree
spreed
sprees
sprier
spriest
sprig
sprigs
spring
springs
springy
sprint
sprints
sprite
sprites
spritz
sprog
sprogs
sprout
sprouts
spruce
spruced
sprucer
spruces
sprung
spry
spryly
spud
spuds
spume
spumed
spumes
spuming
spumoni
spumy
spun
spunk
spunks
spunky
spur
spurge
spurn
spurned
spurns
spurred
spurs
spurt
spurted
spurts
sputa
sputnik
sputter
sputum
spy
spying
spyware
squab
squabs
squad
squads
squalid
squall
squalls
squally
squalor
square
squared
squarer
squares
squash
squashy
squat
squats
squawk
squawks
squeak
squeaks
squeaky
squeal
squeals
squeeze
squelch
squib
squibs
squid
squidgy
squids
squiffy
squint
squints
squire
squired
squires
squirm
squirms
squirmy
squirt
squirts
squish
squishy
stab
stabbed
stabber
stable
stabled
stabler
stables
stably
stabs
stack
stacked
stacks
stadium
staff
staffed
staffer
staffs
stag
stage
staged
stages
stagger
stagier
staging
stags
stagy
staid
staider
staidly
stain
stained
stains
stair
stairs
stake
staked
stakes
staking
stale
staled
staler
stales
stalest
staling
stalk
stalked
stalker
stalks
stall
stalled
stalls
stamen
stamens
stamina
stammer
stamp
stamped
stamper
stamps
stance
stances
stanch
stand
standby
standee
stander
stands
stank
stanza
stanzas
staph
staple
stapled
stapler
staples
star
starch
starchy
stardom
stare
stared
starer
starers
stares
staring
stark
starker
starkly
starlet
starlit
starred
starry
stars
start
started
starter
startle
starts
startup
starve
starved
starves
stash
stashed
stashes
stasis
stat
state
stated
stately
stater
states
static
statics
stating
station
stats
statue
statues
stature
status
statute
staunch
stave
staved
staves
staving
stay
stayed
stayer
stayers
staying
stays
stdio
stead
steads
steady
steak
steaks
steal
steals
stealth
steam
steamed
steamer
steams
steamy
steed
steeds
steel
steeled
steels
steely
steep
steeped
steepen
steeper
steeple
steeply
steeps
steer
steered
steers
stein
steins
stellar
stem
stemmed
stems
stench
stencil
steno
stenos
step
stepdad
stepmom
steppe
stepped
stepper
steppes
steps
stepson
stereo
stereos
sterile
stern
sterner
sternly
sterns
sternum
steroid
stet
stets
stetson
stetted
stew
steward
stewed
stewing
stews
stick
sticker
sticks
stickup
sticky
sties
stiff
stiffed
stiffen
stiffer
stiffly
stiffs
stifle
stifled
stifles
stigma
stigmas
stile
stiles
still
stilled
stiller
stills
stilt
stilted
stilts
stimuli
sting
stinger
stings
stingy
stink
stinker
stinks
stinky
stint
stinted
stints
stipend
stipple
stir
stirred
stirrer
stirrup
stirs
stitch
stoat
stoats
stock
stocked
stocks
stocky
stodge
stodgy
stogie
stogies
stoic
stoical
stoics
stoke
stoked
stoker
stokers
stokes
stoking
stole
stolen
stoles
stolid
stolon
stolons
stomach
stomp
stomped
stomps
stone
stoned
stoner
stoners
stones
stonier
stonily
stoning
stony
stood
stooge
stooges
stool
stools
stoop
stooped
stoops
stop
stopgap
stopped
stopper
stopple
stops
storage
store
stored
stores
storied
stories
storing
stork
storks
storm
stormed
storms
stormy
story
stoup
stoups
stout
stouter
stoutly
stouts
stove
stoves
stow
stowage
stowed
stowing
stows
strafe
strafed
strafes
strain
strains
strait
straits
strand
strands
strange
strap
straps
strata
strati
stratum
stratus
straw
strawed
straws
stray
strayed
strays
streak
streaks
streaky
stream
streams
street
streets
strep
stress
stretch
strew
strewed
strewn
strews
strewth
stria
striae
strict
stride
strides
strife
strike
striker
strikes
string
strings
stringy
strip
stripe
striped
stripes
stripey
strips
stripy
strive
striven
strives
strobe
strobes
strode
stroke
stroked
strokes
stroll
strolls
strong
strop
strophe
stroppy
strops
strove
struck
strudel
strum
strums
strung
strut
struts
stub
stubbed
stubble
stubbly
stubby
stubs
stucco
stuck
stud
studded
student
studied
studies
studio
studios
studly
studs
study
stuff
stuffed
stuffs
stuffy
stumble
stump
stumped
stumps
stumpy
stun
stung
stunk
stunned
stunner
stuns
stunt
stunted
stunts
stupefy
stupid
stupids
stupor
stupors
sturdy
stutter
sty
style
styled
styles
styli
styling
stylish
stylist
stylize
stylus
stymie
stymied
stymies
styptic
suasion
suave
suavely
suaver
suavest
suavity
sub
subaqua
subarea
subbed
subbing
subdue
subdued
subdues
subhead
subject
subjoin
sublet
sublets
sublime
submit
submits
suborn
suborns
subplot
subs
subset
subsets
subside
subsidy
subsist
subsoil
subsume
subteen
subtend
subtext
subtle
subtler
subtly
suburb
suburbs
subvert
subway
subways
subzero
succeed
success
succor
succors
succubi
succumb
such
suck
sucked
sucker
suckers
sucking
suckle
suckled
suckles
sucks
sucrose
suction
sudden
suds
sudsier
sudsy
sue
sued
suede
sues
suet
suety
suffer
suffers
suffice
suffix
suffuse
sugar
sugared
sugars
sugary
suggest
suicide
suing
suit
suite
suited
suites
suiting
suitor
suitors
suits
sulfa
sulfate
sulfide
sulfur
sulfurs
sulk
sulked
sulkier
sulkies
sulkily
sulking
sulks
sulky
sullen
sullied
sullies
sully
sultan
sultana
sultans
sultry
sum
sumac
summary
summat
summed
summer
summers
summery
summing
summit
summits
summon
summons
sumo
sump
sumps
sums
sun
sunbath
sunbeam
sunbed
sunbeds
sunbelt
sunburn
sundae
sundaes
sundeck
sunder
sunders
sundial
sundown
sundry
sunfish
sung
sunhat
sunhats
sunk
sunken
sunlamp
sunless
sunlit
sunned
sunnier
sunning
sunny
sunrise
sunroof
suns
sunset
sunsets
sunspot
suntan
suntans
suntrap
sunup
sup
super
superb
supers
supine
supped
supper
suppers
supping
suppl
supple
suppler
supply
support
suppose
supra
supreme
supremo
sups
sure
surely
surer
surest
surety
surf
surface
surfed
surfeit
surfer
surfers
surfing
surfs
surge
surged
surgeon
surgery
surges
surging
surlier
surly
surmise
surname
surpass
surplus
surreal
surrey
surreys
surtax
survey
surveys
survive
sushi
suspect
suspend
suss
sussed
susses
sussing
sustain
sutler
sutlers
suttee
suture
sutured
sutures
svelte
svelter
swab
swabbed
swabs
swaddle
swag
swagged
swagger
swags
swain
swains
swallow
swam
swami
swamis
swamp
swamped
swamps
swampy
swan
swank
swanked
swanker
swanks
swanky
swanned
swans
swap
swapped
swaps
sward
swards
swarm
swarmed
swarms
swarthy
swash
swashed
swashes
swat
swatch
swath
swathe
swathed
swathes
swaths
swats
swatted
swatter
sway
swayed
swaying
sways
swear
swearer
swears
sweat
sweated
sweater
sweats
sweaty
swede
swedes
sweep
sweeper
sweeps
sweet
sweeten
sweeter
sweetie
sweetly
sweets
swell
swelled
sweller
swells
swelter
swept
swerve
swerved
swerves
swift
swifter
swiftly
swifts
swig
swigged
swigs
swill
swilled
swills
swim
swimmer
swims
swindle
swine
swines
swing
swinger
swings
swinish
swipe
swiped
swipes
swiping
swirl
swirled
swirls
swirly
swish
swished
swisher
swishes
switch
swivel
swivels
swiz
swizz
swizzle
swollen
swoon
swooned
swoons
swoop
swooped
swoops
swoosh
sword
swords
swore
sworn
swot
swots
swotted
swum
swung
sylph
sylphic
sylphs
sylvan
symbol
symbols
symptom
synapse
sync
synced
syncing
syncope
syncs
synergy
synfuel
synod
synods
synonym
syntax
synth
synths
syringe
syrup
syrups
syrupy
sysop
sysops
system
systems
systole
tab
tabbed
tabbies
tabbing
tabby
tabla
tablas
table
tableau
tabled
tables
tablet
tablets
tabling
tabloid
taboo
tabooed
taboos
tabor
tabors
tabs
tabular
tacit
tacitly
tack
tacked
tacker
tackers
tackier
tacking
tackle
tackled
tackler
tackles
tacks
tacky
taco
tacos
tact
tactful
tactic
tactics
tactile
tad
tadpole
tads
taffeta
taffies
taffy
tag
tagged
tagger
taggers
tagging
tags
taiga
taigas
tail
tailed
tailing
tailor
tailors
tails
taint
tainted
taints
take
taken
takeoff
takeout
taker
takers
takes
taking
takings
talc
talcum
tale
talent
talents
tales
tali
talk
talked
talker
talkers
talkie
talkier
talkies
talking
talks
talky
tall
tallboy
taller
tallest
tallied
tallier
tallies
tallish
tallow
tallowy
tally
tallyho
talon
talons
talus
taluses
tam
tamable
tamale
tamales
tame
tamed
tamely
tamer
tamers
tames
tamest
taming
tamp
tamped
tamper
tampers
tamping
tampon
tampons
tamps
tams
tan
tanager
tanbark
tandem
tandems
tang
tangelo
tangent
tangier
tangle
tangled
tangles
tango
tangoed
tangos
tangs
tangy
tank
tankard
tanked
tanker
tankers
tankful
tanking
tanks
tanned
tanner
tanners
tannery
tannest
tannin
tanning
tans
tansy
tantra
tantrum
tap
tapas
tape
taped
taper
tapered
tapers
tapes
taping
tapioca
tapir
tapirs
tapped
tapper
tappers
tappet
tappets
tapping
taproom
taproot
taps
tar
tarball
tardier
tardily
tardy
tare
tared
tares
target
targets
tariff
tariffs
taring
tarmac
tarmacs
tarn
tarnish
tarns
taro
taros
tarot
tarots
tarp
tarpon
tarpons
tarps
tarred
tarried
tarrier
tarries
tarring
tarry
tars
tarsal
tarsals
tarsi
tarsus
tart
tartan
tartans
tartar
tartars
tarted
tarter
tartest
tarting
tartly
tarts
tarty
taser
tasered
tasers
task
tasked
tasking
tasks
tassel
tassels
taste
tasted
taster
tasters
tastes
tastier
tastily
tasting
tasty
tat
tatami
tatamis
tater
taters
tats
tatted
tatter
tatters
tattie
tattier
tatties
tatting
tattle
tattled
tattler
tattles
tattoo
tattoos
tatty
tau
taught
taunt
taunted
taunter
taunts
taupe
taus
taut
tauten
tautens
tauter
tautest
tautly
tavern
taverns
tawdry
tawnier
tawny
tax
taxable
taxed
taxer
taxers
taxes
taxi
taxicab
taxied
taxiing
taxing
taxis
taxiway
taxman
taxmen
tea
teabag
teabags
teacake
teach
teacher
teaches
teacup
teacups
teak
teaks
teal
teals
team
teamed
teaming
teams
teapot
teapots
tear
teared
tearful
teargas
tearier
tearing
tearoom
tears
teary
teas
tease
teased
teasel
teasels
teaser
teasers
teases
teasing
teat
teatime
teats
tech
techie
techies
techno
techs
ted
teddies
teddy
tedious
tedium
teds
tee
teed
teeing
teem
teemed
teeming
teems
teen
teenage
teenier
teens
teeny
tees
teeter
teeters
teeth
teethe
teethed
teethes
tektite
telex
telexed
telexes
tell
teller
tellers
tellies
telling
tells
telly
telnet
temblor
temp
temped
temper
tempera
tempers
tempest
temping
temple
temples
tempo
tempos
temps
tempt
tempted
tempter
tempts
tempura
ten
tenable
tenably
tenancy
tenant
tenants
tench
tend
tended
tender
tenders
tending
tendon
tendons
tendril
tends
tenet
tenets
tenfold
tenner
tenners
tennis
tenon
tenoned
tenons
tenor
tenors
tenpin
tenpins
tens
tense
tensed
tensely
tenser
tenses
tensest
tensile
tensing
tension
tensity
tensor
tensors
tent
tented
tenth
tenthly
tenths
tenting
tents
tenuity
tenuous
tenure
tenured
tenures
tepee
tepees
tepid
tepidly
tequila
terabit
terbium
term
termed
terming
termini
termite
termly
terms
tern
ternary
terns
terrace
terrain
terrier
terrify
terrine
terror
terrors
terry
terse
tersely
terser
tersest
test
testate
tested
tester
testers
testes
testier
testify
testily
testing
testis
tests
testy
tetanus
tetchy
tether
tethers
tetra
tetras
text
texted
textile
texting
texts
textual
texture
thalami
than
thane
thanes
thank
thanked
thanks
that
thatch
thaw
thawed
thawing
thaws
the
theater
thee
thees
theft
thefts
their
theirs
theism
theist
theists
them
theme
themed
themes
then
thence
theorem
theory
therapy
there
thereat
thereby
therein
thereof
thereon
thereto
therm
thermal
thermos
therms
these
theses
thesis
theta
thetas
thew
thews
they
thick
thicken
thicker
thicket
thickly
thicko
thickos
thief
thieve
thieved
thieves
thigh
thighs
thimble
thin
thine
thing
things
thingy
think
thinker
thinks
thinly
thinned
thinner
thins
third
thirdly
thirds
thirst
thirsts
thirsty
thirty
this
thistle
thither
tho
thole
tholes
thong
thongs
thorax
thorium
thorn
thorns
thorny
those
thou
though
thought
thous
thrall
thralls
thrash
thread
threads
thready
threat
threats
three
threes
thresh
threw
thrice
thrift
thrifts
thrifty
thrill
thrills
thrive
thrived
thrives
throat
throats
throaty
throb
throbs
throe
throes
thrombi
throne
thrones
throng
throngs
through
throw
thrower
thrown
throws
thru
thrum
thrums
thrush
thrust
thrusts
thruway
thud
thudded
thuds
thug
thugs
thulium
thumb
thumbed
thumbs
thump
thumped
thumps
thunder
thunk
thunks
thus
thwack
thwacks
thwart
thwarts
thy
thyme
thymine
thymus
thyroid
thyself
tiara
tiaras
tibia
tibiae
tibial
tic
tick
ticked
ticker
tickers
ticket
tickets
ticking
tickle
tickled
tickler
tickles
ticks
tics
tidal
tidally
tidbit
tidbits
tiddler
tiddly
tide
tided
tides
tideway
tidied
tidier
tidies
tidiest
tidily
tiding
tidings
tidy
tidying
tie
tieback
tied
tiepin
tiepins
tier
tiered
tiers
ties
tiff
tiffed
tiffing
tiffs
tiger
tigers
tight
tighten
tighter
tightly
tights
tigress
til
tilde
tildes
tile
tiled
tiler
tilers
tiles
tiling
till
tillage
tilled
tiller
tillers
tilling
tills
tilt
tilted
tilting
tilts
timber
timbers
timbre
timbrel
timbres
time
timed
timely
timeout
timer
timers
times
timid
timider
timidly
timing
timings
timothy
timpani
tin
tinder
tine
tines
tinfoil
ting
tinge
tinged
tinges
tinging
tingle
tingled
tingles
tingly
tings
tinier
tiniest
tinker
tinkers
tinkle
tinkled
tinkles
tinned
tinnier
tinning
tinny
tinpot
tins
tinsel
tinsels
tint
tinted
tinting
tints
tintype
tinware
tiny
tip
tipped
tipper
tippers
tippet
tippets
tippex
tipping
tipple
tippled
tippler
tipples
tips
tipsier
tipsily
tipster
tipsy
tiptoe
tiptoed
tiptoes
tiptop
tiptops
tirade
tirades
tire
tired
tireder
tiredly
tires
tiring
tissue
tissues
tit
titan
titanic
titans
titch
titches
titchy
tithe
tithed
tither
tithers
tithes
tithing
titian
title
titled
titles
titling
titlist
titmice
tits
titter
titters
tittle
tittles
titular
tizz
tizzies
tizzy
toad
toadied
toadies
toads
toady
toast
toasted
toaster
toasts
toasty
tobacco
toccata
tocsin
tocsins
today
toddies
toddle
toddled
toddler
toddles
toddy
toe
toecap
toecaps
toed
toehold
toeing
toenail
toerag
toerags
toes
toff
toffee
toffees
toffs
tofu
tog
toga
togaed
togas
togged
togging
toggle
toggled
toggles
togs
toil
toiled
toiler
toilers
toilet
toilets
toiling
toils
toke
toked
token
tokens
tokes
toking
told
tole
toll
tolled
tolling
tolls
tollway
toluene
tom
tomato
tomb
tombed
tombing
tombola
tomboy
tomboys
tombs
tomcat
tomcats
tome
tomes
toms
tomtit
tomtits
ton
tonal
tonally
tone
tonearm
toned
toner
toners
tones
tong
tonged
tonging
tongs
tongue
tongued
tongues
tonic
tonics
tonier
toniest
tonight
toning
tonnage
tonne
tonnes
tons
tonsil
tonsils
tonsure
tony
too
took
tool
toolbar
toolbox
tooled
tooling
toolkit
tools
toot
tooted
tooter
tooters
tooth
toothed
toothy
tooting
tootle
tootled
tootles
toots
tootsie
top
topaz
topazes
topcoat
topee
topees
topi
topiary
topic
topical
topics
topknot
topless
topmast
topmost
topped
topper
toppers
topping
topple
toppled
topples
tops
topsail
topside
topsoil
topspin
toque
toques
tor
torch
torched
torches
tore
torment
torn
tornado
torpedo
torpid
torpor
torque
torqued
torques
torrent
torrid
tors
torsion
torso
torsos
tort
torte
tortes
tortoni
torts
torture
torus
tosh
toss
tossed
tosser
tossers
tosses
tossing
tossup
tossups
tot
total
totaled
totally
totals
tote
toted
totem
totemic
totems
totes
toting
tots
totted
totter
totters
totting
toucan
toucans
touch
touche
touched
touches
touchy
tough
toughed
toughen
tougher
toughie
toughly
toughs
toupee
toupees
tour
toured
touring
tourism
tourist
tourney
tours
tousle
tousled
tousles
tout
touted
touting
touts
tow
toward
towards
towboat
towed
towel
toweled
towels
tower
towered
towers
towhead
towhee
towhees
towing
towline
town
townee
townees
townie
townies
towns
towpath
towrope
tows
toxemia
toxic
toxin
toxins
toy
toyboy
toyboys
toyed
toying
toys
trace
traced
tracer
tracers
tracery
traces
trachea
tracing
track
tracked
tracker
tracks
tract
tractor
tracts
trad
trade
traded
trader
traders
trades
trading
traduce
traffic
tragedy
tragic
trail
trailed
trailer
trails
train
trained
trainee
trainer
trains
traipse
trait
traitor
traits
tram
tramcar
trammed
trammel
tramp
tramped
tramper
trample
tramps
trams
tramway
trance
trances
tranche
trans
transit
transl
transom
trap
trapeze
trapped
trapper
traps
trash
trashed
trashes
trashy
trauma
traumas
travail
travel
travels
trawl
trawled
trawler
trawls
tray
trays
treacle
treacly
tread
treadle
treads
treas
treason
treat
treated
treats
treaty
treble
trebled
trebles
tree
treed
treeing
trees
treetop
trefoil
trek
trekked
trekker
treks
trellis
tremble
tremolo
tremor
tremors
trench
trend
trended
trends
trendy
tress
tresses
trestle
trews
trey
treys
triad
triads
triage
trial
trialed
trials
tribal
tribe
tribes
tribune
tribute
trice
triceps
trick
tricked
trickle
tricks
tricky
trident
tried
trier
triers
tries
trifle
trifled
trifler
trifles
trig
trigger
trike
trikes
trilby
trill
trilled
trills
trilogy
trim
trimly
trimmed
trimmer
trims
trinity
trinket
trio
trios
trip
tripe
triple
tripled
triples
triplet
triplex
triply
tripod
tripods
tripos
tripped
tripper
trips
trireme
trisect
trite
tritely
triter
tritest
tritium
triumph
trivet
trivets
trivia
trivial
trivium
trochee
trod
trodden
troika
troikas
troll
trolled
trolley
trollop
trolls
tromp
tromped
tromps
tron
trons
troop
trooped
trooper
troops
trope
tropes
trophy
tropic
tropics
tropism
trot
troth
trots
trotted
trotter
trouble
trough
troughs
trounce
troupe
trouped
trouper
troupes
trouser
trout
trouts
trove
troves
trow
trowed
trowel
trowels
trowing
trows
troy
troys
truancy
truant
truants
truce
truces
truck
trucked
trucker
truckle
trucks
trudge
trudged
trudges
true
trued
truer
trues
truest
truffle
trug
trugs
truing
truism
truisms
truly
trump
trumped
trumpet
trumps
trundle
trunk
trunks
truss
trussed
trusses
trust
trusted
trustee
trusts
trusty
truth
truths
try
trying
tryout
tryouts
tryst
trysted
trysts
tsetse
tsetses
tsunami
tub
tuba
tubal
tubas
tubbier
tubby
tube
tubed
tuber
tubers
tubes
tubful
tubfuls
tubing
tubs
tubular
tubule
tubules
tuck
tucked
tucker
tuckers
tucking
tucks
tuft
tufted
tufter
tufters
tufting
tufts
tug
tugboat
tugged
tugging
tugs
tuition
tulip
tulips
tulle
tum
tumble
tumbled
tumbler
tumbles
tumbrel
tumid
tummies
tummy
tumor
tumors
tums
tumult
tumults
tun
tuna
tunas
tundra
tundras
tune
tuned
tuneful
tuner
tuners
tunes
tuneup
tuneups
tunic
tunics
tuning
tunnel
tunnels
tunnies
tunny
tuns
tuple
tuples
tuque
tuques
turban
turbans
turbid
turbine
turbo
turbos
turbot
turbots
turd
turds
tureen
tureens
turf
turfed
turfing
turfs
turfy
turgid
turkey
turkeys
turmoil
turn
turned
turner
turners
turning
turnip
turnips
turnkey
turnoff
turnout
turns
turps
turret
turrets
turtle
turtles
tush
tushes
tusk
tusked
tusks
tussle
tussled
tussles
tussock
tut
tutor
tutored
tutors
tuts
tutted
tutti
tutting
tuttis
tutu
tutus
tux
tuxedo
tuxedos
tuxes
twaddle
twain
twang
twanged
twangs
twangy
twas
tweak
tweaked
tweaks
twee
tweed
tweeds
tweedy
tween
tweet
tweeted
tweeter
tweets
twelfth
twelve
twelves
twenty
twerk
twerked
twerks
twerp
twerps
twice
twiddle
twiddly
twig
twigged
twiggy
twigs
twilit
twill
twilled
twin
twine
twined
twiner
twiners
twines
twinge
twinged
twinges
twining
twink
twinkle
twinkly
twinks
twinned
twins
twinset
twirl
twirled
twirler
twirls
twirly
twist
twisted
twister
twists
twisty
twit
twitch
twitchy
twits
twitted
twitter
twixt
two
twofer
twofers
twofold
twos
twosome
tycoon
tycoons
tying
tyke
tykes
tympani
type
typed
types
typeset
typhoid
typhoon
typhus
typical
typify
typing
typist
typists
typo
typos
tyranny
tyrant
tyrants
tyro
tyros
udder
udders
ufology
ugh
uglier
ugliest
ugly
ukase
ukases
ukulele
ulcer
ulcers
ulna
ulnae
ulnar
ulster
ulsters
ultimo
ultra
ultras
ululate
umbel
umbels
umber
umbra
umbrage
umbras
umiak
umiaks
umlaut
umlauts
ump
umped
umping
umpire
umpired
umpires
umps
umpteen
unable
unaided
unalike
unarmed
unasked
unaware
unbaked
unbar
unbars
unbend
unbends
unbent
unbid
unbind
unbinds
unblock
unbolt
unbolts
unborn
unbosom
unbound
unbowed
uncanny
uncap
uncaps
uncased
unchain
uncial
uncivil
unclad
unclasp
uncle
unclean
unclear
uncles
uncloak
unclog
unclogs
uncoil
uncoils
uncool
uncork
uncorks
uncouth
uncover
uncross
unction
uncured
uncurl
uncurls
uncut
undated
under
undergo
undid
undies
undo
undoes
undoing
undone
undress
undue
unduly
undying
unearth
unease
uneasy
uneaten
unequal
uneven
unfair
unfazed
unfed
unfit
unfits
unfix
unfixed
unfixes
unfold
unfolds
unfrock
unfroze
unfunny
unfurl
unfurls
unglued
ungodly
unguent
unhand
unhands
unhandy
unhappy
unheard
unhinge
unhitch
unholy
unhook
unhooks
unhorse
unhurt
uni
unicorn
unified
unifies
uniform
unify
union
unions
unique
uniquer
unis
unisex
unison
unit
unitary
unite
united
unites
unities
uniting
unitize
units
unity
unjust
unkempt
unkind
unknown
unlace
unlaced
unlaces
unladen
unlatch
unlearn
unleash
unless
unlike
unlined
unlit
unload
unloads
unlock
unlocks
unloose
unloved
unlucky
unmade
unmake
unmakes
unman
unmanly
unmans
unmask
unmasks
unmeant
unmet
unmixed
unmoral
unmoved
unnamed
unnerve
unpack
unpacks
unpaid
unpaved
unpick
unpicks
unpin
unpins
unplug
unplugs
unquiet
unquote
unrated
unravel
unread
unready
unreal
unreel
unreels
unrest
unripe
unriper
unroll
unrolls
unruly
unsafe
unsafer
unsaid
unsaved
unsay
unsays
unscrew
unseal
unseals
unseat
unseats
unseen
unsent
unset
unshod
unshorn
unsnap
unsnaps
unsnarl
unsold
unsound
unspent
unstop
unstops
unstrap
unstuck
unsung
unsure
untamed
untidy
untie
untied
unties
until
unto
untold
untried
untrod
untrue
untruer
untruly
untruth
untwist
untying
unused
unusual
unveil
unveils
unwaged
unwary
unwed
unwell
unwind
unwinds
unwise
unwiser
unworn
unwound
unwoven
unwrap
unwraps
unyoke
unyoked
unyokes
unzip
unzips
upbeat
upbeats
upbraid
upchuck
update
updated
updater
updates
updraft
upend
upended
upends
upfront
upgrade
upheld
uphill
uphills
uphold
upholds
upkeep
upland
uplands
uplift
uplifts
upload
uploads
upon
upped
upper
uppers
upping
uppish
uppity
upraise
uprear
uprears
upright
upriver
uproar
uproars
uproot
uproots
ups
upscale
upset
upsets
upshot
upshots
upside
upsides
upsilon
upstage
upstart
upstate
upsurge
upswing
uptake
uptakes
uptempo
uptick
upticks
uptight
uptown
uptrend
upturn
upturns
upward
upwards
upwind
uracil
uranium
urban
urbane
urbaner
urchin
urchins
urea
uremia
uremic
ureter
ureters
urethra
urge
urged
urgency
urgent
urges
urging
uric
urinal
urinals
urinary
urinate
urine
urn
urns
urology
ursine
usable
usage
usages
use
used
useful
useless
user
users
uses
usher
ushered
ushers
using
usual
usually
usurer
usurers
usurp
usurped
usurper
usurps
usury
utensil
uteri
uterine
uterus
utility
utilize
utmost
utopia
utopias
utter
uttered
utterly
utters
uvula
uvular
uvulars
uvulas
vac
vacancy
vacant
vacate
vacated
vacates
vaccine
vacs
vacuity
vacuole
vacuous
vacuum
vacuums
vagary
vagina
vaginae
vaginal
vaginas
vagrant
vague
vaguely
vaguer
vaguest
vain
vainer
vainest
vainly
valance
vale
valence
valency
vales
valet
valeted
valets
valiant
valid
validly
valise
valises
valley
valleys
valor
valuate
value
valued
valuer
valuers
values
valuing
valve
valved
valves
valving
vamoose
vamp
vamped
vamping
vampire
vamps
van
vandal
vandals
vane
vanes
vanilla
vanish
vanity
vanned
vanning
vans
vantage
vape
vaped
vapes
vapid
vapidly
vaping
vapor
vapors
vapory
vaquero
variant
variate
varied
varies
variety
various
varlet
varlets
varmint
varnish
vars
varsity
vary
varying
vase
vases
vassal
vassals
vast
vaster
vastest
vastly
vasts
vat
vats
vatted
vatting
vault
vaulted
vaulter
vaults
vaunt
vaunted
vaunts
veal
vector
vectors
veejay
veejays
veep
veeps
veer
veered
veering
veers
veg
vegan
vegans
veges
vegged
vegges
veggie
veggies
vegging
vehicle
veil
veiled
veiling
veils
vein
veined
veining
veins
vela
velar
velars
veld
velds
vellum
velour
velours
velum
velvet
velvety
venal
venally
vend
vended
vending
vendor
vendors
vends
veneer
veneers
venial
venison
venom
venous
vent
vented
venting
ventral
vents
venture
venue
venues
veranda
verb
verbal
verbals
verbena
verbose
verbs
verdant
verdict
verdure
verge
verged
verger
vergers
verges
verging
verier
veriest
verify
verily
verity
vermin
vernal
vernier
verruca
versa
verse
versed
verses
versify
versing
version
verso
versos
versus
vert
vertex
vertigo
verve
very
vesicle
vesper
vespers
vessel
vessels
vest
vestal
vestals
vested
vestige
vesting
vestry
vests
vet
vetch
vetches
veteran
veto
vetoed
vetoes
vetoing
vets
vetted
vetting
vex
vexed
vexes
vexing
via
viable
viably
viaduct
vial
vials
viand
viands
vibe
vibes
vibrant
vibrate
vibrato
vicar
vicars
vice
viced
viceroy
vices
vicing
vicious
victim
victims
victor
victors
victory
victual
vicuna
vicunas
video
videoed
videos
vie
vied
vies
view
viewed
viewer
viewers
viewing
views
vigil
vigils
vigor
viking
vikings
vile
vilely
viler
vilest
vilify
villa
village
villain
villas
villein
villi
villus
vim
vine
vinegar
vines
vino
vinous
vintage
vintner
vinyl
vinyls
viol
viola
violas
violate
violent
violet
violets
violin
violins
violist
viols
viper
vipers
virago
viral
vireo
vireos
virgin
virgins
virgule
virile
virtual
virtue
virtues
virus
viruses
visa
visaed
visage
visages
visaing
visas
viscera
viscid
viscose
viscous
viscus
vise
vised
vises
visible
visibly
vising
vision
visions
visit
visited
visitor
visits
visor
visors
vista
vistas
visual
visuals
vita
vitae
vital
vitally
vitals
vitamin
vitiate
vitrify
vitrine
vitriol
vittles
viva
vivace
vivaria
vivas
vivid
vivider
vividly
vivify
vixen
vixens
vizier
viziers
vocab
vocable
vocal
vocalic
vocally
vocals
vodka
vodkas
vogue
vogues
voguish
voice
voiced
voices
voicing
void
voided
voiding
voids
voila
voile
volcano
vole
voles
volley
volleys
vols
volt
voltage
voltaic
volts
voluble
volubly
volume
volumes
volute
volutes
vomit
vomited
vomits
voodoo
voodoos
vortex
votary
vote
voted
voter
voters
votes
voting
votive
vouch
vouched
voucher
vouches
vow
vowed
vowel
vowels
vowing
vows
voyage
voyaged
voyager
voyages
voyeur
voyeurs
vulgar
vulpine
vulture
vulva
vulvae
vying
wabbit
wabbits
wack
wacker
wackest
wackier
wacko
wackos
wacks
wacky
wad
wadded
wadding
waddle
waddled
waddles
wade
waded
wader
waders
wades
wadge
wadges
wadi
wading
wadis
wads
wafer
wafers
waffle
waffled
waffler
waffles
waft
wafted
wafting
wafts
wag
wage
waged
wager
wagered
wagerer
wagers
wages
wagged
waggery
wagging
waggish
waggle
waggled
waggles
waging
wagon
wagoner
wagons
wags
wagtail
waif
waifs
wail
wailed
wailer
wailers
wailing
wails
wain
wains
waist
waists
wait
waited
waiter
waiters
waiting
waits
waive
waived
waiver
waivers
waives
waiving
wake
waked
wakeful
waken
wakened
wakens
wakes
waking
wakings
waldo
waldoes
waldos
wale
waled
wales
waling
walk
walked
walker
walkers
walkies
walking
walkout
walks
walkway
wall
wallaby
wallah
wallahs
walled
wallet
wallets
walleye
wallies
walling
wallop
wallops
wallow
wallows
walls
wally
walnut
walnuts
walrus
waltz
waltzed
waltzer
waltzes
wampum
wan
wand
wander
wanders
wands
wane
waned
wanes
wangle
wangled
wangler
wangles
waning
wanly
wanna
wannabe
wanner
wanness
wannest
want
wanted
wanting
wanton
wantons
wants
wapiti
wapitis
war
warble
warbled
warbler
warbles
ward
warded
warden
wardens
warder
warders
warding
wards
ware
wares
warez
warfare
warhead
warier
wariest
warily
warlike
warlock
warlord
warm
warmed
warmer
warmers
warmest
warming
warmish
warmly
warms
warmth
warn
warned
warning
warns
warp
warpath
warped
warping
warps
warrant
warred
warren
warrens
warring
warrior
wars
warship
wart
warthog
wartier
wartime
warts
warty
wary
was
wasabi
wash
washed
washer
washers
washes
washier
washing
washout
washrag
washtub
washy
wasp
waspish
wasps
wassail
wast
wastage
waste
wasted
waster
wasters
wastes
wasting
wastrel
watch
watched
watcher
watches
water
watered
waters
watery
watt
wattage
wattle
wattled
wattles
watts
wave
waved
wavelet
waver
wavered
waverer
wavers
waves
wavier
waviest
waving
wavy
wax
waxed
waxen
waxes
waxier
waxiest
waxing
waxwing
waxwork
waxy
way
waybill
waylaid
waylay
waylays
ways
wayside
wayward
wazoo
wazoos
weak
weaken
weakens
weaker
weakest
weakly
weal
weals
wealth
wealthy
wean
weaned
weaning
weans
weapon
weapons
wear
wearer
wearers
wearied
wearier
wearies
wearily
wearing
wears
weary
weasel
weasels
weather
weave
weaved
weaver
weavers
weaves
weaving
web
webbed
webbing
webcam
webcams
webcast
webfeet
webfoot
webinar
weblog
weblogs
webpage
webs
website
wed
wedded
wedder
wedding
wedge
wedged
wedges
wedgie
wedgies
wedging
wedlock
weds
wee
weed
weeded
weeder
weeders
weedier
weeding
weeds
weedy
weeing
week
weekday
weekend
weekly
weeks
ween
weened
weenie
weenier
weenies
weening
weens
weensy
weeny
weep
weeper
weepers
weepie
weepier
weepies
weeping
weeps
weepy
weer
wees
weest
weevil
weevils
weft
wefts
weigh
weighed
weighs
weight
weights
weighty
weir
weird
weirder
weirdie
weirdly
weirdo
weirdos
weirs
welcome
weld
welded
welder
welders
welding
welds
welfare
welkin
well
welled
wellie
wellies
welling
wells
welly
welsh
welshed
welsher
welshes
welt
welted
welter
welters
welting
welts
wen
wench
wenches
wend
wended
wending
wends
wens
went
wept
were
west
western
wet
wetland
wetly
wetness
wets
wetter
wetters
wettest
wetting
wetware
whack
whacked
whacker
whacks
whale
whaled
whaler
whalers
whales
whaling
wham
whammed
whammy
whams
wharf
wharves
what
whatnot
whats
whatsit
wheal
wheals
wheat
wheaten
whee
wheedle
wheel
wheeled
wheeler
wheelie
wheels
wheeze
wheezed
wheezes
wheezy
whelk
whelked
whelks
whelm
whelmed
whelms
whelp
whelped
whelps
when
whence
whens
where
whereas
whereat
whereby
wherein
whereof
whereon
wheres
whereto
wherry
whet
whether
whets
whetted
whew
whey
which
whiff
whiffed
whiffs
while
whiled
whiles
whiling
whilom
whilst
whim
whimper
whims
whimsy
whine
whined
whiner
whiners
whines
whinge
whinged
whinger
whinges
whinier
whining
whinny
whiny
whip
whipped
whipper
whippet
whips
whipsaw
whir
whirl
whirled
whirls
whirred
whirs
whisk
whisked
whisker
whiskey
whisks
whiskys
whisper
whist
whistle
whit
white
whited
whiten
whitens
whiter
whites
whitest
whither
whiting
whitish
whits
whittle
whiz
whizkid
whizzed
whizzes
who
whoa
whoever
whole
wholes
wholly
whom
whoop
whooped
whoopee
whooper
whoops
whoosh
whop
whopped
whopper
whops
whorl
whorled
whorls
whose
whoso
whup
whupped
whups
why
whys
wick
wicked
wicker
wickers
wicket
wickets
wicks
wide
widely
widen
widened
widener
widens
wider
widest
widget
widgets
widow
widowed
widower
widows
width
widths
wield
wielded
wielder
wields
wiener
wieners
wienie
wienies
wife
wifely
wig
wigeon
wigged
wigging
wiggle
wiggled
wiggler
wiggles
wiggly
wight
wights
wiglet
wiglets
wigs
wigwag
wigwags
wigwam
wigwams
wiki
wikis
wild
wildcat
wilder
wildest
wildly
wilds
wile
wiled
wiles
wilier
wiliest
wiling
will
willed
willful
willies
willing
willow
willows
willowy
wills
willy
wilt
wilted
wilting
wilts
wily
wimp
wimped
wimpier
wimping
wimpish
wimple
wimpled
wimples
wimps
wimpy
win
wince
winced
winces
winch
winched
winches
wincing
wind
windbag
winded
winder
winders
windier
windily
winding
window
windows
windrow
winds
windup
windups
windy
wine
wined
winery
wines
wing
winged
winger
wingers
winging
wingnut
wings
wingtip
winier
winiest
wining
wink
winked
winker
winkers
winking
winkle
winkled
winkles
winks
winner
winners
winning
winnow
winnows
wino
winos
wins
winsome
winter
winters
wintry
winy
wipe
wiped
wiper
wipers
wipes
wiping
wire
wired
wireds
wires
wiretap
wirier
wiriest
wiring
wiry
wisdom
wise
wised
wiseguy
wisely
wiser
wises
wisest
wish
wished
wisher
wishers
wishes
wishful
wishing
wising
wisp
wispier
wisps
wispy
wist
wistful
wit
witch
witched
witches
with
withal
withe
withed
wither
withers
withes
within
withing
without
witless
witness
wits
witted
witter
witters
wittier
wittily
witting
witty
wive
wived
wives
wiving
wiz
wizard
wizards
wizened
woad
wobble
wobbled
wobbles
wobbly
wodge
wodges
woe
woeful
woes
wok
woke
woken
woks
wold
wolds
wolf
wolfed
wolfing
wolfish
wolfram
wolfs
wolves
woman
womanly
womb
wombat
wombats
womble
wombles
wombs
women
won
wonder
wonders
wonk
wonkier
wonks
wonky
wont
wonted
woo
wood
woodcut
wooded
wooden
woodier
woodies
wooding
woodlot
woodman
woodmen
woods
woodsy
woody
wooed
wooer
wooers
woof
woofed
woofer
woofers
woofing
woofs
wooing
wool
woolen
woolens
woolly
woos
woozier
woozily
woozy
word
wordage
worded
wordier
wordily
wording
words
wordy
wore
work
workday
worked
worker
workers
working
workman
workmen
workout
works
workshy
worktop
workup
workups
world
worldly
worlds
worm
wormed
wormier
worming
worms
wormy
worn
worried
worrier
worries
worry
worse
worsen
worsens
worship
worst
worsted
worsts
wort
worth
worthy
wot
wotcha
would
woulds
wouldst
wound
wounded
wounder
wounds
wove
woven
wow
wowed
wowing
wows
wrack
wracked
wracks
wraith
wraiths
wrangle
wrap
wrapped
wrapper
wraps
wrasse
wrasses
wrath
wreak
wreaked
wreaks
wreath
wreathe
wreaths
wreck
wrecked
wrecker
wrecks
wren
wrench
wrens
wrest
wrested
wrestle
wrests
wretch
wriggle
wriggly
wright
wrights
wring
wringer
wrings
wrinkle
wrinkly
wrist
wrists
writ
write
writer
writers
writes
writhe
writhed
writhes
writing
writs
written
wrong
wronged
wronger
wrongly
wrongs
wrote
wroth
wrought
wrung
wry
wryer
wryest
wryly
wryness
wurst
wursts
wuss
wusses
wussier
wussies
wussy
xenon
xerox
xeroxed
xeroxes
xis
xrefs
xterm
xylem
yacht
yachted
yachts
yahoo
yahoos
yak
yakked
yakking
yaks
yam
yammer
yammers
yams
yang
yank
yanked
yanking
yanks
yap
yapped
yapping
yaps
yard
yardage
yardarm
yardman
yardmen
yards
yarn
yarns
yarrow
yashmak
yaw
yawed
yawing
yawl
yawls
yawn
yawned
yawner
yawners
yawning
yawns
yaws
yea
yeah
yeahs
year
yearly
yearn
yearned
yearns
years
yeas
yeast
yeasts
yeasty
yegg
yeggs
yell
yelled
yelling
yellow
yellows
yellowy
yells
yelp
yelped
yelping
yelps
yen
yens
yeoman
yeomen
yep
yeps
yer
yes
yeses
yeshiva
yessed
yessing
yest
yet
yeti
yetis
yew
yews
yield
yielded
yields
yikes
yin
yip
yipe
yipped
yippee
yipping
yips
yob
yobbo
yobbos
yobs
yodel
yodeled
yodeler
yodels
yoga
yogi
yogic
yogis
yogurt
yogurts
yoke
yoked
yokel
yokels
yokes
yoking
yolk
yolked
yolks
yon
yonder
yonks
yore
you
young
younger
your
yours
yous
youth
youths
yow
yowl
yowled
yowling
yowls
yttrium
yuan
yucca
yuccas
yuck
yuckier
yucky
yuk
yukked
yukking
yukky
yuks
yule
yum
yummier
yummy
yup
yuppie
yuppies
yuppify
yups
yurt
yurts
zanier
zanies
zaniest
zany
zap
zapped
zapper
zappers
zapping
zappy
zaps
zeal
zealot
zealots
zealous
zebra
zebras
zebu
zebus
zed
zeds
zen
zenith
zeniths
zenned
zens
zephyr
zephyrs
zero
zeroed
zeroes
zeroing
zeros
zeroth
zest
zestful
zestier
zests
zesty
zeta
zetas
zigzag
zigzags
zilch
zillion
zinc
zincked
zincs
zine
zines
zing
zinged
zinger
zingers
zingier
zinging
zings
zingy
zinnia
zinnias
zip
zipped
zipper
zippers
zippier
zipping
zippy
zips
zircon
zircons
zit
zither
zithers
zits
zloties
zloty
zlotys
zodiac
zodiacs
zombie
zombies
zonal
zonally
zone
zoned
zones
zoning
zonked
zoo
zoology
zoom
zoomed
zooming
zooms
zoos
zounds
zydeco
zygote
zygotes
zygotic
zymurgy
