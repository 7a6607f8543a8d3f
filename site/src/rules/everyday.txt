ace act add age ago aid aim air ale all and ant any ape arc are arm art ash ask ate awe bad bag ban
bar bat bay bed bee beg bet bid big bin bit bow box boy bud bug bun bus but buy cab can cap car cat
cod cog cot cow cry cub cue cup cut dad dam day den dew did dig dim dip doe dog dot dry due dug
dye ear eat ebb eel egg ego elf elk elm end era eve ewe eye fan far fat fed fee few fig fin fir fit
fix fly foe fog for fox fry fun fur gap gas gel gem get got gum gut had ham has hat hay hem hen her
hid him hip his hit hog hop hot how hub hue hug hum hut ice icy ill ink inn ion its ivy jam jar jaw
jet job jog joy jug key kid kin kit lab lad lag lap law lay led leg let lid lie lip lit log lot low
mad man map mat may men met mix mob mop mud mug nap net new nod nor not now nun nut oak oar oat odd
off oil old one orb ore our out owe owl own pad pal pan pat paw pay pea peg pen pet pie pig pin pit
pod pop pot pub pun pup put rag ram ran rat raw ray red rib rid rig rim rip rob rod rot row rub rug
run rut sad sag sap sat saw say sea see set sew she shy sip sir sit six ski sky sly sob son sow spa
spy sue sum sun tab tag tan tap tar tax tea ten the tie tin tip toe ton too top tow toy try tub tug
two urn use van vat vet vow wag war was wax way web wed wet who why wig win wit won yak yes yet you
zip zoo able ache acid acre aged also arch area army atom aunt aura away baby back bait bake bald
ball band bang bank bare bark barn base bath bead beak beam bean bear beat beef been beer bell belt
bend bent best bike bill bind bird bite blob blow blue blur boat body boil bold bolt bond bone
book boom boot bore born both bowl brew brow bulb bulk bull bump burn bush busy cafe cage cake calf
call calm came camp cane cape card care cart case cash cast cave cell chat chef chew chin chip chop
city clam clan clap claw clay clip club clue coal coat code coil coin cold comb come cone cook cool
cope copy cord core cork corn cost cove crab crew crop crow cube cure curl cute dame damp dare dark
dart dash data date dawn deaf deal dear debt deck deed deep deer dent desk dial dice diet dime
dine dirt dish dive dock does doll dome done door dose dove down drag draw drew drip drop drum duck
dull dump dune dusk dust duty each earn ease east easy echo edge edit else epic even ever evil face
fact fade fail fair fake fall fame fare farm fast fate fear feat feed feel feet fell felt fern file
fill film find fine fire firm fish fist five flag flap flat flaw flea fled flew flip floe flow foam
foil fold folk fond food fool foot fork form fort four free frog from fuel full fund fuse gain gale
game gang gasp gate gave gear gift girl give glad glow glue goal goat goes gold golf gone gong good
gown grab gray grew grid grin grip grow gulf gull gulp gust hail hair half hall halt hand hang hard
hare harm harp hate haul have hawk head heal heap hear heat heel held helm help herb herd here hero
hide high hike hill hint hire hold hole home hood hook hoop hope horn hose host hour howl huge hull
hung hunt hurt hush icon idea idle inch into iris iron isle item join joke jump just keel keen keep
kelp kept kick kind king kiss kite knee knew knit knot know lace lack lady laid lair lake lamb lamp
land lane lark last late lava lawn lead leaf leak lean leap left lend lens less liar lick life lift
like limb lime limp line link lion list live load loaf loan lock loft lone long look loom loop lord
lose loss lost loud love luck lump lung lure made maid mail main make male mall mane many mare mark
mask mass mast mate meal mean meat meet melt menu mere mesh mess mice mild mile milk mill mind mine
mint miss mist moan moat mode mole monk mood moon more moss most moth move much mule must mute nail
name near neat neck need neon nest news next nice nine node none noon nose note noun oath obey odor
once only onto open orca oval oven over pace pack page paid pain pair pale palm pane park part pass
past path pave peak pear peel peer pest pick pier pile pill pine pink pint pipe plan play plea plot
plow plug plum plus poem poet poke pole pond pony pool poor pore pork port pose post pour pray prey
prop pull pulp pump pure push race rack raft rage raid rail rain rake ramp rang rank rare rash rate
read real rear reed reef reel rent rest rice rich ride rift ring rink riot ripe rise risk road roam
roar robe rock rode role roll roof room root rope rose rude ruin rule rung rush rust sack safe saga
sage said sail sake sale salt same sand sane sang sank save scan scar seal seam seat seed seek seem
seen self sell send sent shed ship shoe shop shot show shut sick side sigh sign silk sing sink site
size skin skip slab slam slap sled slid slim slip slot slow slug snap snow snug soak soap soar sock
soda sofa soft soil sold sole solo some song soon sore sort soul soup sour span spin spot spun star
stay stem step stew stir stop such suit sung sunk sure surf swam swan swap swim tail take tale talk
tall tame tank tape task team tear tell tend tent term tern test than that thaw them then they thin
this thud tick tide tidy tied tile till tilt time tint tiny tire toad told toll tone took tool
tore torn toss tour town trap tray tree trek trim trio trip trot true tube tuck tuna tune turn tusk
twig twin type undo unit upon urge used user vain vase vast veil vein vent verb very vest view vine
vote wade wage wail wait wake walk wall wand want ward warm warn wash wasp wave weak wear weed week
well went wept were west what when whip wide wife wild will wind wine wing wink wipe wire wise wish
with woke wolf wood wool word wore work worm worn wrap wren yard yarn yawn year yell your zone about
above actor adore after again agent agree ahead alarm alert alike alive aloft alone along aloud
alter amber among angel anger angle ankle apart apple apron arena argue arise aroma arrow aside
asset atlas awake aware bacon badge baker basic basin beach beard beast began begin being below
bench birch birth black blade blame bland blank blast bleak blend blind blink block bloom board
boast bonus bound brain brake brand brave bread break brick bride brief brine bring brink brisk
broad broke brook broom brown brush build built burnt burst cabin cable camel canal canoe cargo
catch cause cedar chain chair chalk chant charm chart chase cheap cheat check cheer chest chief
child chill choir chord cider claim clamp clasp class clean clear clerk cliff climb cling cloak
clock close cloth cloud clown coach coast comet comic coral count court cover crack craft crane
crash crate crawl cream creek creep crest crime crisp cross crowd crown crumb crush crust daily
dance dealt delta dense depth diner ditch dodge doubt dozen draft drain drama drank drawn
dread dream dress dried drift drill drink drive drone eager eagle early earth eaten eight elbow
elder elope ember empty enter equal erase error event fable faint faith false feast fence fetch
fiber field fight final first flake flame flare flash fleet flesh flint float flock flood floor
flour fluke flute focus force forge forth found frame fresh front frost frown fruit ghost giant
given glade glare glass gleam glide glint globe gloom glove goose grace grade grain grand grant
grape graph grasp grass great greed green greet grill grind groan group growl grown guard guess
guest guide habit haste hatch heard heart hedge heron hinge hoist horse hotel hound house human
humor ideal igloo image inlet inner input issue label labor laden large laser latch later
laugh layer learn lease least ledge lemon level light limit linen liner lodge logic loose lower
lunar lunch magic maple march marsh match medal melon merit metal meter might minor model moist
money month moral motor mound mount mouse mouth music nerve never night noble noise north notch
novel nurse ocean offer often onion opera orbit order organ other otter ought ounce outer owner
paint panel panic paper paste patch pause peace peach pearl pedal perch petal phase phone photo
piano piece pilot pinch pitch place plain plane plank plant plate plead point polar porch pouch
pound power press price pride prime print prism proof proud pulse punch purse radar radio raise
ranch range rapid ratio raven reach react ready realm rebel refer relic renew rider ridge right
rinse risen river roast robin robot rough round route rover royal ruler rumor rural saint salad
sauce scale scare scarf scene scent scoop scope score scout scrap sense serve seven shade shake
shall shape share shark sharp sheep sheer sheet shelf shell shift shine shirt shoal shock shone
shook shoot shore short shout shown sight since siren skate skill skirt slant slate sleep sleet
slept slice slide slope slush small smart smell smile smoke snack snail snake snare sneak snore
solar solid solve sonar sound south space spade spare spark speak spear speed spell spend spent
spice spike spill spine spite split spoke spoon sport spout spray stack stage stain stair stake
stale stalk stamp stand stare start state steak steal steam steel steep steer stern stick still
sting stock stole stone stood stool store stork storm story stout stove strap straw strip stuck
study sugar surge swamp swarm swear sweat sweep sweet swell swept swift swing swirl sword table
taken taste teach tease teeth tempo tenor tense tenth thank theft their theme there these thick
thief thing think third thorn those three threw throw thumb tidal tiger tight timer tired title
toast today token tonic tooth topic torch total touch tough towel tower trace track trade trail
train trait tread treat trend trial tribe trick tried troop trout truce truck trunk trust truth
tulip tuner tutor twice twine twist uncle under union unite untie until upper upset urban usage
usual value wagon waist waste watch water weary weigh weird whale wheat wheel where which while
whirl white whole whose widen width wince witch woman women world worse worst worth would wound
wreck wrist write wrong wrote young anchor arctic breath bridge bright broken candle castle center
corner desert dinner dragon eraser forest garden gentle golden ground harbor hunter insect inside
island kitten ladder lesson letter listen little marble master meadow mental minute mirror modern
moment mother motion nation nature needle notice orange parent pirate planet pocket poster reader
reason record remain repair rescue resist return ribbon rocket sailor salmon season second secret
senior shadow shield signal silent silver simple sister smooth spirit spring stable strain strand
stream street string strong summer sunset talent temple tender tennis thread throat throne timber
travel tundra tunnel turtle walrus wander winter wonder
