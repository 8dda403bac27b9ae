ace act add ado aft age ago aha aid ail aim air ale all and ant any ape app apt arc are ark arm art ash
ask ate awe awl axe bad bag ban bar bat bay bed bee beg bet bib bid big bin bit boa bob bog boo bow box
boy bra bud bug bun bus but buy bye cab can cap car cat cob cod cog con coo cop cot cow coy cry cub
cud cue cup cur cut dab dad dam day den dew did die dig dim din dip doe dog don dot dry dub dud due
dug duo dye ear eat ebb eel egg ego eke elf elk elm emu end eon era ere err eve ewe eye fad fan far fat
fax fed fee few fez fib fig fin fir fit fix flu fly foe fog for fox fro fry fun fur gag gal gap gas
gee gel gem get gig gin gnu god goo got gum gun gut guy gym had hag ham has hat hay hem hen her hew
hex hey hid him hip his hit hoe hog hop hot how hub hue hug hum hut ice icy ilk ill imp ink inn ion
ire irk its ivy jab jam jar jaw jay jet jig job jog jot joy jug jut keg key kid kin kit lab lad lag
lap law lax lay lea led lee leg let lid lie lip lit lob log lop lot low lug lye mad man map mar mat
may men met mew mid mix mob mom moo mop mow mud mug mum nab nag nap nay net new nib nil nip nit nod
nor not now nth nun nut oaf oak oar oat odd ode off oft ohm oil old one opt orb ore our out owe owl
own pad pal pan par pat paw pay pea peg pen per pet pew pie pig pin pip pit ply pod pop pot pox pro pry
pub pug pun pup put rag ram ran rap rat raw ray red rev rib rid rig rim rip rob rod roe rot row rub
rue rug rum run rut rye sad sag sap sat saw sax say sea see set sew sex she shy sin sip sir sit six
ski sky sly sob sod son sop sow soy spa spy sty sub sue sum sun sup tab tad tag tan tap tar tax tea
tee ten the thy tic tie tin tip toe ton too top tot tow toy try tub tug two ump urn use van vat vet vex
via vie vow wad wag wan war was wax way web wed wee wet who why wig win wit woe wok won woo wow wry
yak yam yap yea yen yep yes yet yew yip you zap zip zoo
able ably aced aces ache achy acid acme acne acre acts adds afar aged ages ahoy aide aids ails aims
airs airy ajar akin alas ales ally alms aloe also alto amen amid anew anon ante ants aped apes apex
aqua arch arcs area aria arid arks arms army arts arty ashy asks atom atop aunt aura auto avid avow
away awed awes awry axed axes axis axle babe baby back bade bags bail bait bake bald bale balk ball
balm band bane bang bank bans barb bard bare bark barn bars base bash bask bass bath bats bays bead
beak beam bean bear beat beds beef been beep beer bees beet begs bell belt bend bent berg best bets
bevy bias bibs bide bids bike bile bill bind bins bird bite bits bled blew blip blob bloc blog blot blow
blue blur boar boas boat bobs bode body bogs boil bold bolt bomb bond bone bony book boom boon boos
boot bore born boss both bout bowl bows boxy boys brag bran bras brat bray bred brew brim brow buck
buds bugs bulb bulk bull bump bunk buns buoy burn burp bury bush bust busy buys buzz byte cabs cafe
cage cake calf call calm came camp cane cans cape caps card care carp cars cart case cash cask cast
cats cave cede cell cent chap char chat chef chew chic chin chip chop chow chug chum cite city clad
clam clan clap claw clay clip clod clog clot club clue coal coat coax code cods coed cogs coil coin
cola cold colt coma comb come cone cons cook cool coop coos cope cops copy cord core cork corn cost
cosy cots coup cove cows cozy crab crag cram crew crib crop crow crux cube cubs cued cues cuff cull
cult cups curb curd cure curl curs cusp cute cuts czar dabs dads daft dais dale dame damp dams dank
dare dark darn dart dash data date daub dawn days daze dead deaf deal dean dear debt deck deed deem
deep deer deft defy deli dell demo dens dent deny desk dewy dial dice died dies diet digs dime dims
dine ding dins dint dips dire dirt disc dish disk dive dock dodo does doff dogs dole doll dome done
dons doom door dope dorm dose dote doth dots dour dove down doze dozy drab drag dram draw drew drip
drop drug drum dual dubs duck duct dude duds duel dues duet duke dull duly dumb dump dune dung dunk
duos dupe dusk dust duty dyed dyer dyes each earl earn ears ease east easy eats ebbs echo eddy edge
edgy edit eels eggs egos elks elms else emit emus ends envy eons epic eras errs etch even ever eves
evil ewer ewes exam exit eyed eyes face fact fade fads fail fair fake fall fame fang fans fare farm
fast fate fats fawn faze fear feat feed feel fees feet fell felt fend fern feud fibs fife figs file
fill film find fine fins fire firm firs fish fist fits five fizz flab flag flak flap flat flaw flax
flea fled flee flew flex flip flit flop flow flue flux foal foam foci foes fogs fogy foil fold folk
fond font food fool foot ford fore fork form fort foul four fowl foxy fray free fret frog from fuel
full fume fund funk furs fury fuse fuss fuzz gags gain gait gala gale gall gals game gang gape gaps
garb gash gasp gate gave gawk gaze gear gels gems gene gent germ gets gift gigs gild gill gilt gins
gird girl gist give glad glee glen glib glob glow glue glum glut gnat gnaw gnus goad goal goat gods
goes gold golf gone gong good goof goon gore gory gosh gout gown grab gram gray grew grey grid grim
grin grip grit grow grub gulf gull gulp gums guns guru gush gust guts guys gyms hack hags hail hair
hale half hall halo halt hams hand hang hard hare hark harm harp hart hash hate hath hats haul have
hawk haze hazy head heal heap hear heat heck heed heel heft heir held hell helm help hemp hems hens
herb herd here hero hers hewn hide high hike hill hilt hind hint hips hire hiss hits hive hoax hoed
hoes hogs hold hole holy home hone honk hood hoof hook hoop hoot hope hops horn hose host hour howl
hubs hued hues huff huge hugs hulk hull hump hums hung hunk hunt hurl hurt hush husk huts hymn hype
ibex ibis iced ices icon idea idle idly idol iffy ills imps inch info inks inky inns into ions iota
iris irks iron isle itch item jabs jack jade jail jams jars jaws jays jazz jeep jeer jerk jest jets
jigs jinx jobs jogs join joke jolt jots jowl joys judo jugs jump june junk jury just jute juts kale
keel keen keep kegs kelp kept keys kick kids kill kiln kilt kind king kink kiss kite kits kiwi knee
knew knit knob knot know labs lace lack lacy lads lady lags laid lain lair lake lamb lame lamp land
lane lank laps lard lark lash lass last late laud lava lawn laws lays laze lazy lead leaf leak lean
leap leek leer left legs lend lens lent less lest lets levy liar lice lick lids lied lien lies lieu
life lift like lilt lily limb lime limo limp line link lint lion lips lisp list live load loaf loam
loan lobe lobs loch lock lode loft logo logs loin loll lone long look loom loon loop loot lope lops
lord lore lose loss lost lots loud lout love luck lugs lull lump lung lure lurk lush lust lute lynx
lyre mace made maid mail maim main make male mall malt mama mane many maps mare mark mars mart mash
mask mass mast mate math mats maul mayo maze mead meal mean meat meek meet meld melt memo mend menu
meow mere mesa mesh mess mica mice mild mile milk mill mime mind mine mini mink mint mire miss mist
mite mitt moan moat mobs mock mode mold mole molt moms monk mood moon moor moos moot mope mops more
morn moss most mote moth move mown mows much muck muff mugs mule mull mums murk muse mush musk must
mute mutt myth nabs nags nail name nape naps nave navy near neat neck need neon nerd nest nets news
newt next nibs nice nick nigh nine nips node nods none nook noon nope norm nose nosy note noun nude
null numb nuns nuts oafs oaks oars oath oats obey oboe odes odor ogle ogre oils oily oink okay okra
omen omit once ones only onto onus onyx oops ooze opal open opts opus oral orbs orca ores ouch ours
oust outs oval oven over owed owes owls owns oxen pace pack pact pads page paid pail pain pair pale pall palm
pals pane pang pans pant papa pare park pars part pass past pate path pats pave pawn paws pays peak
peal pear peas peat peck peek peel peep peer pegs pelt pens pent perk perm pert pest pets pews pick
pied pier pies pigs pike pile pill pine ping pink pins pint pipe pips pita pith pits pity plan play
plea plod plop plot plow ploy plug plum plus pods poem poet poke pole poll polo pomp pond pony pool
poor pope pops pore pork port pose posh post posy pots pour pout pram pray prep prey prim prod prom
prop pros prow pubs puck puff pugs pull pulp puma pump punk puns punt puny pupa pups pure purr push
puts putt pyre quay quip quit quiz race rack racy raft rage rags raid rail rain rake ramp rams rang
rank rant raps rapt rare rash rasp rate rats rave rays raze read real ream reap rear redo reds reed
reef reek reel rein rely rend rent rest ribs rice rich ride rids rife rift rigs rile rill rime rims
rind ring rink riot ripe rips rise risk rite road roam roar robe robs rock rode rods role roll romp
roof rook room root rope rose rosy rota rote rots rout rove rows rubs ruby rude rued ruff rugs ruin
rule rump rums rune rung runs runt ruse rush rust ruts sack safe saga sage sags said sail sake sale
salt same sand sane sang sank saps sari sash sass sate save sawn saws says scab scam scan scar scud
scum seal seam sear seas seat sect seed seek seem seen seep seer sees self sell send sent sets sewn
sews sham shed shim shin ship shod shoe shoo shop shot show shun shut sick side sift sigh sign silk
sill silo silt sine sing sink sins sips sire sirs site sits size skew skid skim skin skip skis skit
slab slag slam slap slat slay sled slew slid slim slip slit slob sloe slog slop slot slow slug slum
slur smog smug snag snap snip snob snow snub snug soak soap soar sobs sock soda sods sofa soft soil
sold sole solo some song sons soon soot sore sort soul soup sour sown sows span spar spas spat sped
spew spin spit spot spry spud spun spur stab stag star stay stem step stew stir stop stow stub stud
stun subs such suck suds sued sues suet suit sulk sums sung sunk suns sure surf swab swam swan swap
swat sway swig swim swum tabs tack taco tact tags tail take talc tale talk tall tame tamp tang tank
tans tape taps tare tarp tars tart task taut taxi teak teal team tear teas tech teem teen tees tell
tend tens tent term tern test text than that thaw thee them then they thin this thou thud thug thus
tick tide tidy tied tier ties tiff tile till tilt time tine tins tint tiny tips tire toad toes tofu
toga toil told toll tomb tome tone tong tons took tool toot tops tore torn toss tote tots tour tout
town tows toys tram trap tray tree trek trim trio trip trod trot true tsar tuba tube tubs tuck tuft
tugs tuna tune turf turn tusk tutu twig twin twit twos type ugly undo unit unto upon urge urns used
user uses vain vale vamp vane vans vary vase vast vats veal veer veil vein vent verb very vest veto
vets vial vibe vice vied vies view vile vine visa void vole volt vote vows wade wads waft wage wags
waif wail wait wake walk wall wand wane want ward ware warm warn warp wars wart wary wash wasp watt
wave wavy waxy ways weak wean wear webs weds weed week weep weir weld well welt went wept were west
wets what when whet whey whim whip whir whit whiz whoa whom wick wide wife wigs wild wile will wilt
wily wimp wind wine wing wink wins wipe wire wiry wise wish wisp with wits woes woke woks wolf womb
wont wood woof wool woos word wore work worm worn wove wrap wren writ yaks yams yank yaps yard yarn
yawn yeah year yell yelp yeti yews yoga yoke yolk yore your yowl yule zany zaps zeal zero zest zinc
zing zips zone zoom zoos
abbey abide abode abort about above abuse abyss ached aches acids acorn acres acrid acted actor
acute adage adapt added adder adept admit adobe adopt adore adorn adult affix afire afoot after
again agape agate agent agile aging aglow agony agree ahead aided aides ailed aimed aired aisle
alarm album alder alert algae alias alibi alien align alike alive allay alley allot allow alloy
aloft aloha alone along aloof aloud alpha altar alter amass amaze amber amble amend amiss amity
among ample amply amuse angel anger angle angry angst anise ankle annex annoy annul anode antic anvil
aorta apart aphid aping apple apply apron aptly arbor ardor areas arena argue arias arise armed
armor aroma arose array arrow arson ashen ashes aside asked askew aspen asset aster atlas atoll
atoms atone attic audio audit auger aunts auras autos avail avert avian avoid await awake award
aware awash awful awoke axiom axles azure babes bacon badge badly bagel baggy bails baits baked
baker bakes baler bales balks balls balms balmy balsa banal bands bandy banes bangs banjo banks
barbs bards bared bares barge barks barns baron basal based bases basic basil basin basis basks
baste batch bated bathe baths baton batty bayou beach beads beady beaks beams beans beard bears
beast beats beech beefs beefy beeps beers beets befit began beget begin begun beige being belch
belie belle bells belly below belts bench bends beret berry berth beset bevel bible bides biked
biker bikes bilge bills binds binge bingo biome birch birds birth bison biter bites black blade
blame bland blank blare blast blaze bleak bleat bleed bleep blend bless blimp blind blink blips
bliss blitz bloat blobs block bloke blond blood bloom blots blown blows bluer blues bluff blunt
blurb blurs blurt blush board boars boast boats bodes bogus boils bolts bombs bonds boned bones
bongo bonus booed books booms boons boost booth boots booty booze bored borer bores borne bosom
bossy botch bough bound bouts bowed bowel bower bowls boxed boxer boxes brace brags braid brain
brake brand brans brash brass brats brave bravo brawl brawn bread break bream breed brews briar
bribe brick bride brief brier brims brine bring brink briny brisk broad broil broke brood brook
broom broth brown brows brunt brush brute bucks buddy budge buggy bugle build built bulbs bulge
bulks bulky bulls bully bumps bumpy bunch bunks bunny buoys burly burns burnt burps burro burst
buses bushy busts butte buyer bytes cabin cable cacao cache cacti cadet cafes caged cages cagey
cairn caked cakes calls calms camel cameo camps canal candy caned canes canny canoe canon caped
caper capes carat cards cared carer cares caret cargo carol carps carry carts carve cased cases
casks caste casts catch cater cause caved caves cease cedar ceded cedes cello cells cents chafe
chaff chain chair chalk champ chant chaos chaps chard charm chars chart chase chasm chats cheap
cheat check cheek cheep cheer chefs chess chest chews chewy chick chide chief child chili chill
chime chimp china chins chips chirp chive choir choke chomp chops chord chore chose chuck chugs
chump chums chunk churn chute cider cigar cinch circa cited cites civic civil clack claim clamp
clams clang clank clans claps clash clasp class claws clays clean clear cleat cleft clerk click
cliff climb clime cling clink clips cloak clock clods clogs clomp clone close cloth clots cloud
clout clove clown clubs cluck clued clues clump clung clunk coach coals coast coats cobra cocoa
coded coder codes coils coins colas colds colon color colts comas combs comes comet comfy comic
comma conch condo cones conic cooed cooks cools coops coped copes copse coral cords cored corer
cores corks corns corny corps costs couch cough could count coupe coups court coven cover coves
covet cowed cower coyly crabs crack craft crags cramp crams crane crank crash crass crate crave
crawl craze crazy creak cream credo creed creek creel creep crepe crept cress crest crews cribs
crick cried crier cries crime crimp crisp croak crock crone crony crook croon crops cross crowd
crown crows crude cruel crumb crush crust crypt cubed cubes cubic cuffs culls cults cumin cupid
curbs curds cured cures curio curls curly curry curse curve curvy cusps cuter cycle cynic daddy
daily dairy daisy dales dally dames damps dance dandy dared dares darns darts dated dates datum
daunt dawns dazed dazes deals dealt deans dears death debit debts debug debut decaf decal decay
decks decor decoy decry deeds deems defer deign deity delay delis dells delta delve demon demos
demur denim dense dents depot depth derby desks deter deuce devil dials diary diced dicey diets
digit dimes dimly dined diner dines dingo dings dingy dirge dirty disco discs disks ditch ditto
ditty divan dived diver dives dizzy docks dodge dogma doily doing doled doles dolls dolly domed
domes donor donut dooms doors dopes dopey dosed doses doted dotes doubt dough douse doves dowdy
dowel downs downy dowry dowse dozed dozen dozes draft drags drain drake drama drank drape drawl
drawn draws dread dream dress dried drier dries drift drill drily drink drips drive droll drone
drool droop drops dross drove drown drugs druid drums drunk dryad dryer dryly duchy ducks ducts
dudes duels duets dukes dulls dully dummy dumps dumpy dunce dunes dunks duped dupes dusky dusts
dusty duvet dwarf dwell dwelt dying eager eagle earls early earns earth eased easel eases eaten
eater eaves ebbed ebony edged edges edict edits eerie egged egret eight eject elate elbow elder
elect elegy elfin elite elope elude elves email embed ember emcee emits emote empty enact ended
endow enemy enjoy ennui ensue enter entry envoy epics epoch equal equip erase erect erode erred
error erupt essay ether ethic ethos evade evens event every evict evils evoke exact exalt exams
excel exert exile exist exits expel extol extra exude exult fable faced faces facet facts faded
fades fails faint fairs fairy faith faked fakes falls false famed fancy fangs farce fared fares
farms fasts fatal fated fates fatty fault fauna favor fawns faxed fears feast feats feeds feels
feign feint fells felon femur fence fends feral ferns ferry fetch fetid feuds fever fewer fiber
fibre field fiend fiery fifth fifty fight filch filed files filet fills filly films filmy filth
final finch finds fined finer fines fired fires firms first fishy fists fives fixed fixer fixes
fizzy fjord flags flail flair flake flaky flame flank flaps flare flash flask flaws fleas fleck
flees fleet flesh flick flier flies fling flint flips flirt flits float flock flood floor flops
flora floss flour flout flown flows flues fluff fluid fluke flume flung flunk flush flute flyer
foals foams foamy focal focus foggy foils foist folds folio folks folly fonts foods fools foray
force fords forge forgo forks forms forte forth forts forty forum fouls found fount fours fowls
foxes foyer frail frame frank fraud frays freak freed freer frees fresh frets friar fried fries
frill frisk frizz frock frogs frond front frost froth frown froze fruit fryer fudge fuels fully
fumed fumes funds fungi funky funny furor furry fused fuses fussy fuzzy gable gaffe gaily gains
gaits galas gales gamer games gamma gamut gangs gaped gapes gases gasps gated gates gator gaudy
gauge gaunt gauze gavel gawky gazed gazer gazes gears gecko geese genes genie genre genus germs
ghost ghoul giant giddy gifts gills girds girls girth given giver gives gizmo glade gland glare
glass glaze gleam glean glens glide glint gloat globe gloom glory gloss glove glows glued glues
glyph gnarl gnash gnats gnaws gnome goads goals goats godly going golem golfs golly goner gongs
goods gooey goofy goose gored gores gorge gorse gouge gourd gowns grabs grace grade graft grail
grain grams grand grant grape graph grasp grass grate grave gravy grays graze great grebe greed
green greet grids grief grill grime grimy grind grins gripe grips grist grits groan groin groom
grope gross group grout grove growl grown grows grubs gruel gruff grump grunt guard guava guess
guest guide guild guile guilt guise gulch gulfs gulls gully gulps gumbo gummy guppy gurus gusto
gusts gusty habit hacks haiku hails hairs hairy halls halos halts halve hands handy hangs happy
hardy hared harem hares harms harps harpy harry harsh haste hasty hatch hated hater hates hauls
haunt haven havoc hawks hazel hazes heads heady heals heaps heard hears heart heath heats heave
heavy hedge heeds heels hefty heirs heist helix hello helms helps hence henna herbs herds heron
hides highs hiked hiker hikes hills hilly hilts hinds hinge hints hippo hired hires hitch hives
hoard hoary hobby hoist holds holed holes holly homed homer homes honed hones honey honks honor
hoods hoofs hooks hoops hoots hoped hopes horde horns horse hosed hoses hosts hotel hotly hound
hours house hovel hover howdy howls hulks hulls human humid humor humps humus hunch hunks hunts
hurls hurry hurts husks husky hutch hydra hyena hymns hyper icier icily icing icons ideal ideas
idiom idiot idled idler idles idols idyll igloo image imbue impel imply inane inbox incur index
inept inert infer ingot inked inlay inlet inner input inset inter intro irate irked irons irony
isles islet issue itchy items ivies ivory jacks jaded jades jails jaunt jazzy jeans jeeps jeers
jelly jerks jerky jests jetty jewel jiffy joins joint joist joked joker jokes jolly jolts joust
judge juice juicy jumbo jumps jumpy junks juror karma kayak kebab keels keens keeps keyed khaki
kicks kills kilns kilts kinds kings kinks kiosk kited kites kitty kiwis knack knave knead kneed
kneel knees knell knelt knife knits knobs knock knoll knots known knows koala krill label labor
laced laces lacks laden ladle lager laird lairs lakes lambs lamer lamps lance lands lanes lanky
lapel lapse larch large larks larva laser lasso lasts latch later latex lathe latte laugh lawns
layer lazed lazes leach leads leafy leaks leaky leans leant leaps leapt learn lease leash least
leave ledge leech leeks leers leery lefts legal lemon lemur lends leper levee level lever liars
libel licks liege lifts light liked liken likes lilac lilts limbo limbs limes limit limps lined
linen liner lines lingo links lions lisps lists liter lithe litre lived liven liver lives livid
llama loads loamy loans loath lobby lobed lobes local locks locus lodge lofts lofty logic login
loins lolls loner longs looks looms loons loops loopy loose loots loped lopes lords lorry loser
loses lotus louse lousy loved lover loves lower lowly loyal lucid lucky lulls lumen lumps lumpy
lunar lunch lunge lungs lurch lured lures lurid lurks lusts lusty lutes lying lyres lyric macaw
maces macho macro madam madly magic magma maids mails maims mains maize major maker makes males
malls malts mambo maned manes mange mango mangy mania manic manly manna manor maple march mares
marks marry marsh marts masks mason masts match mated mates matte mauls mauve maxim maybe mayor
mazes meads meals mealy means meant meats meaty medal media medic meets melds melee melon melts
memos mends menus meows mercy merge merit merry messy metal meted meter metre metro micro midge
midst might miles milks milky mills mimed mimes mimic mince minds mined miner mines minks minor
mints minty minus mired mires mirth miser mists misty miter mites mitts mixed mixer mixes moans
moats mocha mocks modal model modem modes mogul moist molar molds moldy moles molts money monks
month mooch moods moody mooed moons moors moose moped mopes moral moray morph mossy motel moths
motif motor motto mould moult mound mount mourn mouse mousy mouth moved mover moves movie mowed
mower mucks mucky muddy muggy mulch mules mulls mummy munch mural murky mused muses mushy music
musky musts musty muted mutes mutts myrrh myths nacho nadir nails naive naked named names nanny
napes nasal nasty natal naval navel naves nears necks needs needy neigh neons nerds nerdy nerve
nests never newer newly newts nicer niche nicks niece nifty night nines ninja ninth nippy noble
nobly nodal nodes noise noisy nomad nooks noose norms north nosed noses nosey notch noted notes
nouns novel nudes nudge numbs nurse nutty nylon nymph oaken oared oases oasis oaten oaths obese
obeys oboes occur ocean ocher ochre octet odder oddly odors offal offer often ogled ogles ogres
oiled oinks okays olden older olive omega omens omits onion onset oozed oozes opals opens opera
opine opium opted optic orate orbit order organ other otter ought ounce outdo outer ovals ovary
ovens ovine owing owlet owned owner oxide ozone paced pacer paces packs pacts paddy padre paean
pagan paged pager pages pails pains paint pairs paled paler pales palls palms palsy panda panel
panes pangs panic pansy pants papal paper pared parer pares parka parks parry parse parts party
pasta paste pasty patch pates paths patio patty pause paved paves pawed pawns payee payer peace
peach peaks peals pearl pears peaty pecan pecks pedal peeks peels peeps peers pelts penal pence
penne penny peony peppy perch peril perks perky pesky pesto pests petal petty phase phone phony
photo piano picks picky piece piers piety piggy pikes pilaf piled piles pills pilot pinch pined
pines pings pinks pinky pinto pints pious piped piper pipes pique pitch pithy pivot pixel pixie
pizza place plaid plain plait plane plank plans plant plate plays plaza plead pleas pleat plied
plies plods plonk plops plots plows ploys pluck plugs plumb plume plump plums plunk plush poach
poems poets point poise poked poker pokes polar poled poles polka polls polyp ponds pooch pools
popes poppy porch pored pores ports posed poser poses posit posse posts pouch pound pours pouts
power prams prank prate prawn prays preen press preys price prick pride pried pries prime primp
print prior prise prism privy prize probe prods prone prong proof props prose proud prove prowl
prows proxy prude prune psalm pucks pudgy puffs puffy pulls pulps pulpy pulse pumas pumps punch
punks punts pupil puppy puree purer purge purrs purse pushy putts putty pylon quack quail quake
qualm quart queen quell query quest queue quick quiet quill quilt quips quirk quite quits quota
quote rabbi rabid raced racer races racks radar radii radio radon rafts raged rages raids rails
rains rainy raise raked rakes rally ramps ranch range rangy ranks rants rapid rarer rasps raspy
rated rates ratio ratty raved ravel raven raves rayon razed razes razor reach react reads ready
realm reams reaps rearm rears rebel rebus rebut recap recur recut reeds reedy reefs reeks reels
refer refit regal rehab reign reins relax relay relic relit remit remix renal rends renew rents
repay repel reply rerun reset resin rests retch retie retro retry reuse revel revue rhino rhyme
riced rider rides ridge rifle rifts right rigid rigor riled riles rinds rings rinks rinse riots
ripen riper risen riser rises risks risky rites rival riven river rivet roach roads roams roars
roast robed robes robin robot rocks rocky rodeo rogue roles rolls romps roofs rooks rooms roomy
roost roots roped ropes roses rosin rotor rouge rough round rouse route routs roved rover roves
rowan rowdy rowed rower royal ruddy ruder rugby ruins ruled ruler rules rumba rumor rumps runes
rungs runny runts rupee rural ruses rusts rusty saber sable sabre sacks sadly safer safes sagas
sages sails saint sakes salad sales sally salon salsa salts salty salve salvo samba sands sandy
saner sappy sassy sated satin satyr sauce saucy sauna saute saved saver saves savor savvy sawed
scald scale scalp scaly scamp scams scans scant scare scarf scars scary scene scent scion scoff
scold scone scoop scoot scope score scorn scour scout scowl scram scrap scree screw scrub scuba
scuff scull seals seams seamy sears seats sects sedan sedge seeds seedy seeks seems seeps seers
segue seize sells sends sense sepal sepia serif serum serve setup seven sever sewed sewer shack
shade shady shaft shake shaky shale shall shame shams shank shape shard share shark sharp shave
shawl sheaf shear sheds sheen sheep sheer sheet shelf shell shied shies shift shine shins shiny
ships shire shirk shirt shoal shock shoes shone shook shoos shoot shops shore shorn short shots
shout shove shown shows showy shred shrew shrub shrug shuck shuns shunt shush shuts shyly sided
sides sidle siege sieve sifts sighs sight signs silks silky sills silly silos silty since sines
sinew singe sings sinks sinus sired siren sires sitar sited sites sixth sixty sized sizes skate
skein skids skied skier skies skiff skill skimp skims skins skips skirt skits skulk skull skunk
slabs slack slain slake slams slang slant slaps slash slate slats slave slays sleds sleek sleep
sleet slept slews slice slick slide slime slims slimy sling slink slips slits slobs sloop slope
slops slosh sloth slots slows slugs slump slums slung slunk slurp slurs slush slyly smack small
smart smash smear smell smelt smile smirk smite smith smock smoke smoky smote snack snags snail
snake snaky snaps snare snarl sneak sneer snide sniff snipe snips snobs snoop snore snort snout
snows snowy snubs snuck snuff soaks soaps soapy soars sober socks sodas sofas soggy soils solar
soled soles solid solos solve sonar songs sonic sooty soppy sores sorry sorts souls sound soups
sours south sowed sower space spade spans spare spark spars spasm spate spats spawn speak spear
speck speed spell spelt spend spent spice spicy spied spiel spies spike spiky spill spilt spine
spins spiny spire spite spits splat splay split spoil spoke spoof spook spool spoon spoor spore
sport spots spout spray spree sprig spuds spume spurn spurs spurt squad squat squid stabs stack
staff stage stags staid stain stair stake stale stalk stall stamp stand stank stare stark stars
start stash state stave stays stead steak steal steam steed steel steep steer stein stems steps
stern stews stick sties stiff stile still stilt sting stink stint stirs stoat stock stoic stoke
stole stomp stone stony stood stool stoop stops store stork storm story stout stove stows strap
straw stray strew strip strum strut stubs stuck studs study stuff stump stung stunk stuns stunt
style suave sucks suede sugar suing suite suits sulks sulky sully sunny sunup super surer surfs
surge surly sushi swabs swamp swans swaps swarm swath swats sways swear sweat swede sweep sweet
swell swept swift swigs swill swims swine swing swipe swirl swish swoon swoop sword swore sworn
swung sylph syrup tabby table taboo tacit tacks tacky tacos taffy tails taint taken taker takes
tales talks tally talon tamed tamer tames tango tangs tangy tanks taped taper tapes tapir tardy
tarot tarps tarry tarts tasks taste tasty tatty taunt taupe tawny taxed taxes taxis teach teals
teams tears teary tease teddy teems teens teeny teeth tells tempo tempt tends tenet tenor tense
tenth tents tepee tepid terms terse tests testy texts thank thaws theft their theme there these
thick thief thigh thine thing think thins third thong thorn those three threw throb throw thrum
thuds thugs thumb thump thyme tiara tibia ticks tidal tided tides tiers tiger tight tilde tiled
tiles tills tilts timed timer times timid tinge tinny tints tipsy tired tires titan tithe title
toads toast today toddy togas toils token tolls tombs tomes tonal toned toner tones tongs tonic
tools tooth toots topaz topic torch torso torte total toted totem totes touch tough tours touts
towed towel tower towns toxic toxin toyed trace track tract trade trail train trait tramp trams
traps trash trawl trays tread treat trees treks trend tress triad trial tribe trice trick tried
tries trike trill trims trios tripe trips trite troll troop trope trots trout trove truce truck
truer truly trump trunk truss trust truth tryst tubas tubby tuber tubes tucks tufts tulip tulle
tummy tumor tunas tuned tuner tunes tunic turbo turfs turns tusks tutor tutus twang tweak tweed
tweet twice twigs twine twins twirl twist tying typed types udder ulcer ultra umber uncle uncut
under undid undue unfed unfit unify union unite units unity unlit unmet unset untie until unwed
unzip upend upper upset urban urged urges usage users usher using usual usurp utter vague vales
valet valid valor value valve vanes vapid vapor vases vault veers vegan veils veins venom vents
venue verbs verge verse verve vests vexed vials vibes vicar vices video views vigil vigor viler
villa vines vinyl viola viper viral virus visas visit visor vista vital vivid vixen vocal vodka
vogue voice voids voles volts voted voter votes vouch vowed vowel vying wacky waded wader wades
wafer wafts waged wager wages wagon waifs wails waist waits waive waked waken wakes walks walls
waltz wands waned wanes wants wards wares warms warns warps warts warty wasps waste watch water
watts waved waver waves waxed waxen waxes weans wears weary weave wedge weeds weedy weeks weeps
weepy weigh weird welds wells welts whack whale wharf wheat wheel whelk whelp where which whiff
while whims whine whiny whips whirl whirs whisk whist white whole whoop whorl whose wicks widen
wider widow width wield wilds wills wilts wince winch winds windy wined wines wings winks wiped
wiper wipes wired wires wiser wisps wispy witch witty wives woken woman women wonky woods woody
wooed wooer woofs wools wooly woozy words wordy works world worms wormy worry worse worst worth
would wound woven wowed wraps wrath wreak wreck wrens wrest wring wrist write writs wrong wrote
wrung wryly yacht yanks yards yarns yawns yearn years yeast yells yelps yetis yield yodel yoked
yokel yokes yolks young yours youth yowls yucca yummy zebra zeros zesty zippy zonal zoned zones
zooms
