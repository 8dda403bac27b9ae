fd | 1 | 1 | friend One in need is one indeed
pkl | 1 | 1 | pickle A cucumber after a long bath in vinegar
rl | 2 | 1 | rattle A baby shakes one, and so does a snake
a | 1 | 1 | archer Robin Hood, or Cupid at work
in | 1 | 0 | ginger The spice in a runaway man
p | 2 | 1 | puppet It dances when you pull its strings
ha | 1 | 1 | harbor Where ships go to bed
mn | 1 | 1 | autumn The season when the trees undress for bed
jsr | 1 | 1 | jester The king's fool, with bells on
nn | 2 | 1 | canyon Arizona has a Grand one
m | 1 | 1 | memory An elephant's never fails
tr | 1 | 0 | oyster It keeps a pearl, and won't open up
s | 2 | 1 | salmon A pink fish that leaps up waterfalls
gt | 1 | 1 | guitar Six strings and a hole in the middle
ke | 1 | 1 | hockey A game of sticks, skates and a puck
rle | 1 | 1 | circle It has no corners, no start and no end
ht | 2 | 1 | helmet A hard hat for a knight or a cyclist
t | 1 | 1 | butter It melts on toast, and comes before fly
dl | 1 | 0 | needle It has one eye, and hides in haystacks
r | 2 | 1 | corner Where two walls meet, and Jack Horner sat
ng | 1 | 1 | sponge It's full of holes, but still holds water
rs | 1 | 1 | walrus It has tusks, and dined with the Carpenter
bbt | 1 | 1 | rabbit Alice followed a white one down a hole
mn | 2 | 1 | mitten A glove in which the fingers share a room
p | 1 | 1 | napkin It sits on your lap all through dinner
rt | 1 | 0 | market Where the first little piggy went
r | 2 | 1 | sister Gretel, to Hansel
bl | 1 | 1 | barrel Roll it out, or go over Niagara in it
nw | 1 | 1 | nephew Your sister's son
cll | 1 | 1 | collar A shirt has one, and so does a dog
hm | 2 | 1 | hammer To it, everything looks like a nail
n | 1 | 1 | cannon It fires iron balls from a ship's side
yw | 1 | 0 | yellow The color of the brick road to Oz
a | 2 | 1 | cellar The room beneath the house, where the wine sleeps
pt | 1 | 1 | parrot It talks, but says only what it has heard
bt | 1 | 1 | button It slips through a hole to keep your coat shut
fhr | 1 | 1 | father What Darth Vader turned out to be
ws | 2 | 1 | weasel Pop goes this one
w | 1 | 1 | drawer It slides out of a chest, full of socks
ce | 1 | 0 | icicle It grows downward, and weeps in the sun
r | 2 | 1 | pepper Salt's partner, which makes you sneeze
tr | 1 | 1 | stairs They go up and down without moving
gt | 1 | 1 | magnet It's very attractive, if you're made of iron
pta | 1 | 1 | potato It has eyes, can't see, and ends up mashed
tr | 2 | 1 | string A kite's leash
v | 1 | 1 | twelve The stroke that sent Cinderella running
pi | 1 | 0 | pencil It's full of lead, and useless without a point
g | 2 | 1 | garlic It keeps away vampires, and everyone else
ns | 1 | 1 | answer Every question is waiting for one
ki | 1 | 1 | cookie It crumbles, and may tell your fortune
swr | 1 | 1 | shower Rain that you can turn on indoors
ns | 2 | 1 | insect Anything with six legs
b | 1 | 1 | bubble A ball of air in a coat of soap
ll | 1 | 0 | wallet A folding home for your money
r | 2 | 1 | turtle It swims the sea with its house on its back
le | 1 | 1 | bottle It has a neck, no head, and perhaps a message
ay | 1 | 1 | valley The low place between two hills
tte | 1 | 1 | tiptoe How to walk past a sleeping baby
cr | 2 | 1 | secret Share it, and it's gone
i | 1 | 1 | willow The tree that weeps by the river
ty | 1 | 0 | trophy A silver cup that nobody drinks from
h | 2 | 1 | sleigh Eight reindeer pull it
cc | 2 | 0 | cocoon A caterpillar's sleeping bag
lg | 1 | 1 | legend King Arthur's tale, or the key to a map
clr | 1 | 1 | clover It's lucky if it has a fourth leaf
br | 2 | 1 | branch A tree's arm
l | 1 | 1 | kennel A dog's own little house
tm | 1 | 0 | temple A house for a god, or the side of your head
s | 2 | 1 | sneeze It's followed by "Bless you"
mi | 1 | 1 | minute Sixty seconds, or very small
sb | 1 | 1 | stable A bedroom for horses
mot | 1 | 1 | mother Necessity is this to invention
rt | 2 | 1 | artist One who draws for a living, and starves in a garret
l | 1 | 1 | waffle A pancake with a grid of little pockets
ln | 1 | 0 | eleven One hour short of midnight
k | 2 | 1 | kitten It lost its mittens, and will be a cat
uk | 1 | 1 | cuckoo The bird that lives in a clock
ra | 1 | 1 | thread It goes through a needle's eye
zrd | 1 | 1 | lizard It basks on a wall, and can leave its tail behind
dd | 2 | 1 | fiddle The cat had one when the cow jumped
p | 1 | 1 | peanut It comes two to a shell, and makes a butter
sl | 1 | 0 | sailor Popeye or Sinbad
w | 2 | 1 | cobweb A spider's old house, gone dusty
nl | 1 | 1 | noodle A long, slippery thing to slurp from soup
tr | 1 | 1 | turkey The bird that dreads Thanksgiving
shv | 1 | 1 | shovel It digs holes and clears snow
bd | 2 | 1 | badger A stripy-faced digger, or to pester
t | 1 | 1 | statue It stands in the park all day, and never blinks
fl | 1 | 0 | fossil A creature that slept until it turned to stone
s | 2 | 1 | cousin Your aunt's child
fy | 2 | 0 | family The kind of tree that has aunts on its branches
as | 1 | 1 | eraser It gets smaller with every mistake
bkt | 1 | 1 | bucket There's a hole in it, dear Liza
rc | 2 | 1 | parcel A brown paper package, tied up with string
c | 1 | 1 | camera It blinks once and remembers forever
nt | 1 | 0 | walnut It looks like a brain, inside a hard shell
p | 2 | 1 | copper The red metal of pennies and wires
dd | 1 | 1 | paddle Don't be up the creek without one
tt | 2 | 0 | letter It comes in an envelope, or in an alphabet
rck | 1 | 1 | rocket It waits for zero, and leaves for the moon
ds | 2 | 1 | desert A sea of sand, with camels for ships
z | 1 | 1 | zipper Two rows of teeth that close your coat
lc | 1 | 0 | palace A queen's house, with too many bedrooms
g | 2 | 1 | engine The heart of a car, or the head of a train
de | 1 | 1 | puddle What the rain leaves for boots to jump in
on | 1 | 1 | tongue It tastes, and a shoe has one too
sin | 1 | 1 | spring A season, a coil, or water from the ground
jc | 2 | 1 | jacket A short coat for a person, a book or a potato
g | 1 | 1 | fridge Its light is on only when you look
lv | 1 | 0 | sleeve Where a cheat keeps the ace
s | 2 | 1 | cheese Mice say that the moon is made of it
mf | 1 | 1 | muffin The man on Drury Lane sells it
by | 1 | 1 | bakery The shop that smells best before dawn
lck | 1 | 1 | locket A tiny portrait, shut in a necklace
pc | 2 | 1 | picnic Lunch on a blanket, with ants
r | 1 | 1 | hermit One who lives alone, or a crab in a borrowed shell
ss | 1 | 0 | sunset The sky's red way of saying good night
z | 2 | 1 | breeze A wind with good manners
cr | 1 | 1 | saucer It sits under a cup, unless it's flying
cr | 1 | 1 | cereal The breakfast that snaps, crackles and pops
lxy | 2 | 0 | galaxy The Milky Way is ours
ut | 2 | 1 | future It's always ahead, and never arrives
r | 1 | 1 | summer The season of the shortest nights
yg | 1 | 0 | voyage A long journey by sea
i | 2 | 1 | tennis The game in which love means nothing
fe | 1 | 1 | farmer Old MacDonald, by trade
dd | 1 | 1 | riddle The Sphinx asked one, and you're reading one
tnn | 1 | 1 | tunnel There's a light at the end of it
cn | 2 | 1 | falcon A hooded hunter on a leather glove
k | 1 | 1 | ticket A slip of paper that lets you on the train
nm | 1 | 0 | animal Not vegetable, and not mineral
h | 2 | 1 | knight He wears a metal suit, and moves in an L
sl | 1 | 1 | saddle A seat that goes wherever the horse does
ha | 1 | 1 | heaven Its gates are pearly
shd | 1 | 1 | shield A knight hides behind it, and paints his arms on it
rp | 2 | 1 | recipe A cook's spell, written down
c | 1 | 1 | cotton It grows in white puffs, and ends up as shirts
hp | 1 | 0 | hiccup A good fright may cure it
n | 2 | 1 | banana A yellow fruit in its own wrapper
mm | 1 | 1 | museum Where dinosaurs and mummies spend the night
cc | 1 | 1 | circus Clowns and acrobats under one big top
dky | 1 | 1 | donkey Eeyore, for one
hl | 2 | 1 | school A place for lessons, or a crowd of fish
d | 1 | 1 | parade Floats and brass bands, going down the street
rp | 1 | 0 | carpet It lies on the floor, unless it's Aladdin's
b | 2 | 1 | pebble A small stone that the sea has smoothed
yn | 1 | 1 | crayon A stick of wax for coloring in
pp | 1 | 1 | purple Red and blue, mixed
mdy | 1 | 1 | melody The part of a song that you hum
nh | 2 | 1 | anchor Dropped when it's needed, and raised when it's not
t | 1 | 1 | tomato A red fruit that ends up as ketchup
tr | 1 | 0 | doctor An apple a day keeps this one away
r | 2 | 1 | meteor A shooting star, which is no star at all
pn | 1 | 1 | poison What was wrong with Snow White's apple
ct | 1 | 1 | carrot A snowman's nose
rth | 1 | 1 | breath Light as air, yet nobody can hold it for long
mg | 2 | 1 | magpie A black and white thief of shiny things
t | 1 | 1 | switch Flick it, and the dark is gone
to | 1 | 0 | teapot Short and stout, with a handle and a spout
a | 2 | 1 | barber He takes a little off the top
ro | 1 | 1 | ribbon It's tied in a bow around a gift
gw | 1 | 1 | jigsaw A picture in a thousand pieces
sdl | 1 | 1 | sandal A shoe that lets your toes see the sun
vl | 2 | 1 | velvet The soft cloth on an iron fist
t | 1 | 1 | ballet Swan Lake, or any story told on tiptoe
dd | 1 | 0 | ladder All rungs, and bad luck to walk under
v | 2 | 1 | beaver It fells trees with its teeth
at | 2 | 0 | cactus The desert plant that nobody hugs
ct | 2 | 0 | pocket Where your keys ride and your hands keep warm
cny | 1 | 1 | canary A yellow singer, once taken down mines
bm | 2 | 1 | bamboo A panda's breakfast, lunch and dinner
h | 1 | 1 | cherry The red one on top of the sundae
ge | 1 | 0 | pigeon It sits on statues, and always finds its way home
r | 2 | 1 | garage A bedroom for the car
tl | 2 | 0 | beetle A ladybug or a scarab
rn | 1 | 1 | raisin A grape in its old age
cwy | 1 | 1 | cowboy He rides into the sunset with a lasso
fn | 2 | 1 | finger It wears a ring, and lives next to a thumb
k | 1 | 1 | monkey See no evil, says this wise swinger
cr | 1 | 0 | nectar What the bee drinks from the blossom
r | 2 | 1 | prince The frog, after the kiss
sa | 1 | 1 | seesaw You go up when your friend comes down
