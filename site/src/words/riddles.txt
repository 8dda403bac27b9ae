acorn An oak tree, still in its cap
alarm It rings to end all this
angel Wings, a harp and a halo
ankle Where the leg meets the foot
apple It fell on Newton
apron The cook ties it on
arrow Cupid lets it fly
attic The dusty room beneath the roof
baker Up before dawn, and floury
beach Where the waves come in to lie on the sand
beard It grows on a wizard's chin
bench A long seat in the park
berry Straw, blue or goose
blade The sharp part, or one leaf of grass
blaze A roaring fire
blink Shut both eyes for an instant
bloom What a bud is waiting to do
blush Go pink in the cheeks
boxer One who fights in padded gloves
brain The gray thing dreaming this
bread It rises, and later it's toast
brick One red block of a wall
bride She walks the aisle in white
broom A witch's way home
brush The painter's bristles
cabin A little house of logs
camel The ship of the desert
canoe A slim boat with a paddle
chain Only as strong as its weakest link
chair Four legs and a back, but it never walks
chalk It squeaks on the blackboard
charm A lucky trinket on a bracelet
cheek Where a goodnight kiss lands
chess A war of sixty-four squares
child Every grown-up was one
choir Many voices, one hymn
cliff Where the land drops into the sea
cloak A hooded cape
clock It has two hands and can't clap
cloud It has a silver lining
clown Red nose, enormous shoes
cocoa A hot, brown bedtime drink
comet A snowball in space, with a tail
coral A reef is built of it
crane A long-necked bird, or a builder's lifter
cream It rises to the top of the milk
crown Heavy is the head that wears it
crumb All that's left of the cake
daisy Loves me, loves me not
dance A waltz or a tango
diary Dear keeper of secrets
dizzy How you feel after spinning
dough Bread before the oven
dozen Twelve eggs
drain Where the bathwater goes
dream You're in one
dress A gown or a frock
drift What snow and idle boats do
eagle A bald bird that isn't bald
earth The third rock from the sun
elbow The knee of the arm
ember The fire's last glowing bit
fable One of Aesop's tales
fairy She pays for teeth
feast A table groaning with food
fence Neighbors talk over it
ferry The boat that goes back and forth
fever It makes your forehead hot
field Where the scarecrow works
flame It dances on a candle
flock A crowd of sheep or birds
flood Noah's weather
floor The ceiling's opposite
flour Wheat, after the mill
flute A silver pipe, played sideways
frame Four sides around a picture
frost It draws ferns on cold windows
fruit Pears, plums and peaches
ghost It walks through walls, saying boo
giant He lives up the beanstalk
glass Cinderella's slipper was made of it
globe The world, spinning on a desk
glove Five fingers and no bones
goose It honks, and one laid golden eggs
grape A raisin in its youth
grass Always greener on the other side
green Blue and yellow, mixed
guest The one you make the spare bed for
heart It beats all night in your chest
hedge A green wall that needs clipping
honey The bees' gold
horse It gallops and neighs
hotel A house of numbered bedrooms
house Four walls, a roof and a front door
igloo A dome of snow to live in
ivory The white of old piano keys
jeans Blue denim trousers
jelly It wobbles on the plate
jewel A ruby or an emerald
joker The wild card in the deck
judge Wig, robe and gavel
juice What a squeezed orange gives
knife The fork's sharp partner
knock Who's there?
ladle A deep spoon for soup
laugh What a good joke gets
lemon Yellow and sour
light Flick the switch and there it is
magic Rabbits out of hats
maple The tree that gives syrup
march The month before April
medal Gold, silver or bronze
melon Water, honeydew or cantaloupe
money It doesn't grow on trees
month January, for one
moose A huge deer of the north woods
mouse It ran up the clock
mouth Where a yawn comes out
music What an orchestra makes
night When the stars are out
north Where the compass points
novel A long story between covers
nurse One who takes your temperature on the ward
ocean The Pacific, for one
olive The branch of peace, or a martini's fruit
onion It makes the cook cry
opera A play where everybody sings
orbit The moon's path around us
otter It floats on its back, holding hands
paint It comes in tubes and goes on canvas
panda A black and white eater of bamboo
paper It beats rock
party Balloons, cake and guests
peach A fuzzy fruit with a stone
pearl An oyster's secret
piano Eighty-eight keys and no locks
pilot The one who flies the plane
pizza Round, cheesy, and sliced in a square box
plant It grows in a pot on the sill
plate The dish that dinner sits on
porch The roofed step outside the front door
prize What the winner takes home
purse A little bag for coins
radio A box that talks across the airwaves
raven Quoth this bird, "Nevermore"
river It has a bed but never sleeps
robin A bird with a red breast
robot A person made of metal
salad Lettuce, tossed
scarf It winds around a cold neck
seven The number of days in a week
shade The cool dark under a tree
shark A fin cutting through the water
sheep Count them to get here
sheet It lies between you and the mattress
shelf Where the books stand
shell The snail's house
shirt It has a collar, cuffs and buttons
shore The edge of the sea
siren She sings sailors onto the rocks
sixty The minutes in an hour
skate Glide on the ice
sleep What you're doing right now
slide The playground's quick way down
smile A frown, upside down
smoke There's none without fire
snail It leaves a silver trail, slowly
snake All tail, and it hisses
snore A sleeper's sawing sound
space The final frontier
spark A speck that flies from the fire
spell A witch casts it, and you're trying to do it
spice Nutmeg or cinnamon
spoon The dish ran away with it
stage All the world's one
stamp It travels the world in the corner of a letter
steam The kettle's breath
stone A rolling one gathers no moss
stork The bird that brings babies
storm Thunder, wind and rain together
story It begins "Once upon a time"
stove The pots bubble on it
straw The first little pig built with it
sugar One lump or two?
swing The playground seat on chains
sword Arthur pulled it from the stone
table Dinner is laid on it
teeth Brush them before bed
thief He steals away with your things
thorn The rose's claw
thumb The shortest, fattest finger
tiger Burning bright, in stripes
toast Bread, browned for breakfast
torch A flame to carry on a stick
towel It gets wetter as it dries
tower Rapunzel's address
train It runs on rails
tulip A Dutch flower like a cup
twins Two born together
uncle Your mother's brother
voice What you sing with
wagon A cart for pioneers
waltz A dance in three-four time
watch A clock for the wrist
water Ice, melted
whale The largest singer in the sea
wheat The golden grain in bread
wheel No need to reinvent it
witch She has a black cat and a cauldron
world The whole wide one goes round once a day
wrist Where a bracelet goes
yacht A millionaire's boat
young Not yet old
zebra A horse in striped pajamas
arch A curve of stone over a gate
atom The tiniest bit of anything
aunt Your father's sister
axle The rod between two wheels
baby The one in the cradle
ball Cinderella's dance, or a dog's toy
bark A tree wears it and a dog says it
barn The farm's big red building
bath A tub of bubbles
beak A bird's mouth
bean Jack swapped a cow for a few
bear It sleeps all winter
bell It has a tongue, and rings
belt It holds your trousers up
bike Two wheels and two pedals
bird The early one gets the worm
blue The color of a clear sky
boat Row, row, row it
bone The dog buried it
book It has a spine and leaves
boot A tall shoe for puddles
bowl Porridge is served in it
bulb It glows in a lamp, or grows into a tulip
cage A canary's prison
cake It wears the birthday candles
calf A baby cow
calm Like the sea before the storm
camp Pitch a tent for the night
cape A superhero's flapping cloak
card An ace or a king
cart Don't put it before the horse
cave A bat's stone bedroom
chin The bottom of the face
city Bigger than a town
claw A crab's pincer
clay The potter's mud
coal A naughty child's present
coat Button it up to go out
coin Heads or tails
cold The opposite of hot
comb It has teeth, and goes through hair
cord A thick string, or a lamp's wire
cork It pops from a bottle
corn It grows on a cob
cozy Snug and warm
crab It walks sideways
crow A black bird that caws
cube The shape of a die
dark What it is with the lights off
dawn The crack of day
deer Bambi, for one
desk A table for homework
dice A spotted pair to roll
dish It ran away with the spoon
dive Go in head first
doll A toy child
door Knock on it
dove The white bird of peace
doze Nap lightly
drum Beat it with two sticks
duck It quacks
dune A hill of sand
dusk The day's last gray light
dust It gathers under the bed
east Where the sun comes up
echo It answers you in your own words
exit The way out
face Eyes, nose and mouth together
fall The season of dropping leaves
farm Old MacDonald had one
fern A feathery plant of the forest floor
fire It crackles in the hearth
fish It breathes under water
five The fingers on a hand
flag It flutters on a pole
foam The white on a wave
foot Five toes are on it
fork The knife's pronged partner
four The legs on a dog
frog Kiss it and hope for a prince
game Chess or hopscotch
gate The door in a fence
gift It comes wrapped, with a bow
glow What embers and fireflies do
glue It sticks things together
goat A bearded beast called Billy
gold What Midas made
gown A long dress for the ball
gull A seaside thief of chips
hair Rapunzel let it down
half One of two equal parts
halo An angel's ring
hand Four fingers and a thumb
hare It lost to the tortoise
harp An angel's strings
hawk A sharp-eyed bird of prey
head It's on the pillow now
hero The one who saves the day
hill Jack and Jill went up it
hive The bees' house
hole It grows as you dig
home There's no place like it
hood Little Red wore one for riding
hook The captain who hated Peter Pan
horn A unicorn has just one
hour Sixty minutes
hush A lullaby's word for "be quiet"
idea A light bulb over your head
iron It presses the creases out
jade A green gemstone
jazz Saxophones, swinging
joke It ends with a punch line
jump What the cow did over the moon
june The month after May
king He sits on the throne
kiss It woke Sleeping Beauty
kite It flies on a string
knee The elbow of the leg
knot A tangle, tied on purpose
lace It ties a shoe
lake Water with land all round it
lamb Mary had a little one
lamp A genie's home
lava A volcano's red river
lawn Grass that gets mown
lazy Not keen on getting up
leaf A tree drops it in the fall
lime The lemon's green cousin
lion The king of the beasts
loaf Bread before it's sliced
lock The key's partner
love It makes the world go round
luck A four-leaf clover brings it
mane A lion's hairdo
mask A face to wear over your face
mast A ship's tall pole
maze A puzzle to get lost in
milk A cow's gift to your cereal
mint The cool taste of toothpaste
mist A thin morning fog
mole A velvety digger of hills
moon The cow jumped over it
moss Green velvet on a stone
moth It loves the flame
nail Hit it on the head
name Rumpelstiltskin's secret
neck A giraffe has plenty
nest A cradle of twigs
next The one after this
nine A cat's number of lives
noon Midnight's opposite
nose Pinocchio's grew
oven Where the bread is baked
page One leaf of a book
palm A tree, or part of your hand
park A town's green playground
path A little way through the woods
pear The partridge's tree
pine An evergreen with cones
pink A flamingo's color
plum Jack Horner pulled one out
poem Lines that may rhyme
pond Where the ducks and lily pads are
pony A small horse
raft Logs lashed together to float
rain It falls as cats and dogs
rice White grains, thrown at weddings
ring A band of gold for a finger
road The chicken crossed it
roar What a lion says
robe Wear it after the bath
rock It beats scissors
roof The lid of a house
room Four walls around a bed
root The buried part of a tree
rope The cord in a tug of war
rose By any other name, as sweet
ruby A red gem
rust What rain does to iron
sail A boat's sheet for catching wind
salt Pepper's partner
sand It runs through an hourglass
seal It barks and balances a ball
seed A flower, before it's planted
ship The Titanic, for one
shoe An old woman lived in one
sigh A long, sad breath
silk A worm spins it
sing What larks and choirs do
size Small, medium or large
sled It slides down a snowy hill
slow Like a snail
snow It falls in flakes
soap It lathers in the bath
sock The wash always loses one
sofa A soft seat for three
song A lullaby is one
soup Dinner that's eaten with a spoon
star Twinkle, twinkle
step One stair
swan The ugly duckling, later
swim What fish do all day
tail A dog wags it
taxi A yellow cab
tear A drop from a sad eye
tent A canvas bedroom
tide The sea, coming and going
time What the clock tells
toad The frog's warty cousin
town Bigger than a village
tree It has a trunk and never packs
tune A melody to hum
twig A very small branch
vase Cut flowers stand in it
veil It hides the bride's face
vine Grapes hang from it
wall Humpty Dumpty sat on it
wand A wizard waves it
warm Between cool and hot
wave It breaks on the beach
week Seven days
well Drop a coin in it and wish
west Where the sun goes down
wind It blows, but can't be seen
wing A bird has two
wink Shut just one eye
wish Make one on a falling star
wolf It huffed and it puffed
wood What logs are made of
wool The sheep's coat
worm The early bird's breakfast
yarn A kitten's ball
yawn A sleepy, catching gape
year Twelve months
yolk The yellow of an egg
zero Nothing, as a number
ace The highest card
age The number of your candles
air What you breathe
ant A tiny guest at the picnic
ape A gorilla, for one
ark Noah's boat
arm From shoulder to wrist
art It hangs in a gallery
ash What the fire leaves
axe The woodcutter's tool
bag A sack with handles
bat It sleeps upside down
bed You're lying in it
bee It buzzes and makes honey
big Not small
bow The arrow's partner
box Jack springs out of it
boy He cried wolf
bud A flower not yet open
bug Don't let it bite in bed
bun A burger sits in it
bus Its wheels go round and round
cap A hat with a peak
car Four wheels and a horn
cat It purrs
cow It moos
cry Shed tears
cub A baby bear
cup It sits on a saucer
day Night's opposite
den A fox's home
dew The morning's drops on the grass
dig Use a spade
dog It barks
dot The top of a small i
dry Not wet
ear You hear with it
eel A long, slippery fish
egg Humpty Dumpty was one
elf Santa's helper
end The last word of a story
eye You see with it
fan It whirls to keep you cool
fig A sweet fruit with a modest leaf
fin A shark's sail
fly What birds do
fog A cloud on the ground
fox Sly, red and bushy-tailed
fun What time flies during
fur A cat's coat
gem A precious stone
gum Chew it and blow a bubble
ham It goes with green eggs
hat The magician's rabbit lives in it
hay A needle is lost in a stack of it
hen She lays the eggs
hop Jump on one foot
hot Like the first bowl of porridge
hug A squeeze with both arms
hum Sing with your lips shut
hut A very simple house
ice Water, frozen
ink A pen's blood
inn An old roadside hotel
ivy It climbs old walls
jam Fruit to spread on toast
jar The cookies are kept in it
jaw It drops in surprise
jet A very fast plane
joy Great happiness
jug A pitcher for milk
key It opens the lock
kid A baby goat
lap It vanishes when you stand up
leg From hip to ankle
lid The top of a pot, or of an eye
lie It made Pinocchio's nose grow
lip The edge of a mouth
log Sleep like one
map X marks the spot on it
mat The cat sat on it
mix Stir together
mop It swabs the deck
mud A pig's favorite bath
mug A big cup for cocoa
nap Forty winks
net It catches fish or butterflies
new Not old
nod Say yes with your head
nut A squirrel buries it
oak The acorn's ambition
oar It rows a boat
oil The Tin Man needs it
old Not young
one The loneliest number
owl It asks "Who?" all night
pan Peter, or a thing to fry in
paw A cat's foot
pea It kept the princess awake
pen Mightier than the sword
pie The blackbirds were baked in it
pig It oinks
pin So still you could hear it drop
pot The gold at the rainbow's end is in it
rat It followed the Pied Piper
red The color of a ripe tomato
rib One bar of the cage around your heart
rug A small carpet
run Faster than a walk
sad Feeling blue
saw A toothed tool for planks
sea Where the mermaids live
shy Bashful
sip A very small drink
six Half a dozen
ski Slide down a mountain on a pair
sky Where the clouds are
spy A secret agent
sun It rises every morning
tea The Mad Hatter's drink
ten All your toes
tie It's knotted under a collar
toe This little piggy
top The bottom's opposite
toy A thing to play with
tub Rub-a-dub-dub, three men in it
two It takes this many to tango
van A mover's vehicle
vet An animal's doctor
vow A solemn promise
wax What candles are made of
web A spider's net
wet Not dry
wig Borrowed hair
win Come first
yak A shaggy ox of Tibet
yes The opposite of no
zip Fasten with little metal teeth
zoo Where the city keeps its lions
