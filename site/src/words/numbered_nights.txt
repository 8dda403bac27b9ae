w | 1 | 1 | pillow Full of feathers, and under your head
c | 1 | 1 | candle It gets shorter the longer it burns
kl | 1 | 0 | kettle It whistles when it's time for tea
d | 2 | 0 | window A hole in the wall that keeps out the rain
gn | 1 | 0 | garden It's full of beds that nobody sleeps in
h | 2 | 1 | shadow It follows you all day and leaves at dusk
cf | 1 | 1 | coffee Black, bitter, and the reason to get up
m | 2 | 1 | stream A river in its childhood
bk | 1 | 0 | basket Red Riding Hood carried one
fs | 1 | 1 | forest You can't see it for the trees
zd | 1 | 0 | wizard Merlin, for one
cl | 2 | 0 | cradle When the bough breaks, it will fall
pn | 1 | 1 | planet Mars or Venus
vr | 1 | 1 | silver The metal of second place
do | 2 | 0 | dragon It sleeps on gold and snores fire
ia | 1 | 1 | island Land with the sea on every side
cst | 1 | 0 | castle It has a moat, or it's made of sand
bg | 1 | 1 | bridge A troll lives under it
j | 2 | 1 | jungle Where the lion sleeps tonight
wt | 2 | 1 | winter The season of the longest nights
fw | 1 | 1 | flower A rose, a daisy or a tulip
m | 2 | 1 | mirror It tells who's the fairest of them all
vl | 1 | 1 | violin It's tucked under the chin and bowed
ong | 1 | 1 | orange A fruit, a color, and nothing rhymes with it
sp | 2 | 1 | spider She sat down beside Miss Muffet
md | 1 | 1 | meadow A field of grass and wildflowers
pr | 2 | 1 | pirate One eye, one leg and a parrot
sdy | 2 | 1 | sunday The last morning of the weekend, for sleeping in
