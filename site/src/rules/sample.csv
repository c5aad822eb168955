swedish,article,joining forms,english
arbete,ett,arbets,work
berg,ett,berg bergs,mountain
bok,en,bok,book
båge,en,båg,bow
bänk,en,bänk,bench
drake,en,drak,dragon
dryck,en,dryckes,drink
eld,en,eld,fire
elixir,ett,,elixir
fjäll,ett,fjäll fjälls,scale
flaska,en,flask,bottle
gata,en,gatu,street
gift,ett,gift,poison
glas,ett,glas,glass
glass,en,glass,ice cream
grotta,en,grott grot,cave
gruva,en,gruv,mine
guld,ett,guld,gold
gård,en,gårds,yard
hammare,en,hammar,hammer
hav,ett,havs,sea
hjälte,en,hjälte,hero
honung,en,honungs,honey
horn,ett,horn,horn
hälsa,en,hälso,health
is,en,is,ice
juvel,en,juvel,jewel
järn,ett,järn,iron
karta,en,kart,map
kista,en,kist,chest
klot,ett,klot,orb
koger,ett,,quiver
krig,ett,krigs,war
krona,en,kron,crown
kung,en,kunga kungs,king
kyrka,en,kyrk kyrko,church
kål,en,kål,cabbage
liv,ett,liv livs,life
lock,ett,,lid
lykta,en,lykt,lantern
mantel,en,mantel,cloak
mur,en,mur,wall
mynt,ett,mynt,coin
måne,en,mån,moon
nyckel,en,nyckel,key
orm,en,orm,serpent
pil,en,pil,arrow
port,en,port ports,gate
rike,ett,riks,realm
rustning,en,rustnings,armor
saga,en,sago,tale
silver,ett,silver,silver
skaft,ett,,handle
skatt,en,skatt,treasure
skepp,ett,skepps,ship
skinn,ett,skinn skinns,hide
skog,en,skogs,forest
skugga,en,skugg,shadow
skål,en,skål,bowl
sköld,en,sköld,shield
slott,ett,slotts,castle
soppa,en,sopp,soup
spöke,ett,spök,ghost
stad,en,stads,city
sten,en,sten stens,stone
stjärna,en,stjärn,star
stopp,ett,stopp,stop
strid,en,strids,battle
svärd,ett,svärds,sword
tid,en,tids,time
timme,en,tim,hour
topp,en,topp,peak
torn,ett,torn,tower
troll,ett,troll trolls,troll
trä,ett,trä,wood
vakt,en,vakt,guard
varg,en,varg,wolf
vrak,ett,vrak,wreck
yxa,en,yx,axe
ägg,ett,ägg,egg
örn,en,örn,eagle
drak + ägg,,,dragon egg
strids + yxa,,,battle axe
skogs + troll,,,forest troll
skatt + kista,,,treasure chest
drak + eld,,,dragon fire
drak + fjäll,,,dragon scale
drak + skepp,,,dragon ship
drak + fjälls + rustning,,,dragon scale armor
strids + hammare,,,war hammer
strids + horn,,,battle horn
yx + skaft,,,axe handle
hammar + skaft,,,hammer handle
järn + yxa,,,iron axe
järn + svärd,,,iron sword
järn + port,,,iron gate
silver + svärd,,,silver sword
silver + nyckel,,,silver key
silver + gruva,,,silver mine
guld + mynt,,,gold coin
guld + gruva,,,gold mine
guld + krona,,,gold crown
gruv + lykta,,,mining lantern
gruv + stad,,,mining town
skatt + karta,,,treasure map
kist + lock,,,chest lid
kist + nyckel,,,chest key
kart + bok,,,book of maps
skogs + vakt,,,forest guard
skogs + rike,,,forest realm
bergs + troll,,,mountain troll
bergs + topp,,,mountain peak
berg + grotta,,,rock cave
grot + troll,,,cave troll
grott + orm,,,cave serpent
is + grotta,,,ice cave
is + slott,,,ice castle
eld + klot,,,fire orb
eld + pil,,,fire arrow
pil + båge,,,archer's bow
pil + koger,,,arrow quiver
gift + pil,,,poison arrow
gift + flaska,,,poison bottle
flask + skepp,,,ship in a bottle
kunga + krona,,,royal crown
kunga + rike,,,kingdom
kungs + örn,,,golden eagle
kron + juvel,,,crown jewel
stads + mur,,,city wall
stads + port,,,city gate
stads + vakt,,,city guard
vakt + torn,,,guard tower
slotts + torn,,,castle tower
slotts + gård,,,castle courtyard
mån + sten,,,moon stone
mån + torn,,,moon tower
stjärn + karta,,,star map
stjärn + skepp,,,star ship
hälso + dryck,,,health potion
hälso + elixir,,,health elixir
dryckes + horn,,,drinking horn
livs + elixir,,,elixir of life
liv + vakt,,,bodyguard
gatu + lykta,,,street lantern
gatu + strid,,,street battle
trä + sköld,,,wooden shield
sköld + mur,,,shield wall
spök + skepp,,,ghost ship
spök + stad,,,ghost town
skepps + vrak,,,shipwreck
spök + skepps + vrak,,,ghost ship wreck
havs + orm,,,sea serpent
havs + örn,,,sea eagle
krigs + skepp,,,warship
krigs + hjälte,,,war hero
hjälte + saga,,,hero's tale
sago + bok,,,story book
sago + slott,,,fairy tale castle
kyrko + gård,,,graveyard
kyrk + torn,,,church tower
arbets + bänk,,,work bench
skugg + mantel,,,shadow cloak
skugg + varg,,,shadow wolf
varg + skinn,,,wolf hide
varg + skinns + mantel,,,wolf hide cloak
mån + stens + svärd,,,moon stone sword
skogs + trolls + grotta,,,forest troll cave
stads + ports + nyckel,,,city gate key
tim + glas,,,hourglass
tids + stopp,,,time stop
glas + skål,,,glass bowl
honungs + glass,,,honey ice cream
honungs + dryck,,,honey drink
kål + soppa,,,cabbage soup
sopp + skål,,,soup bowl
svärds + strid,,,sword fight
örn + ägg,,,eagle egg
