# Each line has a picture, a word, and then its places, uses, colors and moods from tags.stet.

# By the water
🏖️ beach: seaside tropics swimming resting gold blue lazy cheerful
🌊 wave: seaside ocean swimming blue white fierce
🐚 seashell: seaside giving exploring pink white calm nostalgic
🦀 crab: seaside ocean eating red orange silly
🦞 lobster: ocean seaside eating red fancy
🦪 oyster: seaside ocean eating silver white fancy romantic
🐙 octopus: ocean swimming hunting purple curious mysterious
🐋 whale: ocean arctic swimming music blue calm lonely
🐬 dolphin: ocean swimming playing blue silver cheerful curious
🦈 shark: ocean swimming hunting silver fierce spooky
🐠 fish: ocean river swimming eating silver orange calm
🐢 turtle: seaside ocean swimming protecting green calm lazy
🧜 mermaid: ocean seaside swimming storytelling green dreamy romantic
🏴‍☠️ pirate: ocean tropics exploring storytelling black daring fierce
⛵ sailboat: ocean seaside traveling sport white blue calm
🚢 ship: ocean traveling exploring silver black daring
⚓ anchor: ocean seaside protecting black silver calm
🏝️ island: ocean tropics exploring resting green gold lonely
🏄 surfboard: seaside ocean sport swimming yellow blue daring
🤿 snorkel: ocean tropics swimming exploring blue curious
👙 swimsuit: seaside swimming wearing pink blue cheerful
🕶️ sunglasses: seaside road wearing protecting black lazy fancy
⛱️ parasol: seaside cafe sheltering cooling red white lazy
🩴 sandals: seaside desert wearing brown lazy
🏰 sandcastle: seaside castle building playing gold nostalgic
🐦 seagull: seaside sky flying white silly
🌴 palm tree: tropics seaside growing sheltering green lazy
🥥 coconut: tropics seaside drinking eating brown white lazy
🛶 canoe: river forest traveling exploring brown calm
🎣 fishing: river seaside hunting sport blue calm lazy
🦆 duck: river farm swimming flying yellow silly
🦢 swan: river castle swimming flying white romantic fancy
🐸 frog: river garden swimming green silly
🦦 otter: river swimming playing brown cheerful cozy
🐊 crocodile: river tropics hunting swimming green fierce
🦩 flamingo: tropics river dancing watching pink fancy silly
🏞️ lake: river mountains swimming resting blue calm
💦 waterfall: river mountains washing watching blue white dreamy
🌉 bridge: river city traveling building red silver romantic
⛲ fountain: city garden cooling watching blue silver romantic
🏊 pool: home stadium swimming cooling blue lazy
💰 treasure: ocean castle hunting exploring gold mysterious
📿 pearl: ocean wearing giving white fancy romantic

# Something to drink
☕ coffee: cafe kitchen drinking waking brown black cozy busy
🍵 tea: cafe home drinking warming green calm cozy
🍫 cocoa: cafe arctic drinking warming brown cozy nostalgic
🥛 milk: farm kitchen drinking white cozy calm
🍋 lemonade: garden fairground drinking cooling yellow cheerful nostalgic
🍷 wine: cafe farm drinking red purple romantic fancy
🥂 champagne: city drinking celebrating gold fancy romantic
🍺 beer: city stadium drinking celebrating gold brown cheerful
🍹 cocktail: tropics seaside drinking cooling orange pink fancy
🥤 milkshake: cafe drinking cooling pink nostalgic cheerful
🧃 juice: kitchen school drinking waking orange cheerful
💧 water: river kitchen drinking washing blue calm
🧊 ice: arctic kitchen cooling drinking white blue calm
🫖 kettle: kitchen drinking warming silver cozy busy

# Something to eat
🥐 croissant: cafe eating waking gold brown fancy cozy
🍞 bread: kitchen farm eating cooking brown cozy
🥞 pancake: kitchen cafe eating waking gold lazy cozy
🍳 egg: farm kitchen cooking waking white yellow cheerful
🥓 bacon: farm kitchen eating waking red pink cozy
🧀 cheese: farm mountains eating snacking yellow fancy
🧈 butter: farm kitchen cooking yellow cozy
🍯 honey: garden farm eating gold cozy lazy
🍕 pizza: city kitchen eating red yellow cheerful lazy
🍝 spaghetti: kitchen cafe eating cooking red romantic
🍔 burger: road cafe eating brown busy
🍟 fries: seaside road snacking eating gold yellow lazy
🌭 hot dog: stadium fairground eating snacking red cheerful
🌮 taco: desert city eating yellow cheerful
🍣 sushi: ocean city eating pink white fancy
🍜 noodles: city kitchen eating warming yellow busy cozy
🍲 soup: kitchen home eating warming orange cozy
🥗 salad: garden cafe eating green calm
🥪 sandwich: school cafe eating brown busy
🍚 rice: farm kitchen eating cooking white calm
🧂 salt: ocean kitchen cooking white calm
🌶️ chili: desert kitchen cooking warming red fierce daring
🧄 garlic: kitchen garden cooking protecting white spooky
🍅 tomato: garden kitchen growing cooking red cheerful
🥕 carrot: garden farm growing eating orange cheerful
🥔 potato: farm kitchen growing cooking brown lazy
🌽 corn: farm growing eating yellow gold nostalgic
🍄 mushroom: forest growing cooking red brown mysterious
🎃 pumpkin: farm garden growing lighting orange spooky
🍎 apple: farm school snacking growing red green cheerful
🍌 banana: tropics snacking yellow silly
🍓 strawberry: garden snacking growing red romantic
🍒 cherry: garden snacking red pink cheerful
🍑 peach: garden farm snacking orange pink dreamy
🍇 grapes: farm snacking growing purple green fancy
🍉 watermelon: seaside garden snacking cooling green pink cheerful
🍍 pineapple: tropics eating growing yellow gold cheerful
🍋 lemon: garden kitchen cooking growing yellow fierce
🫐 blueberry: forest snacking growing blue purple calm
🥜 peanut: stadium fairground snacking brown silly
🍫 chocolate: cafe snacking giving brown romantic cozy
🍪 cookie: kitchen cafe snacking cooking brown cozy nostalgic
🍩 doughnut: cafe city snacking waking pink silly
🎂 cake: kitchen cafe eating celebrating pink white cheerful
🥧 pie: kitchen farm eating cooking gold nostalgic cozy
🍦 ice cream: seaside cafe snacking cooling white pink cheerful
🍭 lollipop: fairground snacking red purple silly nostalgic
🍿 popcorn: stage fairground snacking watching white yellow cheerful
🧺 picnic: garden river eating resting green red romantic lazy
🍖 barbecue: garden seaside cooking celebrating black red cheerful

# Animals
🐕 dog: home garden petting protecting brown cheerful
🐈 cat: home bedroom petting hunting orange black lazy curious
🐇 rabbit: garden forest petting white cozy
🐁 mouse: home kitchen petting snacking silver curious
🐎 horse: farm traveling sport petting brown daring
🐄 cow: farm petting black white calm lazy
🐖 pig: farm petting eating pink silly lazy
🐑 sheep: farm mountains petting warming white dreamy
🐐 goat: mountains farm petting white silly daring
🐓 rooster: farm waking red brown busy
🐝 bee: garden flying building yellow black busy
🦋 butterfly: garden flying watching blue purple dreamy
🐞 ladybug: garden flying red black cheerful
🐌 snail: garden sheltering brown lazy calm
🕷️ spider: home forest hunting building black spooky
🦇 bat: castle sky flying hunting black spooky
🦉 owl: forest sky flying hunting learning brown mysterious
🦅 eagle: mountains sky flying hunting brown gold fierce
🦜 parrot: tropics flying messaging petting green red silly
🕊️ dove: sky flying messaging white calm romantic
🦚 peacock: garden castle watching dancing blue green fancy
🐧 penguin: arctic ocean swimming black white silly fancy
🐻‍❄️ polar bear: arctic hunting swimming white fierce lonely
🦌 reindeer: arctic forest traveling flying brown nostalgic
🐻 bear: forest mountains hunting resting brown fierce
🐺 wolf: forest mountains hunting silver fierce lonely
🦊 fox: forest hunting storytelling orange curious
🐿️ squirrel: forest garden snacking brown red busy
🦔 hedgehog: garden forest protecting petting brown cozy
🦁 lion: desert hunting gold fierce lazy
🐅 tiger: tropics forest hunting orange black fierce
🐘 elephant: tropics desert watching silver calm nostalgic
🦒 giraffe: desert watching yellow brown curious
🐒 monkey: tropics forest playing brown silly curious
🐼 panda: forest mountains resting petting black white lazy
🦥 sloth: tropics forest resting brown lazy dreamy
🐪 camel: desert traveling brown gold calm
🐍 snake: desert tropics hunting green spooky mysterious
🦂 scorpion: desert hunting black fierce spooky
🦖 dinosaur: tropics school hunting learning green fierce

# Out of doors
🌳 tree: forest garden growing sheltering green brown calm
🍂 autumn: forest watching orange brown nostalgic cozy
🌹 rose: garden giving growing red romantic
🌻 sunflower: farm garden growing yellow cheerful
🌷 tulip: garden growing giving pink purple cheerful
🌸 blossom: garden growing watching pink white dreamy romantic
💐 bouquet: garden stage giving celebrating pink romantic fancy
🍀 clover: farm garden growing giving green cheerful
🌵 cactus: desert growing protecting green lonely
🌿 jungle: tropics forest exploring growing green daring mysterious
🏔️ mountain: mountains sky exploring sport silver white daring lonely
🌋 volcano: mountains tropics warming watching red orange fierce
🕳️ cave: mountains exploring sheltering black spooky mysterious
🪨 rock: mountains seaside building silver calm
🏜️ dune: desert seaside exploring gold lonely
🌴 oasis: desert drinking resting green blue dreamy
⛺ tent: forest mountains sheltering resting green orange daring
🔥 campfire: forest seaside warming storytelling orange cozy
🛖 cabin: forest mountains sheltering resting brown cozy lonely
🥾 boots: mountains farm wearing exploring brown daring
🎒 backpack: school mountains traveling exploring red curious
🧭 compass: ocean forest exploring traveling gold curious
🗺️ map: road school exploring traveling green blue curious
🚜 tractor: farm growing building red green busy

# Weather and the sky
☀️ sun: sky space warming lighting yellow gold cheerful
🌅 sunrise: sky seaside waking watching pink gold calm
🌇 sunset: sky seaside watching orange purple romantic
🌙 moon: sky space lighting silver white dreamy romantic
⭐ star: sky space lighting watching gold dreamy
🌃 night: sky bedroom resting black blue mysterious calm
☁️ cloud: sky flying watching white dreamy lazy
🌧️ rain: sky city washing growing silver blue lonely
🌈 rainbow: sky watching art red purple cheerful dreamy
⚡ lightning: sky lighting yellow white fierce
⛈️ storm: sky ocean watching black silver fierce spooky
🌫️ fog: seaside river cooling silver mysterious lonely
🍃 wind: sky seaside cooling flying silver lonely
❄️ snow: arctic mountains cooling playing white calm
⛄ snowman: arctic garden building playing white silly nostalgic
☂️ umbrella: city sheltering protecting black purple lonely
🪐 planet: space exploring orange purple mysterious
☄️ comet: space sky flying lighting blue white lonely
🌌 galaxy: space exploring watching purple black dreamy
🚀 rocket: space flying traveling silver red daring
🧑‍🚀 astronaut: space exploring flying white daring lonely
👽 alien: space storytelling exploring green mysterious spooky
🛰️ satellite: space messaging flying silver lonely
🔭 telescope: space school watching learning gold curious

# At home
🛏️ bed: bedroom home resting white cozy lazy dreamy
💤 dream: bedroom resting storytelling purple dreamy mysterious
🧸 teddy bear: bedroom playing giving brown cozy nostalgic
⏰ alarm clock: bedroom waking red silver busy
👘 pajamas: bedroom wearing resting blue cozy lazy
🛋️ sofa: home resting watching green cozy lazy
📺 television: home watching storytelling black lazy
📻 radio: home road music messaging brown nostalgic
🕯️ candle: home cafe lighting white gold romantic cozy
💡 lamp: home bedroom lighting yellow cozy
🪵 fireplace: home castle warming lighting orange red cozy romantic
🛁 bath: home washing resting white calm cozy
🚿 shower: home washing waking silver blue busy
🧼 soap: home washing pink white calm
🧽 sponge: kitchen ocean washing yellow silly
🪥 toothbrush: home washing waking blue white busy
🧹 broom: home castle washing flying brown busy spooky
🪞 mirror: bedroom castle watching silver mysterious
🪟 window: home watching lighting blue dreamy lonely
🔑 key: home castle protecting gold mysterious
🏠 house: home city sheltering building red cozy
🥄 spoon: kitchen cafe eating cooking silver cozy
🔪 knife: kitchen cooking hunting silver fierce
🧑‍🍳 chef: kitchen cafe cooking white busy fancy
🧶 knitting: home art warming purple cozy calm
📷 photograph: home art watching black white nostalgic

# Things to wear and to give
🧣 scarf: arctic city wearing warming red cozy
🧤 mittens: arctic wearing warming blue cozy nostalgic
🧦 socks: bedroom wearing warming white silly cozy
🧥 coat: city arctic wearing protecting brown cozy
🎩 top hat: stage city wearing black fancy nostalgic
👗 dress: city stage wearing dancing red fancy romantic
👟 sneakers: stadium city wearing sport white busy
💄 lipstick: bedroom stage wearing red pink romantic
💍 ring: city castle wearing giving gold romantic
💎 diamond: mountains wearing giving white blue fancy
🎁 present: home giving celebrating red gold cheerful curious
💌 love letter: home messaging giving pink romantic nostalgic
💋 kiss: bedroom cafe giving red romantic
💒 wedding: garden castle celebrating dancing white romantic
🎄 christmas: home arctic celebrating giving green red nostalgic

# Around town
🏙️ skyscraper: city sky building sheltering silver busy
🚕 taxi: city road traveling yellow busy
🚌 bus: road school traveling yellow red busy
🚗 car: road traveling red silver busy
🚲 bicycle: road city traveling sport blue cheerful
🏍️ motorcycle: road desert traveling black daring
🚂 train: road mountains traveling black nostalgic
✈️ airplane: sky flying traveling white silver busy
🧳 suitcase: road traveling brown nostalgic curious
🏨 hotel: city seaside resting sheltering gold fancy
🏞️ postcard: seaside road messaging traveling blue nostalgic
📱 phone: city home messaging black busy
📰 newspaper: cafe city messaging waking black white busy
🏛️ museum: city art learning white curious calm
🚒 fire engine: city road protecting red daring
🕵️ detective: city storytelling hunting brown mysterious curious

# School and work
📖 book: school bedroom storytelling learning brown calm curious
📚 library: school city learning storytelling brown calm
📔 diary: bedroom storytelling messaging purple nostalgic mysterious
🖋️ poem: cafe school art storytelling black romantic dreamy
✏️ pencil: school workshop art learning yellow curious
🖍️ crayon: school art playing purple orange nostalgic
🎨 painting: workshop art watching blue yellow dreamy
🗿 statue: city garden art building silver lonely
🏺 pottery: workshop art building orange brown calm
✂️ scissors: workshop school art silver busy
🔨 hammer: workshop building silver fierce busy
🪜 ladder: workshop garden building silver daring
🧱 brick: workshop city building sheltering red busy
🤖 robot: workshop space building playing silver curious
💻 computer: school cafe learning messaging silver busy
🔬 microscope: school workshop learning watching white curious
🔦 flashlight: workshop forest lighting exploring yellow spooky
⏳ hourglass: desert workshop watching gold nostalgic mysterious

# A night out
🎸 guitar: stage road music brown daring romantic
🎹 piano: stage home music black white fancy
🎻 violin: stage music brown romantic fancy lonely
🥁 drum: stage music dancing red fierce
🎺 trumpet: stage music waking gold cheerful
🎷 jazz: cafe stage music dancing gold blue nostalgic
🎤 karaoke: stage city music playing purple silly
🕺 disco: city stage dancing music silver purple cheerful
🩰 ballet: stage dancing art pink fancy dreamy
💃 tango: stage cafe dancing music red romantic fierce
🎭 theater: stage storytelling watching red gold fancy
🎬 movie: stage city watching storytelling silver romantic
🔔 bell: castle school music waking gold nostalgic
🎪 circus: fairground stage watching red yellow daring silly
🤡 clown: fairground stage playing red silly spooky
🎠 carousel: fairground playing music gold pink nostalgic
🎡 ferris wheel: fairground sky watching blue romantic
🎈 balloon: fairground sky celebrating flying red cheerful
🎆 fireworks: sky fairground celebrating lighting gold purple cheerful
🎉 party: home city celebrating dancing pink gold cheerful silly
🪄 magic: stage castle storytelling watching purple mysterious

# Games
⚽ soccer: stadium school sport playing green busy
🏀 basketball: stadium city sport playing orange busy
⚾ baseball: stadium sport playing white nostalgic
🎾 tennis: stadium garden sport playing green yellow fancy
🥊 boxing: stadium sport red fierce
🏆 trophy: stadium sport celebrating gold fancy
⛷️ skiing: mountains arctic sport white daring
⛸️ ice skates: arctic stadium sport dancing white silver romantic
🛷 sled: arctic mountains playing traveling red nostalgic
🛹 skateboard: city road sport playing black daring
🧘 yoga: garden home sport resting purple calm
🪁 kite: sky seaside flying playing yellow cheerful
♟️ chess: cafe castle playing learning black white curious
🧩 puzzle: home playing learning blue curious calm
🎮 video game: home bedroom playing black purple daring

# Once upon a time
🏰 castle: castle mountains sheltering protecting silver fancy
👑 crown: castle wearing gold fancy
👸 princess: castle storytelling dancing pink fancy dreamy
🛡️ knight: castle protecting storytelling silver daring
🗡️ sword: castle protecting sport silver fierce
🐉 dragon: castle mountains flying storytelling green red fierce
🦄 unicorn: forest castle storytelling petting white pink dreamy
🧚 fairy: forest garden flying storytelling green pink dreamy
🧙 wizard: castle learning storytelling purple mysterious
🧪 potion: castle workshop drinking cooking purple green mysterious
👻 ghost: castle bedroom storytelling flying white spooky lonely
🧛 vampire: castle drinking storytelling black red spooky romantic
🧞 genie: desert giving storytelling blue gold mysterious
🔺 pyramid: desert building exploring gold mysterious
🤠 cowboy: desert farm traveling storytelling brown daring lonely
