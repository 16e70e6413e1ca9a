// A garden exactly as the page wrote it before there were days and nights. It has a plant, seed 2,
// which is sown and has had one second of mist, and seed 3, at five notches.
pub const older_garden = [
  `{"meadow":{"seeds":[[2,{"id":2,"bristle":{"sections":[{"moisture":6000,"pace":6},`,
  `{"moisture":6000,"pace":6},{"moisture":6000,"pace":8},{"moisture":6000,"pace":5},`,
  `{"moisture":6000,"pace":5},{"moisture":6000,"pace":9},{"moisture":6000,"pace":6},`,
  `{"moisture":6000,"pace":7},{"moisture":6000,"pace":4},{"moisture":6000,"pace":4}]},`,
  `"drill":{"notches":8,"stored":0,"swung":593,"is_springing":false},`,
  `"body":{"points":[{"x":373.526889202751,"y":369.5906072835979},{"x":397.30019066094917,`,
  `"y":332.5658839520504},{"x":406.98253585504614,"y":320.06574525866415},{"x":418.3616718132075,`,
  `"y":310.78039942510924},{"x":428.02872049974485,"y":299.0631300830551},{"x":438.2248427933119,`,
  `"y":287.8005008354396},{"x":448.0008014869561,"y":276.1688899131718},{"x":457.2620537999072,`,
  `"y":264.121281696993},{"x":464.36736980599215,"y":245.4893370301545},{"x":468.8836057271255,`,
  `"y":227.48353162158372},{"x":471.08091014895217,"y":210.28499758776343},`,
  `{"x":471.32058595118485,"y":193.94860971706674}],"velocities":[{"x":0,"y":0},{"x":0,"y":0},`,
  `{"x":0,"y":0},{"x":-5.009496817365289e-8,"y":-5.6500084610888734e-8},`,
  `{"x":-8.623374014860019e-8,"y":-8.545612217858434e-8},{"x":-1.1453494153101929e-7,`,
  `"y":-1.1038082448067144e-7},{"x":-1.4551687854691409e-7,"y":-1.3593989933724515e-7},`,
  `{"x":-1.7572119759279303e-7,"y":-1.5877731129876338e-7},{"x":-2.274123289680574e-7,`,
  `"y":-1.7826891962613445e-7},{"x":-2.752153704932425e-7,"y":-1.9010713003808632e-7},`,
  `{"x":-3.2117668524733745e-7,"y":-1.9591880118241534e-7},{"x":-3.64395873475587e-7,`,
  `"y":-1.9655317373690195e-7}]},"hole":{"x":373.526889202751,"side":1,`,
  `"pitch":0.29839682677999513},"watered_ticks":60,"wedge":207}],[3,{"id":3,`,
  `"bristle":{"sections":[{"moisture":6000,"pace":8},{"moisture":6000,"pace":10},`,
  `{"moisture":6000,"pace":7},{"moisture":6000,"pace":9},{"moisture":6000,"pace":7},`,
  `{"moisture":6000,"pace":10},{"moisture":6000,"pace":5},{"moisture":6000,"pace":8},`,
  `{"moisture":6000,"pace":6},{"moisture":6000,"pace":5}]},"drill":{"notches":5,"stored":24,`,
  `"swung":1422,"is_springing":false},"body":{"points":[{"x":98.56425039243176,`,
  `"y":354.1256351179264},{"x":130.7178810123523,"y":324.0899224085914},{"x":144.77463182044346,`,
  `"y":318.35623889540153},{"x":158.52083051837292,"y":311.9612765533976},{"x":172.7968877458833,`,
  `"y":306.85897972023827},{"x":187.10779522631728,"y":301.8599281676969},`,
  `{"x":201.29739219492438,"y":296.53447126885607},{"x":215.60913199801917,"y":291.55794240242},`,
  `{"x":237.44880194241432,"y":294.81267194001856},{"x":258.3485916234902,`,
  `"y":300.97879693835904},{"x":278.9756614963198,"y":307.2995924260251},{"x":292.81062529372485,`,
  `"y":323.63063782373024}],"velocities":[{"x":0,"y":0},{"x":0,"y":0},{"x":0,"y":0},{"x":0,`,
  `"y":0},{"x":0,"y":0},{"x":0,"y":0},{"x":0,"y":0},{"x":0,"y":0},{"x":0,"y":0},{"x":0,"y":0},`,
  `{"x":0,"y":0},{"x":0,"y":0}]},"brace":"pebble","hole":{"x":98.56425039243176,"side":1,`,
  `"pitch":0.4198291696402953},"watered_ticks":0,"wedge":298}]],"pebbles":[{"center":{"x":62,`,
  `"y":311.9542866725943},"radius":36,"fall_speed":0},{"center":{"x":318,"y":316.04433443325286},`,
  `"radius":26,"fall_speed":0},{"center":{"x":600,"y":303.8282074111181},"radius":34,`,
  `"fall_speed":0},{"center":{"x":645,"y":308.1852650289529},"radius":20,"fall_speed":0}],`,
  `"ants":[{"errand":{"indoors":865},"at":{"x":924.7261805759649,"y":286.42875622466056},`,
  `"heading":{"x":0.9999609169810367,"y":0.008841069530564329},"walked":2852.5000000001473},`,
  `{"errand":{"indoors":1056},"at":{"x":924.7845115101491,"y":286.43027122320467},`,
  `"heading":{"x":0.999949520568375,"y":0.010047701979902866},"walked":2362.900000000003},`,
  `{"errand":{"indoors":125},"at":{"x":924.8010823511804,"y":286.4307145470783},`,
  `"heading":{"x":0.9999460172591275,"y":0.010390503722566606},"walked":1610.199999999951}],`,
  `"plants":[{"id":1,"husk":{"tip":{"x":859.1006254415701,"y":358.54410008214506},`,
  `"lean":{"x":-0.5403023058681398,"y":-0.8414709848078965},"firmness":0.005},"growth":2000,`,
  `"has_flung":false}],"scattered":3,"taken":0,"sprouted":1,"luck":[8956593853499626155,`,
  `4247627071393523223,7213150489659167450,17966624968555955425]},"setting":{"sun_x":900,`,
  `"chosen":3,"has_begun":true}}`,
].join("")
