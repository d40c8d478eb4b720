title,key,tempo,length
Lights Up,G,124,3:20
Last Train Home,E,168,4:45
Copper Moon,Am,92,4:10
Paper Boats,D,108,3:35
Red Diesel,E,152,3:05
Slow River,F,72,5:00
Northbound,A,138,3:40
Kitchen Radio,C,116,2:55
Salt and Smoke,Dm,84,4:25
Half Past June,G,102,3:30
Wildfire,F#m,146,3:50
Blue Enamel,Bb,76,4:40
Dime Store Crown,D,128,3:15
Porch Light,C,88,3:55
Runaway Mile,B,160,2:50
Tin Roof Rain,Em,98,4:05
Marigold,Eb,80,3:45
Big Sky Motel,A,132,4:00
Ferris Wheel,Bm,120,3:25
Cold Coffee,Gm,90,3:10
Switchback,C#m,156,3:30
Sunday Shoes,F,112,2:45
Harbor Song,Ab,68,5:20
Jukebox Saints,E,142,3:35
Little Thunder,G,134,3:00
Ghost Orchard,Cm,74,4:50
Two Dollar Waltz,D,96,3:20
Neon Prairie,A,150,3:45
Borrowed Time,Am,110,4:15
Hold the Line Tight,Em,126,3:40
Velvet Static,Fm,86,4:30
Gravel Road,G,94,3:50
Firefly Parade,B,144,3:10
Winter Coat,Db,70,4:35
Matchbook,C,104,2:40
Overpass,F#m,130,3:55
Honey and Rust,Bb,100,3:30
Tailwind,D,140,3:05
Midnight Ferry,G#m,118,4:20
One More Round,A,164,3:15
