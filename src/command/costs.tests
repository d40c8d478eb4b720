// What transitions cost, and the shape that this gives a set.
import server/scenarios
import ../main { printed, run_gig }
import ../repertoire { list_of, top_songs }

with scenarios

test "a drop between the pins costs energy, and speeding up into the closer costs tempo" {
  listed = top_songs(8)
  sheet = """
    #  Title            Key  BPM  Length  Cost  = key  + tempo  + energy
    1  Lights Up        G    124    3:20
    2  Kitchen Radio    C    116    2:55    49     10        7        32
    3  Slow River       F     72    5:00   556     10      194       352
    4  Copper Moon      Am    92    4:10    50     10       40         0
    5  Paper Boats      D    108    3:35    66     40       26         0
    6  Red Diesel       E    152    3:05   234     40      194         0
    7  Last Train Home  E    168    4:45    26      0       26         0

    Total cost: 981
    Length: 26:50 of 27:00
    Found by: chain 1

    Left out for lack of time:
      Northbound (3:40)

    """

  expect run_gig(listed, "--limit 27:00") == printed(sheet)
}

test "the drop into the closer is free in a set of two, but its change of key isn't" {
  listed = list_of(["Runaway Mile", "Porch Light"])
  sheet = """
    #  Title         Key  BPM  Length  Cost  = key  + tempo  + energy
    1  Runaway Mile  B    160    2:50
    2  Porch Light   C     88    3:55   250    250        0         0

    Total cost: 250
    Length: 6:45 of 10:00
    Found by: chain 1

    """

  expect run_gig(listed, "--limit 10:00", opener: "Runaway Mile", closer: "Porch Light")
    == printed(sheet)
}

test "a set builds, and then drops into a slow closer" {
  // "Harbor Song" and "Red Diesel" aren't in their usual keys here.
  listed = """
    title,key,tempo,length
    Lights Up,G,124,3:20
    Harbor Song,C,68,5:20
    Tailwind,D,140,3:05
    Gravel Road,G,94,3:50
    Red Diesel,D,152,3:05
    Matchbook,C,104,2:40
    Kitchen Radio,C,116,2:55
    Little Thunder,G,134,3:00
    """

  sheet = """
    #  Title           Key  BPM  Length  Cost  = key  + tempo  + energy
    1  Lights Up       G    124    3:20
    2  Gravel Road     G     94    3:50   193      0       90       103
    3  Matchbook       C    104    2:40    20     10       10         0
    4  Kitchen Radio   C    116    2:55    15      0       15         0
    5  Little Thunder  G    134    3:00    43     10       33         0
    6  Tailwind        D    140    3:05    14     10        4         0
    7  Red Diesel      D    152    3:05    15      0       15         0
    8  Harbor Song     C     68    5:20    40     40        0         0

    Total cost: 340
    Length: 27:15 of 30:00
    Found by: chain 1

    """

  expect run_gig(listed, "--limit 30:00", closer: "Harbor Song") == printed(sheet)
}

test "after a fast opener, a set dips at once and then builds" {
  listed = list_of([
    "Neon Prairie", "Ferris Wheel", "Northbound", "Dime Store Crown", "One More Round",
    "Paper Boats", "Wildfire", "Slow River",
  ])
  sheet = """
    #  Title             Key  BPM  Length  Cost  = key  + tempo  + energy
    1  Neon Prairie      A    150    3:45
    2  Paper Boats       D    108    3:35   355     10      177       168
    3  Dime Store Crown  D    128    3:15    40      0       40         0
    4  Northbound        A    138    3:40    20     10       10         0
    5  Wildfire          F#m  146    3:50     7      0        7         0
    6  One More Round    A    164    3:15    33      0       33         0
    7  Ferris Wheel      Bm   120    3:25    10     10        0         0

    Total cost: 465
    Length: 24:45 of 25:00
    Found by: chain 1

    Left out for lack of time:
      Slow River (5:00)

    """

  expect run_gig(listed, "--limit 25:00", opener: "Neon Prairie", closer: "Ferris Wheel")
    == printed(sheet)
}
