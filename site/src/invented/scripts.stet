// Three races that never took place, from release points that every Belgian fancier knows.
import ../input/place { Place }
import ../input/records { Reading }
import ../input/sheet { Distance }
import ./simulation { Act, Pigeon, Script }

const berlaar = Place { latitude: 51.1172, longitude: 4.6583 }

pub table Invented | town: Str   | story: Str {
  noyon            | "Noyon"     | "Nine birds leave together, and come home in four parties."
  quievrain        | "Quiévrain" | "A sprint, where a few laps of a church tower decide the prizes."
  bourges          | "Bourges"   | "A hot day and a headwind. Some stop to drink, and one never gets home."
}

pub fn Invented.script(self) -> Script {
  match self {
    :noyon => from(49.5817, 2.9996, 8 * 60 + 15, noyon_team())
    :quievrain => from(50.4075, 3.6839, 9 * 60, quievrain_team())
    :bourges => from(47.0810, 2.3988, 7 * 60 + 30, bourges_team())
  }
}

// Only Noyon has a sheet. Its release is found to the second, so that needn't be given.
pub fn Invented.distance(self) -> Distance? {
  if self == :noyon { 207_415 } else { none }
}

pub fn Invented.clockings(self) -> Str {
  if self == :noyon { noyon_clockings } else { "" }
}

// Blauwe Prins gets home with Witpen, and loses the race on the roof.
const noyon_clockings = """
  Witpen, 10:55:51
  Blauwe Prins, 10:58:40
  Vosje, 11:04:41
  Geschelpte, 11:04:47
  Marieke, 11:05:12
  Kleine Dirk, 11:14:26
  Schallie, 11:14:33
  Zwartje, 11:20:05
  Den Bonten, 11:29:09
  """

fn from(latitude: F64, longitude: F64, minute: Int, take pigeons: List<Pigeon>) -> Script {
  release = Reading { time: minute * 60, place: Place { latitude, longitude } }
  Script { release, loft: berlaar, pigeons }
}

fn pigeon(
  name: Str,
  speed: F64,
  take plan: List<(Int, Act)>,
  silent: (Int, Int) = (0, 0),
) -> Pigeon {
  Pigeon { name, speed, plan, silent }
}

fn noyon_team() -> List<Pigeon> {
  (prins, vosje, dirk) =
    (Act.follow("Blauwe Prins"), Act.follow("Vosje"), Act.follow("Kleine Dirk"))
  [
    pigeon("Blauwe Prins", 22.0, [(0, :circle), (3, :head_home)]),
    pigeon("Witpen", 22.0, [(0, prins)], silent: (98, 110)),
    pigeon("Vosje", 21.2, [(0, prins), (19, :veer(44.0)), (27, :veer(-40.0)), (35, :head_home)]),
    pigeon("Geschelpte", 21.0, [(0, vosje)]),
    pigeon("Marieke", 21.0, [(0, prins), (78, :land), (79, vosje)]),
    pigeon("Kleine Dirk", 21.0, [(0, prins), (44, :land), (57, :head_home)]),
    pigeon("Schallie", 21.0, [(0, vosje), (72, :circle), (73, dirk)]),
    pigeon("Zwartje", 21.0, [(0, vosje), (126, :land), (127, dirk)]),
    pigeon(
      "Den Bonten",
      19.6,
      [
        (0, dirk),
        (66, :head_home),
        (92, :veer(-52.0)),
        (100, :circle),
        (103, :veer(20.0)),
        (116, :head_home),
      ],
      silent: (146, 160),
    ),
  ]
}

fn quievrain_team() -> List<Pigeon> {
  (bliksem, lichte) = (Act.follow("Bliksem"), Act.follow("De Lichte"))
  [
    pigeon("Bliksem", 25.0, [(0, :circle), (2, :head_home), (61, :circle), (64, :head_home)]),
    pigeon("Fientje", 25.2, [(0, bliksem), (61, :head_home)]),
    pigeon("De Lichte", 24.6, [
      (0, bliksem),
      (11, :veer(-32.0)),
      (15, :veer(28.0)),
      (19, :head_home),
    ]),
    pigeon("Witoog", 24.5, [(0, lichte)], silent: (44, 49)),
    pigeon("Jonkske", 24.5, [(0, bliksem), (32, :circle), (33, lichte)]),
    pigeon("Den Dikke", 22.8, [(0, lichte), (26, :head_home)]),
  ]
}

fn bourges_team() -> List<Pigeon> {
  (ijzeren, oude, rosse) =
    (Act.follow("De IJzeren"), Act.follow("Oude Blauwe"), Act.follow("Rosse"))
  [
    pigeon("De IJzeren", 18.5, [(0, :circle), (4, :head_home)]),
    pigeon("Paula", 17.2, [(0, ijzeren), (350, :head_home)]),
    pigeon("Oude Blauwe", 18.2, [
      (0, ijzeren),
      (70, :veer(42.0)),
      (95, :veer(-38.0)),
      (120, :head_home),
    ]),
    pigeon("Duivelke", 19.6, [(0, ijzeren), (130, :head_home), (225, :land), (226, oude)]),
    pigeon("Mieke", 18.0, [(0, oude)], silent: (290, 335)),
    pigeon("Rosse", 17.8, [(0, oude), (160, :land), (182, :head_home)]),
    pigeon("Vale Jef", 17.5, [(0, rosse), (380, :land), (396, :head_home)]),
    pigeon("Sproet", 17.5, [(0, ijzeren), (280, :land), (281, rosse)]),
    pigeon(
      "Late Jonge",
      16.5,
      [(0, rosse), (200, :veer(-55.0)), (235, :circle), (243, :head_home), (320, :land)],
      silent: (400, 600),
    ),
  ]
}
