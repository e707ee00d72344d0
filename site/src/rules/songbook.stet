// The pieces that come with the page. Each song begins on a floor that isn't good enough for it.
import ./design { Design }
import ./floor { Floor }
import ./show { Show }
import ./tune { Pace, Tune }

pub table Piece | title: Str       | pace: Pace | floor: Str | notes: Str {
  ode           | "Ode to Joy"     | 4          | hall       | "EEFG GFED CCDE EDD. EEFG GFED CCDE DCC."
  twinkle       | "Twinkle"        | 5          | far_wall   | "CCGG AAG. FFEE DDC. GGFF EED. GGFF EED. CCGG AAG. FFEE DDC."
  quarters      | "Big Ben"        | 6          | tower      | "FAGC ..FG AF.. AFGC ..CG AF.."
  syne          | "Auld Lang Syne" | 5          | two_rooms  | "...C FEFA GFGA FFAc d..d cAAF GFGA FDDC F..."
  canon         | "Canon"          | 4          | ring       | "edcB AGAB cBAG FEFD CEGF ECED C..."
  jingle        | "Jingle Bells"   | 4          | yard       | jingle_bells
  own           | "Your tune"      | 6          | studio     | ".... .... .... ...."
}

// The piece as it is before the player changes anything.
pub fn Piece.original(self) -> Design {
  Design {
    floor: Floor.parse(@floor) else panic("the songbook has a bad floor"),
    tune: Tune.parse(@notes, @pace) else panic("the songbook has a bad tune"),
  }
}

// A song's challenge is to ring every note by a better floor plan alone.
pub fn Piece.is_mastered_by(self, show: Show) -> Bool {
  claim not (result and show.tune.is_swung)

  original = @original()
  @has_challenge()
    and show.clunk_count() == 0
    and show.tune.notes == original.tune.notes
    and show.tune.pace <= @pace
    and not show.tune.is_swung
    and show.floor.count(:dock) <= original.floor.count(:dock)
    and show.floor.count(:hammer) <= original.floor.count(:hammer)
}

pub fn Piece.has_challenge(self) -> Bool { @original().tune.note_count() > 0 }

const jingle_bells = "(GB)(GB)(GB). (GB)(GB)(GB). (GB)(Bd)(DG)(DA) (GB)... "
  + "(Ec)(Ec)(Ec)(Ec) (Ec)(GB)(GB)(GB) (Ad)(Ad)(Ac)(DA) (DG)..."

const hall = """
  x.C.D.E.F.G.x
  .............
  R............
  ....H...H...R
  .............
  .............
  x.A.B.c.d.e.x
  """

const far_wall = """
  C.A.........x
  ......x.....x
  D.B...x...H..
  ............R
  E.c...x...H..
  ......x......
  F.G.d.e.....x
  """

const tower = """
  C.D.......E.F
  ....xx.xx....
  ....x...x....
  R.....H.....R
  ....x...x....
  ....xx.xx....
  G.B.c...d.e.A
  """

const two_rooms = """
  .C.D.Ex.....R
  ......x..H...
  F.....x......
  ..e........H.
  G.....x......
  ......x..H...
  .A.B.cxd.....
  """

const ring = """
  x..D..E..F..x
  .............
  C...........G
  R....H.H....R
  e...........A
  .............
  x..d..c..B..x
  """

const yard = """
  x.D..E.x.G..x
  .............
  R...H...H...B
  x.....H.....x
  A...........R
  .............
  x.C.F.xc.d.ex
  """

const studio = """
  xx.........xx
  x...D.E.F...x
  R..C.....G..R
  .....H.H.....
  R..A.....e..R
  x...B.c.d...x
  xx.........xx
  """
