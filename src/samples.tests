// Roads that the tests of several modules share.
import ./numbers { Distance }
import ./pieces { Stretch }
import ./road { Road, entrance }

// The markers are numbered 1 to 4 along the top, and the one at 420 is 5.
//
//                (Ames)                 (Diaz)
//                  :                       :
//   ENTRANCE------100------300----450-----600
//                           |
//                          420...(Chen)
pub fn forked_road() -> Road {
  var road = Road()
  at_100 = road.add_marker(entrance, 100)
  at_300 = road.add_marker(at_100, 300)
  at_450 = road.add_marker(at_300, 450)
  at_600 = road.add_marker(at_450, 600)
  at_420 = road.add_marker(at_300, 420)
  road.add_home("Ames", at_100)
  road.add_home("Chen", at_420)
  road.add_home("Diaz", at_600)
  road
}

pub fn stretch(from: Distance, to: Distance, toward: Size) -> Stretch {
  Stretch { from, to, toward }
}

// The shares are $133.34 for Ames, $433.34 for Cole and $433.33 for Diaz.
pub const ditch_and_plowing = """
          [Ditch 0-100 $100.01]       [Plowing 0-300 $900]
  ENTRANCE-----------------------100-----------------------------300...(Diaz)
                                  :                               :
                                (Ames)                          (Cole)

  """
