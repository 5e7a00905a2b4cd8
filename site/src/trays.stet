// The shapes of the trays. Each is drawn on a square grid, with a word for each row.
import ./grid { Cell }

pub table Tray | drawing: Str {
  flag         | "### ### #.."
  pebble       | ".## ### ###"
  tile         | "### ### ###"
  cross        | ".##. #### #### .##."
  boot         | "##.. ##.. #### ####"
  cup          | "#..# #### #### .##."
  stairs       | "##.. ###. #### ####"
  lemon        | "###. #### #### .###"
  dome         | ".##. #### #### ####"
  heart        | "##.## ##### ##### .###. ..#.."
  house        | "..#.. .###. ##### ##### #####"
  mushroom     | ".###. ##### ##### .###. .###."
  leaf         | "###.. ####. ##### .#### ..###"
  cat          | "#...# ##### ##### ##### .###."
  ring         | ".###. ##### ##.## ##### .###."
  butterfly    | "##.## ##### .###. ##### ##.##"
  arch         | ".###. ##### ##### ##.## ##.##"
  diamond      | "..##.. .####. ###### ###### .####. ..##.."
  barn         | "..##.. .####. ###### ###### ##..## ##..##"
  oak          | ".####. ###### ###### ###### ..##.. ..##.."
  fox          | "#....# ###### ###### ###### .####. ..##.."
}

pub fn Tray.size(self) -> Int { @drawing.words().list().size }

pub fn Tray.cells(self) -> List<Cell> { grid.drawn(@drawing) }
