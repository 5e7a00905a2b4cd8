// Each pair has a color. Its pins carry the color's initial, for those who can't tell them apart.
pub table Paint | title: Str | color: Literal {
  amber         | "Amber"    | "#ffbe3d"
  blue          | "Blue"     | "#5ab8f5"
  coral         | "Coral"    | "#ff7f5e"
  dusk          | "Dusk"     | "#ab92f7"
  emerald       | "Emerald"  | "#5bd394"
  flamingo      | "Flamingo" | "#ff9fd0"
}

pub fn of(pair: Int) -> Paint { Paint.all[pair] }
