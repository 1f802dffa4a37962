// One move of a shot, from one figure to another.
import colors { Color }
import ./grid { Cell, Grid }
import ./sides { Both }
import ./stage { Room }

// What a letter stands for. The label names its regions in the report, and may be empty.
pub data Ink { color: Color, label: Text }

pub data Figure { name: Text, letters: Grid<u8> }

// A painted cell of each figure, paired by hand. The label may be empty.
pub data Landmark { cells: Both<Cell>, label: Text = "" }

// A palette has every letter of the figures. It has `blank` only if a background was chosen.
pub type Palette = Map<u8, Ink>

// Two figures on a stage, which is all that a melt depends on besides how far it has gone.
pub data Move { palette: Palette, figures: Both<Figure>, landmarks: List<Landmark>, room: Room }
  where room.fits(figures.from.letters) and room.fits(figures.to.letters)

// Whether either figure has a cell of this letter.
pub spec fn Move.has_letter(self, letter: u8) -> Bool {
  grid.shows_letter(@figures.from.letters, letter) or grid.shows_letter(@figures.to.letters, letter)
}

pub fn ink(palette: Palette, letter: u8) -> read Ink {
  palette.get(letter) else panic("a letter has no color")
}

pub fn Move.ink(self, letter: u8) -> read Ink { ink(@palette, letter) }
