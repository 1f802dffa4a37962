// One move of a shot, from one figure to another.
import ./grid
import ./scenes { Figure, Ink, Landmark, Palette }
import ./sides { Both }
import ./stage { Room }

// Two figures on a stage, which is all that a melt depends on besides how far it has gone.
pub data Move { palette: Palette, figures: Both<Figure>, landmarks: List<Landmark>, room: Room }
  where room.fits(figures.from.letters) and room.fits(figures.to.letters)

// Whether either figure has a cell of this letter.
pub spec fn Move.has_letter(self, letter: u8) -> Bool {
  grid.shows_letter(@figures.from.letters, letter) or grid.shows_letter(@figures.to.letters, letter)
}

pub fn Move.ink(self, letter: u8) -> read Ink { scenes.ink(@palette, letter) }
