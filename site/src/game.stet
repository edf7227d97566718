// The puzzle that's open, and what has been done to it.
import ./likeness { Likeness }
import ./songbook

pub var song = songbook.songs[0]
pub var rings = songbook.songs[0].puzzle.start

pub live tune = @song.puzzle.tune
pub live strokes = @rings.strokes()
pub live likeness = Likeness(@strokes, @tune)
