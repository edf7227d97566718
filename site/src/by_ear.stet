// Playing by ear keeps every written note out of sight until the tune is found.
import storage
import ./game

live saved = storage.slot("third-melody.by-ear", false)

pub live is_on = @saved.value
pub live is_veiled = @is_on and not game.is_solved

pub fn set(is_on: Bool) { @saved.set(is_on) }
