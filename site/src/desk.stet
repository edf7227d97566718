// The draft that the browser keeps, and the changes that the editor makes to it.
import storage
import ./draft { Draft, LowBar }
import ./recipe { Length, Par }

live saved = storage.slot("third-melody.draft", Draft {})

pub live current = @saved.value
pub live tune = @current.tune()

pub fn press(pulse: Size, bar: LowBar) { @saved.change(it => it.press(pulse, bar)) }

pub fn clear_notes() { @saved.change(it => it.clear_notes()) }

pub fn set_length(length: Length) { @saved.change(it => it.length = length) }

pub fn set_par(par: Par) { @saved.change(it => it.par = par) }

pub fn set_title(title: Str) { @saved.change(it => it.title = title) }
