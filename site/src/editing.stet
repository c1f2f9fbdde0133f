// Which dialog is open.
import ./calendar { Year }
import ./rules { Pair, Rule }
import ./seasons { Season }

pub type Editor =
  | rule(pair: Pair, original: Rule?)
  | new_season(Season)
  | season(Season)
  | pascha(Year)

pub var editor: Editor? = none

pub fn open(chosen: Editor) { @editor = chosen }

pub fn close() { @editor = none }
