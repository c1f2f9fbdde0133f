// Which dialog is open.
import ./rules { Pair, Rule }

pub type Editor = rule(pair: Pair, original: Rule?)

pub var editor: Editor? = none

pub fn open(chosen: Editor) { @editor = chosen }

pub fn close() { @editor = none }
