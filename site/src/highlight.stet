// The combination that the pointer is on, which is lit wherever it shows.
import ./rules { Pair }

pub var lit: Pair? = none

pub fn light(pair: Pair?) { @lit = pair }
