// A driver for a banknote recycler, which takes notes in and gives the same notes back as change.

pub module
