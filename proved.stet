// Nothing imports this file. It brings the public modules together, so that the claims at the top
// of recycler.stet are checked against all of them.
import ./machine
import ./recycler
import ./setup
import ./simulator
