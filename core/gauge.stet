// Works out what passed the measuring head, from its thickness at each millimeter.
import ../setup { Denomination, Setup, Thickness, length_tolerance, max_length, slip_tolerance }

// How much thicker or thinner than the currency's paper a sheet may be, in tenths.
const tolerance_tenths = 1

// Five thin sheets are as thick as 4.5 usual ones, so no count above four can be told from its
// neighbors.
const max_sheets = 4

// Whether the reading is too thin, or too thick, for that many sheets of the paper.
fn is_too_thin(reading: Int, sheets: Int, sheet: Thickness) -> Bool {
  10 * reading < (10 - tolerance_tenths) * sheets * sheet
}

fn is_too_thick(reading: Int, sheets: Int, sheet: Thickness) -> Bool {
  10 * reading > (10 + tolerance_tenths) * sheets * sheet
}

// What's known about one piece, which may be a note, several that overlap, or anything else.
pub data Profile {
  length: Size = 0,
  thinnest: u16 = 0xffff,
  thickest: u16 = 0,
  // How much of the length is thinner than any note.
  thin_length: Size = 0,
  // The sheets' lengths added together. It's none if some part wasn't a whole number of sheets.
  paper: Size? = 0,
}

// Adds the next millimeter.
pub fn Profile.add(edit self, reading: u16, sheet: Thickness) {
  @length += 1
  @thinnest = min(@thinnest, reading)
  @thickest = max(@thickest, reading)
  if is_too_thin(reading, 1, sheet) { @thin_length += 1 }
  @paper = if @paper is some(paper) and sheets_in(reading, sheet) is some(sheets) {
    paper + sheets
  } else {
    none
  }
}

fn sheets_in(reading: Int, sheet: Thickness) -> Size? {
  for sheets in 1..=max_sheets {
    if not is_too_thin(reading, sheets, sheet) and not is_too_thick(reading, sheets, sheet) {
      return sheets
    }
  }

  none
}

// Returns the denomination that has the piece's length, if it's one clean sheet from end to end.
pub fn Profile.identify(self, setup: Setup) -> Denomination? {
  claim if result is some(note) {
    setup.denominations.has(note) and (note.length - @length).abs() <= 2
  }

  // A piece isn't taken for a note if any part of it is too thin or too thick. So two notes
  // together never are, even if both are thin.
  claim if result is not none {
    9 * setup.thickness <= 10 * Int(@thinnest) and 10 * Int(@thickest) <= 11 * setup.thickness
  }

  // A good note is never turned away.
  claim if 9 * setup.thickness <= 10 * Int(@thinnest) <= 10 * Int(@thickest) <= 11 * setup.thickness
      and setup.denominations.any(note => (note.length - @length).abs() <= 2) {
    result is not none
  }

  if sheets_in(@thinnest, setup.thickness) != 1 { return none }
  if sheets_in(@thickest, setup.thickness) != 1 { return none }
  setup.denominations.first_where(note => (note.length - @length).abs() <= length_tolerance)
}

// Whether some part of the piece is as thick as two thin notes.
pub fn Profile.is_layered(self, setup: Setup) -> Bool {
  not is_too_thin(@thickest, 2, setup.thickness)
}

// Whether the piece is too thin to be counted as a note.
fn Profile.is_film(self, setup: Setup) -> Bool {
  // The test below covers this one for any piece that has a length. This also rules out one that
  // has none, and it's what proves that whatever is counted is as thick as a note somewhere.
  if is_too_thin(@thickest, 1, setup.thickness) { return true }

  // Tape can make a film as thick as a note in places, but not for most of its length.
  2 * @thin_length > @length
}

// Works out how many notes the piece took from the top of a stack, which is its last item. Returns
// none if the piece doesn't agree with the stack, or could be explained in more than one way.
pub fn Profile.count_taken(self, setup: Setup, stack: [Denomination]) -> Size? {
  claim if result is some(count) { 1 <= count <= stack.size }
  claim if result is not none and @identify(setup) is some(note) { stack.last() == note }

  top = try stack.last()
  if @identify(setup) is some(note) {
    return if note == top { 1 } else { none }
  }

  // A film that came in with a note has parted from it, and the note may still be in the stack.
  if @is_film(setup) { return none }

  // A note that's torn or dirty is still just one note.
  error_per_note = length_tolerance + slip_tolerance
  if not @is_layered(setup) and @length <= max_length + error_per_note { return 1 }

  paper = try @paper
  var expected = top.length
  for count in 2..=min(max_sheets, stack.size) {
    expected += stack[stack.size - count].length
    if (paper - expected).abs() <= count * error_per_note { return count }
  }

  none
}
