// Draws the line and all that's on it, in 80 columns of plain ASCII.
import ./railway { Engine, Railway }
import ./track { DeadEnd, Place, Side, Slope, Span, Track, slope_columns, village_columns }
import ./train { Train }

const margin = 8  // for the villages' names
const column_count = 17

// Each length of track takes three characters, and the joint before it takes one more.
const column_width = 4

// Each slope has a row for its main line. The row above has its siding, and the dead end that
// leads on up.
type Canvas { rows: List<List<u8>> }

fn row_of(track: Track) -> Int {
  match track {
    :main(slope) => 2 * (Slope.all.size - Int(slope)) - 1
    :siding(slope) => 2 * (Slope.all.size - Int(slope)) - 2
    :dead_end(dead_end) => 2 * (Slope.all.size - Int(dead_end.below)) - 2
  }
}

fn joint_before(column: Int) -> Int { margin + (column - 1) * column_width }

fn Canvas.write(edit self, track: Track, at: Int, text: Str) {
  edit row = @rows[row_of(track)]
  row.grow_to(at + text.size, ' ')
  for i, byte in text.bytes { row[at + i] = byte }
}

fn Canvas.fill(edit self, place: Place, text: Str) {
  @write(place.track, joint_before(place.column) + 1, text)
}

fn Canvas.mark_end(edit self, track: Track, span: Span, side: Side, mark: Str) {
  @write(track, joint_before(if side is :west { span.first } else { span.last + 1 }), mark)
}

fn Canvas.lay_track(edit self, track: Track, span: Span) {
  for column in span.first..=span.last { @fill(Place { track, column }, "---") }
}

fn Canvas.draw_slope(edit self, slope: Slope) {
  @write(:main(slope), 0, slope.village)
  @lay_track(:main(slope), slope_columns)
  @lay_track(:siding(slope), village_columns)
  for side in Side.all {
    @mark_end(:main(slope), slope_columns, side, exit_mark(slope, side))
    @mark_end(:main(slope), village_columns, side, "+")
    @mark_end(:siding(slope), village_columns, side, if side is :west { "/" } else { `\` })
  }
}

// A slope ends in buffers, or leans toward its dead end's row.
fn exit_mark(slope: Slope, side: Side) -> Str {
  dead_end = track.dead_end_at(slope, side) else return "|"
  if (dead_end.below == slope) == (side is :east) { "/" } else { `\` }
}

fn Canvas.draw_dead_end(edit self, dead_end: DeadEnd) {
  @lay_track(:dead_end(dead_end), dead_end.columns())
  @mark_end(:dead_end(dead_end), dead_end.columns(), dead_end.side, "|")
  @mark_end(:dead_end(dead_end), dead_end.columns(), dead_end.side.opposite(), "+")
}

// Each vehicle of a train, from west to east. The one that leads has an arrow for its nose.
pub fn vehicle_symbols(engine: Engine, train: Train) -> List<Text> {
  List.filled_by(train.vehicles.size, i => {
    left = if i == 0 and train.heading is :west { "<" } else { "[" }
    right = if i == train.vehicles.size - 1 and train.heading is :east { ">" } else { "]" }
    match train.vehicles[i] {
      :engine => "{left}{engine}{right}"
      :wagon(wagon) => "{left}{wagon.destination.letter}{right}"
    }
  })
}

fn Canvas.draw_train(edit self, engine: Engine, train: Train) {
  for i, symbol in vehicle_symbols(engine, train) {
    place = train.place_of(i)
    @fill(place, symbol)

    // A coupling isn't drawn where the train bends from one row to another.
    if i > 0 and train.place_of(i - 1).track == place.track {
      @write(place.track, joint_before(place.column), "=")
    }
  }
}

pub fn draw(railway: Railway) -> Text {
  var canvas = Canvas { rows: List.filled(2 * Slope.all.size, List<u8>()) }
  for slope in Slope.all { canvas.draw_slope(slope) }
  for dead_end in DeadEnd.all { canvas.draw_dead_end(dead_end) }
  for place, wagon in railway.loose { canvas.fill(place, "({wagon.destination.letter})") }
  for engine, train in railway.trains { canvas.draw_train(engine, train) }

  var ruler = " ".repeat(margin - 1)
  for column in 1..=column_count { ruler.add("{column}".pad_start(column_width)) }
  ([ruler] + canvas.rows.map(row => row.utf8_lossy())).join("\n")
}
