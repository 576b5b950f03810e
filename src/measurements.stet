// The CSV file in which the owner gives the measured color of each patch.
import csv
import ./chart { Patch, paper_number, patches }
import ./color { Lab }

// A patch, and how it printed, relative to the paper's white.
pub data Measured { patch: Patch, printed: Lab }

pub data Error { message: Text }

// Brighteners can take paper a little past L* 100.
type Lightness = F64 where 0.0 <= it <= 110.0, "must be from 0 to 110"
type Axis = F64 where -150.0 <= it <= 150.0, "must be from -150 to 150"

data Row { patch: Int, lightness: Lightness, a: Axis, b: Axis }

Row is csv.Csv { lightness as "L" }

// Returns the file for the owner to fill in.
pub fn blank_form() -> Text {
  "patch,L,a,b\n" + patches.map(patch => "{patch.number},,,\n").join("")
}

// Returns every patch of the chart, in the chart's order.
pub fn parse(text: Str) -> List<Measured> {
  rows = csv.decode<Row>(text, ',', csv.RecordOptions { trim_cells: true }) catch e {
    fail Error { message: "{e}" }
  }

  var readings = Map<Int, Lab>()
  for row in rows {
    if not (1 <= row.patch <= patches.size) {
      fail Error { message: "the chart has no patch {row.patch}" }
    }

    if readings.has(row.patch) { fail Error { message: "patch {row.patch} is given twice" } }
    readings[row.patch] = Lab { lightness: row.lightness, a: row.a, b: row.b }
  }

  paper = reading_of(readings, paper_number)
  if not could_be_paper(paper) {
    fail Error { message: "patch 1 is bare paper, but its reading isn't near white" }
  }

  patches.map(patch => Measured {
    patch,
    printed: reading_of(readings, patch.number).relative_to(paper),
  })
}

fn reading_of(readings: Map<Int, Lab>, number: Int) -> Lab {
  readings.get(number) else fail Error { message: "patch {number} is missing" }
}

// Every reading is divided by the paper's, so a slip in that one would tint all the others.
fn could_be_paper(reading: Lab) -> Bool {
  reading.lightness >= 80.0 and reading.a.hypot(reading.b) <= 20.0
}
