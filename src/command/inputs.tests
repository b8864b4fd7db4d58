// Makes the files and the options that the command's tests give it.
import /src/lots { Lot }
import /src/samples { area_of }

pub const header = "phase,unit,area,shares\n"
pub const status_header = "phase,unit,area,status,shares\n"
pub const promise_header = "phase,unit,area,status,shares,promised\n"
pub const shop_header = "phase,unit,kind,area,balcony,status,shares\n"

// Returns `count` copies of the row, with its # replaced by each number in turn.
pub fn numbered(count: Size, row: Str, first: Int = 1) -> Text {
  List.filled_by(count, i => row.replace("#", "{first + i}")).join("")
}

// Returns a file with these columns, and this many new flats of 50 in phase A.
pub fn flats(columns: Str, count: Size) -> Text {
  cells = columns.trim_end().split(',').map(column => match column {
    "phase" => "A"
    "unit" => "#"
    "area" => "50"
    else => ""
  })

  "{columns}" + numbered(count, cells.join(",") + "\n")
}

pub const flats_and_shop = flats(shop_header, 9) + "A,S1,shop,100,,,\n"

pub fn as_file(all: [Lot]) -> Text {
  var text = copy promise_header
  for at, lot in all {
    text += "{lot.phase},{at},{area_of(lot)},"
    text += match lot.status {
      :new(_) => "new,,"
      :planned(_) => "planned,,"
      :registered(held) => "registered,{held},"
      :unbuilt(_) => "unbuilt,,"
    }

    text += if lot.promise() is some(promise) { "{promise}\n" } else { "\n" }
  }

  text
}

// Returns the options that name a balancing unit.
pub fn balancing(total: Int, phase: Str = "A", unit: Str = "S1") -> Text {
  "- --total {total} --shop-weight 1.2 --balance-phase '{phase}' --balance-unit '{unit}'"
}
