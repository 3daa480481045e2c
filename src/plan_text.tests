// Writes out the whole of the plan that a test expects, from just the parts that vary. It shares
// nothing with report.stet.
import unicode

// The reasons that several tests expect.
pub const blocked = "in each spot found that could bear it, it would block something or be blocked"
pub const would_crush = "in each firm spot that was found, it would crush something below"
pub const too_large_for_door = "it won't go through the door in any way that it could be placed"

// The lines that may follow a stop's own in the unloading order.
pub fn first_off(numbers: Str) -> Text { "   First off: {numbers}" }

pub fn lift_out(numbers: Str) -> Text {
  "   Lift out over lower freight that stays aboard: {numbers}"
}

// A row has " | " between its cells. Those of `load` are in order, and leave out their numbers.
pub data Expected {
  weight: Int,
  percent_full: Int,
  left_out: [Str] = [],
  load: [Str] = [],
  unloading: List<Text> = [],
}

pub fn Expected.exit_code(self) -> u8 {
  if @left_out.is_empty() { 0 } else { 1 }
}

pub fn Expected.printed(self, weight_limit: Int) -> Text {
  var text = @verdict()
  text += "The load weighs {@weight} kg of the {weight_limit} kg allowed, "
  text += "and fills {@percent_full}% of the space.\n"
  if not @left_out.is_empty() { text += "\n{@left_out_section()}" }
  if @load.is_empty() { return text }

  text += "\n{@loading_section()}\nUNLOADING ORDER\n{@unloading.join("\n")}\n"
  if @left_out.is_empty() { text } else { "{text}\n{@verdict()}" }
}

fn Expected.verdict(self) -> Text {
  loaded = if @load.size == 1 { "1 piece loaded" } else { "{@load.size} pieces loaded" }
  if @left_out.is_empty() { return "COMPLETE PLAN: {loaded}, none left out.\n" }

  missing = @left_out.sum(row => row.cut(' ').0.to_int() else panic("a row starts with a count"))
  "PARTIAL PLAN: {loaded}, {missing} NOT LOADED.\n"
}

fn Expected.left_out_section(self) -> Text {
  rows = [cells("Pieces | Item | Stop | Reason")] + @left_out.map(row => cells(row))
  "NOT LOADED\n" + unicode.format_table(rows, [])
}

fn Expected.loading_section(self) -> Text {
  rows = [cells("# | Item | Stop | Cab | Left | Floor | Size | Way up | Rests on")]
    + List.filled_by(@load.size, at => cells("{at + 1} | {@load[at]}"))
  "LOADING ORDER\n"
    + "Cab, Left and Floor are the cm from the cab wall, the left wall (facing the cab) and the floor.\n"
    + "Size is in cm as placed: along the truck x across it x high.\n"
    + unicode.format_table(rows, [:right, :left, :left, :right, :right, :right])
}

fn cells(row: Str) -> List<Text> { row.split('|').map(cell => Text(cell.trim())) }
